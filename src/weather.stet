// What the sensors have found so far, and what it means under a zone's limits. Every zone reads the
// same Weather, and none changes it.
import ./rules { Outcome, Outcomes, Rating, SensorResult, Speed }
import ./site { Site }
import ./speed_log { SpeedLog, count_of, sum_of }

pub type Weather {
  pub readonly max_age: Duration,
  pub readonly history: ProofOnly<List<Outcomes>> = proof_only([]),  // every round so far
  latest: Outcomes = Outcomes(),
  logs: Map<Text, SpeedLog>,  // only for the sensors whose mean some zone needs
}
  claim if @history.last() is some(round) { identical(@latest, round) } else { @latest.is_empty() }

  // A log has every fresh speed that its own sensor gave, and nothing else.
  claim every sensor, log in @logs { log.speeds == speeds_in(@history, sensor, @max_age) }

// The speed that a sensor gave in a round, unless it was missing, late or stale.
spec fn speed_in(round: Outcomes, sensor: Text, max_age: Duration) -> Speed? {
  if round.get(sensor) is some(:answered(speed, age)) and age <= max_age { speed } else { none }
}

spec fn speeds_in(history: [Outcomes], sensor: Text, max_age: Duration) -> [Speed?] {
  history.map(round => speed_in(round, sensor, max_age))
}

// R13: whether the sensor's mean is at or above the limit, in the last of these rounds.
pub spec fn is_sustained(
  history: [Outcomes],
  sensor: Text,
  rating: Rating,
  max_age: Duration,
) -> Bool {
  limit = rating.sustained else return false
  window = speeds_in(history, sensor, max_age)[max(history.size - limit.window, 0)..]
  count_of(window) > 0 and sum_of(window) >= limit.mean * count_of(window)
}

// R5: a sensor's result in the last of these rounds, if it was polled.
pub spec fn result_after(
  history: [Outcomes],
  sensor: Text,
  rating: Rating,
  max_age: Duration,
) -> SensorResult? {
  latest = try history.last()
  match try latest.get(sensor) {
    :timeout => :unsafe(:timeout)
    :failed => :unsafe(:failed)
    :answered(_, age) if age > max_age => :unsafe(:stale)
    :answered(speed, _) if speed >= rating.stop => :unsafe(:wind)
    :answered(_, _) if is_sustained(history, sensor, rating, max_age) => :unsafe(:sustained)
    :answered(speed, _) if speed <= rating.calm => :calm
    :answered(_, _) => :breezy
  }
}

pub fn Weather.new(watched: Site) -> Weather {
  claim result.max_age == watched.config.max_age and result.history.size == 0

  var logs = Map<Text, SpeedLog>()
  for zone in watched.zones {
    limit = watched.rating_of(zone.name).sustained else continue
    for sensor in zone.sensors {
      if logs.get(sensor) is some(log) and log.longest_window >= limit.window { continue }
      logs[sensor] = SpeedLog.new(limit.window)
    }
  }

  Weather { max_age: watched.config.max_age, logs }
}

pub fn Weather.record(edit self, take outcomes: Outcomes) {
  claim identical(@history, old @history + [old outcomes]) and @max_age == old @max_age

  for sensor, edit log in @logs {
    invariant every name, other in @logs {
      other.speeds
        == speeds_in(if _rest.has(name) { @history } else { @history + [outcomes] }, name, @max_age)
    }

    log.record(fresh_speed(outcomes[sensor], @max_age))
    prove log.speeds == speeds_in(@history + [outcomes], sensor, @max_age)
  }

  @history = proof_only(@history + [outcomes])
  @latest = outcomes
}

fn fresh_speed(outcome: Outcome, max_age: Duration) -> Speed? {
  if outcome is :answered(speed, age) and age <= max_age { speed } else { none }
}

// A sensor's result in the latest round, for a zone with this rating. It's inline because it's
// the inner loop of judging a round.
pub inline fn Weather.result_of(self, sensor: Text, rating: Rating) -> SensorResult {
  claim result_after(@history, sensor, rating, @max_age) == result

  outcome = @latest.get(sensor) else panic("each zoned sensor is polled")
  found = rules.assess(outcome, rating, @max_age)
  if found is :unsafe(_) { return found }

  limit = rating.sustained else return found
  log = @logs.get(sensor) else panic("each sensor with a mean has a log")
  if log.total_of_last(limit.window).reaches(limit.mean) { :unsafe(:sustained) } else { found }
}

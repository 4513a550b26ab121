// What the sensors have found so far, and what it means under a zone's limits. Every zone reads the
// same Weather, and none changes it.
import ./polling { Outcomes }
import ./rules { Rating, SensorResult }
import ./site { Site }

pub type Weather {
  pub readonly max_age: Duration,
  pub readonly history: ProofOnly<List<Outcomes>> = proof_only([]),  // every round so far
  latest: Outcomes = Outcomes(),
}
  claim if @history.last() is some(round) { identical(@latest, round) } else { @latest.is_empty() }

// R5: a sensor's result in the last of these rounds, if it was polled.
pub spec fn result_after(
  history: [Outcomes],
  sensor: Text,
  rating: Rating,
  max_age: Duration,
) -> SensorResult? {
  latest = try history.last()
  match try latest.get(sensor) {
    :timeout => :unsafe(:timeout)
    :failed => :unsafe(:failed)
    :answered(_, age) if age > max_age => :unsafe(:stale)
    :answered(speed, _) if speed >= rating.stop => :unsafe(:wind)
    :answered(speed, _) if speed <= rating.calm => :calm
    :answered(_, _) => :breezy
  }
}

pub fn Weather.new(watched: Site) -> Weather {
  claim result.max_age == watched.config.max_age and result.history.size == 0

  Weather { max_age: watched.config.max_age }
}

pub fn Weather.record(edit self, take outcomes: Outcomes) {
  claim identical(@history, old @history + [old outcomes]) and @max_age == old @max_age

  @history = proof_only(@history + [outcomes])
  @latest = outcomes
}

// A sensor's result in the latest round, for a zone with this rating.
pub fn Weather.result_of(self, sensor: Text, rating: Rating) -> SensorResult {
  claim result_after(@history, sensor, rating, @max_age) == result

  outcome = @latest.get(sensor) else panic("each zoned sensor is polled")
  rules.assess(outcome, rating, @max_age)
}

// A model of SPEC.md, which has no tasks and no clock, and shares no code with the program. Its
// times are milliseconds since polling began.

pub type Step = answer(delay: Int, speed: Int, age: Int) | failure(delay: Int) | silent
pub data Limits { rounds: Int, period: Int, stop: Int, calm: Int, need: Int, max_age: Int }
pub data Rating { stop: Int, calm: Int, need: Int, mean_and_window: (Int, Int)? = none }

pub data Case {
  limits: Limits,
  zones: Map<Text, List<Text>>,
  steps: Map<Text, List<Step>>,
  ratings: Map<Text, Rating> = Map(),
  pause: Int? = none,
}

// What a sensor gave in one round.
pub type Sample = fresh(speed: Int) | missing(reason: Text)

fn field(step: Step) -> Text {
  match step {
    :answer(delay, speed, age) => "{delay}:{speed}:{age}"
    :failure(delay) => "{delay}:fail"
    :silent => "silent"
  }
}

// The case as a scenario file.
pub fn Case.file(self) -> Text {
  Limits { rounds, period, stop, calm, need, max_age } = @limits
  var text = "config {rounds} {period} {stop} {calm} {need} {max_age}\n"
  if @pause is some(ms) { text.add("pause {ms}\n") }
  for zone, sensors in @zones { text.add("zone {zone} {sensors.join(" ")}\n") }
  for sensor, steps in @steps { text.add("sensor {sensor} {steps.map(field).join(" ")}\n") }
  for zone, rating in @ratings {
    text.add("rating {zone} {rating.stop} {rating.calm} {rating.need}")
    if rating.mean_and_window is some((mean, window)) { text.add(" {mean} {window}") }
    text.add("\n")
  }

  text
}

// Spends a sensor's steps for one round, and returns its sample and how long that took.
fn next_sample(edit steps: List<Step>, limits: Limits, pause: Int) -> (Sample, Int) {
  timeout: (Sample, Int) = (:missing("timeout"), limits.period)
  var elapsed = 0
  for wait in [0, pause] {
    elapsed += wait
    if elapsed >= limits.period { return timeout }
    if steps.is_empty() { return timeout }
    match steps.remove(0) {
      :silent => return timeout
      :failure(delay) => {
        elapsed += delay
        if elapsed >= limits.period { return timeout }
      }
      :answer(delay, speed, age) => {
        elapsed += delay
        if elapsed >= limits.period { return timeout }
        if age > limits.max_age { return (:missing("stale"), elapsed) }
        return (:fresh(speed), elapsed)
      }
    }
  }

  (:missing("failed"), elapsed)
}

pub data Round { start: Int, judged_at: Int, samples: Map<Text, Sample> }

pub fn Case.rounds(self) -> List<Round> {
  zoned = @steps.keys().filter(sensor => @zones.any((_, sensors) => sensors.has(sensor)))
  var rounds = List<Round>(), steps = copy @steps
  for index in 0..@limits.rounds {
    start = index * @limits.period
    var round = Round { start, judged_at: start, samples: Map() }
    for sensor in zoned {
      (found, took) = next_sample(edit steps[sensor], @limits, @pause else 0)
      round.samples[sensor] = found
      round.judged_at = max(round.judged_at, start + took)
    }

    rounds.push(round)
  }

  rounds
}

fn Case.rating(self, zone: Str) -> Rating {
  @ratings.get(zone) else Rating { stop: @limits.stop, calm: @limits.calm, need: @limits.need }
}

// The fresh speeds that a sensor gave in these rounds.
fn speeds(rounds: [Round], sensor: Str) -> List<Int> {
  rounds.filter_map(round => if round.samples[sensor] is :fresh(speed) { speed } else { none })
}

// An average reaches MEAN when what's above MEAN makes up for what's below it.
fn is_sustained(rounds: [Round], sensor: Str, rating: Rating) -> Bool {
  (mean, window) = rating.mean_and_window else return false
  speeds(rounds.last_items(window), sensor).sum(speed => speed - mean) >= 0
}

// A sensor's result in the last of these rounds, for a zone with this rating.
fn last_result(rounds: [Round], sensor: Str, rating: Rating) -> Text {
  match rounds[rounds.size - 1].samples[sensor] {
    :missing(reason) => reason
    :fresh(speed) if speed >= rating.stop => "wind"
    :fresh(_) if is_sustained(rounds, sensor, rating) => "sustained"
    :fresh(speed) if speed <= rating.calm => "calm"
    :fresh(_) => "breezy"
  }
}

// Each round's results by sensor, as this zone sees them.
fn Case.results(self, zone: Str, rounds: [Round]) -> List<Map<Text, Text>> {
  rating = @rating(zone)
  List.filled_by(rounds.size, index => {
    Map.of(@zones[zone], sensor => (sensor, last_result(rounds[..index + 1], sensor, rating)))
  })
}

pub fn Case.output(self) -> Text { @output_after(@limits.rounds) }

// The whole output if only this many rounds are judged, and a signal cuts off any others.
pub fn Case.output_after(self, judged: Int) -> Text {
  names = @zones.keys().sorted()
  rounds = @rounds()
  histories = Map.of(names, zone => (zone, @results(zone, rounds)))
  var output = "", open = Set<Text>()
  for zone in names { output.add("0 STOP {zone} startup\n") }
  for round in 1..=judged {
    for zone in names {
      need = @rating(zone).need
      now = histories[zone][round - 1]
      recent = histories[zone][..round].last_items(need)
      sensors = @zones[zone].sorted()
      bad = sensors.filter(sensor => now[sensor] != "calm" and now[sensor] != "breezy")
      was_calm = recent.all(past => sensors.all(sensor => past[sensor] == "calm"))
      if open.has(zone) and not bad.is_empty() {
        open.swap_remove(zone)
        output.add("{round} STOP {zone} {bad.map(sensor => "{sensor}={now[sensor]}").join(",")}\n")
      } else if not open.has(zone) and round >= need and was_calm {
        open.add(zone)
        output.add("{round} CLEAR {zone}\n")
      }
    }
  }

  if judged < @limits.rounds {
    for zone in open.keys().sorted() { output.add("{judged + 1} STOP {zone} shutdown\n") }
    open.clear()
  }

  for zone in names {
    output.add("END {zone} {if open.has(zone) { "open" } else { "stopped" }}\n")
  }

  output
}

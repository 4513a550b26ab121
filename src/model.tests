// A model of SPEC.md, which has no tasks and no clock, and shares no code with the program. Its
// times are milliseconds since polling began.

pub type Step = answer(delay: Int, speed: Int, age: Int) | failure(delay: Int) | silent
pub data Limits { rounds: Int, period: Int, stop: Int, calm: Int, need: Int, max_age: Int }
pub data Case { limits: Limits, zones: Map<Text, List<Text>>, steps: Map<Text, List<Step>> }

fn field(step: Step) -> Text {
  match step {
    :answer(delay, speed, age) => "{delay}:{speed}:{age}"
    :failure(delay) => "{delay}:fail"
    :silent => "silent"
  }
}

// The case as a scenario file.
pub fn Case.file(self) -> Text {
  Limits { rounds, period, stop, calm, need, max_age } = @limits
  var text = "config {rounds} {period} {stop} {calm} {need} {max_age}\n"
  for zone, sensors in @zones { text.add("zone {zone} {sensors.join(" ")}\n") }
  for sensor, steps in @steps { text.add("sensor {sensor} {steps.map(field).join(" ")}\n") }
  text
}

// Spends a sensor's steps for one round, and returns its result and how long that took.
fn next_result(edit steps: List<Step>, limits: Limits) -> (Text, Int) {
  timeout: (Text, Int) = ("timeout", limits.period)
  var elapsed = 0
  for _ in 0..2 {
    if steps.is_empty() { return timeout }
    match steps.remove(0) {
      :silent => return timeout
      :failure(delay) => {
        elapsed += delay
        if elapsed >= limits.period { return timeout }
      }
      :answer(delay, speed, age) => {
        elapsed += delay
        if elapsed >= limits.period { return timeout }
        if age > limits.max_age { return ("stale", elapsed) }
        if speed >= limits.stop { return ("wind", elapsed) }
        return (if speed <= limits.calm { "calm" } else { "breezy" }, elapsed)
      }
    }
  }

  ("failed", elapsed)
}

pub data Round { start: Int, judged_at: Int, results: Map<Text, Text> }

pub fn Case.rounds(self) -> List<Round> {
  zoned = @steps.keys().filter(sensor => @zones.any((_, sensors) => sensors.has(sensor)))
  var rounds = List<Round>(), steps = copy @steps
  for index in 0..@limits.rounds {
    start = index * @limits.period
    var round = Round { start, judged_at: start, results: Map() }
    for sensor in zoned {
      (found, took) = next_result(edit steps[sensor], @limits)
      round.results[sensor] = found
      round.judged_at = max(round.judged_at, start + took)
    }

    rounds.push(round)
  }

  rounds
}

pub fn Case.output(self) -> Text { @output_after(@limits.rounds) }

// The whole output if only this many rounds are judged, and a signal cuts off any others.
pub fn Case.output_after(self, judged: Int) -> Text {
  need = @limits.need
  names = @zones.keys().sorted()
  history = @rounds().map(round => round.results)
  var output = "", open = Set<Text>()
  for zone in names { output.add("0 STOP {zone} startup\n") }
  for round in 1..=judged {
    now = history[round - 1]
    recent = history[..round].last_items(need)
    for zone in names {
      sensors = @zones[zone].sorted()
      bad = sensors.filter(sensor => now[sensor] != "calm" and now[sensor] != "breezy")
      was_calm = recent.all(past => sensors.all(sensor => past[sensor] == "calm"))
      if open.has(zone) and not bad.is_empty() {
        open.swap_remove(zone)
        output.add("{round} STOP {zone} {bad.map(sensor => "{sensor}={now[sensor]}").join(",")}\n")
      } else if not open.has(zone) and round >= need and was_calm {
        open.add(zone)
        output.add("{round} CLEAR {zone}\n")
      }
    }
  }

  if judged < @limits.rounds {
    for zone in open.keys().sorted() { output.add("{judged + 1} STOP {zone} shutdown\n") }
    open.clear()
  }

  for zone in names {
    output.add("END {zone} {if open.has(zone) { "open" } else { "stopped" }}\n")
  }

  output
}

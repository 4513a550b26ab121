// Compares the monitor with a model of SPEC.md, which has no tasks and no clock.
import sim
import ./anemometers { Anemometers }
import ./player { Player, Playlist }
import ./scenario

// Every case has PERIOD 600, STOP 150, CALM 100 and MAXAGE 5000.
table Delay   | ms: Int {
  instant     | 0
  short       | 299
  half_period | 300
  period      | 600
  too_late    | 900
}

table Reply  | text: Str  | means: Str {
  still      | "0:0"      | "calm"
  at_calm    | "100:0"    | "calm"
  at_max_age | "50:5000"  | "calm"
  above_calm | "101:0"    | "breezy"
  at_stop    | "150:0"    | "wind"
  too_old    | "150:5001" | "stale"
  failure    | "fail"     | "failed"
}

data Call { delay: Delay, reply: Reply }
type Calls = List<Call> where it.size <= 10
type Need = Int where 1 <= it <= 3

const rounds = 9
const model_zones: List<(Text, List<Text>)> = [("a", ["x"]), ("b", ["x", "y"]), ("c", ["y"])]

fn script(calls: [Call]) -> Text {
  calls.map(call => "{call.delay.ms}:{call.reply.text}").join(" ")
}

fn output_of(text: Str) -> Text {
  sim.set_max_delay(0ms)
  parsed = scenario.parse(text)
  var output = ""
  with Playlist = copy parsed.scripts, Anemometers = Player {} {
    watch(parsed.site, lines => output.add(lines))
  }

  output
}

fn model_result(edit calls: List<Call>) -> Text {
  var elapsed = 0
  for _ in 0..2 {
    if calls.is_empty() { return "timeout" }
    call = calls.remove(0)
    elapsed += call.delay.ms
    if elapsed >= 600 { return "timeout" }
    if call.reply is not :failure { return call.reply.means }
  }

  "failed"
}

fn model_output(need: Int, take calls: Map<Text, List<Call>>) -> Text {
  var output = "", open = Set<Text>(), history = List<Map<Text, Text>>()
  for (zone, _) in model_zones { output.add("0 STOP {zone} startup\n") }
  for round in 1..=rounds {
    var now = Map<Text, Text>()
    for sensor in calls.keys() { now[sensor] = model_result(edit calls[sensor]) }
    history.push(now)
    for (zone, sensors) in model_zones {
      bad = sensors.filter(sensor => now[sensor] != "calm" and now[sensor] != "breezy")
      was_calm = history.last_items(need).all(past => sensors.all(sensor => past[sensor] == "calm"))
      if open.has(zone) and not bad.is_empty() {
        open.swap_remove(zone)
        output.add("{round} STOP {zone} {bad.map(sensor => "{sensor}={now[sensor]}").join(",")}\n")
      } else if not open.has(zone) and round >= need and was_calm {
        open.add(zone)
        output.add("{round} CLEAR {zone}\n")
      }
    }
  }

  for (zone, _) in model_zones {
    output.add("END {zone} {if open.has(zone) { "open" } else { "stopped" }}\n")
  }

  output
}

test "the output matches the model's" (need: Need, starts_calm: Bool, x: Calls, y: Calls) {
  lead = List.filled(if starts_calm { need } else { 0 }, Call { delay: :short, reply: :still })
  text = """
    config {rounds} 600 150 100 {need} 5000
    zone c y
    zone b y x
    zone a x
    sensor x {script(lead + x)}
    sensor y {script(lead + y)}
    """

  expect output_of(text) == model_output(need, Map.of_pairs([("x", lead + x), ("y", lead + y)]))
}

test "P4: answers give the same output in every order, and in ties" {
  x = each(0, 100, 200)
  y = each(0, 100, 200)
  z = each(0, 100, 200)
  text = """
    config 2 600 150 100 1 5000
    zone b z y x
    zone a y
    sensor x {x}:10:0 {x}:200:0
    sensor y {y}:10:0 0:fail {y}:fail
    sensor z {z}:10:0 {z}:10:9000
    """

  expected = """
    0 STOP a startup
    0 STOP b startup
    1 CLEAR a
    1 CLEAR b
    2 STOP a y=failed
    2 STOP b x=wind,y=failed,z=stale
    END a stopped
    END b stopped\n
    """

  expect simulate(only: [], () => output_of(text)) == expected
}

test "rounds keep to their schedule, and are reported as soon as they have every result" {
  sim.set_max_delay(0ms)
  parsed = scenario.parse(
    "config 3 600 150 100 1 0\nzone a s\nsensor s 250:0:0 silent 100:0:0\nsensor spare 1:fail"
  )

  began = Clock.monotonic()
  var times = List<Duration>()
  with Playlist = copy parsed.scripts, Anemometers = Player {} {
    watch(parsed.site, _ => times.push(Clock.monotonic() - began))
    expect Playlist.spend_step("spare") == :failure(1ms)  // It's in no zone, so it wasn't called.
  }

  expect times == [0ms, 250ms, 1200ms, 1300ms, 1300ms]
}

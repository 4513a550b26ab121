// Compares the monitor with the model of SPEC.md.
import random
import sim
import tasks
import ./anemometers { Anemometers }
import ./cases
import ./model { Case, Limits, Step }
import ./player { Player, Playlist }
import ./scenario

// Plays the steps, and keeps the core busy for this long after each call that's canceled.
data TestPlayer { cancel_time: Duration }

TestPlayer is Anemometers {
  fn read(self, sensor: Str) -> Anemometers.read {
    reply = with Anemometers = Player {} { Anemometers.read(sensor) }
    if @cancel_time > 0s and reply is :timed_out | :canceled { Timer.block_core(@cancel_time) }
    reply
  }
}

// A group of lines that the monitor reported, and how long that was after it began.
data Report { at: Duration, lines: Text }

// `next_steps` has the step that each sensor would have played next.
data Rehearsal { reports: List<Report>, next_steps: Map<Text, player.Step> }

fn Rehearsal.output(self) -> Text { @reports.map(report => report.lines).join("") }
fn Rehearsal.times(self) -> List<Duration> { @reports.map(report => report.at) }

// Watches a scenario to its end. `after_report` may hold the monitor up.
fn rehearse(text: Str, cancel_time: Duration, after_report: fn(Str)) -> Rehearsal {
  sim.set_max_delay(0ms)
  parsed = scenario.parse(text)
  began = Clock.monotonic()
  var reports = List<Report>()
  with Playlist = copy parsed.scripts, Anemometers = TestPlayer { cancel_time } {
    watch(
      parsed.site,
      lines => {
        reports.push(Report { at: Clock.monotonic() - began, lines })
        after_report(lines)
      },
      () => false,
    )

    names = parsed.scripts.steps.keys()
    Rehearsal { reports, next_steps: Map.of(names, name => (name, Playlist.spend_step(name))) }
  }
}

fn rehearsal_of(text: Str) -> Rehearsal {
  rehearse(text, cancel_time: 0s, after_report: _ => {})
}

fn output_of(text: Str) -> Text { rehearsal_of(text).output() }

// These small cases shrink well. They have PERIOD 600, STOP 150, CALM 100 and MAXAGE 5000.
table Delay   | ms: Int {
  instant     | 0
  short       | 299
  half_period | 300
  period      | 600
  too_late    | 900
}

type Reply = still | at_calm | at_max_age | above_calm | at_stop | too_old | failure

data Call { delay: Delay, reply: Reply }
type Calls = List<Call> where it.size <= 10
type Need = Int where 1 <= it <= 3

const three_zones: List<(Text, List<Text>)> = [("c", ["y"]), ("b", ["y", "x"]), ("a", ["x"])]

fn step_of(call: Call) -> Step {
  delay = call.delay.ms
  match call.reply {
    :still => :answer(delay, 0, 0)
    :at_calm => :answer(delay, 100, 0)
    :at_max_age => :answer(delay, 50, 5000)
    :above_calm => :answer(delay, 101, 0)
    :at_stop => :answer(delay, 150, 0)
    :too_old => :answer(delay, 150, 5001)
    :failure => :failure(delay)
  }
}

test "the output matches the model's" (need: Need, starts_calm: Bool, x: Calls, y: Calls) {
  lead = List.filled(if starts_calm { need } else { 0 }, Call { delay: :short, reply: :still })
  case = Case {
    limits: Limits { rounds: 9, period: 600, stop: 150, calm: 100, need, max_age: 5000 },
    zones: Map.of_pairs(three_zones),
    steps: Map.of_pairs([("x", (lead + x).map(step_of)), ("y", (lead + y).map(step_of))]),
  }

  expect output_of(case.file()) == case.output()
}

test "the output matches the model's, whatever the limits, zones and sensors" (seed: u32) {
  var rng = random.new(seed)
  for _ in 0..5 {
    case = cases.draw(edit rng)
    file = case.file()  // It's on both sides, so that a failure shows it.
    expect (file, output_of(file)) == (file, case.output())
  }
}

test "the output matches the model's while means hover around MEAN" (seed: u32) {
  var rng = random.new(seed)
  case = cases.draw_long_blow(edit rng)
  file = case.file()
  expect (file, output_of(file)) == (file, case.output())
}

test "a gust leaves a ten-minute mean after exactly 6,000 rounds" {
  text = """
    config 6400 100 150 100 1 0
    zone a s
    rating a 1000000000 100 1 101 6000
    sensor s {"0:100:0 ".repeat(299)} 0:6100:0 {"0:100:0 ".repeat(6100)}
    """
  expect output_of(text)
    == "0 STOP a startup\n1 CLEAR a\n300 STOP a s=sustained\n6300 CLEAR a\nEND a open\n"
}

test "a mean is exact at the highest speeds" {
  text = """
    config 5 100 150 100 1 0
    zone a s
    rating a 1000000000 999999997 1 999999998 1000000000
    sensor s 0:999999997:0 0:999999998:0 0:999999998:0 0:999999999:0 0:999999997:0
    """
  expect output_of(text)
    == "0 STOP a startup\n1 CLEAR a\n4 STOP a s=sustained\n5 CLEAR a\nEND a open\n"
}

fn lines_of_others(case: Case, zone: Str) -> Text {
  output_of(case.file())
    .lines()
    .filter(line => {
      line.split(' ').get(if line.starts_with("END") { 1 } else { 2 }) != zone
    })
    .join("\n")
}

test "adding, changing or removing a zone's rating changes no other zone's lines" (seed: u32) {
  var rng = random.new(seed)
  var case = if rng.below(2) == 0 { cases.draw(edit rng) } else { cases.draw_long_blow(edit rng) }
  zone = case.zones.keys()[rng.below(case.zones.size)]
  case.ratings.swap_remove(zone)
  unrated = lines_of_others(case, zone)
  for _ in 0..3 {
    case.ratings[zone] = cases.draw_rating(edit rng, case.limits)
    file = case.file()
    expect (file, lines_of_others(case, zone)) == (file, unrated)
  }
}

test "P4: answers give the same output in every order, and in ties" {
  x = each(0, 100, 200)
  y = each(0, 100, 200)
  z = each(0, 100, 200)
  text = """
    config 2 600 150 100 1 5000
    zone b z y x
    zone a y
    sensor x {x}:10:0 {x}:200:0
    sensor y {y}:10:0 0:fail {y}:fail
    sensor z {z}:10:0 {z}:10:9000
    """

  expected = """
    0 STOP a startup
    0 STOP b startup
    1 CLEAR a
    1 CLEAR b
    2 STOP a y=failed
    2 STOP b x=wind,y=failed,z=stale
    END a stopped
    END b stopped\n
    """

  expect simulate(only: [], () => output_of(text)) == expected
}

test "rounds keep to their schedule, and are reported as soon as they have every result" {
  run = rehearsal_of(
    "config 3 600 150 100 1 0\nzone a s\nsensor s 250:0:0 silent 100:0:0\nsensor spare 1:fail"
  )

  expect run.times() == [0ms, 250ms, 1200ms, 1300ms, 1300ms]
  expect run.next_steps["spare"] == :failure(1ms)  // It's in no zone, so it wasn't called.
}

// Draws a scenario, and compares its output, and when each round is judged, with the model's.
fn expect_model_timing(seed: u32) {
  var rng = random.new(seed)
  case = cases.draw(edit rng)
  run = rehearsal_of(case.file())
  judged = case.rounds().map(round => round.judged_at)
  expect run.times().map(time => time.ms()) == [0] + judged + judged.last_items(1)
  expect run.output() == case.output()
}

test "P5: every round is judged when the model says, in any order of tasks" (seed: u32) {
  simulate(only: [], () => expect_model_timing(seed))
}

// Overruns each wait as Linux may for a program that runs under `nice`.
data LateTimer {}

LateTimer is Timer {
  forward block_core

  fn sleep(self, time: Duration) -> Timer.sleep {
    Timer.sleep(time + min(time.ms() / 200, 100) * 1ms)
  }
}

test "a timer that overruns long waits changes no line, and delays no round" (seed: u32) {
  with Timer = LateTimer {} { expect_model_timing(seed) }
}

test "a stall doesn't move the schedule" {
  text = "config 4 600 150 100 1 0\nzone a s\nsensor s 0:0:0 0:0:0 400:0:0 100:0:0"
  run = rehearse(text, cancel_time: 0s, after_report: lines => {
    // This misses all of round 2, and leaves round 3 too little time.
    if lines == "1 CLEAR a\n" { _ = Timer.sleep(1500ms) }
  })

  var output = ""
  for report in run.reports {
    for line in report.lines.lines() { output.add("{report.at.ms()}: {line}\n") }
  }

  expect output == """
    0: 0 STOP a startup
    0: 1 CLEAR a
    1500: 2 STOP a s=timeout
    1900: 4 CLEAR a
    1900: END a open\n
    """
}

// The output if the whole program is suspended for half a second, from 0.6 s in.
fn output_with_stall(text: Str) -> Text {
  var output = ""
  tasks.all(
    () => output = output_of(text),
    () => {
      _ = Timer.sleep(600ms)
      Timer.block_core(500ms)
    },
  )

  output
}

test "an answer or a retry that's lost to a stall stops the zone, and may then leave it open" {
  (lines, unstalled) = each(
    ("rating a 150 100 1 110 3\nsensor s 0:100:0 300:149:0 0:100:0", "2 STOP a s=sustained"),
    ("pause 200\nsensor s 0:0:0 0:fail 0:0:0 0:200:0", "3 STOP a s=wind"),
  )

  text = "config 3 500 150 100 1 0\nzone a s\n{lines}"
  expect output_of(text) == "0 STOP a startup\n1 CLEAR a\n{unstalled}\nEND a stopped\n"
  expect output_with_stall(text)
    == "0 STOP a startup\n1 CLEAR a\n2 STOP a s=timeout\n3 CLEAR a\nEND a open\n"
}

// The output on a machine where it takes time to judge a round, and as long to cancel one call as
// it takes a real machine to cancel a few thousand.
fn output_on_slow_machine(text: Str, judging_time: Duration = 0s) -> Text {
  rehearse(text, cancel_time: 1ms, after_report: _ => Timer.block_core(judging_time)).output()
}

test "P5: answers in a round's last millisecond count beside a silent or late sensor" {
  text = """
    config 10 100 150 100 10 0
    zone a s
    zone b t
    sensor s {"99:50:0 ".repeat(10)}
    sensor t {each("0:200:0 ", "", "105:50:0 ").repeat(10)}
    """
  expect output_on_slow_machine(text)
    == "0 STOP a startup\n0 STOP b startup\n10 CLEAR a\nEND a open\nEND b stopped\n"
}

// Whatever other sensors may do in a round: answer, fail, be late or be silent.
fn draw_any_step(edit rng: random.Rng, period: Int) -> Step {
  delay = [rng.below(period), period, period + rng.below(period)][rng.below(3)]
  steps: List<Step> = [:answer(delay, 0, 0), :failure(delay), :failure(0), :silent]
  steps[rng.below(steps.size)]
}

test "P5: a sensor that answers in time never loses a round, whatever the others do" (seed: u32) {
  var rng = random.new(seed)
  limits = Limits {
    rounds: 8,
    period: 100 + rng.below(900),
    stop: 150,
    calm: 100,
    need: 8,
    max_age: 0,
  }

  pause = [0, rng.below(limits.period), limits.period, 1_000_000_000][rng.below(4)]
  var case = Case { limits, zones: Map(), steps: Map(), pause }
  var sensors = List.filled_by(1 + rng.below(40), index => "t{index}") + ["s"]
  rng.shuffle(edit sensors)
  for sensor in sensors {
    case.zones[sensor] = [sensor]
    case.steps[sensor] = List.filled_by(rng.below(17), _ => draw_any_step(edit rng, limits.period))
  }

  // Its answers leave only enough time to judge the round, as they would have to if it were alone.
  margin = 1 + rng.below(5)
  case.steps["s"] = List.filled(limits.rounds, :answer(limits.period - margin, 0, 0))
  file = case.file()
  output = output_on_slow_machine(file, judging_time: margin * 1ms)
  expect (file, output.contains("8 CLEAR s\n")) == (file, true)
}

// Lines for this many silent sensors, which are all in the zone `quiet`.
fn silent_sensors(count: Int) -> Text {
  names = List.filled_by(count, index => "t{index}")
  "zone quiet {names.join(" ")}\n" + names.map(name => "sensor {name}\n").join("")
}

test "P5: the next round's calls come first, even if the last reply is exactly at the deadline" {
  text = """
    config 2 100 150 100 2 0
    zone a s
    zone b t
    sensor s 99:50:0 99:50:0
    sensor t {each("100:fail", "100:50:0")}
    """
  expect output_on_slow_machine(text, judging_time: 1ms).contains("2 CLEAR a\n")
}

test "P5: a sensor that has missed one round is called before those that have missed more" {
  text = """
    config 3 100 150 100 1 0
    {silent_sensors(40)}
    zone a s
    sensor s 98:50:0 silent 98:50:0
    """
  expect output_on_slow_machine(text).contains("1 CLEAR a\n2 STOP a s=timeout\n3 CLEAR a\n")
}

test "P5: a retry doesn't wait until every silent sensor's call has been canceled" {
  text = """
    config 2 1000 150 100 2 0
    {silent_sensors(600)}
    zone a s
    sensor s 0:50:0 1:fail 700:50:0
    """
  expect output_on_slow_machine(text).contains("2 CLEAR a\n")
}

test "a machine that's rounds behind still calls each sensor once a round, and no more" {
  (count, cancel_time) = each((300, 1ms), (3, 100ms))  // A few sensors get tried in more orders.
  text = """
    config 4 100 150 100 1 0
    {silent_sensors(count)}
    zone a s
    sensor s 0:0:0 silent 0:0:0 99:0:0 1:fail
    """
  run = simulate(only: [], () => rehearse(text, cancel_time, _ => {}))
  expect run.output().ends_with("1 CLEAR a\n2 STOP a s=timeout\nEND a stopped\nEND quiet stopped\n")
  expect run.next_steps["s"] == :failure(1ms)
}

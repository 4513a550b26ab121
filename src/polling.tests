import sim
import ./player { Player, Playlist }
import ./scenario

data Round { outcomes: List<Outcome>, took: Duration }

// Polls one sensor for each script, in consecutive rounds that have these times to their deadlines.
// A round that starts at the last one's deadline has its time counted from there.
fn play(scripts: [Str], time_limits: [Duration], pause: Duration = 0s) -> List<Round> {
  sim.set_max_delay(0ms)
  sensors = List.filled_by(scripts.size, index => "s{index}")
  var text = "config 1 600 150 100 1 5000\nzone a {sensors.join(" ")}\n"
  for index, steps in scripts { text.add("sensor {sensors[index]} {steps}\n") }
  parsed = scenario.parse(text)
  var rounds = List<Round>()
  with Playlist = copy parsed.scripts, Anemometers = Player {} {
    with_sensors(sensors, pause, poll_round => rounds = poll_rounds(poll_round, time_limits))
  }

  rounds
}

fn poll_rounds(poll_round: Poll, time_limits: [Duration]) -> List<Round> {
  List.filled_by(time_limits.size, index => {
    began = Clock.monotonic()
    deadline = began + time_limits[index]
    next_deadline = time_limits.get(index + 1).map(limit => max(began, deadline) + limit)
    outcomes = poll_round(index + 1, deadline, next_deadline)
    Round { outcomes: outcomes.values(), took: Clock.monotonic() - began }
  })
}

// One sensor's outcome in a round of 600 ms, and how long the round took.
fn poll_one(steps: Str, pause: Duration) -> (Outcome, Duration) {
  round = play([steps], [600ms], pause)[0]
  (round.outcomes[0], round.took)
}

test poll_one {
  "599:10:0", 0ms                 => (:answered(10, 0ms), 599ms)
  "600:10:0", 0ms                 => (:timeout, 600ms)
  "silent 0:10:0", 0ms            => (:timeout, 600ms)
  "100:fail 200:120:0", 0ms       => (:answered(120, 0ms), 300ms)
  "100:fail 200:fail 0:10:0", 0ms => (:failed, 300ms)
  "400:fail 400:10:0", 0ms        => (:timeout, 600ms)
  "300:fail 300:fail", 0ms        => (:timeout, 600ms)
  "0:10:5001 0:10:0", 0ms         => (:answered(10, 5001ms), 0ms)
  "100:fail 100:50:7", 300ms      => (:answered(50, 7ms), 500ms)
  "100:fail 0:50:0", 1ms          => (:answered(50, 0ms), 101ms)
  "299:fail 0:50:0", 300ms        => (:answered(50, 0ms), 599ms)
  "300:fail 0:50:0", 300ms        => (:timeout, 600ms)
  "100:fail 200:50:0", 300ms      => (:timeout, 600ms)
  "0:fail 0:50:0", 200h           => (:timeout, 600ms)
  "50:fail 50:fail 0:50:0", 100ms => (:failed, 200ms)
  "0:50:5001 0:50:0", 300ms       => (:answered(50, 5001ms), 0ms)
  "600:fail 0:50:0", 300ms        => (:timeout, 600ms)
}

test "sensors are called at once, and the round ends with the last answer" {
  expect play(["400:10:0", "300:200:0", "400:120:0"], [600ms]) == [
    Round { outcomes: [:answered(10, 0ms), :answered(200, 0ms), :answered(120, 0ms)], took: 400ms },
  ]
}

test "P5: silent sensors delay no call or retry, and don't hold the round past its deadline" {
  expect play(["silent", "599:10:0", "300:fail 299:10:0", ""], [600ms]) == [
    Round { outcomes: [:timeout, :answered(10, 0ms), :answered(10, 0ms), :timeout], took: 600ms },
  ]
}

test "a sensor that times out is called last, and gets its place back when it replies" {
  missed = each("silent", "600:0:0", "600:fail")
  _ = play(["{missed} 0:0:0 0:0:0", "0:0:0 0:0:0 0:0:0"], [600ms, 600ms, 600ms])
  expect Anemometers.read.calls.map(call => call.args.sensor).join(" ") == "s0 s1 s1 s0 s0 s1"
}

test "a failure at the deadline isn't retried" {
  expect play(["600:fail 0:10:0"], [600ms, 600ms])[1].outcomes == [:answered(10, 0ms)]
}

test "a round that starts past its deadline spends a step, and doesn't count the answer" {
  rounds = play(["0:10:0 0:200:0"], [-1s, 600ms])
  expect rounds[0].outcomes == [:timeout]
  expect rounds[1].outcomes == [:answered(200, 0ms)]
}

test "each sensor's pause is its own" {
  scripts = ["0:fail 290:10:0", "100:fail 150:20:0", "200:fail 0:30:0", "550:40:0"]
  outcomes: List<Outcome> = [
    :answered(10, 0ms),
    :answered(20, 0ms),
    :answered(30, 0ms),
    :answered(40, 0ms),
  ]
  expect play(scripts, [600ms], pause: 300ms) == [Round { outcomes, took: 590ms }]
}

test "a pause that reaches the deadline leaves the retry's step for the next round" {
  expect play(["200:fail 0:10:0 0:200:0"], [600ms, 600ms], pause: each(400ms, 401ms, 200h)) == [
    Round { outcomes: [:timeout], took: 600ms },
    Round { outcomes: [:answered(10, 0ms)], took: 0ms },
  ]
}

// Every wait that takes any time at all runs this much over, as if the machine had stalled.
data StallingTimer { stall: Duration }

StallingTimer is Timer {
  forward block_core

  fn sleep(self, time: Duration) -> Timer.sleep {
    Timer.sleep(if time > 0s { time + @stall } else { time })
  }
}

test "no retry is made if a stall carries the pause to the deadline" {
  rounds = with Timer = StallingTimer { stall: each(590ms, 5s) } {
    play(["0:fail 0:10:0 0:200:0"], [600ms, 1m], pause: 10ms)  // Round 2 outlasts the stall.
  }

  expect rounds.flat_map(round => round.outcomes) == [:timeout, :answered(10, 0ms)]
}

// Simulated time limits never overrun, so only slow/punctual.py can show the harm of this.
test "a round wakes shortly before its deadline, even if every sensor is silent" {
  _ = play(["silent"], [1m])
  finished = Timer.sleep.calls.filter(call => call.result == :woke)
  expect 59_950 <= finished.sum(call => call.args.time.ms()) <= 60_000
}

// How many sleeps run to their end in one sensor's round. `calls` is never reset during a test.
fn wakings(steps: Str, pause: Duration) -> Int {
  earlier = Timer.sleep.calls.size
  _ = poll_one(steps, pause)
  Timer.sleep.calls[earlier..].count(call => call.result == :woke)
}

test "P5: a late or pausing sensor wakes no more often in its round than a silent one" {
  when_silent = wakings("silent", 0ms)
  expect wakings(each("610:0:0", "660:fail"), 0ms) == when_silent
  expect wakings("0:fail", each(610ms, 200h)) == when_silent + 1  // The failure is one.
}

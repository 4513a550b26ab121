// These tests run the real main on a simulated machine.
import random
import sim
import tasks
import unix
import server/scenarios { CommandResult, run_command, start_command }
import ./cases

// Runs a test's commands on a machine whose file s.txt holds this scenario.
fn with_scenario(contents: [u8], scene: fn()) {
  scenarios.run(main, autostart: false, files: [("s.txt", contents)], scene)
}

test "anything but one argument is a usage error" with scenarios {
  arguments = each("", "s.txt s.txt")
  with_scenario("", () => {
    expect run_command(arguments) == CommandResult { exit_code: 2, stderr: "usage\n" }
  })
}

test "a missing or unreadable file is reported" with scenarios {
  file = each("none.txt", ".", "''", "--help")
  with_scenario("", () => {
    expect run_command(file) == CommandResult { exit_code: 3, stderr: "cannot read\n" }
  })
}

test "a malformed scenario is reported" with scenarios {
  contents = each(
    "zone a ghost\n",
    "config 1 300 150 100 1 5000\nzone a ghost\nsensor s 0:10:0\n",
    "config 1 300 100 100 1 5000\nzone a s\nsensor s 0:10:0\n",
    "config 1 400 150 100 1 5000\nzone a\ts\nsensor s 0:10:0\n",
    "config 1 300 150 100 1 5000\nzone a s\nsensor s 0:10:0\nrating s 110 80 1\n",
    "config 1 300 150 100 1 5000\nrating a 110 80 1\nzone a s\nsensor s 0:10:0\nrating a 110 80 1\n",
    "config 1 300 150 100 1 5000\nzone a s\nsensor s 0:10:0\nrating a 110 80 1 110 3\n",
    "config 1 1000 150 100 1 5000\npause 0\nzone a s\nsensor s 0:50:0\npause 0\n",
    "config 1 1000 150 100 1 5000\npause 100 200\nzone a s\nsensor s 0:50:0\n",
  )

  with_scenario(contents, () => {
    expect run_command("s.txt") == CommandResult { exit_code: 4, stderr: "malformed\n" }
  })
}

fn expect_output(contents: Str, expected: Str) {
  with_scenario(contents, () => {
    sim.set_max_delay(0ms)
    expect run_command("s.txt") == CommandResult { stdout: expected }
  })
}

test "a zone clears after NEED calm rounds, and stops at STOP" with scenarios {
  contents = """
    config 3 300 150 100 2 5000
    zone a s
    sensor s 0:100:0 0:50:5000 0:150:0
    """
  expect_output(contents, "0 STOP a startup\n2 CLEAR a\n3 STOP a s=wind\nEND a stopped\n")
}

test "a breeze breaks the streak, but doesn't stop an open zone" with scenarios {
  contents = """
    config 5 300 150 100 2 5000
    zone a s
    sensor s 0:50:0 0:101:0 0:50:0 0:50:0 0:149:0
    """
  expect_output(contents, "0 STOP a startup\n4 CLEAR a\nEND a open\n")
}

test "a stop lists every cause, sorted by sensor" with scenarios {
  contents = """
    config 2 400 150 100 1 5000
    zone a w t s f
    sensor w 0:10:0 0:200:0
    sensor t 0:10:0
    sensor s 0:10:0 0:200:5001
    sensor f 0:10:0 0:fail 0:fail 0:10:0
    """
  expect_output(
    contents,
    "0 STOP a startup\n1 CLEAR a\n2 STOP a f=failed,s=stale,t=timeout,w=wind\nEND a stopped\n",
  )
}

test "a shared sensor is called once a round" with scenarios {
  contents = """
    config 2 600 150 100 1 5000
    zone b x y
    zone a x
    sensor x 300:10:0 0:20:0
    sensor y 0:10:0 300:160:0
    """
  expect_output(
    contents,
    "0 STOP a startup\n0 STOP b startup\n1 CLEAR a\n1 CLEAR b\n2 STOP b y=wind\nEND a open\nEND b stopped\n",
  )
}

test "a late answer never counts" with scenarios {
  contents = """
    config 3 700 150 100 1 5000
    zone a s
    sensor s 0:10:0 900:200:0 400:10:0
    """
  expect_output(
    contents,
    "0 STOP a startup\n1 CLEAR a\n2 STOP a s=timeout\n3 CLEAR a\nEND a open\n",
  )
}

test "a retry has the same deadline" with scenarios {
  contents = """
    config 2 600 150 100 1 5000
    zone a s
    sensor s 0:fail 0:10:0 400:fail 400:10:0
    """
  expect_output(contents, "0 STOP a startup\n1 CLEAR a\n2 STOP a s=timeout\nEND a stopped\n")
}

test "a reply exactly at the deadline is a timeout, and isn't retried" with scenarios {
  steps = each("400:10:0 0:10:0", "400:fail 0:10:0 0:200:0", "200:fail 200:fail 0:10:0")
  expect_output(
    "config 3 400 150 100 1 5000\nzone a s\nsensor s 0:10:0 {steps}\n",
    "0 STOP a startup\n1 CLEAR a\n2 STOP a s=timeout\n3 CLEAR a\nEND a open\n",
  )
}

test "a file may have CR LF and a byte order mark" with scenarios {
  expect_output(
    "\u{feff}config 2 400 150 100 1 5000\r\n\r\nzone a s\r\nsensor s 0:10:0 0:150:0\r\n",
    "0 STOP a startup\n1 CLEAR a\n2 STOP a s=wind\nEND a stopped\n",
  )
}

test "a silent sensor doesn't hold up the others" with scenarios {
  contents = """
    config 1 700 150 100 1 5000
    zone a p
    zone b q r s
    sensor p silent
    sensor q 400:10:0
    sensor r 400:10:0
    sensor s 400:10:0
    """
  expect_output(
    contents,
    "0 STOP a startup\n0 STOP b startup\n1 CLEAR b\nEND a stopped\nEND b open\n",
  )
}

test "beside a silent sensor, an answer counts only if it's before the deadline" with scenarios {
  contents = """
    config 5 500 150 100 1 0
    zone a s
    zone b t
    sensor s 400:50:0 500:50:0 400:50:0 501:50:0 400:50:0
    sensor t
    """

  expected = """
    0 STOP a startup
    0 STOP b startup
    1 CLEAR a
    2 STOP a s=timeout
    3 CLEAR a
    4 STOP a s=timeout
    5 CLEAR a
    END a open
    END b stopped\n
    """

  expect_output(contents, expected)
}

test "a call that's pending at the deadline leaves nothing behind for the next round"
    with scenarios {
  contents = """
    config 4 500 150 100 1 0
    zone a s
    zone b t
    sensor s 0:50:0 500:fail 0:50:0 200:fail 200:200:0
    sensor t 0:50:0 silent 5000:50:0 400:50:0
    """

  expected = """
    0 STOP a startup
    0 STOP b startup
    1 CLEAR a
    1 CLEAR b
    2 STOP a s=timeout
    2 STOP b t=timeout
    3 CLEAR a
    4 STOP a s=wind
    4 CLEAR b
    END a stopped
    END b open\n
    """

  expect_output(contents, expected)
}

test "a pause that reaches the deadline holds up no call of the next round" with scenarios {
  contents = """
    config 3 500 150 100 1 0
    pause 60000
    zone a s
    zone b t
    sensor s 0:50:0 400:fail 0:50:0
    sensor t 400:50:0 400:50:0 400:50:0
    """

  expected = """
    0 STOP a startup
    0 STOP b startup
    1 CLEAR a
    1 CLEAR b
    2 STOP a s=timeout
    3 CLEAR a
    END a open
    END b open\n
    """

  expect_output(contents, expected)
}

test "STOP, CALM and MAXAGE are the scenario's own" with scenarios {
  (stop, calm, max_age) = each((2, 0, 0), (40, 20, 70), (900, 600, 80_000))
  contents = """
    config 6 100 {stop} {calm} 1 {max_age}
    zone a s
    sensor s 0:{calm + 1}:0 0:{calm}:{max_age} 0:{stop - 1}:0 0:{stop}:0 0:0:0 0:0:{max_age + 1}
    """
  expect_output(
    contents,
    "0 STOP a startup\n2 CLEAR a\n4 STOP a s=wind\n5 CLEAR a\n6 STOP a s=stale\nEND a stopped\n",
  )
}

test "NEED is the scenario's own, and one breeze starts the count again" with scenarios {
  need = each(1, 4, 300)
  contents = """
    config {2 * need} 100 150 100 {need} 0
    zone a s
    sensor s {"0:0:0 ".repeat(need - 1)} 0:101:0 {"0:0:0 ".repeat(need)}
    """
  expect_output(contents, "0 STOP a startup\n{2 * need} CLEAR a\nEND a open\n")
}

test "zones that share a sensor each judge it by their own limits" with scenarios {
  contents = """
    rating sheet 110 80 3
    config 8 300 150 100 2 5000
    zone sheet m
    zone yard m
    zone bare m
    rating bare 170 130 1
    sensor m 0:80:0 0:80:0 0:80:0 0:109:0 0:110:0 0:150:0 0:170:0 0:130:0
    """

  expected = """
    0 STOP bare startup
    0 STOP sheet startup
    0 STOP yard startup
    1 CLEAR bare
    2 CLEAR yard
    3 CLEAR sheet
    5 STOP sheet m=wind
    6 STOP yard m=wind
    7 STOP bare m=wind
    8 CLEAR bare
    END bare open
    END sheet stopped
    END yard stopped\n
    """

  expect_output(contents, expected)
}

test "a mean at MEAN stops a zone, and one a fraction below it doesn't" with scenarios {
  contents = """
    config 5 300 150 100 1 5000
    zone a s
    zone b s
    rating a 150 100 1 120 3
    sensor s 0:100:0 0:130:0 0:129:0 0:101:0 0:100:0
    """

  expected = """
    0 STOP a startup
    0 STOP b startup
    1 CLEAR a
    1 CLEAR b
    4 STOP a s=sustained
    5 CLEAR a
    END a open
    END b open\n
    """

  expect_output(contents, expected)
}

test "a gust stays in the mean until it leaves the window, and a lull isn't calm" with scenarios {
  contents = """
    config 9 300 150 100 1 5000
    zone long s
    zone short s
    rating short 150 100 2 120 3
    rating long 150 100 2 120 1000000000
    sensor s 0:100:0 0:100:0 0:400:0 0:60:0 0:60:0 0:60:0 0:60:0 0:60:0 0:60:0
    """

  expected = """
    0 STOP long startup
    0 STOP short startup
    2 CLEAR long
    2 CLEAR short
    3 STOP long s=wind
    3 STOP short s=wind
    7 CLEAR short
    9 CLEAR long
    END long open
    END short open\n
    """

  expect_output(contents, expected)
}

test "a late, failed or stale round takes a place in the window, and adds no speed" with scenarios {
  contents = """
    config 4 400 150 100 1 5000
    zone a p
    rating a 150 100 1 120 3
    zone b q
    rating b 150 100 1 120 3
    zone c r
    rating c 150 100 1 120 3
    zone d s
    rating d 150 100 1 120 3
    zone e t
    rating e 150 100 1 120 3
    sensor p 0:140:0 700:0:0 0:100:0 0:100:0
    sensor q 0:140:0 0:fail 0:fail 0:100:0 0:100:0
    sensor r 0:140:0 0:0:5001 0:100:0 0:100:0
    sensor s 0:139:0 0:900:5001 0:100:0 0:100:0
    sensor t 0:400:0 silent 0:100:0 0:100:0
    """

  expected = """
    0 STOP a startup
    0 STOP b startup
    0 STOP c startup
    0 STOP d startup
    0 STOP e startup
    3 CLEAR d
    4 CLEAR a
    4 CLEAR b
    4 CLEAR c
    4 CLEAR e
    END a open
    END b open
    END c open
    END d open
    END e open\n
    """

  expect_output(contents, expected)
}

test "a gust that comes too late is left out of the mean" with scenarios {
  contents = """
    config 3 500 150 100 1 0
    zone a s
    zone b t
    rating a 150 100 1 110 3
    rating b 150 100 1 110 3
    sensor s 0:100:0 300:149:0 0:100:0
    sensor t 0:100:0 600:149:0 0:100:0
    """

  expected = """
    0 STOP a startup
    0 STOP b startup
    1 CLEAR a
    1 CLEAR b
    2 STOP a s=sustained
    2 STOP b t=timeout
    3 CLEAR b
    END a stopped
    END b open\n
    """

  expect_output(contents, expected)
}

test "each sensor has its own mean, and an answer to a retry enters it" with scenarios {
  contents = """
    config 4 400 150 100 1 5000
    zone hoist mast gate
    zone roof top mast gate
    rating hoist 150 100 1 120 3
    rating roof 160 100 1 130 3
    sensor mast 0:0:0 0:fail 0:145:5000 0:145:0 0:100:0
    sensor gate 0:0:0 0:0:0 0:0:0 0:0:0
    sensor top 0:0:0 0:0:0 0:159:0 0:160:0
    """

  expected = """
    0 STOP hoist startup
    0 STOP roof startup
    1 CLEAR hoist
    1 CLEAR roof
    4 STOP hoist mast=sustained
    4 STOP roof mast=sustained,top=wind
    END hoist stopped
    END roof stopped\n
    """

  expect_output(contents, expected)
}

test "an answer after a pause is judged like any other, and is no older for it" with scenarios {
  contents = """
    config 2 1000 150 100 1 5000
    pause 300
    zone a s
    sensor s 100:fail 100:50:5000 0:fail 0:150:0
    """
  expect_output(contents, "0 STOP a startup\n1 CLEAR a\n2 STOP a s=wind\nEND a stopped\n")
}

test "a pause can make a retry too late, and one of 0 doesn't" with scenarios {
  contents = "config 3 1000 150 100 1 5000\nzone a s\nsensor s 0:50:0 300:fail 500:50:0 0:50:0\n"
  (paused, ending) = each(
    ("pause 400\n{contents}", "2 STOP a s=timeout\n3 CLEAR a\nEND a open\n"),
    ("{contents}pause 0\n", "END a open\n"),
  )

  expect_output(paused, "0 STOP a startup\n1 CLEAR a\n{ending}")
}

test "no pause follows a second failure" with scenarios {
  contents = """
    config 3 1000 150 100 1 5000
    pause 600
    zone a s
    sensor s 0:50:0 0:fail 200:fail 800:50:0
    """
  expect_output(contents, "0 STOP a startup\n1 CLEAR a\n2 STOP a s=failed\n3 CLEAR a\nEND a open\n")
}

test "no pause follows a stale reading or a timeout" with scenarios {
  contents = """
    config 5 300 150 100 1 5000
    pause 1000000000
    zone a s
    sensor s 0:50:0 0:50:5001 0:50:0 silent 0:50:0
    """

  expected = """
    0 STOP a startup
    1 CLEAR a
    2 STOP a s=stale
    3 CLEAR a
    4 STOP a s=timeout
    5 CLEAR a
    END a open\n
    """

  expect_output(contents, expected)
}

test "a shared sensor pauses once, and its retry's answer enters a mean" with scenarios {
  contents = """
    config 2 1000 150 100 1 5000
    pause 400
    zone bare mast pause
    zone sheet mast
    rating sheet 140 80 1 100 2
    sensor mast 0:fail 400:80:0 0:fail 0:120:0
    sensor pause 400:fail 0:50:0 0:50:0
    """

  expected = """
    0 STOP bare startup
    0 STOP sheet startup
    1 CLEAR bare
    1 CLEAR sheet
    2 STOP sheet mast=sustained
    END bare open
    END sheet stopped\n
    """

  expect_output(contents, expected)
}

// Round 1 is judged at 2 s and clears a and c. Round 2 starts at 10 s, finds wind at x at once, and
// is judged at 20 s, when y times out.
const long_scenario = """
  config 1000000000 10000 150 100 1 5000
  zone c x
  zone b y
  zone a x
  sensor x 2000:10:0 0:200:0
  sensor y 0:120:0
  """

const startup = "0 STOP a startup\n0 STOP b startup\n0 STOP c startup\n"
const cleared = "1 CLEAR a\n1 CLEAR c\n"
const shut_down = "2 STOP a shutdown\n2 STOP c shutdown\n"

table Phase       | at: Duration | before: Str | after: Str {
  first_round     | 1s           | ""          | ""
  between_rounds  | 5s           | cleared     | shut_down
  partly_answered | 15s          | cleared     | shut_down
  already_stopped | 25s          | "1 CLEAR a\n1 CLEAR c\n2 STOP a x=wind\n2 STOP c x=wind\n" | ""
}

// R9's signals.
const stop_signals: List<unix.SignalKind> = [:int, :term, :hup]

test "P6: a signal stops every zone, and ends the program within a second" with scenarios {
  phase = each(Phase.all)
  signal = each(stop_signals)
  with_scenario(long_scenario, () => {
    sim.set_max_delay(0ms)
    process = start_command("s.txt")
    _ = tasks.sleep(phase.at)
    expect process.stdout() == startup + phase.before

    process.signal(signal)
    expect process.wait_for_exit(1s) == 0
    expect process.stdout()
      == "{startup}{phase.before}{phase.after}END a stopped\nEND b stopped\nEND c stopped\n"
    expect process.stderr() == ""
  })
}

// Sends these signals together, this long after the start, and returns the whole output. The
// program has to end cleanly within a second.
fn output_with_signals(contents: Str, after: Duration, signals: [unix.SignalKind]) -> Text {
  var output = ""
  with_scenario(contents, () => {
    sim.set_max_delay(0ms)
    process = start_command("s.txt")
    _ = tasks.sleep(after)
    for signal in signals { process.signal(signal) }
    expect process.wait_for_exit(1s) == 0
    expect process.stderr() == ""
    output = process.stdout()
  })

  output
}

// Each signal alone, and followed by each signal.
const signal_runs: List<List<unix.SignalKind>> = stop_signals.flat_map(runs_starting_with)

fn runs_starting_with(first: unix.SignalKind) -> List<List<unix.SignalKind>> {
  var runs: List<List<unix.SignalKind>> = [[first]]
  for second in stop_signals { runs.push([first, second]) }
  runs
}

// Round 1 clears the zone. In round 2, from 10 s to 20 s, the sensor fails at 12 s and is retried.
fn scenario_with_retry(rounds: Int, retry: Str) -> Text {
  "config {rounds} 10000 150 100 1 0\nzone a s\nsensor s 0:0:0 2000:fail {retry} 0:0:0"
}

const round_2_discarded = "0 STOP a startup\n1 CLEAR a\n2 STOP a shutdown\nEND a stopped\n"

test "a calm zone ends open, unless the terminal hangs up" with scenarios {
  contents = "config 3 2000 150 100 1 5000\nzone a s\nsensor s 0:10:0 0:10:0 0:10:0\n"
  hangs_up = each(false, true)
  if hangs_up {
    expect output_with_signals(contents, 1s, [:hup]) == round_2_discarded
  } else {
    expect_output(contents, "0 STOP a startup\n1 CLEAR a\nEND a open\n")
  }
}

test "P6: signals during a retry discard the round, even the last" with scenarios {
  contents = scenario_with_retry(each(2, 9), each("3000:0:0", "3000:200:0", "3000:fail", "silent"))
  signals = signal_runs[each(0..signal_runs.size)]
  expect output_with_signals(contents, each(12s, 13s, 14_999ms), signals) == round_2_discarded
}

test "P6: signals during a pause discard the round, even the last" with scenarios {
  contents = "pause {each(3000, 1_000_000_000)}\n{scenario_with_retry(each(2, 9), "0:0:0")}"
  signals = signal_runs[each(0..signal_runs.size)]
  expect output_with_signals(contents, each(12s, 13s, 14_999ms), signals) == round_2_discarded
}

test "P6: a round that ends just as a signal is sent is judged or discarded whole" with scenarios {
  (retry, end, stop_line) = each(
    ("3000:0:0", 15s, "3 STOP a shutdown"),
    ("3000:200:0", 15s, "2 STOP a s=wind"),
    ("3000:fail", 15s, "2 STOP a s=failed"),
    ("silent", 20s, "2 STOP a s=timeout"),
  )

  contents = scenario_with_retry(9, "{retry} silent")
  judged = "0 STOP a startup\n1 CLEAR a\n{stop_line}\nEND a stopped\n"
  offset = each(-1ms, 0ms, 1ms)
  output = output_with_signals(contents, end + offset, [each(stop_signals)])
  expect (offset <= 0ms and output == round_2_discarded) or (offset >= 0ms and output == judged)
}

test "P6: with signals in any round, the output matches the model's" (seed: u32) with scenarios {
  var rng = random.new(seed)
  case = cases.draw(edit rng)
  rounds = case.rounds()
  round = rounds[rng.below(rounds.size)]
  moments = [
    round.start,
    round.judged_at - 1,
    round.judged_at,
    round.start + rng.below(case.limits.period),
  ]
  moment = max(moments[rng.below(moments.size)], 1)  // At 0, FILE is still being loaded.
  output = output_with_signals(case.file(), moment * 1ms, signal_runs[rng.below(signal_runs.size)])

  // These differ only if a round ends at that very moment, when either may come first.
  fewest = rounds.count(past => past.judged_at < moment)
  most = rounds.count(past => past.judged_at <= moment)
  allowed = List.filled_by(most - fewest + 1, extra => case.output_after(fewest + extra))
  expect allowed.has(output)
}

test "the program gives up when its reader has gone" with scenarios {
  with_scenario(long_scenario, () => {
    process = start_command("s.txt")
    _ = tasks.sleep(1s)
    process.close_output()
    expect process.wait_for_exit(2s) == 1
    expect process.stderr() == "cannot write\n"
  })
}

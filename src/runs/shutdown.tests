// Runs that are cut short, by a signal or by the loss of their reader (R9, R11 and P6).
import random
import sim
import tasks
import unix
import server/scenarios { start_command }
import ../cases
import ../main { expect_output, with_scenario }

// R9's signals.
const stop_signals: List<unix.SignalKind> = [:int, :term, :hup]

// Each signal alone, and followed by each signal.
const signal_runs: List<List<unix.SignalKind>> = stop_signals.flat_map(runs_starting_with)

fn runs_starting_with(first: unix.SignalKind) -> List<List<unix.SignalKind>> {
  var runs: List<List<unix.SignalKind>> = [[first]]
  for second in stop_signals { runs.push([first, second]) }
  runs
}

// Round 1 is judged at 2 s and clears a and c. Round 2 starts at 10 s, finds wind at x at once, and
// is judged at 20 s, when y times out.
const long_scenario = """
  config 1000000000 10000 150 100 1 5000
  zone c x
  zone b y
  zone a x
  sensor x 2000:10:0 0:200:0
  sensor y 0:120:0
  """

const startup = "0 STOP a startup\n0 STOP b startup\n0 STOP c startup\n"
const cleared = "1 CLEAR a\n1 CLEAR c\n"
const shut_down = "2 STOP a shutdown\n2 STOP c shutdown\n"

table Phase       | at: Duration | before: Str | after: Str {
  first_round     | 1s           | ""          | ""
  between_rounds  | 5s           | cleared     | shut_down
  partly_answered | 15s          | cleared     | shut_down
  already_stopped | 25s          | "1 CLEAR a\n1 CLEAR c\n2 STOP a x=wind\n2 STOP c x=wind\n" | ""
}

// Round 1 clears the zone. In round 2, from 10 s to 20 s, the sensor fails at 12 s and is retried.
fn scenario_with_retry(rounds: Int, retry: Str) -> Text {
  "config {rounds} 10000 150 100 1 0\nzone a s\nsensor s 0:0:0 2000:fail {retry} 0:0:0"
}

const round_2_discarded = "0 STOP a startup\n1 CLEAR a\n2 STOP a shutdown\nEND a stopped\n"

// Sends these signals together, this long after the start, and returns the whole output. The
// program has to end cleanly within a second.
fn output_with_signals(contents: Str, after: Duration, signals: [unix.SignalKind]) -> Text {
  var output = ""
  with_scenario(contents, () => {
    sim.set_max_delay(0ms)
    process = start_command("s.txt")
    _ = tasks.sleep(after)
    for signal in signals { process.signal(signal) }
    expect process.wait_for_exit(1s) == 0
    expect process.stderr() == ""
    output = process.stdout()
  })

  output
}

test "P6: a signal stops every zone, and ends the program within a second" with scenarios {
  phase = each(Phase.all)
  signal = each(stop_signals)
  with_scenario(long_scenario, () => {
    sim.set_max_delay(0ms)
    process = start_command("s.txt")
    _ = tasks.sleep(phase.at)
    expect process.stdout() == startup + phase.before

    process.signal(signal)
    expect process.wait_for_exit(1s) == 0
    expect process.stdout()
      == "{startup}{phase.before}{phase.after}END a stopped\nEND b stopped\nEND c stopped\n"
    expect process.stderr() == ""
  })
}

test "a calm zone ends open, unless the terminal hangs up" with scenarios {
  contents = "config 3 2000 150 100 1 5000\nzone a s\nsensor s 0:10:0 0:10:0 0:10:0\n"
  hangs_up = each(false, true)
  if hangs_up {
    expect output_with_signals(contents, 1s, [:hup]) == round_2_discarded
  } else {
    expect_output(contents, "0 STOP a startup\n1 CLEAR a\nEND a open\n")
  }
}

test "P6: signals during a retry discard the round, even the last" with scenarios {
  contents = scenario_with_retry(each(2, 9), each("3000:0:0", "3000:200:0", "3000:fail", "silent"))
  signals = signal_runs[each(0..signal_runs.size)]
  expect output_with_signals(contents, each(12s, 13s, 14_999ms), signals) == round_2_discarded
}

test "P6: signals during a pause discard the round, even the last" with scenarios {
  contents = "pause {each(3000, 1_000_000_000)}\n{scenario_with_retry(each(2, 9), "0:0:0")}"
  signals = signal_runs[each(0..signal_runs.size)]
  expect output_with_signals(contents, each(12s, 13s, 14_999ms), signals) == round_2_discarded
}

test "P6: a round that ends just as a signal is sent is judged or discarded whole" with scenarios {
  (retry, end, stop_line) = each(
    ("3000:0:0", 15s, "3 STOP a shutdown"),
    ("3000:200:0", 15s, "2 STOP a s=wind"),
    ("3000:fail", 15s, "2 STOP a s=failed"),
    ("silent", 20s, "2 STOP a s=timeout"),
  )

  contents = scenario_with_retry(9, "{retry} silent")
  judged = "0 STOP a startup\n1 CLEAR a\n{stop_line}\nEND a stopped\n"
  offset = each(-1ms, 0ms, 1ms)
  output = output_with_signals(contents, end + offset, [each(stop_signals)])
  expect (offset <= 0ms and output == round_2_discarded) or (offset >= 0ms and output == judged)
}

test "P6: with signals in any round, the output matches the model's" (seed: u32) with scenarios {
  var rng = random.new(seed)
  case = cases.draw(edit rng)
  rounds = case.rounds()
  round = rounds[rng.below(rounds.size)]
  moments = [
    round.start,
    round.judged_at - 1,
    round.judged_at,
    round.start + rng.below(case.limits.period),
  ]
  moment = max(moments[rng.below(moments.size)], 1)  // At 0, FILE is still being loaded.
  output = output_with_signals(case.file(), moment * 1ms, signal_runs[rng.below(signal_runs.size)])

  // These differ only if a round ends at that very moment, when either may come first.
  fewest = rounds.count(past => past.judged_at < moment)
  most = rounds.count(past => past.judged_at <= moment)
  allowed = List.filled_by(most - fewest + 1, extra => case.output_after(fewest + extra))
  expect allowed.has(output)
}

test "the program gives up when its reader has gone" with scenarios {
  with_scenario(long_scenario, () => {
    process = start_command("s.txt")
    _ = tasks.sleep(1s)
    process.close_output()
    expect process.wait_for_exit(2s) == 1
    expect process.stderr() == "cannot write\n"
  })
}

// These tests run the real main on a simulated machine.
import sim
import tasks
import unix
import server/scenarios { CommandResult, run_command, start_command }

// Runs a test's commands on a machine whose file s.txt holds this scenario.
fn with_scenario(contents: [u8], scene: fn()) {
  scenarios.run(main, autostart: false, files: [("s.txt", contents)], scene)
}

test "anything but one argument is a usage error" with scenarios {
  arguments = each("", "s.txt s.txt")
  with_scenario("", () => {
    expect run_command(arguments) == CommandResult { exit_code: 2, stderr: "usage\n" }
  })
}

test "a missing or unreadable file is reported" with scenarios {
  file = each("none.txt", ".", "''", "--help")
  with_scenario("", () => {
    expect run_command(file) == CommandResult { exit_code: 3, stderr: "cannot read\n" }
  })
}

test "a malformed scenario is reported" with scenarios {
  contents = each(
    "config 1 300 150 100 1 5000\nzone a ghost\nsensor s 0:10:0\n",
    "config 1 300 100 100 1 5000\nzone a s\nsensor s 0:10:0\n",
  )

  with_scenario(contents, () => {
    expect run_command("s.txt") == CommandResult { exit_code: 4, stderr: "malformed\n" }
  })
}

fn expect_output(contents: Str, expected: Str) {
  with_scenario(contents, () => {
    sim.set_max_delay(0ms)
    expect run_command("s.txt") == CommandResult { stdout: expected }
  })
}

test "a zone clears after NEED calm rounds, and stops at STOP" with scenarios {
  contents = """
    config 3 300 150 100 2 5000
    zone a s
    sensor s 0:100:0 0:50:5000 0:150:0
    """
  expect_output(contents, "0 STOP a startup\n2 CLEAR a\n3 STOP a s=wind\nEND a stopped\n")
}

test "a breeze breaks the streak, but doesn't stop an open zone" with scenarios {
  contents = """
    config 5 300 150 100 2 5000
    zone a s
    sensor s 0:50:0 0:101:0 0:50:0 0:50:0 0:149:0
    """
  expect_output(contents, "0 STOP a startup\n4 CLEAR a\nEND a open\n")
}

test "a stop lists every cause, sorted by sensor" with scenarios {
  contents = """
    config 2 400 150 100 1 5000
    zone a w t s f
    sensor w 0:10:0 0:200:0
    sensor t 0:10:0
    sensor s 0:10:0 0:200:5001
    sensor f 0:10:0 0:fail 0:fail 0:10:0
    """
  expect_output(
    contents,
    "0 STOP a startup\n1 CLEAR a\n2 STOP a f=failed,s=stale,t=timeout,w=wind\nEND a stopped\n",
  )
}

test "a shared sensor is called once a round" with scenarios {
  contents = """
    config 2 600 150 100 1 5000
    zone b x y
    zone a x
    sensor x 300:10:0 0:20:0
    sensor y 0:10:0 300:160:0
    """
  expect_output(
    contents,
    "0 STOP a startup\n0 STOP b startup\n1 CLEAR a\n1 CLEAR b\n2 STOP b y=wind\nEND a open\nEND b stopped\n",
  )
}

test "a late answer never counts" with scenarios {
  contents = """
    config 3 700 150 100 1 5000
    zone a s
    sensor s 0:10:0 900:200:0 400:10:0
    """
  expect_output(
    contents,
    "0 STOP a startup\n1 CLEAR a\n2 STOP a s=timeout\n3 CLEAR a\nEND a open\n",
  )
}

test "a retry has the same deadline" with scenarios {
  contents = """
    config 2 600 150 100 1 5000
    zone a s
    sensor s 0:fail 0:10:0 400:fail 400:10:0
    """
  expect_output(contents, "0 STOP a startup\n1 CLEAR a\n2 STOP a s=timeout\nEND a stopped\n")
}

test "a silent sensor doesn't hold up the others" with scenarios {
  contents = """
    config 1 700 150 100 1 5000
    zone a p
    zone b q r s
    sensor p silent
    sensor q 400:10:0
    sensor r 400:10:0
    sensor s 400:10:0
    """
  expect_output(
    contents,
    "0 STOP a startup\n0 STOP b startup\n1 CLEAR b\nEND a stopped\nEND b open\n",
  )
}

test "STOP, CALM and MAXAGE are the scenario's own" with scenarios {
  (stop, calm, max_age) = each((2, 0, 0), (40, 20, 70), (900, 600, 80_000))
  contents = """
    config 6 100 {stop} {calm} 1 {max_age}
    zone a s
    sensor s 0:{calm + 1}:0 0:{calm}:{max_age} 0:{stop - 1}:0 0:{stop}:0 0:0:0 0:0:{max_age + 1}
    """
  expect_output(
    contents,
    "0 STOP a startup\n2 CLEAR a\n4 STOP a s=wind\n5 CLEAR a\n6 STOP a s=stale\nEND a stopped\n",
  )
}

test "NEED is the scenario's own, and one breeze starts the count again" with scenarios {
  need = each(1, 4, 300)
  contents = """
    config {2 * need} 100 150 100 {need} 0
    zone a s
    sensor s {"0:0:0 ".repeat(need - 1)} 0:101:0 {"0:0:0 ".repeat(need)}
    """
  expect_output(contents, "0 STOP a startup\n{2 * need} CLEAR a\nEND a open\n")
}

// Round 1 is judged at 2 s and clears a and c. Round 2 starts at 10 s, finds wind at x at once, and
// is judged at 20 s, when y times out.
const long_scenario = """
  config 1000000000 10000 150 100 1 5000
  zone c x
  zone b y
  zone a x
  sensor x 2000:10:0 0:200:0
  sensor y 0:120:0
  """

const startup = "0 STOP a startup\n0 STOP b startup\n0 STOP c startup\n"
const cleared = "1 CLEAR a\n1 CLEAR c\n"
const shut_down = "2 STOP a shutdown\n2 STOP c shutdown\n"

table Phase       | at: Duration | before: Str | after: Str {
  first_round     | 1s           | ""          | ""
  between_rounds  | 5s           | cleared     | shut_down
  partly_answered | 15s          | cleared     | shut_down
  already_stopped | 25s          | "1 CLEAR a\n1 CLEAR c\n2 STOP a x=wind\n2 STOP c x=wind\n" | ""
}

test "P6: a signal stops every zone, and ends the program within a second" with scenarios {
  phase = each(Phase.all)
  signal = each(unix.SignalKind.int, :term)
  with_scenario(long_scenario, () => {
    sim.set_max_delay(0ms)
    process = start_command("s.txt")
    _ = tasks.sleep(phase.at)
    expect process.stdout() == startup + phase.before

    process.signal(signal)
    expect process.wait_for_exit(1s) == 0
    expect process.stdout()
      == "{startup}{phase.before}{phase.after}END a stopped\nEND b stopped\nEND c stopped\n"
    expect process.stderr() == ""
  })
}

test "the program gives up when its reader has gone" with scenarios {
  with_scenario(long_scenario, () => {
    process = start_command("s.txt")
    _ = tasks.sleep(1s)
    process.close_output()
    expect process.wait_for_exit(2s) == 1
    expect process.stderr() == "cannot write\n"
  })
}

// These tests, and those in runs/, run the real main on a simulated machine. The ones here are
// about the command line and its FILE.
import sim
import server/scenarios { CommandResult, run_command }

// Runs a test's commands on a machine whose file s.txt holds this scenario.
pub fn with_scenario(contents: [u8], scene: fn()) {
  scenarios.run(main, autostart: false, files: [("s.txt", contents)], scene)
}

// Runs the scenario to its end, on a machine that's never late.
pub fn expect_output(contents: Str, expected: Str) {
  with_scenario(contents, () => {
    sim.set_max_delay(0ms)
    expect run_command("s.txt") == CommandResult { stdout: expected }
  })
}

test "anything but one argument is a usage error" with scenarios {
  arguments = each("", "s.txt s.txt")
  with_scenario("", () => {
    expect run_command(arguments) == CommandResult { exit_code: 2, stderr: "usage\n" }
  })
}

test "an argument that looks like an option is still FILE" with scenarios {
  contents = "config 1 300 150 100 1 0\nzone a s\nsensor s 0:50:0\n"
  scenarios.run(main, autostart: false, files: [("--help", contents.bytes)], () => {
    sim.set_max_delay(0ms)
    expect run_command("--help")
      == CommandResult { stdout: "0 STOP a startup\n1 CLEAR a\nEND a open\n" }
  })
}

test "a missing or unreadable file is reported" with scenarios {
  file = each("none.txt", ".", "''", "--help")
  with_scenario("", () => {
    expect run_command(file) == CommandResult { exit_code: 3, stderr: "cannot read\n" }
  })
}

test "a malformed scenario is reported" with scenarios {
  contents = each(
    "zone a ghost\n",
    "config 1 300 150 100 1 5000\nzone a ghost\nsensor s 0:10:0\n",
    "config 1 300 100 100 1 5000\nzone a s\nsensor s 0:10:0\n",
    "config 1 400 150 100 1 5000\nzone a\ts\nsensor s 0:10:0\n",
    "config 1 300 150 100 1 5000\nzone a s\nsensor s 0:10:0\nrating s 110 80 1\n",
    "config 1 300 150 100 1 5000\nrating a 110 80 1\nzone a s\nsensor s 0:10:0\nrating a 110 80 1\n",
    "config 1 300 150 100 1 5000\nzone a s\nsensor s 0:10:0\nrating a 110 80 1 110 3\n",
    "config 1 1000 150 100 1 5000\npause 0\nzone a s\nsensor s 0:50:0\npause 0\n",
    "config 1 1000 150 100 1 5000\npause 100 200\nzone a s\nsensor s 0:50:0\n",
    "config 1 300 150 100 1 0\nzone a s\nsensor s 0:50:0\nsensor spare 0:50\n",
  )

  with_scenario(contents, () => {
    expect run_command("s.txt") == CommandResult { exit_code: 4, stderr: "malformed\n" }
  })
}

test "a file may have CR LF and a byte order mark" with scenarios {
  expect_output(
    "\u{feff}config 2 400 150 100 1 5000\r\n\r\nzone a s\r\nsensor s 0:10:0 0:150:0\r\n",
    "0 STOP a startup\n1 CLEAR a\n2 STOP a s=wind\nEND a stopped\n",
  )
}

test "a file may have extra spaces and leading zeros, and names sort by their bytes"
    with scenarios {
  contents = "  config 02  0300 150 100 01 5000 \n   \n" + """
    zone a9 a9
    zone a10 a9 a10 a-
    zone 0 a-
    sensor a9 0:010:0 0:150:0
    sensor a10 0:10:0 0:10:5001
    sensor a- 0:10:0 0:fail 0:fail
    """

  expected = """
    0 STOP 0 startup
    0 STOP a10 startup
    0 STOP a9 startup
    1 CLEAR 0
    1 CLEAR a10
    1 CLEAR a9
    2 STOP 0 a-=failed
    2 STOP a10 a-=failed,a10=stale,a9=wind
    2 STOP a9 a9=wind
    END 0 stopped
    END a10 stopped
    END a9 stopped\n
    """

  expect_output(contents, expected)
}

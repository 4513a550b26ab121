// These tests run the real main on a simulated machine.
import server/scenarios { CommandResult, run_command }

// Runs a test's commands on a machine whose file s.txt holds this scenario.
fn with_scenario(contents: [u8], scene: fn()) {
  scenarios.run(main, autostart: false, files: [("s.txt", contents)], scene)
}

test "anything but one argument is a usage error" with scenarios {
  arguments = each("", "s.txt s.txt")
  with_scenario("", () => {
    expect run_command(arguments) == CommandResult { exit_code: 2, stderr: "usage\n" }
  })
}

test "a missing or unreadable file is reported" with scenarios {
  file = each("none.txt", ".", "''", "--help")
  with_scenario("", () => {
    expect run_command(file) == CommandResult { exit_code: 3, stderr: "cannot read\n" }
  })
}

test "a malformed scenario is reported" with scenarios {
  contents = each(
    "config 1 300 150 100 1 5000\nzone a ghost\nsensor s 0:10:0\n",
    "config 1 300 100 100 1 5000\nzone a s\nsensor s 0:10:0\n",
  )

  with_scenario(contents, () => {
    expect run_command("s.txt") == CommandResult { exit_code: 4, stderr: "malformed\n" }
  })
}

// windwatch FILE
//
// Rehearses the wind alarms of the scenario in FILE.
import io
import ./scenario

fn main() -> u8 {
  [file] = Env.args() else return io.report(2, "usage")
  contents = io.read("{file}") catch _ { return io.report(3, "cannot read") }
  _ = scenario.parse(contents) catch _ { return io.report(4, "malformed") }
  0
}

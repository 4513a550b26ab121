// windwatch FILE
//
// Rehearses the wind alarms of the scenario in FILE.
import io

fn main() -> u8 {
  [file] = Env.args() else return io.report(2, "usage")
  _ = io.read("{file}") catch _ { return io.report(3, "cannot read") }
  0
}

// windwatch FILE
//
// Rehearses the wind alarms of the scenario in FILE.
import io
import ./anemometers { Anemometers }
import ./monitor
import ./player { Player, Playlist }
import ./scenario { Scenario }

fn main() -> u8 {
  [file] = Env.args() else return io.report(2, "usage")
  contents = io.read("{file}") catch _ { return io.report(3, "cannot read") }
  Scenario { site, scripts } = scenario.parse(contents) catch _ { return io.report(4, "malformed") }
  with Playlist = take scripts, Anemometers = Player {} {
    monitor.watch(site, lines => io.write_stdout(lines)) catch _ {
      return io.report(1, "cannot write")
    }
  }

  0
}

// windwatch FILE
//
// Rehearses the wind alarms of the scenario in FILE.
import io
import sockets { SignalQueue }
import tasks
import ./anemometers { Anemometers }
import ./monitor
import ./player { Player, Playlist }
import ./scenario { Scenario }
import ./site { Site }

fn run(watched: Site, signals: SignalQueue) {
  tasks.cancel_when(
    () => monitor.watch(watched, lines => as_cleanup(() => io.write_stdout(lines))),
    () => { _ = signals.next() },
  )
}

fn main() -> u8 {
  [file] = Env.args() else return io.report(2, "usage")
  contents = io.read("{file}") catch _ { return io.report(3, "cannot read") }
  Scenario { site: watched, scripts } = scenario.parse(contents) catch _ {
    return io.report(4, "malformed")
  }

  with Playlist = take scripts, Anemometers = Player {} {
    // Unlike until_signal, this gets SIGINT even in a script's background job.
    sockets.receive_signals([:int, :term], signals => run(watched, signals)) catch _ {
      return io.report(1, "cannot write")
    }
  }

  0
}

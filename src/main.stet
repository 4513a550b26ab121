// windwatch FILE
//
// Rehearses the wind alarms of the scenario in FILE.
part routes

import cores
import io
import sockets { SignalQueue, Signals }
import tasks
import unix { Stderr }
import ./anemometers { Anemometers }
import ./monitor
import ./player { Player, Playlist }
import ./polling
import ./scenario { Scenario }
import ./session
import ./streams
import ./tally { Tally }
import ./timing

table Refusal | exit_code: u8 | message: Literal {
  usage       | 2             | "usage"
  unreadable  | 3             | "cannot read"
  malformed   | 4             | "malformed"
}

fn main() -> u8 {
  // Nothing is polled or printed until the whole file has been accepted, and it's that site that's
  // watched.
  claim before session.run(_, _) { scenario.parse returned _ }
  claim before Exec.standard_stream(stream) { stream is :error or scenario.parse returned _ }
  claim before monitor.watch(watched, _, _) {
    any scenario.parse(_) returned parsed { parsed.site == watched }
  }

  // P6: the log can keep a signal waiting, so it's only for when standard error can't be opened.
  claim before Log.line(_) { Exec.standard_stream(:error) returned :failed(_) }

  // A script's background job starts with SIGINT ignored, and loses any that comes before this
  // line. until_signal would leave it ignored. receive_signals leaves only SIGHUP ignored, so a run
  // under nohup outlives its terminal.
  sockets.receive_signals([:int, :term, :hup], signals => {
    Scenario { site, scripts } = tasks.cancel_when(
      load,
      () => die_at_signal(signals),
    ) catch refusal {
      tasks.cancel_when(
        () => streams.print_error(refusal.message, when_full: :wait),
        () => die_at_signal(signals),
      )

      return refusal.exit_code
    }

    with Playlist = take scripts, Anemometers = Player {}, Stdout = streams.Output.new() {
      session.run(site, signals) catch _ {
        // After `2>&1`, standard error has the same stuck reader, so this doesn't wait.
        streams.print_error("cannot write", when_full: :drop)
        tasks.quit(1)
      }

      // On the way back out of main, a further signal would kill the program.
      tasks.quit(0)
    }
  })
}

// Other threads do the work, so that a slow or huge file can't keep a signal waiting.
fn load() -> Scenario {
  [argument] = Env.args() else fail Refusal.usage
  file: Path = "{argument}"
  contents = cores.without_blocking(() => io.read(file)) catch _ { fail Refusal.unreadable }
  parsed = cores.compute(() => scenario.parse(contents)) catch _ { fail Refusal.malformed }
  parsed else panic("nothing cancels the load")
}

// No zone has started yet, so a signal ends the program as it would any other.
fn die_at_signal(signals: SignalQueue) {
  signal = signals.next() else return
  Signals.exit_with_signal(signal)
  tasks.quit(signal.exit_code())
}

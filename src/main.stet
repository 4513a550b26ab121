// windwatch FILE
//
// Rehearses the wind alarms of the scenario in FILE.
import cores
import io
import sockets { SignalQueue, Signals }
import tasks
import unix { Stderr }
import ./anemometers { Anemometers }
import ./monitor
import ./player { Player, Playlist }
import ./polling
import ./scenario { Scenario }
import ./session
import ./streams
import ./tally { Tally }
import ./timing

// Nothing is polled or printed until the whole file has been accepted, and it's that site that's
// watched.
claim never uses Console except [session.run]
claim never uses Stdout except [session.run]
claim never uses Player.read except [polling.poll_sensor]
claim never uses polling.poll_sensor except [polling.serve_sensor]
claim never uses polling.serve_sensor except [polling.serve]
claim never uses polling.serve except [monitor.watch]
claim never uses polling.poll except [monitor.watch]
claim never uses Tally.record except [polling.serve_sensor]
claim never uses Tally except [polling.poll, polling.serve_sensor]
claim before session.run(_, _) { scenario.parse returned _ }
claim before Exec.standard_stream(stream) { stream is :error or scenario.parse returned _ }

claim before monitor.watch(watched, _, _) {
  any scenario.parse(_) returned parsed { parsed.site == watched }
}

// A plain long sleep would make a round or an answer late.
claim never uses Timer except [timing.sleep_until]

// P6: while standard error is stuck, these block the whole core, and no signal is heeded. So
// they're only for when there's no other way to reach it.
claim never uses Stderr
claim before Log.line(_) { Exec.standard_stream(:error) returned :failed(_) }

// Any other write to a stream could have the terminal suspend the program.
claim never uses Net.write except [streams.write_now]

table Refusal | exit_code: u8 | message: Literal {
  usage       | 2             | "usage"
  unreadable  | 3             | "cannot read"
  malformed   | 4             | "malformed"
}

fn main() -> u8 {
  // A script's background job starts with SIGINT ignored, and loses any that comes before this
  // line. until_signal would leave it ignored. receive_signals leaves only SIGHUP ignored, so a run
  // under nohup outlives its terminal.
  sockets.receive_signals([:int, :term, :hup], signals => {
    Scenario { site, scripts } = tasks.cancel_when(
      load,
      () => die_at_signal(signals),
    ) catch refusal {
      tasks.cancel_when(
        () => streams.print_error(refusal.message, when_full: :wait),
        () => die_at_signal(signals),
      )
      return refusal.exit_code
    }

    with Playlist = take scripts, Anemometers = Player {}, Stdout = streams.Output.new() {
      session.run(site, signals) catch _ {
        // After `2>&1`, standard error has the same stuck reader, so this doesn't wait.
        streams.print_error("cannot write", when_full: :drop)
        tasks.quit(1)
      }

      // On the way back out of main, a further signal would kill the program.
      tasks.quit(0)
    }
  })
}

// Other threads do the work, so that a slow or huge file can't keep a signal waiting.
fn load() -> Scenario {
  [argument] = Env.args() else fail Refusal.usage
  file: Path = "{argument}"
  contents = cores.without_blocking(() => io.read(file)) catch _ { fail Refusal.unreadable }
  parsed = cores.compute(() => scenario.parse(contents)) catch _ { fail Refusal.malformed }
  parsed else panic("nothing cancels the load")
}

// No zone has started yet, so a signal ends the program as it would any other.
fn die_at_signal(signals: SignalQueue) {
  signal = signals.next() else return
  Signals.exit_with_signal(signal)
  tasks.quit(signal.exit_code())
}

// windwatch FILE
//
// Rehearses the wind alarms of the scenario in FILE.
import io
import sockets
import tasks
import ./anemometers { Anemometers }
import ./monitor
import ./player { Player, Playlist }
import ./polling
import ./scenario { Scenario }
import ./session
import ./timing

// Nothing is polled or printed until the whole file has been accepted, and it's that site that's
// watched.
claim never uses Console except [session.run]
claim never uses Stdout except [session.run]
claim never uses Player.read except [polling.poll]
claim never uses polling.poll except [monitor.watch]
claim before session.run(_, _) { scenario.parse returned _ }

claim before monitor.watch(watched, _, _) {
  any scenario.parse(_) returned parsed { parsed.site == watched }
}

// A plain long sleep would make a round or an answer late.
claim never uses Timer except [timing.sleep_until]

fn main() -> u8 {
  [file] = Env.args() else return io.report(2, "usage")
  contents = io.read("{file}") catch _ { return io.report(3, "cannot read") }
  Scenario { site, scripts } = scenario.parse(contents) catch _ { return io.report(4, "malformed") }

  with Playlist = take scripts, Anemometers = Player {} {
    // Unlike until_signal, this gets SIGINT even in a script's background job.
    sockets.receive_signals([:int, :term], signals => {
      session.run(site, signals) catch _ {
        report_lost_output()
        tasks.quit(1)
      }

      // On the way back out of main, a further signal would kill the program.
      tasks.quit(0)
    })
  }
}

// After `2>&1`, standard error has the same stuck reader, and io.report would wait seconds for it.
fn report_lost_output() {
  match Exec.standard_stream(:error) {
    :ok(stderr) => _ = Net.write_some(stderr, "cannot write\n")
    :failed(_) => Log.line("cannot write")
  }
}

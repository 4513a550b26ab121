import sim
import sockets { FakeSignals, Signals }
import system { FakeStdout }
import ./anemometers { Anemometers }
import ./player { Player, Playlist }
import ./scenario

// Plays the steps, but from a given time on, a signal arrives as each call ends. No task gets to
// run between the two, as happens when the machine has stalled.
data SignalingPlayer { since: MonotonicTime }

SignalingPlayer is Anemometers {
  fn read(self, sensor: Str) -> Anemometers.read {
    reply = with Anemometers = Player {} { Anemometers.read(sensor) }
    if Clock.monotonic() >= @since { Signals.scheduled.push(:term) }
    reply
  }
}

with Signals = FakeSignals.new(), Stdout = FakeStdout.new()

test "R9: a signal that has arrived by a round's last answer or deadline discards that round" {
  sim.set_max_delay(0ms)
  rounds = each(2, 9)
  steps = each("0:0:0", "300:0:0", "300:200:0", "100:fail 100:0:0", "silent")
  parsed = scenario.parse("config {rounds} 600 150 100 1 0\nzone a s\nsensor s 0:0:0 {steps}")
  player = SignalingPlayer { since: Clock.monotonic() + 600ms }
  with Playlist = copy parsed.scripts, Anemometers = player {
    simulate(only: [], () => sockets.receive_signals([:term], signals => run(parsed.site, signals)))
  }

  expect Stdout.out.utf8() == "0 STOP a startup\n1 CLEAR a\n2 STOP a shutdown\nEND a stopped\n"
}

data StuckReader {}

StuckReader is Stdout {
  forward write, flush

  fn write_unbuffered(self, _data: [u8], _more_ms: Int) -> Stdout.write_unbuffered {
    _ = Timer.sleep(forever)
    :canceled
  }
}

test "P6: a stuck reader gets only half a second, even if the signal came with an answer" {
  sim.set_max_delay(0ms)
  parsed = scenario.parse("config {each(1, 9)} 600 150 100 1 0\nzone a s\nsensor s 100:0:0")
  began = Clock.monotonic()
  player = SignalingPlayer { since: began }
  with Playlist = copy parsed.scripts, Anemometers = player, Stdout = StuckReader {} {
    expect sockets.receive_signals(
      [:term],
      signals => run(parsed.site, signals),
    ) fails OutputLost {}
  }

  expect Clock.monotonic() - began == 600ms
}

import random
import sim
import sockets { FakeSignals, Signals }
import system { FakeStdout }
import ./anemometers { Anemometers }
import ./model { Case, Limits }
import ./player { Player, Playlist }
import ./scenario

// Plays the steps, but from a given time on, a signal arrives as each call ends. No task gets to
// run between the two, as happens when the machine has stalled.
data SignalingPlayer { since: MonotonicTime }

SignalingPlayer is Anemometers {
  fn read(self, sensor: Str) -> Anemometers.read {
    reply = with Anemometers = Player {} { Anemometers.read(sensor) }
    if Clock.monotonic() >= @since { Signals.scheduled.push(:term) }
    reply
  }
}

with Signals = FakeSignals.new(), Stdout = FakeStdout.new()

test "R9: a signal that has arrived by a round's last answer or deadline discards that round" {
  sim.set_max_delay(0ms)
  rounds = each(2, 9)
  steps = each("0:0:0", "300:0:0", "300:200:0", "100:fail 100:0:0", "silent")
  parsed = scenario.parse("config {rounds} 600 150 100 1 0\nzone a s\nsensor s 0:0:0 {steps}")
  player = SignalingPlayer { since: Clock.monotonic() + 600ms }
  with Playlist = copy parsed.scripts, Anemometers = player {
    simulate(only: [], () => sockets.receive_signals([:term], signals => run(parsed.site, signals)))
  }

  expect Stdout.out.utf8() == "0 STOP a startup\n1 CLEAR a\n2 STOP a shutdown\nEND a stopped\n"
}

data StuckReader {}

StuckReader is Stdout {
  forward write, flush

  fn write_unbuffered(self, _data: [u8], _more_ms: Int) -> Stdout.write_unbuffered {
    _ = Timer.sleep(forever)
    :canceled
  }
}

test "P6: a stuck reader gets only half a second, even if the signal came with an answer" {
  sim.set_max_delay(0ms)
  parsed = scenario.parse("config {each(1, 9)} 600 150 100 1 0\nzone a s\nsensor s 100:0:0")
  began = Clock.monotonic()
  player = SignalingPlayer { since: began }
  with Playlist = copy parsed.scripts, Anemometers = player, Stdout = StuckReader {} {
    expect sockets.receive_signals(
      [:term],
      signals => run(parsed.site, signals),
    ) fails OutputLost {}
  }

  expect Clock.monotonic() - began == 600ms
}

// A pipe that nobody reads. As on Linux, a write of up to 4,096 bytes goes in whole or not at all.
shared type UnreadPipe { capacity: Int, held: List<u8> = [] }

UnreadPipe is Stdout {
  forward write, flush

  fn write_unbuffered(edit self, data: [u8], _more_ms: Int) -> Stdout.write_unbuffered {
    room = @capacity - @held.size
    if data.size <= room {
      @held.extend(data)
      return :done
    }

    if data.size <= 4096 or room == 0 { return :timed_out }
    @held.extend(data[..room])
    :torn(room)
  }
}

test "however little the reader takes, it gets whole lines, in order" (seed: u32) {
  sim.set_max_delay(0ms)
  var rng = random.new(seed)
  names = List.filled_by(1 + rng.below(200), index => "z{index}{"-".repeat(rng.below(80))}")
  case = Case {
    limits: Limits { rounds: 9, period: 600, stop: 150, calm: 100, need: 1, max_age: 0 },
    zones: Map.of(names, name => (name, ["s"])),
    steps: Map.of_pairs([("s", [:answer(0, 0, 0)])]),
  }

  whole = case.output_after(1)
  capacity = rng.below(whole.size + whole.size / 4)
  parsed = scenario.parse(case.file())
  Signals.after(100ms, :term)
  with Playlist = copy parsed.scripts, Anemometers = Player {}, Stdout = UnreadPipe { capacity } {
    var is_lost = false
    sockets.receive_signals([:term], signals => run(parsed.site, signals)) catch _ {
      is_lost = true
    }

    held = Stdout.held.utf8_lossy()
    expect held.is_empty() or held.ends_with("\n")
    expect whole.starts_with(held) and held.size >= min(whole.size, capacity - 4096)
    expect is_lost == (capacity < whole.size)
  }
}

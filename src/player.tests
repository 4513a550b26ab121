import sim
import tasks

const gust = Reading { speed: 170, age: 20ms }

fn script(steps: [Step]) -> Scripts { Scripts { steps: Map.of_pairs([("s", Deque.of(steps))]) } }

with Playlist = script([:answer(300ms, gust), :failure(200ms), :silent]), Anemometers = Player {}

// Calls the sensor for at most a limited time, and says how long that took.
fn timed_read(limit: Duration) -> (Anemometers.read, Duration) {
  start = Clock.monotonic()
  reply = tasks.limit_waits(limit, () => Anemometers.read("s"))
  (reply, Clock.monotonic() - start)
}

test "each call plays the next step, and calls beyond the last are silent" {
  sim.set_max_delay(0ms)
  expect timed_read(1h) == (:answered(gust), 300ms)
  expect timed_read(1h) == (:failed, 200ms)
  expect timed_read(1h) == (:timed_out, 1h)
  expect timed_read(1h) == (:timed_out, 1h)
}

test "a canceled call's step is spent" {
  sim.set_max_delay(0ms)
  expect timed_read(100ms) == (:timed_out, 100ms)
  expect timed_read(1h) == (:failed, 200ms)
}

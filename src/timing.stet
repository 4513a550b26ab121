// Waits that end on time. Linux lets a wait overrun by a thousandth of its length, or five times
// that under `nice`, which is enough to push a timely answer past its deadline.

// A wait this short overruns by well under a millisecond.
const short_wait = 50ms

// Waits for nearly all the time that's left, again and again, so that only a short wait ends last.
// If it woke much earlier, late sensors would keep the core busy just before the deadline.
pub fn sleep_until(end: MonotonicTime) -> Timer.sleep {
  loop {
    left = max(end - Clock.monotonic(), 0s)
    if left <= short_wait { return Timer.sleep(left) }
    outcome = Timer.sleep(left - left / 100)
    if outcome is not :woke { return outcome }
  }
}

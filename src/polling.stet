// One round's calls: all at once, each with one retry after a pause, under one deadline.
import tasks
import ./anemometers { Anemometers }
import ./rules { Outcome }
import ./timing

// Each sensor's outcome, by its name.
pub type Outcomes = Map<Text, Outcome>

// Returns as soon as every sensor has an outcome, or with none if the caller is canceled.
pub fn poll(sensors: [Text], deadline: MonotonicTime, pause: Duration) -> Outcomes? {
  // R2: each sensor is polled once, and its outcome is filed under its own name.
  claim if result is not none { poll_sensor.calls.size == sensors.size }
  claim if result is some(outcomes) {
    every sensor in sensors {
      any poll_sensor(polled, _, _) returned found {
        polled == sensor and outcomes.get(sensor) == found
      }
    }
  }

  // R14: every sensor gets the same pause.
  claim before poll_sensor(_, _, its_pause) { its_pause == pause }

  found = tasks.cancel_when(
    () => tasks.map(sensors, sensor => poll_sensor(sensor, deadline, pause)),
    () => wake_at(deadline),
  )

  // The outcomes come back in the sensors' order, whichever task ends first.
  prove every index, sensor in sensors {
    any poll_sensor(polled, _, _) returned its_outcome {
      polled == sensor and its_outcome == found[index]
    }
  }

  if tasks.is_canceled() { return none }

  var outcomes = Outcomes()
  for index, sensor in sensors { outcomes[sensor] = found[index] }
  outcomes
}

// A call's time limit is one long wait, which would overrun. It's noticed on time if any task wakes
// then. This ends only when it's canceled, so it never cancels a call itself.
fn wake_at(deadline: MonotonicTime) {
  _ = timing.sleep_until(deadline)
  _ = timing.sleep_until(deadline + forever)
}

fn poll_sensor(sensor: Str, deadline: MonotonicTime, pause: Duration) -> Outcome {
  // R3: it calls only this sensor, and a second time only after a failure.
  claim before Anemometers.read(called) { called == sensor }
  claim 1 <= Anemometers.read.calls.size <= 2
  claim before Anemometers.read(_) {
    not Anemometers.read called or Anemometers.read returned :failed | :malformed
  }

  claim before read_before(_, limit) { limit == deadline }
  claim if result is :failed { Anemometers.read.calls.size == 2 }

  // P7: by the clock, the whole pause passes between a failure and its retry.
  claim before Anemometers.read(_) {
    pause <= 0s or after Anemometers.read(_) returned _ { has_seen_pass(pause, deadline) }
  }

  // R14 and P8: only a first failure is followed by a pause, and a pause of 0 adds no wait.
  claim wait_out.calls.size <= 1
  claim before wait_out(length, limit) {
    length == pause
      and pause > 0s
      and limit == deadline
      and read_before.calls.size == 1
      and last read_before returned :failed | :malformed
  }

  // The outcome is the last call's, or a timeout if the pause was cut short.
  claim last read_before returned reply and match reply {
    :answered(reading) => result == :answered(reading.speed, reading.age)
    :failed | :malformed => result == if wait_out returned false { :timeout } else { :failed }
    :timed_out | :canceled => result is :timeout
  }

  // A reading is never passed on unless the sensor really gave it, and the clock was then short of
  // the deadline.
  claim if result is :answered(speed, age) {
    last Anemometers.read returned :answered(reading)
      and reading.speed == speed
      and reading.age == age
      and last read_clock returned now
      and now < deadline
  }

  var reply = read_before(sensor, deadline)
  if reply is :failed | :malformed {
    if pause > 0s and not wait_out(pause, deadline) { return :timeout }
    reply = read_before(sensor, deadline)
  }

  match reply {
    :answered(reading) => :answered(reading.speed, reading.age)
    :failed | :malformed => :failed
    :timed_out | :canceled => :timeout
  }
}

// Two readings of the clock were at least `pause` apart, and short of the deadline.
spec fn has_seen_pass(pause: Duration, deadline: MonotonicTime) -> Bool {
  any read_clock returned earlier {
    any read_clock returned later { later - earlier >= pause and later < deadline }
  }
}

// Returns whether the whole pause passed before the deadline. It gives up at the deadline, or if
// it's canceled.
fn wait_out(pause: Duration, deadline: MonotonicTime) -> Bool {
  claim if result { has_seen_pass(pause, deadline) }
  claim result
    or (last read_clock returned now and now >= deadline)
    or last timing.sleep_until returned :timed_out | :canceled | :malformed

  var now = read_clock()
  end = min(now + pause, deadline)
  while now < end {
    if timing.sleep_until(end) is not :woke { return false }
    now = read_clock()
  }

  now < deadline
}

fn read_before(sensor: Str, deadline: MonotonicTime) -> Anemometers.read {
  // R4: a reply counts only if the clock, read after it came, is short of the deadline.
  claim if result is not :timed_out {
    after Anemometers.read(_) returned reply {
      reply == result and any read_clock returned now { now < deadline }
    }
  }

  // A reply that came in time is never thrown away.
  claim last Anemometers.read returned reply
    and last read_clock returned now
    and (now >= deadline or result == reply)

  // With no time at all, the call wouldn't be made. A round that starts late, as it does on a
  // stalled machine, still has to call each sensor, or later rounds would get this one's steps.
  time_left = max(deadline - read_clock(), 1us)
  reply = tasks.limit_waits(time_left, () => Anemometers.read(sensor))

  // When a reply and the deadline are both due, the clock decides, and not the order of the timers.
  if read_clock() < deadline { reply } else { :timed_out }
}

// The claims above are about these readings alone, since a sensor may read the clock too.
fn read_clock() -> MonotonicTime {
  claim last Clock.monotonic returned now and result == now

  Clock.monotonic()
}

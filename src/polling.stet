// Each round's calls: all at once, each with one retry after a pause, under one deadline.
//
// Each sensor keeps one task for the whole run. In each round, that task takes a turn, makes the
// sensor's calls, and records their outcome on the round's sheet.
//
// If every outcome is in before the deadline, the round is judged at once, and the next one starts
// when its time comes. Otherwise the round ends at the very moment when the next should start, and
// whatever is done first makes a call late (P5). So a deadline takes these steps, in this order:
//
// 1. The sensors that replied are called for the next round.
// 2. The rest are overdue, and go in batches, with the longest silent last. Each has its pending
//    call or pause canceled, records `timeout`, and is called for the next round.
// 3. The outcomes of the round that has ended are returned, to be judged.
//
// At the last round's deadline, the pending calls are canceled all together, and no more are made.
import tasks
import ./anemometers { Anemometers }
import ./rules { Outcome, Outcomes }
import ./tally { Sheets, Tally, round_complete }
import ./timing
import ./turns { Roster, Turns }

pub data Canceled {}

// `poll`, for the sensors that `with_sensors` has started.
pub type Poll =
  fn(round: Int, deadline: MonotonicTime, next_deadline: MonotonicTime?) -> Outcomes fails Canceled

// Canceling a call takes time. Other tasks get to run after this many, so that a sensor that has
// failed in the new round isn't kept waiting for its retry.
const overdue_batch_size = 128

// Starts the sensors' tasks, and keeps them for as long as `work` runs.
pub fn with_sensors(sensors: [Text], pause: Duration, work: fn(Poll)) {
  with Tally = Sheets.new(sensors.size), Turns = Roster.new(sensors.size) {
    tasks.cancel_when(
      () => {
        _ = turns.wait_for_every_task()  // If this is canceled, so is round 1.
        work((round, deadline, next_deadline) => poll(sensors, round, deadline, next_deadline))
      },
      () => serve(sensors, pause),
    )
  }
}

// Sees a round through, and returns as soon as every sensor has an outcome. The last round has no
// `next_deadline`.
fn poll(
  sensors: [Text],
  round: Int,
  deadline: MonotonicTime,
  next_deadline: MonotonicTime?,
) -> Outcomes {
  // The outcomes are those on this round's sheet, and each is filed under its own sensor's name.
  claim if succeeds and sensors.all_distinct(sensor => sensor) {
    last Tally.close(round) returned found and is_filed_by_name(result, sensors, found)
  }

  // It's already under way if the round before lasted until its deadline.
  if not Tally.is_open(round) { start_round(round, deadline) }
  wait_for_outcomes(round, deadline)
  if Clock.monotonic() >= deadline { pass_deadline(round, next_deadline) }
  if tasks.is_canceled() { fail Canceled {} }
  file_by_name(sensors, Tally.close(round))
}

// Steps 1 and 2 above. Unless the round before has reached its deadline, no sensor is overdue.
fn start_round(round: Int, deadline: MonotonicTime) {
  Tally.open(round, deadline)
  (idle, overdue) = Turns.reorder()
  give_turns(idle)
  for batch in overdue.chunks(overdue_batch_size) { give_turns(batch) }
}

// Cancels whatever these sensors have pending, and waits until each has begun its next call.
fn give_turns(positions: [Int]) {
  Turns.cancel_and_give(positions)
  if not turns.wait_until_all_taken() { fail Canceled {} }
}

// Waits until the round has every outcome, or until its deadline if that comes first.
fn wait_for_outcomes(round: Int, deadline: MonotonicTime) {
  while not Tally.is_complete(round) and Clock.monotonic() < deadline {
    _ = tasks.cancel_on_wake(round_complete, () => timing.sleep_until(deadline))
    if tasks.is_canceled() { fail Canceled {} }
  }
}

// Cancels the round's pending calls, and waits for their timeouts to be recorded.
fn pass_deadline(round: Int, next_deadline: MonotonicTime?) {
  match next_deadline {
    some(next) => start_round(round + 1, next)
    none => Turns.cancel_all()
  }

  if not round_complete.wait_until(() => Tally.is_complete(round)) { fail Canceled {} }
}

spec fn is_filed_by_name(outcomes: Outcomes, sensors: [Text], found: [Outcome]) -> Bool {
  every position, sensor in sensors { outcomes.get(sensor) == found[position] }
}

fn file_by_name(sensors: [Text], found: [Outcome]) -> Outcomes {
  claim if sensors.all_distinct(sensor => sensor) { is_filed_by_name(result, sensors, found) }

  var outcomes = Outcomes()
  for position, sensor in sensors { outcomes[sensor] = found[position] }
  outcomes
}

// Makes the calls of each round that `poll` starts, until it's canceled.
fn serve(sensors: [Text], pause: Duration) {
  // R2 and R14: each sensor has one task, at its own position, and they all get the same pause.
  claim serve_sensor.calls.size == sensors.size
  claim every position, sensor in sensors { serve_sensor(sensor, position) called }
  claim before serve_sensor(sensor, position, its_pause) {
    sensors.get(position) == sensor and its_pause == pause
  }

  tasks.each_index(sensors.size, position => serve_sensor(sensors[position], position, pause))
}

fn serve_sensor(sensor: Str, position: Int, pause: Duration) {
  // R2: the sensor is polled once for each round, and the Kth poll's outcome goes on round K's
  // sheet.
  claim before poll_sensor(polled, deadline, its_pause) {
    polled == sensor
      and its_pause == pause
      and last Tally.deadline_of returned given
      and deadline == given
  }

  claim before Tally.deadline_of(round) { round == Tally.record.calls.size + 1 }

  claim before Tally.record(round, recorded, outcome) {
    round == poll_sensor.calls.size
      and round == Tally.record.calls.size + 1
      and recorded == position
      and last poll_sensor returned found
      and outcome == found
  }

  bell = Turns.check_in(position)
  var round = 0
  while turns.take_next(position, bell) {
    round += 1
    deadline = Tally.deadline_of(round)

    // A call that's still pending when the bell rings is canceled, and its outcome is `timeout`.
    outcome = tasks.cancel_on_wake(bell, () => poll_sensor(sensor, deadline, pause))
    if outcome is not :timeout { Turns.note_reply(position) }
    Tally.record(round, position, outcome)
  }
}

// Its caller cancels it at the deadline.
fn poll_sensor(sensor: Str, deadline: MonotonicTime, pause: Duration) -> Outcome {
  // R3: it calls only this sensor, and a second time only after a failure.
  claim before Anemometers.read(called) { called == sensor }
  claim 1 <= Anemometers.read.calls.size <= 2
  claim before Anemometers.read(_) {
    not Anemometers.read called or Anemometers.read returned :failed | :malformed
  }

  claim before read_before(_, limit) { limit == deadline }
  claim if result is :failed { Anemometers.read.calls.size == 2 }

  // P7: by the clock, the whole pause passes between a failure and its retry.
  claim before Anemometers.read(_) {
    pause <= 0s or after Anemometers.read(_) returned _ { has_seen_pass(pause, deadline) }
  }

  // R14 and P8: only a first failure is followed by a pause, and a pause of 0 adds no wait.
  claim wait_out.calls.size <= 1
  claim before wait_out(length, limit) {
    length == pause
      and pause > 0s
      and limit == deadline
      and read_before.calls.size == 1
      and last read_before returned :failed | :malformed
  }

  // The outcome is the last call's, or a timeout if the pause was cut short.
  claim last read_before returned reply and match reply {
    :answered(reading) => result == :answered(reading.speed, reading.age)
    :failed | :malformed => result == if wait_out returned false { :timeout } else { :failed }
    :timed_out | :canceled => result is :timeout
  }

  // A reading is never passed on unless the sensor really gave it, and the clock was then short of
  // the deadline.
  claim if result is :answered(speed, age) {
    last Anemometers.read returned :answered(reading)
      and reading.speed == speed
      and reading.age == age
      and last read_clock returned now
      and now < deadline
  }

  var reply = read_before(sensor, deadline)
  if reply is :failed | :malformed {
    if pause > 0s and not wait_out(pause, deadline) { return :timeout }
    reply = read_before(sensor, deadline)
  }

  match reply {
    :answered(reading) => :answered(reading.speed, reading.age)
    :failed | :malformed => :failed
    :timed_out | :canceled => :timeout
  }
}

// Two readings of the clock were at least `pause` apart, and short of the deadline.
spec fn has_seen_pass(pause: Duration, deadline: MonotonicTime) -> Bool {
  any read_clock returned earlier {
    any read_clock returned later { later - earlier >= pause and later < deadline }
  }
}

// Returns whether the whole pause passed before the deadline. It gives up if it's canceled.
fn wait_out(pause: Duration, deadline: MonotonicTime) -> Bool {
  claim if result { has_seen_pass(pause, deadline) }
  claim result
    or (last read_clock returned now and now >= deadline)
    or last timing.sleep_until returned :timed_out | :canceled | :malformed

  var now = read_clock()
  end = now + pause
  while now < end {
    if timing.sleep_until(end) is not :woke { return false }
    now = read_clock()
  }

  now < deadline
}

fn read_before(sensor: Str, deadline: MonotonicTime) -> Anemometers.read {
  // R4: a reply counts only if the clock, read after it came, is short of the deadline.
  claim if result is not :timed_out {
    after Anemometers.read(_) returned reply {
      reply == result and any read_clock returned now { now < deadline }
    }
  }

  // A reply that came in time is never thrown away.
  claim last Anemometers.read returned reply
    and last read_clock returned now
    and (now >= deadline or result == reply)

  // A round that starts after its deadline, as it can on a stalled machine, still has to call each
  // sensor, or later rounds would get this one's steps.
  reply = Anemometers.read(sensor)

  // When a reply and the deadline are both due, the clock decides, and not the order of the timers.
  if read_clock() < deadline { reply } else { :timed_out }
}

// The claims above are about these readings alone, since a sensor may read the clock too.
fn read_clock() -> MonotonicTime {
  claim last Clock.monotonic returned now and result == now

  Clock.monotonic()
}

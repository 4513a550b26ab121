// One round's calls: all at once, each with one retry, under one deadline.
import tasks
import ./anemometers { Anemometers }
import ./rules { SensorResult }
import ./site { Config }

// Each sensor's result, by its name.
pub type Results = Map<Text, SensorResult>

// Returns as soon as every sensor has a result, or with none if the caller is canceled.
pub fn poll(sensors: [Text], config: Config, deadline: MonotonicTime) -> Results? {
  found = tasks.map(sensors, sensor => poll_sensor(sensor, config, deadline))
  if tasks.is_canceled() { return none }

  var results = Results()
  for index, sensor in sensors { results[sensor] = found[index] }
  results
}

fn poll_sensor(sensor: Str, config: Config, deadline: MonotonicTime) -> SensorResult {
  var reply = read_before(sensor, deadline)
  if reply is :failed | :malformed { reply = read_before(sensor, deadline) }
  match reply {
    :answered(reading) =>
      rules.classify(reading.speed, reading.age, config.stop, config.calm, config.max_age)
    :failed | :malformed => :unsafe(:failed)
    :timed_out | :canceled => :unsafe(:timeout)
  }
}

fn read_before(sensor: Str, deadline: MonotonicTime) -> Anemometers.read {
  // With no time at all, the call wouldn't be made. A round that starts late, as it does on a
  // stalled machine, still has to call each sensor, or later rounds would get this one's steps.
  time_left = max(deadline - Clock.monotonic(), 1us)
  reply = tasks.limit_waits(time_left, () => Anemometers.read(sensor))

  // When a reply and the deadline are both due, the clock decides, and not the order of the timers.
  if Clock.monotonic() < deadline { reply } else { :timed_out }
}

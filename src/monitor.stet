// Runs the rounds on their schedule.
import ./board { Board }
import ./polling
import ./site { Site }

// Passes each group of output lines to `report`.
pub fn watch<E>(watched: Site, report: fn(Text) fails E) {
  config = watched.config
  sensors = watched.zoned_sensors()
  var zones = Board.new(watched.zones)
  report(zones.startup_lines())

  // Each start is worked out from the last, and not from the clock, so that delays don't add up.
  var start = Clock.monotonic()
  for round in 1..=config.rounds {
    _ = Timer.sleep(max(start - Clock.monotonic(), 0s))
    deadline = start + config.period
    report(zones.judge(round, polling.poll(sensors, config, deadline), config.need))
    start = deadline
  }

  report(zones.end_lines())
}

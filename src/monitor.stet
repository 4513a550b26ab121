// Runs the rounds on their schedule.
import ./board { Board }
import ./polling { Results }
import ./site { Config, Site }

// Passes each group of output lines to `report`. If it's canceled, it discards the round that's
// under way and stops every zone. It does the same if `should_stop` says so, which it asks just
// before it judges a round.
pub fn watch(watched: Site, report: fn(Text), should_stop: fn() -> Bool) {
  config = watched.config
  sensors = watched.zoned_sensors()
  var zones = Board.new(watched.zones)
  report(zones.startup_lines())

  // Each start is worked out from the last, and not from the clock, so that delays don't add up.
  var start = Clock.monotonic()
  for round in 1..=config.rounds {
    if run_round(sensors, config, start) is some(results) and not should_stop() {
      report(zones.judge(round, results, config.need))
    } else {
      report(zones.shut_down(round))
      break
    }

    start += config.period
  }

  report(zones.end_lines())
}

// Waits for the round's start and polls the sensors. Returns none if it's canceled meanwhile.
fn run_round(sensors: [Text], config: Config, start: MonotonicTime) -> Results? {
  if Timer.sleep(max(start - Clock.monotonic(), 0s)) is not :woke { return none }
  polling.poll(sensors, config, deadline: start + config.period)
}

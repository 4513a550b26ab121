// Runs the rounds on their schedule.
import ./board { Board }
import ./polling { Poll }
import ./rules { Outcomes }
import ./site { Config, Site }
import ./timing

// Passes each group of output lines to `report`. If it's canceled, it discards the round that's
// under way and stops every zone. It does the same if `should_stop` says so, which it asks just
// before it judges a round.
pub fn watch(watched: Site, report: fn(Text), should_stop: fn() -> Bool) {
  // The zones, the sensors, the pause and the limits are the scenario's own.
  claim before Board.new(listed) { listed == watched }
  claim before polling.poll(polled, _, _, _) { polled == watched.zoned_sensors() }
  claim before polling.serve(served, pause) {
    served == watched.zoned_sensors() and pause == watched.pause
  }

  claim before Board.judge(judging, _, _) { judging.has_limits_of(watched) }

  // A sensor with two tasks would be called twice a round.
  claim polling.serve.calls.size == 1

  // Round K is judged by the Kth poll's outcomes, on a board that has seen every round before it.
  claim before polling.poll(_, round, _, _) { round == polling.poll.calls.size + 1 }
  claim before Board.judge(judging, number, judged) {
    number == polling.poll.calls.size
      and number == judging.rounds_judged() + 1
      and last polling.poll returned polled
      and identical(polled, judged)
  }

  // A run that's cut short ends with no zone open.
  claim Board.end_lines called
  claim before Board.end_lines(ending) {
    ending.rounds_judged() == watched.config.rounds or ending.is_all_stopped()
  }

  var zones = Board.new(watched)
  polling.with_sensors(watched.zoned_sensors(), watched.pause, poll => {
    run_rounds(edit zones, watched.config, poll, report, should_stop)
  })
}

fn run_rounds(
  edit zones: Board,
  config: Config,
  poll: Poll,
  report: fn(Text),
  should_stop: fn() -> Bool,
) {
  report(zones.startup_lines())

  // Each start is worked out from the last, and not from the clock, so that delays don't add up.
  var start = Clock.monotonic()
  for round in 1..=config.rounds {
    if run_round(poll, config, round, start) is some(outcomes) and not should_stop() {
      report(zones.judge(round, outcomes))
    } else {
      report(zones.shut_down(round))
      break
    }

    start += config.period
  }

  report(zones.end_lines())
}

// Waits for the round's start and polls the sensors. Returns none if it's canceled meanwhile.
fn run_round(poll: Poll, config: Config, round: Int, start: MonotonicTime) -> Outcomes? {
  if timing.sleep_until(start) is not :woke { return none }
  deadline = start + config.period
  next_deadline = if round < config.rounds { deadline + config.period } else { none }
  poll(round, deadline, next_deadline) catch _ { none }
}

import random

test "each window's total matches a plain list's, while blocks come and go" (seed: u32) {
  var rng = random.new(seed)
  longest = [1, 127, 128, 129, 1 + rng.below(300), 1_000_000_000][rng.below(6)]
  var log = SpeedLog.new(longest), speeds = List<Speed?>()
  for _ in 0..400 {
    speed: Speed? = if rng.below(4) == 0 { none } else { rng.below(1_000_000_001) }
    log.record(speed)
    speeds.push(speed)
    for window in [1, 1 + rng.below(longest), longest] {
      fresh = speeds.last_items(window).filter_map(past => past)
      expect log.total_of_last(window) == Total { sum: fresh.sum(), count: fresh.size }
    }
  }
}

test "a log holds no round that hasn't been run, and at most a block beyond its window" {
  window = each(1, 128, 300, 1_000_000_000)
  var log = SpeedLog.new(window)
  for round in 1..=1000 {
    log.record(7)
    expect log.blocks.map(block => block.size).sum() <= min(round + 1, window + 128)
  }
}

// Draws scenarios, each with its own limits, zones, ratings, pause and sensors. Their readings and
// delays lean toward those limits, and some are calm for long enough to reach a large NEED.
import random { Rng }
import ./model { Case, Limits, Rating, Step }

const max_number = 1_000_000_000

// Zones and sensors may share these, and their byte order isn't their numeric order.
const names: List<Text> = ["-", "0", "a", "a-", "a10", "a9", "b", "zone"]

fn between(edit rng: Rng, low: Int, high: Int) -> Int { low + rng.below(high - low + 1) }

// Like `between`, but usually gives one of the ends.
fn near_ends(edit rng: Rng, low: Int, high: Int) -> Int {
  [low, high, between(edit rng, low, high)][rng.below(3)]
}

// A number of any magnitude that a scenario allows.
fn at_least(edit rng: Rng, low: Int) -> Int {
  high = [low + 3, low + 1000, max_number][rng.below(3)]
  near_ends(edit rng, low, high)
}

// One or more of the items, in any order.
fn some_of(edit rng: Rng, items: [Text]) -> List<Text> {
  var chosen = copy items
  rng.shuffle(edit chosen)
  chosen.truncate(between(edit rng, 1, items.size))
  chosen
}

// A count of rounds, which may be more than the run has.
fn draw_round_count(edit rng: Rng, rounds: Int) -> Int {
  [1, 2, between(edit rng, 1, rounds), rounds, at_least(edit rng, rounds)][rng.below(5)]
}

fn draw_limits(edit rng: Rng) -> Limits {
  rounds = between(edit rng, 1, [4, 12, 40][rng.below(3)])
  stop = at_least(edit rng, 1)
  Limits {
    rounds,
    period: at_least(edit rng, 100),
    stop,
    calm: near_ends(edit rng, 0, stop - 1),
    need: draw_round_count(edit rng, rounds),
    max_age: at_least(edit rng, 0),
  }
}

fn draw_step(edit rng: Rng, limits: Limits, percent_calm: Int) -> Step {
  delay = near_ends(edit rng, 0, limits.period - 1) / between(edit rng, 1, 3)
  speed = near_ends(edit rng, 0, limits.calm)
  age = near_ends(edit rng, 0, limits.max_age)
  if rng.below(100) < percent_calm { return :answer(delay, speed, age) }

  late = near_ends(edit rng, limits.period, max_number)
  strong = near_ends(edit rng, limits.stop, max_number)
  too_old = near_ends(edit rng, min(limits.max_age + 1, max_number), max_number)
  match rng.below(11) {
    0 => :answer(delay, limits.calm + 1, age)
    1 => :answer(delay, limits.stop - 1, age)
    2 => :answer(delay, strong, age)
    3 => :answer(delay, speed, too_old)
    4 => :answer(delay, strong, too_old)
    5 => :answer(late, speed, age)
    6 => :silent
    7 => :failure(late)
    else => :failure(delay)
  }
}

// Its STOP and CALM are on either side of the site's, and often at the speeds that steps lean
// toward.
pub fn draw_rating(edit rng: Rng, limits: Limits) -> Rating {
  stricter = near_ends(edit rng, limits.calm + 1, limits.stop)
  looser = near_ends(edit rng, limits.stop, max_number)
  stop = [stricter, looser, near_ends(edit rng, 1, limits.stop)][rng.below(3)]
  calm = [min(limits.calm, stop - 1), near_ends(edit rng, 0, stop - 1)][rng.below(2)]
  mean_and_window: (Int, Int)? = if stop - calm >= 2 and rng.below(4) > 0 {
    (near_ends(edit rng, calm + 1, stop - 1), draw_round_count(edit rng, limits.rounds))
  } else {
    none
  }

  Rating { stop, calm, need: draw_round_count(edit rng, limits.rounds), mean_and_window }
}

// It's often just short enough, or just too long, for a retry after one of the steps' failures.
fn draw_pause(edit rng: Rng, period: Int) -> Int? {
  time_left = period - (period - 1) / between(edit rng, 1, 3)
  match rng.below(8) {
    0 => 0
    1 => between(edit rng, 1, period / 3)
    2 => between(edit rng, time_left - 1, time_left)
    3 => between(edit rng, period - 1, period)
    4 => at_least(edit rng, 1)
    else => none
  }
}

pub fn draw(edit rng: Rng) -> Case {
  limits = draw_limits(edit rng)
  sensors = some_of(edit rng, names)
  var zones = Map<Text, List<Text>>(), steps = Map<Text, List<Step>>()
  for zone in some_of(edit rng, names) { zones[zone] = some_of(edit rng, sensors) }
  for sensor in sensors {
    percent_calm = [50, 80, 95, 100][rng.below(4)]
    count = between(edit rng, limits.rounds - 1, 2 * limits.rounds)
    steps[sensor] = List.filled_by(count, _ => draw_step(edit rng, limits, percent_calm))
  }

  percent_rated = [0, 50, 80][rng.below(3)]
  rated = zones.keys().filter(_ => rng.below(100) < percent_rated)
  ratings = Map.of(rated, zone => (zone, draw_rating(edit rng, limits)))
  Case { limits, zones, steps, ratings, pause: draw_pause(edit rng, limits.period) }
}

// A case in which every zone has a MEAN. Its speeds are so few that means often cross it, meet it
// exactly or miss it by a fraction.
pub fn draw_long_blow(edit rng: Rng) -> Case {
  limits = Limits { rounds: 40, period: 100, stop: 7, calm: 2, need: 1, max_age: 5 }
  sensors = some_of(edit rng, names[..3])
  var case = Case { limits, zones: Map(), steps: Map(), pause: draw_pause(edit rng, limits.period) }
  for zone in some_of(edit rng, names) {
    case.zones[zone] = some_of(edit rng, sensors)
    mean_and_window = (between(edit rng, 3, 4), draw_round_count(edit rng, 8))
    case.ratings[zone] = Rating { stop: 7, calm: 2, need: between(edit rng, 1, 2), mean_and_window }
  }

  for sensor in sensors {
    case.steps[sensor] = List.filled_by(limits.rounds, _ => {
      if rng.below(4) == 0 { draw_step(edit rng, limits, 50) } else { :answer(0, rng.below(7), 0) }
    })
  }

  case
}

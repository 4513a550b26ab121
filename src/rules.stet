// The safety rules: what a reading means, and when a zone stops or opens.

pub type Speed = Int where it >= 0  // in tenths of a metre per second
pub type Streak = Int where it >= 0

pub type Reason = timeout | failed | stale | wind | sustained

// What one round found out from one sensor. It's the same for every zone.
pub type Outcome = answered(speed: Speed, age: Duration) | failed | timeout

// Each sensor's outcome in one round, by its name.
pub type Outcomes = Map<Text, Outcome>

// A sensor's mean speed over the last `window` rounds has to stay below `mean`.
pub data MeanLimit { mean: Speed, window: Int } where window >= 1

// The limits that one zone is judged by.
pub data Rating { stop: Speed, calm: Speed, need: Int, sustained: MeanLimit? = none }
  where need >= 1 and calm < stop

// The sum of some speeds, and how many there are.
pub data Total { sum: Int = 0, count: Int = 0 }

// What an outcome means for one zone.
pub type SensorResult = unsafe(Reason) | calm | breezy

pub type State = stopped | open

pub fn classify(
  speed: Speed,
  age: Duration,
  stop: Speed,
  calm: Speed,
  max_age: Duration,
) -> SensorResult {
  require calm < stop

  // P1, and then the rest of R5.
  claim (result is :calm) == (age <= max_age and speed <= calm)
  claim (result is :unsafe(:stale)) == (age > max_age)
  claim (result is :unsafe(:wind)) == (age <= max_age and speed >= stop)
  claim (result is :breezy) == (age <= max_age and calm < speed < stop)

  // A dangerous wind is never passed as safe, however old the reading is. This follows from the
  // claims above, but they only restate R5, and would change along with it. This one names the
  // harm, so it would still catch a new rule that was wrong.
  claim if speed >= stop { result is :unsafe(_) }

  if age > max_age { return :unsafe(:stale) }
  if speed >= stop { return :unsafe(:wind) }
  if speed <= calm { :calm } else { :breezy }
}

// Whether the speeds' exact average is at least `mean`. No speeds have no average.
pub fn Total.reaches(self, mean: Speed) -> Bool { @count > 0 and @sum >= mean * @count }

// R5 for one round alone, by one zone's limits. It leaves out `sustained`.
pub fn assess(outcome: Outcome, rating: Rating, max_age: Duration) -> SensorResult {
  // A sensor never passes as safe unless it answered, with a fresh reading below STOP.
  claim if result is not :unsafe(_) {
    outcome is :answered(speed, age)
      and age <= max_age
      and speed < rating.stop
      and (result is :breezy or speed <= rating.calm)
  }

  match outcome {
    :answered(speed, age) => classify(speed, age, rating.stop, rating.calm, max_age)
    :failed => :unsafe(:failed)
    :timeout => :unsafe(:timeout)
  }
}

// Returns a zone's state and streak after a round in which its sensors had these results.
pub fn advance(
  state: State,
  streak: Streak,
  results: [SensorResult],
  need: Int,
) -> (State, Streak) {
  // P2, P3 and R7.
  claim if state is :stopped {
    (result.0 is :open) == (streak + 1 >= need and every found in results { found is :calm })
  }

  claim if state is :open {
    (result.0 is :stopped) == any found in results { found is :unsafe(_) }
  }

  claim result.1 == if results.all(found => found is :calm) { streak + 1 } else { 0 }

  // Whatever came before, nobody is left at work under an unsafe sensor. This too follows from the
  // claims above, and stays so that no change to R7 or R8 can allow that harm.
  claim if result.0 is :open {
    every found in results { found is not :unsafe(_) }
  }

  is_calm = results.all(found => found is :calm)
  new_streak = if is_calm { streak + 1 } else { 0 }
  is_open = match state {
    :stopped => is_calm and new_streak >= need
    :open => not results.any(found => found is :unsafe(_))
  }

  (if is_open { :open } else { :stopped }, new_streak)
}

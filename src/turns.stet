// Tells each sensor's task when to give up its last round and begin its next. Sensors go by their
// positions.
import tasks { Notify }

// Pending calls are canceled this many at a time, so that a failure isn't kept waiting for its
// retry.
const batch_size = 128

const all_ready = Notify.new()

pub type Roster {
  bells: List<Notify>,
  is_due: List<Bool>,
  order: List<Int>,  // those that have gone longest without a reply come last
  awaited: Int,      // how many tasks have yet to start, or to take a turn that's due
}

pub shared port Turns = Roster { check_in, is_ready, ring, ring_all, take_if_due, reorder }

pub fn Roster.new(sensor_count: Size) -> Roster {
  Roster {
    bells: List.filled_by(sensor_count, _ => Notify.new().core_local()),
    is_due: List.filled(sensor_count, false),
    order: List.filled_by(sensor_count, position => position),
    awaited: sensor_count,
  }
}

// Returns the bell that's rung when the sensor's turn is due.
fn Roster.check_in(edit self, position: Int) -> Notify {
  @count_off()
  @bells[position]
}

fn Roster.count_off(edit self) {
  @awaited -= 1
  if @awaited == 0 { all_ready.wake_all() }
}

fn Roster.is_ready(self) -> Bool { @awaited == 0 }

fn Roster.ring(edit self, positions: [Int]) {
  @awaited += positions.size
  for position in positions {
    @is_due[position] = true
    @bells[position].wake_all()
  }
}

// Ends the turns that are under way, and begins no others.
fn Roster.ring_all(self) {
  for bell in @bells { bell.wake_all() }
}

fn Roster.take_if_due(edit self, position: Int) -> Bool {
  if not @is_due[position] { return false }
  @is_due[position] = false
  @count_off()
  true
}

// Returns the sensors that have replied, by position, and then the rest.
fn Roster.reorder(edit self, has_replied: [Bool]) -> (List<Int>, List<Int>) {
  replied =
    List.filled_by(has_replied.size, position => position).filter(position => has_replied[position])
  rest = @order.filter(position => not has_replied[position])
  @order = replied + rest
  (replied, rest)
}

// Waits until every task has started, and has taken any turn that's due. Returns false if it's
// canceled.
pub fn wait_until_ready() -> Bool { all_ready.wait_until(() => Turns.is_ready()) }

// Has every sensor begin its next turn, starting with those that replied in their last. Returns
// false if it's canceled.
pub fn give_to_all(has_replied: [Bool]) -> Bool {
  (replied, rest) = Turns.reorder(has_replied)
  give_to(replied) and rest.chunks(batch_size).all(give_to)
}

fn give_to(positions: [Int]) -> Bool {
  Turns.ring(positions)
  wait_until_ready()
}

// Waits for a sensor's next turn. Returns false if it's canceled.
pub fn wait_for(position: Int, bell: Notify) -> Bool {
  bell.wait_until(() => Turns.take_if_due(position))
}

// Hands each sensor's task its turns, one for each round, and keeps the order in which they get
// them. Sensors go by their positions.
import tasks { Notify }

const all_checked_in = Notify.new()
const all_taken = Notify.new()

pub type Roster {
  bells: List<Notify>,     // each cancels its sensor's pending call or pause, and wakes its task
  is_due: List<Bool>,      // it has been given a turn, and hasn't taken it
  owes_reply: List<Bool>,  // it has taken a turn, and hasn't answered or failed in time
  order: List<Int>,        // those that have gone longest without a reply come last
  absent_tasks: Int,       // how many have yet to check in
  due_turns: Int = 0,
}

pub shared port Turns = Roster {
  check_in,
  has_every_task,
  cancel_and_give,
  cancel_all,
  take_if_due,
  are_all_taken,
  note_reply,
  reorder,
}

pub fn Roster.new(sensor_count: Size) -> Roster {
  Roster {
    bells: List.filled_by(sensor_count, _ => Notify.new().core_local()),
    is_due: List.filled(sensor_count, false),
    owes_reply: List.filled(sensor_count, false),
    order: List.filled_by(sensor_count, position => position),
    absent_tasks: sensor_count,
  }
}

// Counts a sensor's task as started, and returns its bell.
fn Roster.check_in(edit self, position: Int) -> Notify {
  @absent_tasks -= 1
  if @has_every_task() { all_checked_in.wake_all() }
  @bells[position]
}

fn Roster.has_every_task(self) -> Bool { @absent_tasks == 0 }

// Cancels whatever these sensors have pending, and gives each of them its next turn.
fn Roster.cancel_and_give(edit self, positions: [Int]) {
  @due_turns += positions.size
  for position in positions {
    @is_due[position] = true
    @bells[position].wake_all()
  }
}

// Cancels whatever any sensor has pending.
fn Roster.cancel_all(self) {
  for bell in @bells { bell.wake_all() }
}

fn Roster.take_if_due(edit self, position: Int) -> Bool {
  if not @is_due[position] { return false }
  @is_due[position] = false
  @owes_reply[position] = true
  @due_turns -= 1
  if @are_all_taken() { all_taken.wake_all() }
  true
}

fn Roster.are_all_taken(self) -> Bool { @due_turns == 0 }

fn Roster.note_reply(edit self, position: Int) { @owes_reply[position] = false }

// Returns the sensors that are idle, by position, and then those that still owe a reply.
fn Roster.reorder(edit self) -> (List<Int>, List<Int>) {
  positions = List.filled_by(@order.size, position => position)
  idle = positions.filter(position => not @owes_reply[position])
  overdue = @order.filter(position => @owes_reply[position])
  @order = idle + overdue
  (idle, overdue)
}

// Each of these waits returns false if it's canceled.

pub fn wait_for_every_task() -> Bool { all_checked_in.wait_until(() => Turns.has_every_task()) }

pub fn wait_until_all_taken() -> Bool { all_taken.wait_until(() => Turns.are_all_taken()) }

pub fn take_next(position: Int, bell: Notify) -> Bool {
  bell.wait_until(() => Turns.take_if_due(position))
}

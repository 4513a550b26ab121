// One sensor's recent speeds. They're kept as running totals, so that one log serves windows of
// every length, and adding up a window takes one subtraction.
import ./rules { Speed, Total }

// One long list would be copied each time that it outgrew its room. All logs would do that in the
// same round, which could make the next rounds miss their deadlines.
const block_size = 128

// There's a total for the start, and one for each round. A billion rounds at the highest speed that
// a scenario allows still fit in an Int.
pub type SpeedLog {
  pub readonly longest_window: Int,
  rounds: Int = 0,
  blocks: Deque<List<Total>>,
  dropped_blocks: Int = 0,
} where longest_window >= 1

pub fn SpeedLog.new(longest_window: Int) -> SpeedLog {
  SpeedLog { longest_window, blocks: Deque.of([[Total {}]]) }
}

// Adds a round. Its speed is none if the sensor gave no fresh one.
pub fn SpeedLog.record(edit self, speed: Speed?) {
  var total = @total_after(@rounds)
  if speed is some(fresh) {
    total = Total { sum: total.sum + fresh, count: total.count + 1 }
  }

  @rounds += 1
  if @rounds % block_size == 0 { @blocks.push_back([]) }
  @blocks[@blocks.size - 1].push(total)

  if (@dropped_blocks + 1) * block_size <= @rounds - @longest_window {
    @blocks.pop_front()
    @dropped_blocks += 1
  }
}

// The speeds of the last `window` rounds, or of all rounds so far if there are fewer.
pub fn SpeedLog.total_of_last(self, window: Int) -> Total {
  require 1 <= window <= @longest_window

  now = @total_after(@rounds)
  before = @total_after(max(@rounds - window, 0))
  Total { sum: now.sum - before.sum, count: now.count - before.count }
}

fn SpeedLog.total_after(self, round: Int) -> Total {
  @blocks[round / block_size - @dropped_blocks][round % block_size]
}

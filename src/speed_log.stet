// One sensor's recent speeds. They're kept as running totals, so that one log serves windows of
// every length, and adding up a window takes one subtraction.
import ./rules { Speed, Total }

// One long list would be copied each time that it outgrew its room. All logs would do that in the
// same round, which could make the next rounds miss their deadlines.
const block_size = 128

// There's a total for the start, and one for each round. A billion rounds at the highest speed that
// a scenario allows still fit in an Int.
pub type SpeedLog {
  pub readonly longest_window: Int,
  rounds: Int = 0,
  blocks: Deque<List<Total>>,
  dropped_blocks: Int = 0,
  pub readonly speeds: ProofOnly<List<Speed?>> = proof_only([]),  // one for each round so far
} where longest_window >= 1
  claim @rounds == @speeds.size

  // The blocks reach back as far as the longest window, and by less than a block further.
  claim @dropped_blocks == max(@rounds - @longest_window, 0) / block_size
  claim @dropped_blocks + @blocks.size == @rounds / block_size + 1
  claim every index in 0..@blocks.size {
    holds_totals(@blocks[index], (@dropped_blocks + index) * block_size, @speeds)
  }

pub spec fn sum_of(speeds: [Speed?]) -> Int { speeds.sum(speed => speed else 0) }
pub spec fn count_of(speeds: [Speed?]) -> Int { speeds.count(speed => speed is not none) }

spec fn is_total_of(total: Total, speeds: [Speed?]) -> Bool {
  total.sum == sum_of(speeds) and total.count == count_of(speeds)
}

// Whether the block has the total after round `first`, and as many of the next as fit.
spec fn holds_totals(block: [Total], first: Int, speeds: [Speed?]) -> Bool {
  first >= 0
    and block.size == min(block_size, speeds.size + 1 - first)
    and every offset, total in block { is_total_of(total, speeds[..first + offset]) }
}

pub fn SpeedLog.new(longest_window: Int) -> SpeedLog {
  claim result.longest_window == longest_window and result.speeds.size == 0

  SpeedLog { longest_window, blocks: Deque.of([[Total {}]]) }
}

// Adds a round. Its speed is none if the sensor gave no fresh one.
pub fn SpeedLog.record(edit self, speed: Speed?) {
  claim @speeds == old @speeds + [speed] and @longest_window == old @longest_window

  var total = @total_after(@rounds)
  if speed is some(fresh) {
    total = Total { sum: total.sum + fresh, count: total.count + 1 }
  }

  @rounds += 1
  @speeds = proof_only(@speeds + [speed])
  if @rounds % block_size == 0 { @blocks.push_back([]) }
  @blocks[@blocks.size - 1].push(total)

  if (@dropped_blocks + 1) * block_size <= @rounds - @longest_window {
    @blocks.pop_front()
    @dropped_blocks += 1
  }
}

// The speeds of the last `window` rounds, or of all rounds so far if there are fewer.
pub fn SpeedLog.total_of_last(self, window: Int) -> Total {
  require 1 <= window <= @longest_window

  claim is_total_of(result, @speeds[max(@speeds.size - window, 0)..])

  now = @total_after(@rounds)
  before = @total_after(max(@rounds - window, 0))
  Total { sum: now.sum - before.sum, count: now.count - before.count }
}

fn SpeedLog.total_after(self, round: Int) -> Total {
  require @dropped_blocks * block_size <= round <= @rounds

  claim is_total_of(result, @speeds[..round])

  @blocks[round / block_size - @dropped_blocks][round % block_size]
}

// Stands in for real anemometers, by playing each sensor's steps.
import ./anemometers { Anemometers, Reading }
import ./timing

pub type Step = answer(delay: Duration, Reading) | failure(delay: Duration) | silent

// Each sensor's unspent steps, by its name.
pub data Scripts { steps: Map<Text, Deque<Step>> }

fn Scripts.spend_step(edit self, sensor: Str) -> Step {
  edit unspent = @steps.get(sensor) else panic("only declared sensors are called")
  unspent.pop_front() else :silent
}

// Shared state can't wait, so the steps are kept apart from the Player, which does.
pub shared port Playlist = Scripts { spend_step }

pub data Player {}

pub Player is Anemometers {
  fn read(self, sensor: Str) -> Anemometers.read {
    match Playlist.spend_step(sensor) {
      :answer(delay, reading) => reply_after(delay, :answered(reading))
      :failure(delay) => reply_after(delay, :failed)
      :silent => reply_after(forever, :canceled)
    }
  }
}

fn reply_after(delay: Duration, reply: Anemometers.read) -> Anemometers.read {
  match timing.sleep_until(Clock.monotonic() + delay) {
    :woke => reply
    :timed_out | :canceled => :canceled
    :malformed => :malformed
  }
}

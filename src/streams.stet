// Writes to a standard stream without keeping a signal waiting (P6).
//
// Under `stty tostop`, a terminal suspends a background job that writes to it. The program can't
// opt out of that, and can't heed a signal until the write is over. So it asks the terminal before
// each write, and never leaves one waiting, since it may be in the background by the time there's
// room.
import exec { Exec }
import net { ConnId, Net }
import tasks
import unix { Process, Terminal }

// Returns how many bytes the stream had room for, or none if it takes no more.
pub fn write_now(stream: ConnId, bytes: [u8]) -> Int? {
  claim before Net.write_some(_, _) { last would_suspend(stream) returned false }

  if would_suspend(stream) { return none }
  if Net.write_some(stream, bytes) is :sent(count) { count } else { none }
}

// Waits for a slow reader. Returns false if the stream takes no more, or if it's canceled.
pub fn write_all(stream: ConnId, bytes: [u8]) -> Bool {
  var rest = bytes
  while tasks.yield_now() and write_now(stream, rest) is some(count) {
    rest = rest[count..]
    if rest.is_empty() { return true }
    _ = Net.wait_for_any(to_read: [], to_write: [stream])
  }

  false
}

// Only the program's own terminal says which job is in its foreground. That's asked last, since a
// Ctrl-Z between the answer and the write would go unnoticed.
fn would_suspend(stream: ConnId) -> Bool {
  :ok(modes) = Exec.modes(stream) else return false
  if not modes.has(:tostop) { return false }
  own_group = Process.identity().process_group
  Exec.foreground(stream) is :ok(group) and group != own_group
}

// Standard output, which is written as above if it's a terminal.
pub type Output { terminal: ConnId? }

pub fn Output.new() -> Output {
  if Terminal.is_terminal(:output) and Exec.standard_stream(:output) is :ok(stream) {
    return Output { terminal: stream }
  }

  Output { terminal: none }
}

pub Output is Stdout {
  forward write, flush

  fn write_unbuffered(self, data: [u8], more_ms: Int) -> Stdout.write_unbuffered {
    terminal = @terminal else return Stdout.write_unbuffered(data, more_ms)
    if write_all(terminal, data) { :done } else { :failed(:closed) }
  }
}

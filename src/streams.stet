// Writes to standard output and standard error without keeping a signal waiting (P6).
//
// Under `stty tostop`, a terminal suspends a background job that writes to it. The program can't
// opt out of that, and can't heed a signal until the write is over. So it asks the terminal before
// each write, and never leaves one waiting, since it may be in the background by the time there's
// room.
import exec { Exec }
import net { ConnId, Net }
import tasks
import unix { Process, Terminal }

// On Linux, a pipe takes a write of up to this many bytes whole or not at all.
const max_atomic_write = 4096

pub data OutputLost {}

// Prints to standard output, and waits for a slow reader unless it's canceled. It writes pieces
// that a pipe won't split, so that output that's cut off still ends with a whole line. Cut short,
// one zone's name could read as another's.
pub fn print_lines(lines: [u8]) {
  var rest = lines
  while not rest.is_empty() {
    last_newline = rest.first_items(max_atomic_write).find_last('\n')
      else rest.find('\n')
      else panic("every line ends in LF")

    // io.write_stdout would go on waiting for 2 s after a cancel.
    if Stdout.write_unbuffered(rest[..last_newline + 1], more_ms: 0) is not :done {
      fail OutputLost {}
    }

    rest = rest[last_newline + 1..]
  }
}

// Takes the pieces that `print_lines` writes. It asks a terminal before each, and passes them
// straight on to anything else.
pub type Output { terminal: ConnId? }

pub fn Output.new() -> Output {
  if Terminal.is_terminal(:output) and Exec.standard_stream(:output) is :ok(stream) {
    return Output { terminal: stream }
  }

  Output { terminal: none }
}

pub Output is Stdout {
  forward write, flush

  fn write_unbuffered(self, data: [u8], more_ms: Int) -> Stdout.write_unbuffered {
    terminal = @terminal else return Stdout.write_unbuffered(data, more_ms)
    if write_all(terminal, data) { :done } else { :failed(:closed) }
  }
}

// What becomes of a message while its reader is behind.
pub type WhenFull = wait | drop

// Prints a line on standard error, if it can. A cancel ends any wait.
pub fn print_error(message: Literal, when_full: WhenFull) {
  :ok(stderr) = Exec.standard_stream(:error) else {
    Log.line("{message}")  // It's the last resort, since it blocks the core while it's stuck.
    return
  }

  line = "{message}\n"
  match when_full {
    :wait => _ = write_all(stderr, line)
    :drop => _ = write_now(stderr, line)
  }
}

// Returns how many bytes the stream had room for, or none if it takes no more.
fn write_now(stream: ConnId, bytes: [u8]) -> Int? {
  claim before Net.write_some(_, _) { last would_suspend(stream) returned false }

  if would_suspend(stream) { return none }
  if Net.write_some(stream, bytes) is :sent(count) { count } else { none }
}

// Waits for a slow reader. Returns false if the stream takes no more, or if it's canceled.
fn write_all(stream: ConnId, bytes: [u8]) -> Bool {
  var rest = bytes

  // yield_now is what notices a cancel, after which the wait below returns at once. It also lets
  // the rounds and a signal have the core when the reader is so quick that nothing here waits.
  while tasks.yield_now() and write_now(stream, rest) is some(count) {
    rest = rest[count..]
    if rest.is_empty() { return true }
    _ = Net.wait_for_any(to_read: [], to_write: [stream])
  }

  false
}

// Only the program's own terminal says which job is in its foreground. That's asked last, since a
// Ctrl-Z between the answer and the write would go unnoticed.
fn would_suspend(stream: ConnId) -> Bool {
  :ok(modes) = Exec.modes(stream) else return false
  if not modes.has(:tostop) { return false }
  own_group = Process.identity().process_group
  Exec.foreground(stream) is :ok(group) and group != own_group
}

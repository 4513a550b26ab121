// Connects the monitor to signals and to standard output. Printing has a task of its own, so a slow
// reader can't delay a round or a shutdown.
import queue
import sockets { SignalQueue }
import tasks
import ./monitor
import ./site { Site }
import ./streams { OutputLost }

// How long the reader gets to take the last lines, out of the second that P6 allows.
const shutdown_grace = 500ms

shared port Unprinted = queue.Queue<Text> { handle }

fn unprinted(take request: queue.Request<Text>) -> queue.Response<Text> {
  Unprinted.handle(request)
}

pub fn run(watched: Site, signals: SignalQueue) {
  with Unprinted = queue.Queue<Text>.new(Size.largest()) {
    tasks.cancel_when(print_all, () => {
      was_signaled = watch_until_signal(watched, signals)
      queue.close(unprinted)

      // The printer cancels these waits when it's done. If they end first, it's cut off.
      if not was_signaled { _ = signals.next() }
      _ = tasks.sleep(shutdown_grace)
    })
  }
}

// Returns whether a signal came.
fn watch_until_signal(watched: Site, signals: SignalQueue) -> Bool {
  // A signal that's due together with a round's last answer can lose the race. So the monitor also
  // looks for one itself, or it could leave a zone open after the last round.
  var was_pending = false
  (_, signal) = tasks.race(
    () => monitor.watch(watched, enqueue, () => {
      was_pending = signals.next(wait: 0s) is not none

      // The other side may have taken the signal, and need a turn to cancel this one.
      was_pending or tasks.sleep(0s) is not :woke or tasks.is_canceled()
    }),
    () => signals.next(),
  )

  was_pending or signal is not none
}

fn enqueue(lines: Text) {
  if lines.is_empty() { return }
  if not queue.try_put(unprinted, lines) { panic("the queue is open, and has no limit") }
}

fn print_all() {
  while queue.pop(unprinted) is :ok(lines) { streams.print_lines(lines) }
  if tasks.is_canceled() { fail OutputLost {} }
}

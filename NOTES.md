# Notes

## Open questions
- Does an answer that comes exactly at the deadline count? Here it doesn't: the result is `timeout`,
  which is the safe side. A failure at that moment isn't retried.
- Should a signal that comes while FILE is still being loaded print anything? Here it ends the
  program as it would any other, with no output, since no zone has started. The alternative is to
  finish loading and print the startup and END lines, which could take more than P6's second.
- Up to what size must the exit come within a second of a signal (P6)? Counts have no limit, but
  every call has to be cancelled and every zone printed. Here no scenario is refused for its size,
  so a huge one takes longer. README.md has the measurements.
- What should happen if there are more sensors than the machine can call within PERIOD? Here the late
  calls get `timeout`, so their zones stop, and nothing says that the machine was the cause. The
  alternatives are a limit on the count, or a warning.
- Should a signal stop the zones if the last round has been judged, and the program is only waiting
  for a slow reader? Here it changes no END line, since the run is over (R6), so a zone can end
  `open`. The alternative is to stop them all, as P6 says, which may contradict END lines already sent.
- After a signal, which matters more to a reader that's behind: the exit within a second, or the
  shutdown lines? Here it's the exit, with code 1, so the last that the reader hears of a zone may be
  CLEAR. The alternative is to wait for the reader.

## Rules that must always hold
1. A reading that is old, or faster than CALM, never counts as calm.
2. Nobody is sent back to work until every sensor of the zone has been calm for NEED rounds in a row.
3. Work stops in the very round in which one of the zone's sensors is unsafe, and no other round
   stops it.
4. The alarms don't depend on which sensor answers first.
5. A dead sensor never holds up another sensor or an alarm, and a late answer never counts.
6. When the monitor is told to shut down, it's gone within a second and leaves no zone open.
7. A faulty scenario is refused whole, before anything is polled or printed.
8. A hang-up shuts the monitor down just as SIGTERM does, with the same lines and within the same
   second, unless rule 9 applies.
9. A run that was started with hang-ups ignored gives the same output whether or not one comes.

## Other rules
- Fields may have several spaces between or around them, and a line of only spaces is blank. A tab is
  malformed.
- Lines may end in CR LF, the file may begin with a byte order mark, and numbers may have leading zeros.
- The one argument is always FILE, even if it looks like an option.
- A shutdown by signal exits with 0, and further signals change nothing.
- SIGINT and SIGTERM work even if they were ignored when the program started.
- A signal that has arrived by the time a round would be judged discards that round, even if every
  sensor has answered.
- Polling never waits for the reader of standard output. Lines are kept in order until it takes them.
- If output can't be written, or is still waiting for its reader half a second after a signal was
  handled, the program prints `cannot write` on standard error and exits with 1. That line is
  dropped if standard error has no room for it.
- Output that's cut off in a pipe ends with a whole line, unless that line is longer than 4,096 bytes.
  A terminal, a socket or a full disk may be left with part of a line.
- If the machine stalls, the schedule doesn't move. A round whose deadline has already passed still
  calls each sensor once, and every result is `timeout`.

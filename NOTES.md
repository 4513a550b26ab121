# Notes

## Rules that must always hold
Each holds for each zone by that zone's own limits: its rating's, or the config's if it has none.

1. A late answer never counts, and a reading that is old, or faster than CALM, never counts as calm.
   A missing, late or stale reading never enters a mean.
2. Nobody is sent back to work until every sensor of the zone has been calm for NEED rounds in a row.
3. No zone is open after a round in which one of its sensors is unsafe, as it is when its mean is at
   or above that zone's MEAN. No other round stops work.
4. The alarms don't depend on which sensor answers first.
5. As far as the machine keeps up, a silent, late or pausing sensor never holds up an alarm, or costs
   another sensor a timely answer.
6. SIGINT, SIGTERM and SIGHUP all end the program in the same way, whether its scenario was accepted or
   refused, and within a second, as far as the machine keeps up. They leave no zone open, unless the
   last round had already been judged. But a run that was started with hang-ups ignored gives the same
   output whether or not one comes.
7. A faulty scenario is refused whole, before anything is polled or printed.
8. Adding, changing or removing one zone's valid rating never changes another zone's lines.
9. A retry is never made sooner than the pause's MS after the failure that it follows.

## Other rules
**The scenario**
- The one argument is always FILE, even if it looks like an option.
- Fields may have several spaces between or around them, and a line of only spaces is blank.
- Numbers may have leading zeros.

**The rounds**
- A round's calls go in the order in which the zones list their sensors. Among the sensors that timed
  out in the round before, which are called last, the longest silent is last of all.
- If the machine stalls, the schedule doesn't move. A round whose deadline has already passed still
  calls each sensor once, and every result is `timeout`.
- A pause is counted from when the monitor sees the failure. If a stall carries the pause to the
  deadline, the result is `timeout`, and no retry is made.

**Signals**
- While FILE is loading, or a refusal is waiting for its reader, the program dies by the signal, and
  has no exit code of its own.
- SIGINT and SIGTERM work even if they were ignored when the program started.
- A signal that has arrived by the time a round would be judged discards that round, even if every
  sensor has answered.

**The output**
- Polling never waits for the reader of standard output. Lines are kept in order until it takes them.
- A reader that's behind gets half a second from when a signal was handled (R11). `cannot write` is
  dropped if standard error has no room for it.
- Under `stty tostop`, a background run writes nothing to its terminal, even if SIGTTOU is ignored. A
  refusal then loses its line, and keeps its own exit code.
- Output that's cut off may end with part of a line if it goes to a terminal, a socket or a full disk.
  In a pipe, that happens only to a line that's longer than 4,096 bytes.

# Notes

## Open questions
None.

## Rules that must always hold
Each holds for each zone by that zone's own limits: its rating's, or the config's if it has none.

1. A reading that is old, or faster than CALM, never counts as calm.
2. Nobody is sent back to work until every sensor of the zone has been calm for NEED rounds in a row.
3. Work stops in the very round in which one of the zone's sensors is unsafe, and no other round
   stops it.
4. The alarms don't depend on which sensor answers first.
5. As far as the machine keeps up, a silent, late or pausing sensor never holds up an alarm, or costs
   another sensor a timely answer. A late answer never counts.
6. A signal ends the program within a second, as far as the machine keeps up, whether its scenario was
   accepted or refused. It leaves no zone open, unless the last round had already been judged.
7. A faulty scenario is refused whole, before anything is polled or printed.
8. A hang-up shuts the monitor down just as SIGTERM does, with the same lines and within the same
   second, unless rule 9 applies.
9. A run that was started with hang-ups ignored gives the same output whether or not one comes.
10. No zone is open after a round in which one of its sensors has a mean at or above that zone's MEAN.
11. A missing, late or stale reading never enters a mean.
12. Adding, changing or removing one zone's valid rating never changes another zone's lines.
13. A retry is never made sooner than the pause's MS after the failure that it follows.
14. A scenario with no `pause` line, or with `pause 0`, gives the same lines at the same times as if
    every retry were immediate.

## Other rules
- Fields may have several spaces between or around them, and a line of only spaces is blank.
- Numbers may have leading zeros.
- The one argument is always FILE, even if it looks like an option.
- A shutdown by signal exits with 0. While FILE is loading, or a refusal is waiting for its reader,
  the program dies by the signal instead.
- SIGINT and SIGTERM work even if they were ignored when the program started.
- A signal that has arrived by the time a round would be judged discards that round, even if every
  sensor has answered.
- Polling never waits for the reader of standard output. Lines are kept in order until it takes them.
- A reader that's behind gets half a second from when a signal was handled (R11). `cannot write` is
  dropped if standard error has no room for it.
- A refusal whose line the terminal won't take (R11) loses the line, and keeps its own exit code.
- Under `stty tostop`, a background run writes nothing to its terminal, even if SIGTTOU is ignored.
- Output that's cut off in a pipe ends with a whole line, unless that line is longer than 4,096 bytes.
  A terminal, a socket or a full disk may be left with part of a line.
- A round's calls take time to make. They go in the order in which the zones list their sensors, but
  those that timed out in the round before come last, and the longest silent last of all.
- If the machine stalls, the schedule doesn't move. A round whose deadline has already passed still
  calls each sensor once, and every result is `timeout`.
- A pause is counted from when the monitor sees the failure. If a stall carries the pause to the
  deadline, the result is `timeout`, and no retry is made.

# Reviews

## 2027-01-07, at 44ad22d
One bug was found. It's narrow, and errs on the safe side.

### Bug: a silent sensor makes another zone's timely answer a `timeout`
    config 10 100 150 100 10 0
    zone a s
    zone b t
    sensor s 99:50:0 99:50:0 99:50:0 99:50:0 99:50:0 99:50:0 99:50:0 99:50:0 99:50:0 99:50:0
    sensor t

**The right answer** has `10 CLEAR a` and `END a open`. Each of `s`'s answers is calm and comes before
the deadline (R1, R4, R7, R8), and a silent sensor never delays another's call (P5).

**The program** printed no CLEAR, and `END a stopped`, in 30 runs of 30 on an idle machine. With ten
steps of `0:200:0` for `t`, and nothing else changed, it was right in 30 of 30.

With NEED 1, zone `a` gets a false `STOP a s=timeout` about every sixth round: 15 or 16 in 100 rounds,
against 0 or 1 if `t` answers. PERIOD 1000 with answers at 999 ms does the same. Answers 2 ms before
the deadline were always in time, and so was 99 ms after just one silent round.

### For the owner to decide
Both follow the spec as it's written, and both can show a zone open that should be stopped.

1. **A stall's `timeout` isn't always "the safe side"** (SPEC.md, Limits). It stops the zone in that
   round, but can open it in a later one, and the lines look like a sensor's own timeout. Should a run
   that fell behind say so? In each case below, the program was held for about 0.5 s, from 0.6 s into
   the run, by SIGSTOP and SIGCONT. It then printed `2 STOP a s=timeout`, `3 CLEAR a` and `END a open`.
   - The lost speed is left out of the mean. With no stall, this gives `2 STOP a s=sustained` and
     `END a stopped`:

         config 3 500 150 100 1 0
         zone a s
         rating a 150 100 1 110 3
         sensor s 0:100:0 300:149:0 0:100:0

   - The lost retry makes the sensor's later steps a round late. With no stall, this gives
     `3 STOP a s=wind` and `END a stopped`:

         config 3 500 150 100 1 0
         pause 200
         zone a s
         sensor s 0:0:0 0:fail 0:0:0 0:200:0

2. **A pause doesn't hold up the next round's call** (the open question in NOTES.md). Here the sensor
   needs a minute to recover, but is called 10 ms after it fails, and `3 CLEAR a` follows. That flatters
   the site in the way that the ticket for `pause` set out to stop.

       config 3 100 150 100 1 0
       pause 60000
       zone a s
       sensor s 0:50:0 90:fail 0:50:0

### What else was tried, with nothing wrong
- 2,000 random scenarios through the built program in real time, against a new model of the spec. They
  had shared sensors, ratings, means, pauses, ties with the deadline and names like keywords.
- About 55 odd or malformed files, and README.md's examples. FILE as a link, a pipe, an odd name, the
  program's own output, cut short, and replaced during a run. Output full, closed and appended to.
- 1,500 runs with one or many signals at random times. SIGTERM with the output stuck in a pipe, a socket
  or a terminal, which ended the run in 0.52 s. A reader that was 65 s behind lost nothing.
- Repeated stalls with up to 3,000 sensors. Each sensor still spent one step a round.
- 100,000 sensors that were silent, pausing or all in one zone; 300,000 zones on one sensor; 1,000 zones
  that share 1,000 sensors; ten million steps; and the largest numbers. None took over 3 s of CPU.

### What's called proved
Four slips were made in a scratch copy, and the claims of the changed functions still proved: skipping
a `pause` line, skipping a `rating` line, waiting after a second failure, and giving a call only half of
its time. README.md now says that those parts are only tested.

## 2027-01-07, at 93e7ace
The code is the same as in the review above, so this one looked elsewhere. It found one new bug, and
that the bug above reaches further than was thought. Neither opens a zone that should be stopped.

### Bug: with many silent sensors, the false `timeout` isn't confined to the last millisecond
    awk 'BEGIN {
      print "config 10 100 150 100 10 0"
      print "zone a s"
      printf "sensor s"; for (k = 0; k < 10; k++) printf " 90:50:0"; print ""
      for (i = 0; i < 10000; i++) { print "zone z" i, "t" i; print "sensor t" i }
    }' > site.txt

**The right answer** has `10 CLEAR a` and `END a open`, since each answer is calm and 10 ms early (P5).
README.md gives 10,000 sensors at this PERIOD as a size that keeps its times.

**The program** ended with `END a stopped` in 20 runs of 20, using a quarter of one core on an idle
machine. With ten steps of `0:200:0` for each `t`, it was right in 20 of 20. PERIOD 1000 with answers
at 990 ms was wrong in 4 runs of 4, at 3% of a core, and right in 4 of 4 when the others answered.

With 10,000 silent sensors, answers 20 ms early were in time. With 3,000, answers 3 ms early got
`timeout` in 46 rounds of 50, against none when the others answered. So README.md's "last millisecond"
holds only for small sites. It held with 100 silent sensors.

### Bug: a signal takes 6.5 s to end a refused run if standard error is stuck
    echo 'zone a ghost' > bad.txt
    { head -c 65536 /dev/zero; time timeout 0.5 windwatch bad.txt 2>&1; } | sleep 10

In bash, that fills the pipe, starts the program, and sends SIGTERM after 0.5 s.

**The right answer** is an exit within a second of the signal. P6 makes no exception for a scenario
that's refused, and R11 puts that exit before a reader that's behind.

**The program** exited 6.5 s after the signal, with 4. A missing FILE does the same, with 3. So it was
for SIGINT, SIGTERM and SIGHUP, and with a full pipe, a full socket or a terminal paused by Ctrl-S.
A second signal didn't help. With the same stuck output, a `usage` run died at once, and a valid
scenario's run ended in 0.52 s.

### For the owner to decide
1. **Ctrl-C on `windwatch FILE | tee log` leaves the log ending in a CLEAR.** Ctrl-C ends `tee` too, so
   the `shutdown` and END lines are lost, and the program prints `cannot write`. That follows R11, and
   README.md warns of output that's cut off, but this is an everyday way to get it. With `tee -i`, the
   log was whole. Should README.md say so?
2. **Under `stty tostop`, a signal doesn't end a background run.** After `stty tostop; windwatch FILE &`,
   the terminal suspends the program at its first line. `kill %1` ends a `cat` that's held like that,
   but windwatch was still suspended 3 s later, and exited only after `fg`. Is P6 meant to cover that?

### What else was tried, with nothing wrong
- 60,000 files with a byte or a token added, changed or removed, against a separate checker of the
  format. The program accepted and refused exactly the same ones.
- FILE typed at a terminal, or sent through a pipe that paused for over two minutes.
- A day of steps for 100 sensors, which is 690 MB. It loaded in 6 s with 4.9 GB, and the first 8 s of
  rounds kept their times. Signals during and after the load took at most 0.62 s.
- 1,800 rounds of silent, late, pausing and flapping sensors. Memory didn't grow, nor did the schedule
  drift.
- Starting with signals blocked, with standard streams closed, with no environment, and with low limits
  on stack, addresses and file size. With a limit of 8 or fewer open files, it may not start.
- Output to a pipe, a socket or a terminal, blocking or not, and several monitors on one pipe or file.
  A reader that caught up on 20 s of 10,000 zones' lines all at once caused no `timeout`.
- Ctrl-S, Ctrl-Z and `kill` in a real shell, and a signal while catching up after a 30 s stall.

# Reviews

## 2027-01-07, at 44ad22d
One bug was found. It's narrow, and errs on the safe side.

### Bug: a silent sensor makes another zone's timely answer a `timeout`
    config 10 100 150 100 10 0
    zone a s
    zone b t
    sensor s 99:50:0 99:50:0 99:50:0 99:50:0 99:50:0 99:50:0 99:50:0 99:50:0 99:50:0 99:50:0
    sensor t

**The right answer** has `10 CLEAR a` and `END a open`. Each of `s`'s answers is calm and comes before
the deadline (R1, R4, R7, R8), and a silent sensor never delays another's call (P5).

**The program** printed no CLEAR, and `END a stopped`, in 30 runs of 30 on an idle machine. With ten
steps of `0:200:0` for `t`, and nothing else changed, it was right in 30 of 30.

With NEED 1, zone `a` gets a false `STOP a s=timeout` about every sixth round: 15 or 16 in 100 rounds,
against 0 or 1 if `t` answers. PERIOD 1000 with answers at 999 ms does the same. Answers 2 ms before
the deadline were always in time, and so was 99 ms after just one silent round.

### For the owner to decide
Both follow the spec as it's written, and both can show a zone open that should be stopped.

1. **A stall's `timeout` isn't always "the safe side"** (SPEC.md, Limits). It stops the zone in that
   round, but can open it in a later one, and the lines look like a sensor's own timeout. Should a run
   that fell behind say so? In each case below, the program was held for about 0.5 s, from 0.6 s into
   the run, by SIGSTOP and SIGCONT. It then printed `2 STOP a s=timeout`, `3 CLEAR a` and `END a open`.
   - The lost speed is left out of the mean. With no stall, this gives `2 STOP a s=sustained` and
     `END a stopped`:

         config 3 500 150 100 1 0
         zone a s
         rating a 150 100 1 110 3
         sensor s 0:100:0 300:149:0 0:100:0

   - The lost retry makes the sensor's later steps a round late. With no stall, this gives
     `3 STOP a s=wind` and `END a stopped`:

         config 3 500 150 100 1 0
         pause 200
         zone a s
         sensor s 0:0:0 0:fail 0:0:0 0:200:0

2. **A pause doesn't hold up the next round's call** (the open question in NOTES.md). Here the sensor
   needs a minute to recover, but is called 10 ms after it fails, and `3 CLEAR a` follows. That flatters
   the site in the way that the ticket for `pause` set out to stop.

       config 3 100 150 100 1 0
       pause 60000
       zone a s
       sensor s 0:50:0 90:fail 0:50:0

### What else was tried, with nothing wrong
- 2,000 random scenarios through the built program in real time, against a new model of the spec. They
  had shared sensors, ratings, means, pauses, ties with the deadline and names like keywords.
- About 55 odd or malformed files, and README.md's examples. FILE as a link, a pipe, an odd name, the
  program's own output, cut short, and replaced during a run. Output full, closed and appended to.
- 1,500 runs with one or many signals at random times. SIGTERM with the output stuck in a pipe, a socket
  or a terminal, which ended the run in 0.52 s. A reader that was 65 s behind lost nothing.
- Repeated stalls with up to 3,000 sensors. Each sensor still spent one step a round.
- 100,000 sensors that were silent, pausing or all in one zone; 300,000 zones on one sensor; 1,000 zones
  that share 1,000 sensors; ten million steps; and the largest numbers. None took over 3 s of CPU.

### What's called proved
Four slips were made in a scratch copy, and the claims of the changed functions still proved: skipping
a `pause` line, skipping a `rating` line, waiting after a second failure, and giving a call only half of
its time. README.md now says that those parts are only tested.

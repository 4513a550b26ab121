# windwatch

windwatch lets a site safety officer rehearse wind alarms for scaffolding. You describe the site's work
zones, and write down what each wind sensor (anemometer) will say. The program plays that scenario in
real time. It stops work in a zone as soon as one of its sensors reports too much wind or can't be
trusted, and it clears the zone again only after unbroken calm.

SPEC.md has the exact format and rules, under numbers such as R5 and P1. NOTES.md has the rules that
must always hold, and what was decided where the spec is silent.

## Running a rehearsal
From the top of this project, build the program, write a scenario and run it:

```sh
stet build -o tmp/windwatch
cat > tmp/site.txt <<EOF
config 4 500 150 100 2 5000
zone roof mast
zone yard gate
sensor mast 0:80:0 0:95:0 0:120:0 0:160:0
sensor gate 20:40:0 0:fail 20:50:0 silent 20:40:0
EOF
tmp/windwatch tmp/site.txt
```

Over a second and a half, that prints:

```text
0 STOP roof startup
0 STOP yard startup
2 CLEAR roof
2 CLEAR yard
3 STOP yard gate=timeout
4 STOP roof mast=wind
END roof stopped
END yard stopped
```

### Reading the scenario
Speeds are in tenths of a metre per second, so 150 is 15 m/s. Times are in milliseconds.

A rehearsal is a series of rounds. In each round, the monitor calls every zone's sensors at once, and
they have until the round's deadline to answer. The `config` line gives six numbers, in this order:

| Name | In the example | What it means |
|-|-:|-|
| ROUNDS | 4 | The rehearsal has this many rounds. |
| PERIOD | 500 | A round starts this often, and its deadline is this long after its start. |
| STOP | 150 | A speed at or above this stops work. |
| CALM | 100 | A speed at or below this is calm. One between CALM and STOP is breezy. |
| NEED | 2 | A zone is cleared when all of its sensors have been calm for this many rounds in a row. |
| MAXAGE | 5000 | A reading that's older than this can't be trusted, and stops work. |

A `zone` line names a zone, and then lists the sensors that watch over it. Zones may share a sensor.

A `sensor` line names a sensor, and then lists its steps. A step says what happens on one call to that
sensor, and each call uses up the next step.

| Step | What happens |
|-|-|
| `MS:SPEED:AGE` | The sensor answers after MS milliseconds, with a reading of SPEED that is AGE milliseconds old. |
| `MS:fail` | The call fails after MS milliseconds. The monitor retries once in the same round, and the retry uses the next step. |
| `silent` | The sensor never answers. It's also silent once its steps have run out. |

### Reading the output
The program prints a line whenever a zone changes, and the line begins with the number of the round.
Every zone starts stopped, in round 0. `CLEAR` means that work may begin, and `STOP` means that it must
stop. The `END` lines give each zone's last state, which is `open` or `stopped`.

A `STOP` line names each of the zone's unsafe sensors, with one of these reasons:

| Reason | What it means |
|-|-|
| `timeout` | The sensor gave no answer before the deadline. |
| `failed` | The call failed, and so did its retry. |
| `stale` | The reading was older than MAXAGE. |
| `wind` | The speed was at or above STOP. |
| `sustained` | The sensor's mean speed reached the zone's MEAN (see "A zone's own rating"). |

In the example, both sensors are calm in rounds 1 and 2, though `gate` needs a retry in round 2. So both
zones are cleared. In round 3, `gate` is silent, which stops the yard. The 12 m/s at `mast` is only
breezy, so the roof stays open until the 16 m/s of round 4. By then `gate` is calm again, but one calm
round isn't enough to clear the yard.

A run that has printed its `END` lines exits with 0. If something goes wrong, the program says so on
standard error, and exits with 1 for `cannot write`, 2 for `usage`, 3 for `cannot read` or 4 for a
`malformed` scenario.

### A zone's own rating
A line of the form `rating ZONE STOP CALM NEED` replaces the config's STOP, CALM and NEED for one zone.
It may end with two more numbers, MEAN and WINDOW. The zone then also stops when a sensor's mean speed
over the last WINDOW rounds reaches MEAN. A ten-minute mean at a PERIOD of 100 is a WINDOW of 6000.
Here, sheeted scaffold and bare tube share one sensor:

```sh
cat > tmp/rated.txt <<EOF
config 5 300 150 100 1 5000
zone bare mast
zone sheet mast
rating sheet 110 80 2 100 2
sensor mast 0:80:0 0:80:0 0:105:0 0:105:0 0:120:0
EOF
tmp/windwatch tmp/rated.txt
```

That prints:

```text
0 STOP bare startup
0 STOP sheet startup
1 CLEAR bare
2 CLEAR sheet
4 STOP sheet mast=sustained
END bare open
END sheet stopped
```

### A pause before a retry
With a line of the form `pause MS`, the monitor waits MS milliseconds after a failed call before it
retries that sensor. The line applies to every sensor, and with no such line the pause is 0. The round's
deadline doesn't move. Here, round 2's retry would answer at 300 + 400 + 500 ms, which is too late,
though it's in time with no pause:

```sh
cat > tmp/paused.txt <<EOF
config 3 1000 150 100 1 5000
pause 400
zone a s
sensor s 0:50:0 300:fail 500:50:0 0:50:0
EOF
tmp/windwatch tmp/paused.txt
```

That prints:

```text
0 STOP a startup
1 CLEAR a
2 STOP a s=timeout
3 CLEAR a
END a open
```

If the pause itself reaches the deadline, the sensor gets `timeout` and isn't retried. The step that
you wrote for the retry then goes to the next round.

## If you act on the output
**A CLEAR stands only while the monitor is running.** Output can be cut off, and a program can be
killed. **If the output ends without all of its END lines, take every zone as stopped.**

## If the machine stalls
**If the machine stalled or was overloaded during a rehearsal, or the run was suspended, run it again.**
An answer or a retry that's lost that way gets `timeout`, which stops the zone in that round. But later
rounds may then show the zone open when they otherwise wouldn't: a lost gust is left out of the mean,
and a lost retry puts the sensor's later steps a round behind. The monitor can't know what it missed,
so the line looks like any other `timeout`.

## Stopping a run
SIGINT (Ctrl-C), SIGTERM or SIGHUP (closing the terminal) stops every zone of a run that's under way,
and ends it. Each zone that was open gets a `STOP` line that ends in `shutdown`.

To have a run outlive its terminal, start it with `nohup`:

    nohup tmp/windwatch tmp/site.txt > tmp/site.log &

SIGINT and SIGTERM still stop that run.

A signal also ends a refused run whose message is still waiting for its reader.

Under `stty tostop`, a terminal takes no lines from a background run. The run then exits with 1, as it
does whenever its output can't be written, so send the output to a file. One gap is left: if Ctrl-Z
comes in the instant between asking the terminal and writing to it, that run needs `fg` before it ends.

To watch a run and keep a log of it, use `tee -i`:

    tmp/windwatch tmp/site.txt | tee -i tmp/site.log

Ctrl-C goes to every program in the pipe. Without `-i` it ends `tee` before the `shutdown` and END lines
arrive, so the log can end in a CLEAR for a zone that has been stopped.

## What's proved
The compiler proves these statements for every scenario. The proofs cover calls that return, so they
don't rule out a panic or a hang.

**The scenario**
- A `config`, `zone`, `rating` or `pause` line's fields are accepted exactly when they fit SPEC.md's
  format and limits. Each number and name is kept as it's written, in its place.
- An accepted scenario has one config, at least one zone and at most one pause. With none, the pause
  is 0. Zones have distinct names, and their sensors are declared. Each rating is kept under its own
  zone, which is declared and has no other.
- Nothing is polled or written to standard output until the scenario has been accepted.
- The run uses that scenario's zones, pause and MAXAGE. Each zone is judged by its own rating, or by
  the config's STOP, CALM and NEED if it has none.

**A round**
- Each sensor that's in a zone is called, and no other is. It's called a second time only after a
  failure, and never a third. Its result is never mixed up with another sensor's.
- The whole pause passes between a failure and its retry (P7). If the pause is cut short, the result is
  `timeout`. The next round's call isn't a retry, so it may come sooner.
- A sensor's result for a zone is exactly what R5 says. So a reading is calm exactly when it's no older
  than MAXAGE and no faster than CALM (P1), unless the sensor's mean is at or above the zone's MEAN.
- A mean is the exact average of that sensor's fresh speeds in the zone's window (R13). A missing,
  late or stale reading never enters it.
- A sensor passes as safe only if it really answered before the deadline, with a fresh reading below
  the zone's STOP. A reply that the program sees before the deadline is never thrown away.

**The zones**
- Every zone starts stopped. A stopped zone opens exactly when its own sensors have all been calm for
  the last NEED rounds (P2). An open zone stops in a round exactly when one of them is unsafe (P3).
- Each round is judged by its own results, and none is skipped.
- No zone is open after a round in which one of its sensors has a mean at or above the zone's MEAN.
- A round's lines announce every change and nothing else. A stop names each of the zone's unsafe
  sensors with its reason. Zones and causes are in sorted order.
- If the monitor shuts down before it has judged every round, it stops every zone, and makes a
  `shutdown` line for each one that was open.

## What's only tested
Everything else is only tested. The main test draws scenarios at random, each with its own limits,
zones, ratings, pause and sensors. It compares their output, and when each round is judged, with a
separate model of the spec (src/model.tests).

**The scenario.** The proofs cover the lines that were read, but not that every line is read.
- The file is split correctly into lines and fields, and no line is skipped.
- `sensor` lines are read correctly, and their steps are played as they're written.
- A valid file is accepted, and each refusal has the right message and exit code.

**The timing.** The proofs don't rule out a needless `timeout`.
- A round starts and ends on time. Its calls are made at once, get all of their time and are canceled at
  its deadline. Nothing waits longer than it should, however long PERIOD is.
- The order of answers doesn't change the output (P4).
- A silent, late or pausing sensor holds nothing up and costs no other sensor its answer (P5), even on a
  simulated machine that's slow to cancel a call and to judge a round.
- With no `pause` line, or with `pause 0`, the lines and their times are those of immediate retries (P8).

**The output.** The proofs cover the zones' states and the lines that the monitor makes, but not what
you receive (see "If you act on the output").
- The lines reach standard output, and output that's cut off in a pipe ends with a whole line.
- The startup and END lines give each zone's true state, and `shutdown` lines have the right round number.
- Adding, changing or removing one zone's rating changes no other zone's lines.

**Signals.** The proofs cover what a shutdown does to the zones, but not when one happens.
- The monitor doesn't shut down without cause.
- A signal shuts the monitor down, and the program exits within a second (P6). The tests send signals in
  any round, during a pause or a retry, at a round's last answer or deadline, twice, during a stall, and
  while the reader of the output is stuck.
- A signal ends the program while the file is being loaded, and changes no END line after the last round.
- A signal ends a refused run whose standard error is a stuck pipe, socket or terminal. With no signal,
  a slow reader gets the message.
- Under `stty tostop`, `kill` ends a run that's in the background, whether it began there or was
  suspended by Ctrl-Z.
- A hang-up does just what SIGTERM does, and changes nothing if it was ignored at startup. The tests
  close a real terminal, with and without `nohup`.

## What's checked at run time
The program panics if a zone's sensor has no result, if an undeclared sensor is called, if a sensor is
called for a round that isn't under way, if the load is canceled, if a line of output has no LF or
can't be queued, or if a sensor's speeds weren't kept for as long as a zone's window. Only a bug could
cause one of those.

## Measured limits
Sensors stay out of each other's way (P5), and a signal ends a run within a second (P6), only as far
as the machine keeps up. No scenario is refused or warned about for its size, and calls that an
overloaded machine makes late get `timeout` (see "If the machine stalls").

**How close to the deadline an answer can be.** A round's calls take about 5 ms for each 10,000
sensors, and a step's MS counts from its own call. On an idle machine, **an answer is safe 5 ms before
the deadline, plus 2 ms for each 1,000 sensors,** unless the system holds the program up. The machine
that was measured did that now and then, for up to 30 ms, so leave 50 ms more if you can.

Closer answers mostly count too. This is how many of 200 were lost, with a PERIOD of 100, when their
zone was listed first for half of them and last for the rest:

| Other sensors | The answer is early by | They answer | They're silent | They're late | They're pausing |
|-:|-:|-:|-:|-:|-:|
| 1 | 1 ms | 0 | 0 | 0 | 0 |
| 1,000 | 3 ms | 5 | 0 | 0 | 0 |
| 10,000 | 10 ms | 7 | 0 | 0 | 0 |
| 30,000 | 40 ms | 1 | 0 | 0 | 0 |

With a PERIOD of 1000, answers at 990 ms counted beside 10,000 silent sensors.

**A sensor that has just timed out is called later.** It comes after the sensors that replied, so that
silent ones don't hold up one that keeps answering. Its call is about 5 ms later for each 10,000 of
them, and if its answers are closer to the deadline than that, it keeps timing out.

**How large a site can be.**
- With a PERIOD of 100 and answers at 50 ms, 10,000 sensors kept their times. With 30,000, a run in ten
  had a needless `timeout`, and with 100,000 every run did.
- If all but one of those sensors were silent, that one kept its times among 10,000. It got `timeout`
  in a run in twenty among 30,000, and in about half of the runs among 100,000.
- 10,000 sensors also kept their times for 600 rounds with a WINDOW of about a billion each. A mean
  costs 16 bytes for each round in the sensor's longest window that has been run, however many zones
  share the sensor.
- With a PERIOD of 100, and every sensor retried 50 ms into every round, 10,000 sensors kept their
  times. With 30,000, some runs had a needless `timeout`, whether the 50 ms was a pause or a slow failure.
- With 100,000 zones and as many sensors, a one-round run took 0.4 s and 200 MB, and a signal ended
  the program within 0.2 s, even if they were all silent. With 300,000, it ended within 0.5 s.
- With a million of each, a run took 4 s and 1.9 GB. A signal took 0.9 to 1.7 s between rounds, and 1.2
  to 2.2 s while they were all silent, which is past P6's second. With a MEAN for every zone, the run
  took 5 s and 2.2 GB.

## Changing the program
`stet prove --thorough` checks the proofs, and `stet test --thorough --scripts` runs the tests. The tests
in src/runs/ run the whole program on a simulated machine, and the scripts in test/ run it for real.

The two scripts in slow/ need an idle machine, so run them by hand, with the built program's path in
PROGRAM. `slow/punctual.py` takes a minute to check that long rounds keep their times, and
`slow/margins.py` takes six to measure how close to the deadline an answer can be.

To use real devices, provide the port in src/anemometers.stet in place of src/player.stet.

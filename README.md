# windwatch

Rehearses wind alarms for scaffolding. It polls the anemometers of a scenario, stops work in unsafe
zones, and clears a zone only after unbroken calm. SPEC.md has the format and the rules, and NOTES.md
what was decided where the spec is silent.

    stet build -o tmp/windwatch
    printf 'config 3 300 150 100 2 5000\nzone a s\nsensor s 0:100:0 0:50:0 0:150:0\n' > tmp/site.txt
    tmp/windwatch tmp/site.txt

That prints:

    0 STOP a startup
    2 CLEAR a
    3 STOP a s=wind
    END a stopped

To use real devices, provide the port in src/anemometers.stet in place of src/player.stet.

## A zone's own rating
    rating ZONE STOP CALM NEED
    rating ZONE STOP CALM NEED MEAN WINDOW

A rating replaces the config's STOP, CALM and NEED for one zone. With MEAN and WINDOW, the zone also
stops when a sensor's mean speed over the last WINDOW rounds reaches MEAN. A ten-minute mean at a
PERIOD of 100 is a WINDOW of 6000. Here, sheeted scaffold and bare tube share one anemometer:

    cat > tmp/rated.txt <<END
    config 5 300 150 100 1 5000
    zone bare mast
    zone sheet mast
    rating sheet 110 80 2 100 2
    sensor mast 0:80:0 0:80:0 0:105:0 0:105:0 0:120:0
    END
    tmp/windwatch tmp/rated.txt

That prints:

    0 STOP bare startup
    0 STOP sheet startup
    1 CLEAR bare
    2 CLEAR sheet
    4 STOP sheet mast=sustained
    END bare open
    END sheet stopped

## A pause before a retry
    pause MS

After a failed call, the monitor waits MS milliseconds before it retries that sensor. The line applies
to every sensor, and with no such line the pause is 0. The round's deadline doesn't move. Here, round
2's retry would answer at 300 + 400 + 500 ms, which is too late, though it's in time with no pause:

    cat > tmp/paused.txt <<END
    config 3 1000 150 100 1 5000
    pause 400
    zone a s
    sensor s 0:50:0 300:fail 500:50:0 0:50:0
    END
    tmp/windwatch tmp/paused.txt

That prints:

    0 STOP a startup
    1 CLEAR a
    2 STOP a s=timeout
    3 CLEAR a
    END a open

If the pause itself reaches the deadline, the sensor gets `timeout` and isn't retried. The step that
you wrote for the retry then goes to the next round.

## If you act on the output
**A CLEAR stands only while the monitor is running.** Output can be cut off, and a program can be
killed. **If the output ends without all of its END lines, take every zone as stopped.**

## If the machine stalls
**If the machine stalled or was overloaded during a rehearsal, or the run was suspended, run it again.**
An answer or a retry that's lost that way gets `timeout`, which stops the zone in that round. But later
rounds may then show the zone open when they otherwise wouldn't: a lost gust is left out of the mean,
and a lost retry puts the sensor's later steps a round behind. The monitor can't know what it missed,
so the line looks like any other `timeout`.

## Stopping a run
SIGINT (Ctrl-C), SIGTERM or SIGHUP (closing the terminal) stops every zone of a run that's under way,
and ends it. To have a run outlive its terminal, start it with `nohup`:

    nohup tmp/windwatch tmp/site.txt > tmp/site.log &

SIGINT and SIGTERM still stop that run.

A signal also ends a refused run whose message is still waiting for its reader.

Under `stty tostop`, a terminal takes no lines from a background run. The run then exits with 1, as it
does whenever its output can't be written, so send the output to a file. One gap is left: if Ctrl-Z
comes in the instant between asking the terminal and writing to it, that run needs `fg` before it ends.

To watch a run and keep a log of it, use `tee -i`:

    tmp/windwatch tmp/site.txt | tee -i tmp/site.log

Ctrl-C goes to every program in the pipe. Without `-i` it ends `tee` before the `shutdown` and END lines
arrive, so the log can end in a CLEAR for a zone that has been stopped.

## What's proved
The proofs cover calls that return. They don't rule out a panic or a hang.

**The scenario**
- A `config`, `zone`, `rating` or `pause` line's fields are accepted exactly when they fit SPEC.md's
  format and limits. Each number and name is kept as it's written, in its place.
- An accepted scenario has one config, at least one zone and at most one pause. With none, the pause
  is 0. Zones have distinct names, and their sensors are declared. Each rating is kept under its own
  zone, which is declared and has no other.
- Nothing is polled or written to standard output until the scenario has been accepted.
- The run uses that scenario's zones, pause and MAXAGE. Each zone is judged by its own rating, or by
  the config's STOP, CALM and NEED if it has none.

These proofs cover the lines that were read, but not that every line of the file is read. It's only
tested that the file is split correctly into lines and fields, that no line is skipped, that `sensor`
lines are read correctly, and that a valid file is accepted.

**A round**
- Each sensor that's in a zone is called, and no other is. It's called a second time only after a
  failure, and never a third. Its result is never mixed up with another sensor's.
- The whole pause passes between a failure and its retry (P7). If the pause is cut short, the result is
  `timeout`. The next round's call isn't a retry, so it may come sooner.
- A sensor's result for a zone is exactly what R5 says. So a reading is calm exactly when it's no older
  than MAXAGE and no faster than CALM (P1), unless the sensor's mean is at or above the zone's MEAN.
- A mean is the exact average of that sensor's fresh speeds in the zone's window (R13). A missing,
  late or stale reading never enters it.
- A sensor passes as safe only if it really answered before the deadline, with a fresh reading below
  the zone's STOP. A reply that the program sees before the deadline is never thrown away.

The rest of the timing is only tested: when a round starts and ends, that its calls are made at once,
get all of their time and are canceled at its deadline, and that nothing waits longer than it should.
So the proofs don't rule out a needless `timeout`.

**The zones**
- Every zone starts stopped. A stopped zone opens exactly when its own sensors have all been calm for
  the last NEED rounds (P2). An open zone stops in a round exactly when one of them is unsafe (P3).
- Each round is judged by its own results, and none is skipped.
- No zone is open after a round in which one of its sensors has a mean at or above the zone's MEAN.
- A round's lines announce every change and nothing else. A stop names each of the zone's unsafe
  sensors with its reason. Zones and causes are in sorted order.
- If the monitor shuts down before it has judged every round, it stops every zone, and makes a
  `shutdown` line for each one that was open.

These proofs cover the zones' states and the lines that the monitor makes, but not what you receive
(see "If you act on the output"). It's only tested that the lines reach standard output, that the
startup and END lines give each zone's true state, that `shutdown` lines have the right round number,
and that the monitor doesn't shut down without cause.

## What's checked at run time
The program panics if a zone's sensor has no result, if an undeclared sensor is called, if a sensor is
called for a round that isn't under way, if the load is canceled, if a line of output has no LF or
can't be queued, or if a sensor's speeds weren't kept for as long as a zone's window. Only a bug could
cause one of those.

## What's only tested
- The jobs named above, the player, and the messages and exit codes. Drawn scenarios, each with its
  own limits, zones, ratings, pause and sensors, are compared with a model of the spec
  (src/model.tests), for their output and for when each round is judged.
- With no `pause` line, or with `pause 0`, the lines and their times are those of immediate retries (P8).
- Adding, changing or removing one zone's rating changes no other zone's lines.
- The order of answers doesn't change the output (P4). A silent, late or pausing sensor holds nothing
  up and costs no other sensor its answer (P5), even on a simulated machine that's slow to cancel a call
  and to judge a round.
- A signal shuts the monitor down, and the program exits within a second (P6). Signals are sent in
  any round of a drawn scenario, during a pause or a retry, at a round's last answer or deadline,
  twice, during a stall, and while the reader of the output is stuck. One that comes while FILE is
  being loaded ends the program too, and one after the last round changes no END line.
- A signal ends a refused run whose standard error is a stuck pipe, socket or terminal. With no signal,
  a slow reader gets the message (test/refused.py).
- Under `stty tostop`, `kill` ends a run that's in the background, whether it began there or was
  suspended by Ctrl-Z (test/job_control.py).
- A hang-up does just what SIGTERM does, and changes nothing if it was ignored at startup.
  test/hang_ups.py closes a real terminal, with and without `nohup`.
- Output that's cut off in a pipe ends with a whole line.
- Rounds, answers, pauses and deadlines keep their times however long PERIOD is. `slow/punctual.py`
  measures that in real time. It takes a minute, so run it by hand, with the built program's path in
  PROGRAM.

## Measured limits
P5 and P6 hold as far as the machine keeps up. No scenario is refused or warned about for its size,
and calls that an overloaded machine makes late get `timeout` (see "If the machine stalls").

**How close to the deadline an answer can be.** A round's calls take about 5 ms for each 10,000
sensors, and a step's MS counts from its own call. Sensors that timed out in the round before are
called last, so silent ones don't hold up one that keeps answering. On an idle machine, **an answer is
safe 5 ms before the deadline, plus 2 ms for each 1,000 sensors,** unless the system holds the program
up. Here it did that now and then, for up to 30 ms, so leave 50 ms more if you can.

Closer answers mostly count too. This is how many of 200 were lost, with a PERIOD of 100, when their
zone was listed first for half of them and last for the rest:

| Other sensors | The answer is early by | They answer | They're silent | They're late | They're pausing |
|-:|-:|-:|-:|-:|-:|
| 1 | 1 ms | 0 | 0 | 0 | 0 |
| 1,000 | 3 ms | 5 | 0 | 0 | 0 |
| 10,000 | 10 ms | 7 | 0 | 0 | 0 |
| 30,000 | 40 ms | 1 | 0 | 0 | 0 |

`slow/margins.py` measures that, and is run like `slow/punctual.py`. With a PERIOD of 1000, answers at
990 ms counted beside 10,000 silent sensors.

**How large a site can be.**
- With a PERIOD of 100 and answers at 50 ms, 10,000 sensors kept their times. With 30,000, a run in ten
  had a needless `timeout`, and with 100,000 every run did.
- If all but one of those sensors were silent, that one kept its times among 10,000. It got `timeout`
  in a run in twenty among 30,000, and in about half of the runs among 100,000.
- 10,000 sensors also kept their times for 600 rounds with a WINDOW of about a billion each. A mean
  costs 16 bytes for each round in the sensor's longest window that has been run, however many zones
  share the sensor.
- With a PERIOD of 100, and every sensor retried 50 ms into every round, 10,000 sensors kept their
  times. With 30,000, some runs had a needless `timeout`, whether the 50 ms was a pause or a slow failure.
- With 100,000 zones and as many sensors, a one-round run took 0.4 s and 200 MB, and a signal ended
  the program within 0.2 s, even if they were all silent. With 300,000, it ended within 0.5 s.
- With a million of each, a run took 4 s and 1.9 GB. A signal took 0.9 to 1.7 s between rounds, and 1.2
  to 2.2 s while they were all silent, which is past P6's second. With a MEAN for every zone, the run
  took 5 s and 2.2 GB.

# windwatch

Rehearses wind alarms for scaffolding. It polls the anemometers of a scenario, stops work in unsafe
zones, and clears a zone only after unbroken calm. SPEC.md has the format and the rules, and NOTES.md
what was decided where the spec is silent.

    stet build -o tmp/windwatch
    printf 'config 3 300 150 100 2 5000\nzone a s\nsensor s 0:100:0 0:50:0 0:150:0\n' > tmp/site.txt
    tmp/windwatch tmp/site.txt

That prints:

    0 STOP a startup
    2 CLEAR a
    3 STOP a s=wind
    END a stopped

To use real devices, provide the port in src/anemometers.stet in place of src/player.stet.

## What's proved
- A reading is calm exactly when it's no older than MAXAGE and no faster than CALM (P1). It's stale,
  wind or breezy exactly as R5 says.
- Given a round's results, a stopped zone opens exactly when all are calm and its streak reaches NEED
  (P2), and an open zone stops exactly when one is unsafe (P3). An all-calm round adds 1 to the
  streak, and any other resets it.
- Every zone starts stopped, and the shutdown step leaves every zone stopped.

## What's only tested
- Reading the scenario, the schedule, retries and deadlines, giving each zone its own sensors'
  results, and what's printed. Generated scenarios are compared with a model of the spec.
- The order of answers doesn't change the output (P4), and a silent sensor holds nothing up (P5).
- A signal leads to the shutdown step, and to an exit within a second (P6).

The timing depends on the machine keeping up. With 100,000 zones and as many sensors, a one-round run
took 0.25 s and 180 MB, and a signal ended the program in about 0.1 s. With a million of each, that was
3 s and 1.7 GB, and a signal during a round took 1.1 to 1.8 s, which is more than P6 allows.

#!/usr/bin/env python3
"""Tests the built program, $PROGRAM, while the reader of its output is slow or stuck (R11, P6)."""
import select
import subprocess
import time

from harness import MANY_ZONES, STOP_SIGNALS, cases, expect_lines, running, scenario_file, zone_lines


@cases()
def slow_reader_delays_no_round():
    scenario = ["config 2 1000 150 100 2 0", "sensor s 0:10:0 0:10:0"]
    with running(scenario_file(scenario + zone_lines(MANY_ZONES))) as process:
        time.sleep(3)
        resumed = time.monotonic()
        for form in ["0 STOP {} startup", "2 CLEAR {}", "END {} open"]:
            expect_lines(process, *map(form.format, MANY_ZONES))
        assert process.wait(5) == 0
        assert time.monotonic() - resumed < 1, "polling waited for the reader"


@cases(number=STOP_SIGNALS, rounds=[1, 9])
def stuck_reader_delays_no_exit(number, rounds):
    scenario = [f"config {rounds} 60000 150 100 1 0", "sensor s 0:10:0"]
    with running(scenario_file(scenario + zone_lines(MANY_ZONES))) as process:
        expect_lines(process, "0 STOP z00000 startup")
        time.sleep(0.2)
        process.send_signal(number)
        assert process.wait(1) == 1
        assert process.stderr.read() == "cannot write\n"


@cases(number=STOP_SIGNALS)
def stuck_reader_gets_only_whole_lines(number):
    """A 64 KB pipe fills up when a longer line has got to `1 CLEAR z2`, and z2 is in a gale."""
    scenario = ["config 9 60000 150 100 1 0", "sensor s 0:10:0", "sensor gale 0:200:0"]
    zones = ["zone z2 gale", "zone loading-ramps s"] + [f"zone z{n} s" for n in range(1000, 3300)]
    with running(scenario_file(scenario + zones)) as process:
        select.select([process.stdout], [], [])
        time.sleep(0.5)
        process.send_signal(number)
        assert process.wait(1) == 1
        last_line = process.stdout.readlines()[-1]
        assert last_line.endswith("\n"), last_line


@cases(number=STOP_SIGNALS)
def stuck_reader_of_both_streams_delays_no_exit(number):
    scenario = ["config 9 60000 150 100 1 0", "sensor s 0:10:0"] + zone_lines(MANY_ZONES)
    with running(scenario_file(scenario), stderr=subprocess.STDOUT) as process:
        expect_lines(process, "0 STOP z00000 startup")
        time.sleep(0.2)
        process.send_signal(number)
        assert process.wait(1) == 1

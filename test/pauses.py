#!/usr/bin/env python3
"""Tests the pause before a retry in the built program, $PROGRAM, in real time (R14)."""
import time

from harness import STOP_SIGNALS, cases, expect_lines, running, scenario_file


@cases()
def retry_waits_for_pause():
    scenario = ["config 1 60000 150 100 1 0", "pause 300", "zone a s", "sensor s 100:fail 100:10:0"]
    began = time.monotonic()
    with running(scenario_file(scenario)) as process:
        expect_lines(process, "0 STOP a startup", "1 CLEAR a")
        assert time.monotonic() - began >= 0.5, "the retry came too soon"


@cases(number=STOP_SIGNALS)
def signal_cuts_pause_short(number):
    scenario = ["config 1 60000 150 100 1 0", "pause 30000", "zone a s", "sensor s 0:fail 0:10:0"]
    with running(scenario_file(scenario)) as process:
        expect_lines(process, "0 STOP a startup")
        time.sleep(0.1)
        process.send_signal(number)
        assert process.wait(1) == 0
        assert process.stdout.read() == "END a stopped\n"

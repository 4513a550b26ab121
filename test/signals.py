#!/usr/bin/env python3
"""Tests that a real signal ends a run of the built program, $PROGRAM, at any stage (R9, P6)."""
import contextlib
import os
import signal
import time

from harness import HEEDED_SIGNALS, MANY_ZONES, STOP_SIGNALS, cases, expect_lines, inheriting
from harness import named_pipe, running, scenario_file, zone_lines

PIPE = named_pipe()


@cases(*HEEDED_SIGNALS)
def signal_stops_zones(number, inherited):
    scenario = ["config 9 60000 150 100 1 0", "zone a s", "sensor s 0:10:0"]
    with running(scenario_file(scenario), **inheriting(number, inherited)) as process:
        expect_lines(process, "0 STOP a startup", "1 CLEAR a")
        process.send_signal(number)
        assert process.wait(1) == 0
        assert process.stdout.read() == "2 STOP a shutdown\nEND a stopped\n"


@cases(*HEEDED_SIGNALS)
def signal_during_load_ends_program(number, inherited):
    with running(PIPE, **inheriting(number, inherited)) as process:
        with open(PIPE, "w"):
            process.send_signal(number)
            assert process.wait(1) == -number
        assert process.stdout.read() == process.stderr.read() == ""


@cases(*HEEDED_SIGNALS, delay=[0, 0.01, 0.03, 0.06, 0.1, 0.2])
def signal_is_never_lost(number, inherited, delay):
    """The signal comes this long after FILE's last byte: while it's parsed, or in the rounds."""
    steps = "0:10:0 " * 300_000
    with running(PIPE, **inheriting(number, inherited)) as process:
        with open(PIPE, "w") as file:
            file.write(f"config 300000 100 150 100 1 0\nzone a s\nsensor s {steps}")
        time.sleep(delay)
        process.send_signal(number)
        ending = (process.wait(1), process.stdout.read().splitlines()[-1:])
        assert ending in [(-number, []), (0, ["END a stopped"])], ending


@contextlib.contextmanager
def one_core():
    """Makes this script and the program share a core, where it wakes in another order."""
    if not hasattr(os, "sched_setaffinity"):
        yield
        return
    cores = os.sched_getaffinity(0)
    os.sched_setaffinity(0, {min(cores)})
    yield
    os.sched_setaffinity(0, cores)


@cases(
    number=[signal.SIGTERM, signal.SIGHUP],
    stall=[1, 1.5],
    cores=[contextlib.nullcontext, one_core],
)
def signal_during_stall_discards_round(number, stall, cores):
    """When the program resumes, a signal is waiting, and so is the last answer or the deadline."""
    scenario = ["config 2 1500 150 100 1 0", "zone a s", "sensor s 0:10:0 1000:10:0"]
    with cores(), running(scenario_file(scenario)) as process:
        expect_lines(process, "0 STOP a startup", "1 CLEAR a")
        time.sleep(1.6)
        process.send_signal(signal.SIGSTOP)
        os.waitpid(process.pid, os.WUNTRACED)
        process.send_signal(number)
        time.sleep(stall)
        process.send_signal(signal.SIGCONT)
        assert process.wait(1) == 0
        assert process.stdout.read() == "2 STOP a shutdown\nEND a stopped\n"


@cases(first=STOP_SIGNALS, second=STOP_SIGNALS)
def more_signals_change_nothing(first, second):
    """The second signal comes at once, or when the program has printed all and is exiting."""
    scenario = ["config 9 60000 150 100 1 0", "zone a s", "sensor s 0:10:0"]
    spares = [f"sensor s{index} silent" for index in range(100_000)]  # These take a while to free.
    for is_late in [False, True]:
        with running(scenario_file(scenario + spares)) as process:
            expect_lines(process, "0 STOP a startup", "1 CLEAR a")
            process.send_signal(first)
            if not is_late:
                process.send_signal(second)
            expect_lines(process, "2 STOP a shutdown", "END a stopped")
            if is_late:
                time.sleep(0.0005)
                process.send_signal(second)
            assert process.wait(1) == 0
            assert process.stdout.read() == ""


@cases(number=STOP_SIGNALS)
def signal_after_last_round_changes_no_line(number):
    """The run is over, and the program is only waiting for its reader."""
    scenario = ["config 1 60000 150 100 1 0", "sensor s 0:10:0"]
    with running(scenario_file(scenario + zone_lines(MANY_ZONES))) as process:
        expect_lines(process, *map("0 STOP {} startup".format, MANY_ZONES))
        expect_lines(process, *map("1 CLEAR {}".format, MANY_ZONES))
        process.send_signal(number)
        assert process.stdout.read() == "".join(map("END {} open\n".format, MANY_ZONES))
        assert process.wait(1) == 0

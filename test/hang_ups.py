#!/usr/bin/env python3
"""Tests the built program, $PROGRAM, when its terminal closes, with and without nohup (R9, R10)."""
import contextlib
import os
import signal
import subprocess
import threading
import time

from harness import MANY_ZONES, Terminal, cases, expect_lines, inheriting, named_pipe, running
from harness import scenario_file, zone_lines

IGNORING_HANG_UPS = inheriting(signal.SIGHUP, signal.SIG_IGN)
PIPE = named_pipe()


def inside(terminal):
    """The options for a run that gets a hang-up when this terminal closes."""
    return {"stdin": terminal.device, "start_new_session": True, "preexec_fn": terminal.take_control}


@cases(
    dict(launcher=[], seconds=1, ending="2 STOP a shutdown\nEND a stopped\n"),
    dict(launcher=["nohup"], seconds=5, ending="END a open\n"),
)
def closed_terminal_leaves_log(launcher, seconds, ending):
    scenario = ["config 3 2000 150 100 1 5000", "zone a s", "sensor s 0:10:0 0:10:0 0:10:0"]
    with open("log", "w+") as log, Terminal() as terminal:
        options = {"stdout": log, "launcher": launcher, **inside(terminal)}
        with running(scenario_file(scenario), **options) as process:
            time.sleep(1)
            terminal.window.close()
            code = process.wait(seconds)
        log.seek(0)
        result = (code, log.read())
        assert result == (0, "0 STOP a startup\n1 CLEAR a\n" + ending), result


@cases(zones=[["a"], MANY_ZONES], stderr=[subprocess.PIPE, subprocess.STDOUT])
def closed_terminal_loses_output(zones, stderr):
    """The output goes to the terminal. With many zones, a write is waiting when it closes."""
    scenario = ["config 9 60000 150 100 1 0", "sensor s 0:10:0"] + zone_lines(zones)
    with Terminal() as terminal:
        options = {"stdout": terminal.device, "stderr": stderr, **inside(terminal)}
        with running(scenario_file(scenario), **options) as process:
            assert terminal.window.readline() == f"0 STOP {zones[0]} startup\n"
            time.sleep(0.2)
            terminal.window.close()
            assert process.wait(1) == 1
            if stderr == subprocess.PIPE:
                assert process.stderr.read() == "cannot write\n"


@contextlib.contextmanager
def hang_up_every_millisecond(process):
    done = threading.Event()

    def send():
        while not done.is_set():
            os.kill(process.pid, signal.SIGHUP)
            time.sleep(0.001)

    sender = threading.Thread(target=send)
    sender.start()
    try:
        yield
    finally:
        done.set()
        sender.join()


@cases(zones=[["a"], MANY_ZONES])
def ignored_hang_ups_change_nothing(zones):
    """They come during the load, a call and its retry, between rounds, and up to the exit."""
    scenario = ["config 2 1000 150 100 2 0", "sensor s 100:fail 100:10:0 100:10:0"]
    forms = ["0 STOP {} startup\n", "2 CLEAR {}\n", "END {} open\n"]
    with running(PIPE, **IGNORING_HANG_UPS) as process:
        with hang_up_every_millisecond(process):
            time.sleep(0.2)
            assert process.poll() is None  # Or else opening the pipe would wait forever.
            with open(PIPE, "w") as file:
                time.sleep(0.1)
                file.write("\n".join(scenario + zone_lines(zones)))
            time.sleep(2)  # Many zones' lines then wait for longer than a signal would let them.
            output = process.stdout.read()
        assert (process.wait(1), process.stderr.read()) == (0, "")
        assert output == "".join(form.format(zone) for form in forms for zone in zones)


@cases(number=[signal.SIGINT, signal.SIGTERM])
def signal_stops_run_that_ignores_hang_ups(number):
    scenario = ["config 9 60000 150 100 1 0", "zone a s", "sensor s 200:10:0"]
    with running(scenario_file(scenario), **IGNORING_HANG_UPS) as process:
        expect_lines(process, "0 STOP a startup")
        process.send_signal(signal.SIGHUP)
        expect_lines(process, "1 CLEAR a")
        process.send_signal(number)
        assert process.wait(1) == 0
        assert process.stdout.read() == "2 STOP a shutdown\nEND a stopped\n"

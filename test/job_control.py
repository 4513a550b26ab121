#!/usr/bin/env python3
"""Tests the built program, $PROGRAM, as a job in a terminal. This script plays the shell."""
import contextlib
import os
import select
import signal
import subprocess
import sys
import termios
import time

from harness import MANY_ZONES, STOP_SIGNALS, Terminal, cases, running, scenario_file, zone_lines

CALM = ["config 9 60000 150 100 1 0", "zone a s", "sensor s 0:10:0"]
MALFORMED = ["zone a ghost"]
STARTED = "0 STOP a startup\n1 CLEAR a\n"
SHUT_DOWN = "2 STOP a shutdown\nEND a stopped\n"

# A shell leads a session of its own.
if sys.argv[1:] != ["shell"]:
    sys.exit(subprocess.run([sys.executable, __file__, "shell"], start_new_session=True).returncode)
signal.signal(signal.SIGTTOU, signal.SIG_IGN)
signal.signal(signal.SIGHUP, signal.SIG_IGN)  # The window closes as this script ends.
TERMINAL = Terminal()
TERMINAL.take_control()
WINDOW, DEVICE = TERMINAL.window.fileno(), TERMINAL.device.fileno()


def set_tostop(is_on):
    modes = termios.tcgetattr(DEVICE)
    modes[3] = modes[3] | termios.TOSTOP if is_on else modes[3] & ~termios.TOSTOP
    termios.tcsetattr(DEVICE, termios.TCSANOW, modes)


@contextlib.contextmanager
def job(scenario, place, tostop=True, **streams):
    """Runs the program in the "fg" or the "bg". With no scenario, it's given no argument."""

    def enter_job():
        os.setpgid(0, 0)
        if place == "fg":
            os.tcsetpgrp(DEVICE, os.getpid())
        for number in [signal.SIGTTOU, signal.SIGTSTP, signal.SIGHUP]:
            signal.signal(number, signal.SIG_DFL)

    set_tostop(tostop)
    arguments = [scenario_file(scenario)] if scenario else []
    streams = {"stdout": DEVICE, "stderr": DEVICE, **streams}
    with running(*arguments, preexec_fn=enter_job, **streams) as process:
        yield process
    os.tcsetpgrp(DEVICE, os.getpgrp())
    assert not select.select([WINDOW], [], [], 0)[0], os.read(WINDOW, 4096)


def expect_shown(expected):
    shown = ""
    while len(shown) < len(expected) and select.select([WINDOW], [], [], 5)[0]:
        shown += os.read(WINDOW, 4096).decode().replace("\r", "")
    assert shown == expected, shown[-200:]


def ctrl_z(process):
    process.send_signal(signal.SIGTSTP)
    assert os.WSTOPSIG(os.waitpid(process.pid, os.WUNTRACED)[1]) == signal.SIGTSTP
    os.tcsetpgrp(DEVICE, os.getpgrp())


def fg(process):
    os.tcsetpgrp(DEVICE, process.pid)
    process.send_signal(signal.SIGCONT)


def kill(process, number):
    """Does what the shell's `kill %1` does, and returns the exit code."""
    process.send_signal(number)
    process.send_signal(signal.SIGCONT)
    return process.wait(1)


@cases(number=STOP_SIGNALS)
def background_run_is_gone_after_kill(number):
    with job(CALM, "bg") as process:
        time.sleep(0.5)
        assert kill(process, number) == 1


@cases()
def refused_lines_are_reported():
    with job(CALM, "bg", stderr=subprocess.PIPE) as process:
        assert (process.wait(5), process.stderr.read()) == (1, "cannot write\n")


@cases(dict(scenario=None, code=2), dict(scenario=MALFORMED, code=4))
def refused_message_keeps_exit_code(scenario, code):
    with job(scenario, "bg") as process:
        assert process.wait(5) == code


@cases(number=STOP_SIGNALS, tostop=[False, True])
def suspended_run_is_gone_after_kill(number, tostop):
    with job(CALM, "fg", tostop) as process:
        expect_shown(STARTED)
        ctrl_z(process)
        assert kill(process, number) == (1 if tostop else 0)
        expect_shown("" if tostop else SHUT_DOWN)


@cases(number=STOP_SIGNALS, scenario=[CALM, MALFORMED])
def waiting_write_keeps_no_run_alive(number, scenario):
    """Ctrl-S holds up a write. By the time it could go on, the run is in the background."""
    codes = [1] if scenario == CALM else [4, -number]  # A refusal's two endings are due at once.
    TERMINAL.ctrl_s()
    with job(scenario, "fg") as process:
        time.sleep(0.5)
        ctrl_z(process)
        TERMINAL.ctrl_q()
        assert kill(process, number) in codes


@cases(number=STOP_SIGNALS)
def late_tostop_keeps_no_run_alive(number):
    with job(CALM, "bg", tostop=False) as process:
        expect_shown(STARTED)
        set_tostop(True)
        assert kill(process, number) == 1


@cases()
def resumed_run_loses_no_line():
    """There are more lines than the terminal holds, so a write is waiting at Ctrl-Z."""
    scenario = ["config 1 60000 150 100 1 0", "sensor s 0:10:0"]
    with job(scenario + zone_lines(MANY_ZONES), "fg") as process:
        select.select([WINDOW], [], [])
        time.sleep(0.5)
        ctrl_z(process)
        fg(process)
        forms = ["0 STOP {} startup\n", "1 CLEAR {}\n", "END {} open\n"]
        expect_shown("".join(form.format(zone) for form in forms for zone in MANY_ZONES))
        assert process.wait(1) == 0


@cases(dict(place="fg", tostop=True), dict(place="bg", tostop=False))
def terminal_takes_lines(place, tostop):
    with job(CALM, place, tostop) as process:
        expect_shown(STARTED)
        assert kill(process, signal.SIGTERM) == 0
        expect_shown(SHUT_DOWN)
    with job(MALFORMED, place, tostop) as process:
        expect_shown("malformed\n")
        assert process.wait(1) == 4


@cases()
def redirected_run_is_left_alone():
    with job(CALM, "bg", stdout=subprocess.PIPE) as process:
        assert process.stdout.read(len(STARTED)) == STARTED
        assert (kill(process, signal.SIGTERM), process.stdout.read()) == (0, SHUT_DOWN)

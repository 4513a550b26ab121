#!/usr/bin/env python3
"""Tests the built program, $PROGRAM, as a job in a terminal. This script plays the shell."""
import contextlib
import fcntl
import os
import select
import signal
import subprocess
import sys
import termios
import time

STOP_SIGNALS = [signal.SIGINT, signal.SIGTERM, signal.SIGHUP]
CALM = "config 9 60000 150 100 1 0\nzone a s\nsensor s 0:10:0\n"
STARTED = "0 STOP a startup\n1 CLEAR a\n"
SHUT_DOWN = "2 STOP a shutdown\nEND a stopped\n"


def set_tostop(is_on):
    modes = termios.tcgetattr(DEVICE)
    modes[3] = modes[3] | termios.TOSTOP if is_on else modes[3] & ~termios.TOSTOP
    termios.tcsetattr(DEVICE, termios.TCSANOW, modes)


@contextlib.contextmanager
def job(scenario, place, tostop=True, **streams):
    """Runs the program in the "fg" or the "bg". With no scenario, it's given no argument."""

    def enter_job():
        os.setpgid(0, 0)
        if place == "fg":
            os.tcsetpgrp(DEVICE, os.getpid())
        for number in [signal.SIGTTOU, signal.SIGTSTP]:
            signal.signal(number, signal.SIG_DFL)

    set_tostop(tostop)
    with open("s.txt", "w") as file:
        file.write(scenario or "")
    command = [os.environ["PROGRAM"], *(["s.txt"] if scenario else [])]
    streams = {"stdout": DEVICE, "stderr": DEVICE, **streams}
    with subprocess.Popen(command, text=True, preexec_fn=enter_job, **streams) as process:
        try:
            yield process
        finally:
            process.kill()
    os.tcsetpgrp(DEVICE, os.getpgrp())
    assert not select.select([WINDOW], [], [], 0)[0], os.read(WINDOW, 4096)


def expect_shown(expected):
    shown = ""
    while len(shown) < len(expected) and select.select([WINDOW], [], [], 5)[0]:
        shown += os.read(WINDOW, 4096).decode().replace("\r", "")
    assert shown == expected, shown[-200:]


def ctrl_z(process):
    process.send_signal(signal.SIGTSTP)
    assert os.WSTOPSIG(os.waitpid(process.pid, os.WUNTRACED)[1]) == signal.SIGTSTP
    os.tcsetpgrp(DEVICE, os.getpgrp())


def fg(process):
    os.tcsetpgrp(DEVICE, process.pid)
    process.send_signal(signal.SIGCONT)


def kill(process, number):
    """Does what the shell's `kill %1` does, and returns the exit code."""
    process.send_signal(number)
    process.send_signal(signal.SIGCONT)
    return process.wait(1)


def background_run_is_gone_after_kill(number):
    with job(CALM, "bg") as process:
        time.sleep(0.5)
        assert kill(process, number) == 1


def refused_lines_are_reported():
    with job(CALM, "bg", stderr=subprocess.PIPE) as process:
        assert (process.wait(5), process.stderr.read()) == (1, "cannot write\n")


def refused_message_keeps_exit_code(scenario, code):
    with job(scenario, "bg") as process:
        assert process.wait(5) == code


def suspended_run_is_gone_after_kill(number, tostop):
    with job(CALM, "fg", tostop) as process:
        expect_shown(STARTED)
        ctrl_z(process)
        assert kill(process, number) == (1 if tostop else 0)
        expect_shown("" if tostop else SHUT_DOWN)


def waiting_write_keeps_no_run_alive(number, scenario, codes):
    """Ctrl-S holds up a write. By the time it could go on, the run is in the background."""
    termios.tcflow(DEVICE, termios.TCOOFF)
    with job(scenario, "fg") as process:
        time.sleep(0.5)
        ctrl_z(process)
        termios.tcflow(DEVICE, termios.TCOON)
        assert kill(process, number) in codes


def late_tostop_keeps_no_run_alive(number):
    with job(CALM, "bg", tostop=False) as process:
        expect_shown(STARTED)
        set_tostop(True)
        assert kill(process, number) == 1


def resumed_run_loses_no_line():
    """There are more lines than the terminal holds, so a write is waiting at Ctrl-Z."""
    zones = [f"z{index:05}" for index in range(20_000)]
    scenario = "config 1 60000 150 100 1 0\nsensor s 0:10:0\n"
    with job(scenario + "".join(f"zone {zone} s\n" for zone in zones), "fg") as process:
        select.select([WINDOW], [], [])
        time.sleep(0.5)
        ctrl_z(process)
        fg(process)
        forms = ["0 STOP {} startup\n", "1 CLEAR {}\n", "END {} open\n"]
        expect_shown("".join(form.format(zone) for form in forms for zone in zones))
        assert process.wait(1) == 0


def terminal_takes_lines(place, tostop):
    with job(CALM, place, tostop) as process:
        expect_shown(STARTED)
        assert kill(process, signal.SIGTERM) == 0
        expect_shown(SHUT_DOWN)
    with job("zone a ghost", place, tostop) as process:
        expect_shown("malformed\n")
        assert process.wait(1) == 4


def redirected_run_is_left_alone():
    with job(CALM, "bg", stdout=subprocess.PIPE) as process:
        assert process.stdout.read(len(STARTED)) == STARTED
        assert (kill(process, signal.SIGTERM), process.stdout.read()) == (0, SHUT_DOWN)


# Only the leader of a new session can take a terminal.
if sys.argv[1:] != ["shell"]:
    sys.exit(subprocess.run([sys.executable, __file__, "shell"], start_new_session=True).returncode)
signal.signal(signal.SIGTTOU, signal.SIG_IGN)
WINDOW, DEVICE = os.openpty()
fcntl.ioctl(DEVICE, termios.TIOCSCTTY, 0)
signal.signal(signal.SIGHUP, lambda *_: None)  # The window closes as this script ends.

terminal_takes_lines("fg", tostop=True)
terminal_takes_lines("bg", tostop=False)
redirected_run_is_left_alone()
resumed_run_loses_no_line()
for number in STOP_SIGNALS:
    suspended_run_is_gone_after_kill(number, tostop=False)
    suspended_run_is_gone_after_kill(number, tostop=True)
    background_run_is_gone_after_kill(number)
    late_tostop_keeps_no_run_alive(number)
    waiting_write_keeps_no_run_alive(number, CALM, [1])
    waiting_write_keeps_no_run_alive(number, "zone a ghost", [4, -number])  # Both are due at once.
refused_lines_are_reported()
refused_message_keeps_exit_code(None, 2)
refused_message_keeps_exit_code("zone a ghost", 4)

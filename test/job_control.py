#!/usr/bin/env python3
"""Tests the built program, $PROGRAM, as a job in a terminal. This script plays the shell."""
import contextlib
import fcntl
import os
import signal
import subprocess
import sys
import termios
import time

CALM = "config 9 60000 150 100 1 0\nzone a s\nsensor s 0:10:0\n"


def set_tostop(is_on):
    modes = termios.tcgetattr(DEVICE)
    modes[3] = modes[3] | termios.TOSTOP if is_on else modes[3] & ~termios.TOSTOP
    termios.tcsetattr(DEVICE, termios.TCSANOW, modes)


@contextlib.contextmanager
def job(scenario):
    def enter_job():
        os.setpgid(0, 0)
        signal.signal(signal.SIGTTOU, signal.SIG_DFL)

    with open("s.txt", "w") as file:
        file.write(scenario)
    command = [os.environ["PROGRAM"], "s.txt"]
    with subprocess.Popen(command, stdout=DEVICE, stderr=DEVICE, preexec_fn=enter_job) as process:
        try:
            yield process
        finally:
            process.kill()


def kill(process, number):
    """Does what the shell's `kill %1` does, and returns the exit code."""
    process.send_signal(number)
    process.send_signal(signal.SIGCONT)
    return process.wait(1)


def background_run_is_gone_after_kill():
    set_tostop(True)
    with job(CALM) as process:
        time.sleep(0.5)
        assert kill(process, signal.SIGTERM) == 1


# Only the leader of a new session can take a terminal.
if sys.argv[1:] != ["shell"]:
    sys.exit(subprocess.run([sys.executable, __file__, "shell"], start_new_session=True).returncode)
signal.signal(signal.SIGTTOU, signal.SIG_IGN)
WINDOW, DEVICE = os.openpty()
fcntl.ioctl(DEVICE, termios.TIOCSCTTY, 0)
signal.signal(signal.SIGHUP, lambda *_: None)  # The window closes as this script ends.

background_run_is_gone_after_kill()

#!/usr/bin/env python3
"""Tests runs of the built program, $PROGRAM, that are refused while standard error is stuck."""
import contextlib
import os
import signal
import subprocess
import time


@contextlib.contextmanager
def full_pipe():
    reader, writer = os.pipe()
    with open(reader, "rb"), open(writer, "wb"):
        fill(writer)
        yield writer


def fill(writer):
    os.set_blocking(writer, False)
    with contextlib.suppress(BlockingIOError):
        while True:
            os.write(writer, b"\0" * 4096)
    os.set_blocking(writer, True)


@contextlib.contextmanager
def running(arguments, stderr):
    command = [os.environ["PROGRAM"], *arguments]
    with subprocess.Popen(command, stdout=subprocess.PIPE, stderr=stderr) as process:
        try:
            yield process
        finally:
            process.kill()


def signal_ends_refused_run():
    with full_pipe() as stderr, running(["bad.txt"], stderr) as process:
        time.sleep(0.5)
        process.send_signal(signal.SIGTERM)
        assert process.wait(1) == -signal.SIGTERM


with open("bad.txt", "w") as file:
    file.write("zone a ghost\n")
signal_ends_refused_run()

#!/usr/bin/env python3
"""Tests runs of the built program, $PROGRAM, that are refused while standard error is stuck."""
import contextlib
import itertools
import os
import select
import signal
import socket
import time

from harness import HEEDED_SIGNALS, Terminal, cases, inheriting, running, scenario_file

# The arguments, the exit code and the message.
REFUSALS = [
    ([], 2, b"usage"),
    (["none.txt"], 3, b"cannot read"),
    ([scenario_file(["zone a ghost"])], 4, b"malformed"),
]


# Each stuck stream gives its end for writing, and a function that frees it and returns the other.
@contextlib.contextmanager
def full_pipe():
    reader, writer = os.pipe()
    with open(reader, "rb"), open(writer, "wb"):
        fill(writer)
        yield writer, lambda: reader


@contextlib.contextmanager
def full_socket():
    reader, writer = socket.socketpair()
    with reader, writer:
        fill(writer.fileno())
        yield writer.fileno(), reader.fileno


@contextlib.contextmanager
def paused_terminal():
    def resume():
        terminal.ctrl_q()
        return terminal.window.fileno()

    with Terminal() as terminal:
        terminal.ctrl_s()
        yield terminal.device, resume


def fill(writer):
    os.set_blocking(writer, False)
    with contextlib.suppress(BlockingIOError):
        while True:
            os.write(writer, b"\0" * 4096)
    os.set_blocking(writer, True)


@contextlib.contextmanager
def stuck_runs(number, inherited):
    """Starts a run for each refusal and each kind of stream, and lets them all get stuck."""
    with contextlib.ExitStack() as stack:
        runs = []
        for refusal, stream in itertools.product(REFUSALS, [full_pipe, full_socket, paused_terminal]):
            stderr, resume = stack.enter_context(stream())
            run = running(*refusal[0], stderr=stderr, **inheriting(number, inherited))
            runs.append((stack.enter_context(run), resume, refusal))
        time.sleep(1)
        yield runs


@cases(*HEEDED_SIGNALS)
def signal_ends_refused_run(number, inherited):
    with stuck_runs(number, inherited) as runs:
        for process, _, refusal in runs:
            process.send_signal(number)
            assert (process.wait(1), process.stdout.read()) == (-number, ""), refusal


@cases()
def slow_reader_gets_message():
    """It's slower than any wait after a signal, and a hang-up under nohup isn't one (R10)."""
    with stuck_runs(signal.SIGHUP, signal.SIG_IGN) as runs:
        for process, _, _ in runs:
            process.send_signal(signal.SIGHUP)
        time.sleep(7)
        for process, resume, (_, code, message) in runs:
            reader, received = resume(), b""
            while not received.endswith(b"\n") and select.select([reader], [], [], 5)[0]:
                received += os.read(reader, 65536)
            assert received.lstrip(b"\0").replace(b"\r", b"") == message + b"\n", message
            assert (process.wait(1), process.stdout.read()) == (code, ""), message

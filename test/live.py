#!/usr/bin/env python3
"""Tests the built program, $PROGRAM, with real signals, pipes and time."""
import contextlib
import fcntl
import itertools
import os
import select
import signal
import subprocess
import termios
import threading
import time

STOP_SIGNALS = [signal.SIGINT, signal.SIGTERM, signal.SIGHUP]


def running(lines, stderr=subprocess.PIPE, **options):
    with open("s.txt", "w") as file:
        file.write("\n".join(lines))
    return running_on("s.txt", stderr, **options)


@contextlib.contextmanager
def running_on(path, stderr=subprocess.PIPE, stdout=subprocess.PIPE, launcher=(), **options):
    command = [*launcher, os.environ["PROGRAM"], path]
    with subprocess.Popen(command, stdout=stdout, stderr=stderr, text=True, **options) as process:
        try:
            yield process
        finally:
            process.kill()


def expect_lines(process, *expected):
    for line in expected:
        actual = process.stdout.readline()
        assert actual == line + "\n", f"expected {line!r}, but got {actual!r}"


def signal_stops_zones(number, inherited):
    scenario = ["config 9 60000 150 100 1 0", "zone a s", "sensor s 0:10:0"]
    with running(scenario, preexec_fn=lambda: signal.signal(number, inherited)) as process:
        expect_lines(process, "0 STOP a startup", "1 CLEAR a")
        process.send_signal(number)
        assert process.wait(1) == 0
        assert process.stdout.read() == "2 STOP a shutdown\nEND a stopped\n"


def retry_waits_for_pause():
    scenario = ["config 1 60000 150 100 1 0", "pause 300", "zone a s", "sensor s 100:fail 100:10:0"]
    began = time.monotonic()
    with running(scenario) as process:
        expect_lines(process, "0 STOP a startup", "1 CLEAR a")
        assert time.monotonic() - began >= 0.5, "the retry came too soon"


def signal_cuts_pause_short(number):
    scenario = ["config 1 60000 150 100 1 0", "pause 30000", "zone a s", "sensor s 0:fail 0:10:0"]
    with running(scenario) as process:
        expect_lines(process, "0 STOP a startup")
        time.sleep(0.1)
        process.send_signal(number)
        assert process.wait(1) == 0
        assert process.stdout.read() == "END a stopped\n"


def signal_during_load_ends_program(number, inherited):
    """FILE is a named pipe, so the load lasts for as long as this holds it open."""
    with running_on("pipe", preexec_fn=lambda: signal.signal(number, inherited)) as process:
        with open("pipe", "w"):
            process.send_signal(number)
            assert process.wait(1) == -number
        assert process.stdout.read() == process.stderr.read() == ""


def signal_is_never_lost(number, inherited, delay):
    """The signal comes this long after FILE's last byte: while it's parsed, or in the rounds."""
    steps = "0:10:0 " * 300_000
    with running_on("pipe", preexec_fn=lambda: signal.signal(number, inherited)) as process:
        with open("pipe", "w") as file:
            file.write(f"config 300000 100 150 100 1 0\nzone a s\nsensor s {steps}")
        time.sleep(delay)
        process.send_signal(number)
        ending = (process.wait(1), process.stdout.read().splitlines()[-1:])
        assert ending in [(-number, []), (0, ["END a stopped"])], ending


@contextlib.contextmanager
def one_core():
    """Makes this script and the program share a core, on a system that can."""
    if not hasattr(os, "sched_setaffinity"):
        yield
        return
    cores = os.sched_getaffinity(0)
    os.sched_setaffinity(0, {min(cores)})
    yield
    os.sched_setaffinity(0, cores)


def signal_during_stall_discards_round(number, stall):
    """When the program resumes, a signal is waiting, and so is the last answer or the deadline."""
    scenario = ["config 2 1500 150 100 1 0", "zone a s", "sensor s 0:10:0 1000:10:0"]
    with running(scenario) as process:
        expect_lines(process, "0 STOP a startup", "1 CLEAR a")
        time.sleep(1.6)
        process.send_signal(signal.SIGSTOP)
        os.waitpid(process.pid, os.WUNTRACED)
        process.send_signal(number)
        time.sleep(stall)
        process.send_signal(signal.SIGCONT)
        assert process.wait(1) == 0
        assert process.stdout.read() == "2 STOP a shutdown\nEND a stopped\n"


# Their startup lines are more than a pipe holds.
MANY_ZONES = [f"z{index:05}" for index in range(20_000)]


def more_signals_change_nothing(first, second):
    """The second signal comes at once, or when the program has printed all and is exiting."""
    scenario = ["config 9 60000 150 100 1 0", "zone a s", "sensor s 0:10:0"]
    spares = [f"sensor s{index} silent" for index in range(100_000)]  # These take a while to free.
    for is_late in [False, True]:
        with running(scenario + spares) as process:
            expect_lines(process, "0 STOP a startup", "1 CLEAR a")
            process.send_signal(first)
            if not is_late:
                process.send_signal(second)
            expect_lines(process, "2 STOP a shutdown", "END a stopped")
            if is_late:
                time.sleep(0.0005)
                process.send_signal(second)
            assert process.wait(1) == 0
            assert process.stdout.read() == ""


def slow_reader_delays_no_round():
    scenario = ["config 2 1000 150 100 2 0", "sensor s 0:10:0 0:10:0"]
    with running(scenario + [f"zone {zone} s" for zone in MANY_ZONES]) as process:
        time.sleep(3)
        resumed = time.monotonic()
        for form in ["0 STOP {} startup", "2 CLEAR {}", "END {} open"]:
            expect_lines(process, *map(form.format, MANY_ZONES))
        assert process.wait(5) == 0
        assert time.monotonic() - resumed < 1, "polling waited for the reader"


def signal_after_last_round_changes_no_line(number):
    """The run is over, and the program is only waiting for its reader."""
    scenario = ["config 1 60000 150 100 1 0", "sensor s 0:10:0"]
    with running(scenario + [f"zone {zone} s" for zone in MANY_ZONES]) as process:
        expect_lines(process, *map("0 STOP {} startup".format, MANY_ZONES))
        expect_lines(process, *map("1 CLEAR {}".format, MANY_ZONES))
        process.send_signal(number)
        assert process.stdout.read() == "".join(map("END {} open\n".format, MANY_ZONES))
        assert process.wait(1) == 0


def stuck_reader_delays_no_exit(number, rounds):
    scenario = [f"config {rounds} 60000 150 100 1 0", "sensor s 0:10:0"]
    with running(scenario + [f"zone {zone} s" for zone in MANY_ZONES]) as process:
        expect_lines(process, "0 STOP z00000 startup")
        time.sleep(0.2)
        process.send_signal(number)
        assert process.wait(1) == 1
        assert process.stderr.read() == "cannot write\n"


def stuck_reader_gets_only_whole_lines(number):
    """A 64 KB pipe fills up when a longer line has got to `1 CLEAR z2`, and z2 is in a gale."""
    scenario = ["config 9 60000 150 100 1 0", "sensor s 0:10:0", "sensor gale 0:200:0"]
    zones = ["zone z2 gale", "zone loading-ramps s"] + [f"zone z{n} s" for n in range(1000, 3300)]
    with running(scenario + zones) as process:
        select.select([process.stdout], [], [])
        time.sleep(0.5)
        process.send_signal(number)
        assert process.wait(1) == 1
        last_line = process.stdout.readlines()[-1]
        assert last_line.endswith("\n"), last_line


def stuck_reader_of_both_streams_delays_no_exit(number):
    scenario = ["config 9 60000 150 100 1 0", "sensor s 0:10:0"]
    with running(scenario + [f"zone {zone} s" for zone in MANY_ZONES], subprocess.STDOUT) as process:
        expect_lines(process, "0 STOP z00000 startup")
        time.sleep(0.2)
        process.send_signal(number)
        assert process.wait(1) == 1


@contextlib.contextmanager
def terminal():
    """Gives a window, which hangs up when it's closed, and the options to run the program in it."""
    outer, inner = os.openpty()
    with open(outer) as window, open(inner, "w") as device:
        yield window, {
            "stdin": device,
            "start_new_session": True,
            "preexec_fn": lambda: fcntl.ioctl(0, termios.TIOCSCTTY, 0),
        }


def closed_terminal_leaves_log(ending, seconds=1, launcher=()):
    scenario = ["config 3 2000 150 100 1 5000", "zone a s", "sensor s 0:10:0 0:10:0 0:10:0"]
    with open("log", "w+") as log, terminal() as (window, options):
        with running(scenario, stdout=log, launcher=launcher, **options) as process:
            time.sleep(1)
            window.close()
            code = process.wait(seconds)
        log.seek(0)
        result = (code, log.read())
        assert result == (0, "0 STOP a startup\n1 CLEAR a\n" + ending), result


def closed_terminal_loses_output(zones, stderr):
    """The output goes to the terminal. With many zones, a write is waiting when it closes."""
    scenario = ["config 9 60000 150 100 1 0", "sensor s 0:10:0"]
    scenario += [f"zone {zone} s" for zone in zones]
    with terminal() as (window, options):
        with running(scenario, stderr, stdout=options["stdin"], **options) as process:
            assert window.readline() == f"0 STOP {zones[0]} startup\n"
            time.sleep(0.2)
            window.close()
            assert process.wait(1) == 1
            if stderr == subprocess.PIPE:
                assert process.stderr.read() == "cannot write\n"


def ignore_hang_ups():
    signal.signal(signal.SIGHUP, signal.SIG_IGN)


@contextlib.contextmanager
def hang_up_every_millisecond(process):
    done = threading.Event()

    def send():
        while not done.is_set():
            os.kill(process.pid, signal.SIGHUP)
            time.sleep(0.001)

    sender = threading.Thread(target=send)
    sender.start()
    try:
        yield
    finally:
        done.set()
        sender.join()


def ignored_hang_ups_change_nothing(zones):
    """They come during the load, a call and its retry, between rounds, and up to the exit."""
    scenario = ["config 2 1000 150 100 2 0", "sensor s 100:fail 100:10:0 100:10:0"]
    forms = ["0 STOP {} startup\n", "2 CLEAR {}\n", "END {} open\n"]
    with running_on("pipe", preexec_fn=ignore_hang_ups) as process:
        with hang_up_every_millisecond(process):
            time.sleep(0.2)
            assert process.poll() is None  # Or else opening the pipe would wait forever.
            with open("pipe", "w") as file:
                time.sleep(0.1)
                file.write("\n".join(scenario + [f"zone {zone} s" for zone in zones]))
            time.sleep(2)  # Many zones' lines then wait for longer than a signal would let them.
            output = process.stdout.read()
        assert (process.wait(1), process.stderr.read()) == (0, "")
        assert output == "".join(form.format(zone) for form in forms for zone in zones)


def signal_stops_run_that_ignores_hang_ups(number):
    scenario = ["config 9 60000 150 100 1 0", "zone a s", "sensor s 200:10:0"]
    with running(scenario, preexec_fn=ignore_hang_ups) as process:
        expect_lines(process, "0 STOP a startup")
        process.send_signal(signal.SIGHUP)
        expect_lines(process, "1 CLEAR a")
        process.send_signal(number)
        assert process.wait(1) == 0
        assert process.stdout.read() == "2 STOP a shutdown\nEND a stopped\n"


signal.signal(signal.SIGHUP, signal.SIG_DFL)  # This script may itself be running under nohup.
os.mkfifo("pipe")
for setup in itertools.product(STOP_SIGNALS, [signal.SIG_DFL, signal.SIG_IGN]):
    if setup == (signal.SIGHUP, signal.SIG_IGN):
        continue  # That's nohup (R10), which is tested last.
    signal_stops_zones(*setup)
    for delay in [0, 0.01, 0.03, 0.06, 0.1, 0.2]:
        signal_is_never_lost(*setup, delay)
    signal_during_load_ends_program(*setup)
for number, stall in itertools.product([signal.SIGTERM, signal.SIGHUP], [1, 1.5]):
    signal_during_stall_discards_round(number, stall)
    with one_core():  # There the program wakes in another order.
        signal_during_stall_discards_round(number, stall)
for pair in itertools.product(STOP_SIGNALS, repeat=2):
    more_signals_change_nothing(*pair)
slow_reader_delays_no_round()
retry_waits_for_pause()
for number in STOP_SIGNALS:
    signal_cuts_pause_short(number)
    signal_after_last_round_changes_no_line(number)
    stuck_reader_delays_no_exit(number, rounds=1)
    stuck_reader_delays_no_exit(number, rounds=9)
    stuck_reader_gets_only_whole_lines(number)
    stuck_reader_of_both_streams_delays_no_exit(number)
closed_terminal_leaves_log("2 STOP a shutdown\nEND a stopped\n")
for setup in itertools.product([["a"], MANY_ZONES], [subprocess.PIPE, subprocess.STDOUT]):
    closed_terminal_loses_output(*setup)
closed_terminal_leaves_log("END a open\n", seconds=5, launcher=["nohup"])
ignored_hang_ups_change_nothing(["a"])
ignored_hang_ups_change_nothing(MANY_ZONES)
signal_stops_run_that_ignores_hang_ups(signal.SIGINT)
signal_stops_run_that_ignores_hang_ups(signal.SIGTERM)

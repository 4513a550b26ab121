"""What the Python scripts here share, for testing the built program, $PROGRAM."""
import contextlib
import fcntl
import itertools
import os
import reprlib
import signal
import subprocess
import sys
import termios

STOP_SIGNALS = [signal.SIGINT, signal.SIGTERM, signal.SIGHUP]

# Each signal that stops a run, with each handling that the program may inherit for it. An ignored
# SIGHUP isn't one of them (R10).
HEEDED_SIGNALS = [
    dict(number=number, inherited=inherited)
    for number in STOP_SIGNALS
    for inherited in [signal.SIG_DFL, signal.SIG_IGN]
    if (number, inherited) != (signal.SIGHUP, signal.SIG_IGN)
]

# Their startup lines are more than a pipe holds.
MANY_ZONES = [f"z{index:05}" for index in range(20_000)]

signal.signal(signal.SIGHUP, signal.SIG_DFL)  # The script may itself be running under nohup.


def cases(*rows, **choices):
    """Runs the test below it at once, for each row of arguments with each combination of choices."""

    def run(test):
        for row, *values in itertools.product(rows or [{}], *choices.values()):
            arguments = {**row, **dict(zip(choices, values))}
            try:
                test(**arguments)
            except Exception:
                print("FAILED", test.__name__, reprlib.repr(arguments), file=sys.stderr)
                raise

    return run


def zone_lines(zones):
    """A scenario's lines for these zones, which all have the sensor `s`."""
    return [f"zone {zone} s" for zone in zones]


def scenario_file(lines):
    """Saves a scenario, and returns its path."""
    with open("s.txt", "w") as file:
        file.write("\n".join(lines))
    return "s.txt"


def named_pipe():
    """Makes a FILE that loads for as long as its writer holds it open, and returns its path."""
    os.mkfifo("pipe")
    return "pipe"


@contextlib.contextmanager
def running(*arguments, launcher=(), **options):
    """Starts the program with Popen's options, and kills it if it outlives the block."""
    command = [*launcher, os.environ["PROGRAM"], *arguments]
    options = {"stdout": subprocess.PIPE, "stderr": subprocess.PIPE, **options}
    with subprocess.Popen(command, text=True, **options) as process:
        try:
            yield process
        finally:
            process.kill()


def inheriting(number, handling):
    """The options for a run that starts with this handling of a signal."""
    return {"preexec_fn": lambda: signal.signal(number, handling)}


def expect_lines(process, *expected):
    for line in expected:
        actual = process.stdout.readline()
        assert actual == line + "\n", f"expected {line!r}, but got {actual!r}"


class Terminal:
    """What's written to its device shows in its window. Closing the window hangs it up."""

    def __init__(self):
        window, device = os.openpty()
        self.window, self.device = open(window), open(device, "w")

    def __enter__(self):
        return self

    def __exit__(self, *_):
        self.device.close()
        self.window.close()

    def take_control(self):
        """Makes it the caller's own terminal. Only the leader of a new session can do that."""
        fcntl.ioctl(self.device, termios.TIOCSCTTY, 0)

    def ctrl_s(self):
        termios.tcflow(self.device, termios.TCOOFF)

    def ctrl_q(self):
        termios.tcflow(self.device, termios.TCOON)

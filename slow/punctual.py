#!/usr/bin/env python3
"""Times the built program, $PROGRAM, with a PERIOD of a minute. It needs an idle machine."""
import os
import subprocess
import tempfile
import time
from concurrent.futures import ThreadPoolExecutor

TOLERANCE = 0.01

# ROUNDS, the pause, the sensor's steps, the lines after the startup line, and when the first is due.
CASES = [
    (1, 0, "59980:0:0", "1 CLEAR a\nEND a open\n", 59.98),
    (1, 0, "59980:fail 0:0:0", "1 CLEAR a\nEND a open\n", 59.98),
    (2, 0, "0:120:0 0:0:0", "2 CLEAR a\nEND a open\n", 60),
    (1, 0, "silent", "END a stopped\n", 60),
    (1, 59980, "0:fail 0:0:0", "1 CLEAR a\nEND a open\n", 59.98),
    (1, 1000000000, "0:fail 0:0:0", "END a stopped\n", 60),
]


def check(position, case):
    rounds, pause, steps, expected, due = case
    time.sleep(0.3 * position)  # Otherwise one run's timer could wake another run on time.
    with tempfile.NamedTemporaryFile("w") as file:
        file.write(f"config {rounds} 60000 150 100 1 0\npause {pause}\nzone a s\nsensor s {steps}\n")
        file.flush()
        command = [os.environ["PROGRAM"], file.name]
        with subprocess.Popen(command, stdout=subprocess.PIPE, text=True) as process:
            assert process.stdout.readline() == "0 STOP a startup\n"
            began = time.monotonic()
            output = process.stdout.readline()
            late = time.monotonic() - began - due
            output += process.stdout.read()

    is_right = output == expected and abs(late) < TOLERANCE
    print("ok" if is_right else "FAILED", f"{steps}: {output!r}, {late * 1000:.1f} ms late")
    return is_right


with ThreadPoolExecutor(len(CASES)) as pool:
    assert all(list(pool.map(check, range(len(CASES)), CASES)))

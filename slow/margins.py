#!/usr/bin/env python3
"""Measures how close to the deadline the built program, $PROGRAM, lets an answer be (P5).

It takes six minutes, and needs an idle machine.
"""
import os
import subprocess
import tempfile

ROUNDS, RUNS = 10, 10

# The step that each of the other sensors plays in every round.
OTHERS = {"answering": "0:200:0", "silent": "silent", "late": "105:200:0", "pausing": "0:fail"}

# How many other sensors there are, and how many milliseconds before the deadline the answers come.
SITES = [(1, 1), (1000, 3), (10_000, 10), (30_000, 40)]


def lost_rounds(count, step, margin, is_first):
    ours = ["zone a s", "sensor s" + f" {100 - margin}:50:0" * ROUNDS]
    others = [f"zone z{index} t{index}\nsensor t{index}{f' {step}' * ROUNDS}" for index in range(count)]
    lines = [f"config {ROUNDS} 100 150 100 1 0", "pause 60000"]
    lines += ours + others if is_first else others + ours
    with tempfile.NamedTemporaryFile("w") as file:
        file.write("\n".join(lines))
        file.flush()
        command = [os.environ["PROGRAM"], file.name]
        return sum(stopped_rounds(subprocess.check_output(command, text=True)) for _ in range(RUNS))


def stopped_rounds(output):
    changes = {words[0]: words[1] for words in map(str.split, output.splitlines()) if words[2] == "a"}
    state, stopped = "STOP", 0
    for number in range(1, ROUNDS + 1):
        state = changes.get(str(number), state)
        stopped += state == "STOP"
    return stopped


worst = 0
for count, margin in SITES:
    for name, step in OTHERS.items():
        first, last = (lost_rounds(count, step, margin, is_first) for is_first in [True, False])
        print(f"{count} {name}, {margin} ms early: lost {first} if listed first, {last} if last", flush=True)
        worst = max(worst, first, last)

# Even an idle machine holds a program up now and then.
assert worst <= ROUNDS * RUNS // 10

#!/usr/bin/env python3
"""Each question is keyed in by hand, so drawn devices may take at most 22.5 on average.
None may keep the user waiting for over two seconds.

This takes minutes. Run it with the built program's path in PROGRAM.
"""
import os
import pathlib
import random
import subprocess
import sys
import time

sys.path.append(str(pathlib.Path(__file__).parent.parent / "test"))
from model import DIGITS, ROUNDINGS, mixtures

rng = random.Random(1)


def draw_machine():
    """Draws as draw_machine in src/samples.tests does."""
    base = rng.choice(list(DIGITS))
    digits = rng.randint(*DIGITS[base])
    underflow = rng.choice(["flush", "gradual", "error"])
    shortest = 0 if underflow == "gradual" else 1 - digits
    rounding = rng.choice(ROUNDINGS)
    return {
        "base": base,
        "digits": digits,
        "guard": rng.choice([0, 1, 2, 3, "exact"]),
        "rounding": rounding,
        **rng.choice(mixtures(base, rounding)),
        "underflow": underflow,
        "min-exponent": rng.choice([shortest, shortest - 9, rng.randint(-1100, shortest), -1100]),
        "display": rng.randint(3, 30),
        "display-rounding": rng.choice(ROUNDINGS[:3]),
    }


def simulate(m):
    """Returns the number of questions, and the longest wait for a line in seconds."""
    command = [os.environ["PROGRAM"], "simulate"] + [f"--{name}={value}" for name, value in m.items()]
    count, times = 0, [time.monotonic()]
    with subprocess.Popen(command, text=True, stdout=subprocess.PIPE) as program:
        for line in program.stdout:
            count += line.startswith("Question ")
            times.append(time.monotonic())
    assert program.returncode == 0, m
    return count, max(later - earlier for earlier, later in zip(times, times[1:]))


counts, waits = zip(*(simulate(draw_machine()) for _ in range(600)))
average = sum(counts) / len(counts)
print(f"{average:.2f} questions on average, and {max(counts)} at most")
print(f"The longest wait was {max(waits):.2f} s")
assert average <= 22.5 and max(waits) <= 2

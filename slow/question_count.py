#!/usr/bin/env python3
"""Each question is keyed in by hand, so drawn devices may take at most 22.5 on average.

This takes minutes. Run it with the built program's path in PROGRAM.
"""
import os
import pathlib
import random
import subprocess
import sys

sys.path.append(str(pathlib.Path(__file__).parent.parent / "test"))
from model import DIGITS, ROUNDINGS, mixtures

rng = random.Random(1)


def draw_machine():
    """Draws as draw_machine in src/samples.tests does."""
    base = rng.choice(list(DIGITS))
    digits = rng.randint(*DIGITS[base])
    underflow = rng.choice(["flush", "gradual", "error"])
    shortest = 0 if underflow == "gradual" else 1 - digits
    rounding = rng.choice(ROUNDINGS)
    return {
        "base": base,
        "digits": digits,
        "guard": rng.choice([0, 1, 2, 3, "exact"]),
        "rounding": rounding,
        **rng.choice(mixtures(base, rounding)),
        "underflow": underflow,
        "min-exponent": rng.choice([shortest, shortest - 9, rng.randint(-1100, shortest), -1100]),
        "display": rng.randint(3, 30),
        "display-rounding": rng.choice(ROUNDINGS[:3]),
    }


def count_questions(m):
    command = [os.environ["PROGRAM"], "simulate"] + [f"--{name}={value}" for name, value in m.items()]
    return subprocess.run(command, text=True, capture_output=True, check=True).stdout.count("\nQuestion ")


counts = [count_questions(draw_machine()) for _ in range(600)]
average = sum(counts) / len(counts)
print(f"{average:.2f} questions on average, and {max(counts)} at most")
assert average <= 22.5

#!/usr/bin/env python3
"""Each question is keyed in by hand, so drawn devices may take at most 22.5 on average.
None may keep the user waiting for over two seconds.

This takes minutes. Run it with the built program's path in PROGRAM.
"""
import pathlib
import subprocess
import sys
import time

sys.path.append(str(pathlib.Path(__file__).parent.parent / "test"))
from draws import any_min_exponent, any_mixture, draw_machine, highest_min_exponent, rng
from user import PROGRAM, options_of


def often_at_an_end(m):
    """Favors the same ranges as draw_machine in src/samples.tests."""
    highest = highest_min_exponent(m)
    return rng.choice([highest, highest - 9, any_min_exponent(m), -1100])


def simulate(m):
    """Returns the number of questions, and the longest wait for a line in seconds."""
    command = [PROGRAM, "simulate", *options_of(m)]
    count, times = 0, [time.monotonic()]
    with subprocess.Popen(command, text=True, stdout=subprocess.PIPE) as program:
        for line in program.stdout:
            count += line.startswith("Question ")
            times.append(time.monotonic())
    assert program.returncode == 0, m
    return count, max(later - earlier for earlier, later in zip(times, times[1:]))


devices = [draw_machine(mixture=any_mixture, min_exponent=often_at_an_end) for _ in range(600)]
counts, waits = zip(*map(simulate, devices))
average = sum(counts) / len(counts)
print(f"{average:.2f} questions on average, and {max(counts)} at most")
print(f"The longest wait was {max(waits):.2f} s")
assert average <= 22.5 and max(waits) <= 2

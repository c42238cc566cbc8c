#!/usr/bin/env python3
"""A device that's just past an edge of the family must not be described as the candidate there."""
import itertools
import random

import model
from model import DIGITS, ROUNDINGS
from user import converse

rng = random.Random(1)


def draw_machine(base, rounding):
    # With fewer digits than this, four guard digits round to nearest just as the exact sum does.
    fewest = 5 if rounding == "half-down" else 4
    digits = rng.randint(max(DIGITS[base][0], fewest), DIGITS[base][1])
    return {
        "base": base,
        "digits": digits,
        "guard": rng.choice([0, 1, 2, 3, "exact"]),
        "rounding": rounding,
        "underflow": rng.choice(["flush", "gradual", "error"]),
        "min-exponent": rng.randint(-400, -200),
        "display": rng.randint(3, 30),
        "display-rounding": rng.choice(ROUNDINGS[:3]),
    }


def past_edges(m):
    fewest, most = DIGITS[m["base"]]

    # Rounding to nearest never depends on more guard digits than one past the precision. That last
    # one only tells a difference from the tie just above it, and half-down takes both down.
    most_guard = m["digits"] if m["rounding"].startswith("half") else 150
    if m["rounding"] == "half-down":
        most_guard -= 1
    shortest = 0 if m["underflow"] == "gradual" else 1 - m["digits"]
    return [
        {"guard": 4, "min-exponent": shortest},
        {"guard": most_guard},
        {"digits": fewest - 1},
        {"digits": most + 1},
        {"min-exponent": -1101},
        {"min-exponent": 2 - m["digits"], "underflow": rng.choice(["flush", "error"])},
    ]


OPTIONS = "base digits guard rounding underflow min-exponent display display-rounding".split()
devices = [dict(zip(OPTIONS, values)) for values in [
    (2, 19, "exact", "ceiling", "gradual", -1101, 26, "half-up"),  # Rounding up hides its range.
    (4, 5, 4, "to-odd", "flush", -4, 22, "chop"),  # A question for the display rules out `exact`.
    (16, 5, "exact", "chop", "flush", -1101, 10, "half-up"),  # These end where a gradual range does.
    (10, 3, "exact", "chop", "flush", -1102, 10, "half-up"),
]]

# Each edge is tried with each base, and with each rounding.
for base, rounding in zip(itertools.cycle(DIGITS), rng.sample(ROUNDINGS, len(ROUNDINGS))):
    m = draw_machine(base, rounding)
    devices += [m | change for change in past_edges(m)]

# And then with other choices for products, quotients and keyed numbers.
devices += [m | rng.choice(model.mixtures(m["base"], m["rounding"])[1:]) for m in devices[::5]]

mistaken = []
for m in devices:
    code, report, _ = converse(lambda text: model.answer(m, text), m["display"])
    if code != 1 or "contradictory" not in report or "whatfloat imitate" in report:
        mistaken.append(m)

assert not mistaken, f"{len(mistaken)} devices were mistaken for candidates: {mistaken}"

#!/usr/bin/env python3
"""A device that's just past an edge of the family must not be described as the candidate there."""
import itertools

from draws import between, draw_machine, highest_min_exponent, rng
from model import DIGITS, ROUNDINGS, mixtures
from user import converse_as


def enough_digits(m):
    """With fewer digits than these, four guard digits round to nearest just as the exact sum does."""
    fewest, most = DIGITS[m["base"]]
    return rng.randint(max(fewest, 5 if m["rounding"] == "half-down" else 4), most)


def past_edges(m):
    fewest, most = DIGITS[m["base"]]

    # Rounding to nearest never depends on more guard digits than one past the precision. That last
    # one only tells a difference from the tie just above it, and half-down takes both down.
    most_guard = m["digits"] if m["rounding"].startswith("half") else 150
    if m["rounding"] == "half-down":
        most_guard -= 1
    return [
        {"guard": 4, "min-exponent": highest_min_exponent(m)},
        {"guard": most_guard},
        {"digits": fewest - 1},
        {"digits": most + 1},
        {"min-exponent": -1101},
        {"min-exponent": 2 - m["digits"], "underflow": rng.choice(["flush", "error"])},
    ]


OPTIONS = "base digits guard rounding underflow min-exponent display display-rounding".split()
devices = [dict(zip(OPTIONS, values)) for values in [
    (2, 19, "exact", "ceiling", "gradual", -1101, 26, "half-up"),  # Rounding up hides its range.
    (4, 5, 4, "to-odd", "flush", -4, 22, "chop"),  # A question for the display rules out `exact`.
    (16, 5, "exact", "chop", "flush", -1101, 10, "half-up"),  # These end where a gradual range does.
    (10, 3, "exact", "chop", "flush", -1102, 10, "half-up"),
]]

# Each edge is tried with each base, and with each rounding.
for base, rounding in zip(itertools.cycle(DIGITS), rng.sample(ROUNDINGS, len(ROUNDINGS))):
    m = draw_machine(base=base, digits=enough_digits, rounding=rounding, min_exponent=between(-400, -200))
    devices += [m | change for change in past_edges(m)]

# And then with other choices for products, quotients and keyed numbers.
devices += [m | rng.choice(mixtures(m["base"], m["rounding"])[1:]) for m in devices[::5]]

mistaken = [m for m in devices if not converse_as(m).is_contradiction()]
assert not mistaken, f"{len(mistaken)} devices were mistaken for candidates: {mistaken}"

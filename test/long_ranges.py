#!/usr/bin/env python3
"""A device whose range is longer than the family's ends in a contradiction, however long it is."""
import random

import model
from model import DIGITS, ROUNDINGS
from user import converse

rng = random.Random(1)


def draw_machine(base, rounding):
    return {
        "base": base,
        "digits": rng.choice([DIGITS[base][0], rng.randint(*DIGITS[base])]),
        "guard": rng.choice([0, 1, 2, 3, "exact"]),
        "rounding": rounding,
        **rng.choice(model.mixtures(base, rounding)),
        "display": rng.randint(3, 30),
        "display-rounding": rng.choice(ROUNDINGS[:3]),
    }


def draw_ranges(m):
    # Gradual underflow takes a candidate's numbers this far, so these ranges are the likeliest to pass.
    deepest = -1100 - (m["digits"] - 1)
    return [("flush", rng.choice([deepest, rng.randint(deepest, -1101)])),
            (rng.choice(["flush", "gradual", "error"]),
             rng.choice([rng.randint(deepest, -1101), deepest - 1, rng.randint(-5000, deepest)]))]


machines = [draw_machine(base, rounding) for base in DIGITS for rounding in ROUNDINGS]
devices = [m | {"underflow": underflow, "min-exponent": exponent}
           for m in machines for underflow, exponent in draw_ranges(m)]

mistaken = []
for m in devices:
    code, report, _ = converse(lambda text: model.answer(m, text), m["display"])
    if code != 1 or "contradictory" not in report or "whatfloat imitate" in report:
        mistaken.append(m)

assert not mistaken, f"{len(mistaken)} of {len(devices)} devices passed for candidates: {mistaken}"

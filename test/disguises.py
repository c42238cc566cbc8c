#!/usr/bin/env python3
"""Sums that round to nearest don't get another rule because the other operations suggest it."""
import random
import re

import model
from model import DIGITS, ROUNDINGS
from user import converse

# Each rule, and the one that adds just as it does in base 2 with no guard digits.
RULES = {"half-up": None, "half-even": None, "half-down": "chop", "half-ceiling": "ceiling",
         "half-floor": "floor", "half-odd": "to-odd"}
rng = random.Random(1)


def draw_machine(base, sums, disguise):
    """With no guard digits, few of the questions round a sum at all."""
    return {
        "base": base,
        "digits": rng.randint(*DIGITS[base]),
        "guard": 0,
        "rounding": sums,
        **rng.choice(model.mixtures(base, disguise)),
        "underflow": rng.choice(["flush", "gradual", "error"]),
        "min-exponent": rng.randint(-400, -60),
        "display": rng.randint(3, 30),
        "display-rounding": rng.choice(ROUNDINGS[:3]),
    }


devices = [draw_machine(base, sums, disguise)
           for sums in RULES
           for disguise in ROUNDINGS if disguise != sums
           for base in [2, rng.choice([4, 8, 10, 16, 100])]]

mistaken = []
for m in devices:
    code, report, _ = converse(lambda text: model.answer(m, text), m["display"])
    if code == 1 and "contradictory" in report and "whatfloat imitate" not in report:
        continue
    twin = RULES[m["rounding"]] if m["base"] == 2 else None
    if code != 0 or re.search(r"--rounding (\S+)", report)[1] not in (m["rounding"], twin):
        mistaken.append(m)

assert not mistaken, f"{len(mistaken)} of {len(devices)} devices were described wrongly: {mistaken}"

#!/usr/bin/env python3
"""A device that rounds to nearest is described with its own rule for ties, or not at all."""
import random
import re

import model
from model import DIGITS
from user import converse

INSIDE = ["half-up", "half-even", "half-down", "half-ceiling"]
OUTSIDE = ["half-floor", "half-odd"]
rng = random.Random(1)


def draw_machine(base, rounding, guard):
    """Favors few digits, a short range and a narrow display, which leave little room for a tie."""
    digits = rng.choice([DIGITS[base][0], rng.randint(*DIGITS[base])])
    underflow = rng.choice(["flush", "gradual", "error"])
    shortest = 0 if underflow == "gradual" else 1 - digits
    return {
        "base": base,
        "digits": digits,
        "guard": guard,
        "rounding": rounding,
        "underflow": underflow,
        "min-exponent": rng.choice([shortest, rng.randint(-1100, shortest)]),
        "display": rng.choice([3, rng.randint(3, 30)]),
        "display-rounding": rng.choice(["chop", "half-up", "half-even"]),
    }


def is_described_truly(m):
    code, report, _ = converse(lambda text: model.answer(m, text), m["display"])
    if m["rounding"] in OUTSIDE:
        return code == 1 and "contradictory" in report and "whatfloat imitate" not in report

    # The roundings that are left are in the command, and in the table if there's one.
    table = re.search(r"^  base .*\n((?:.+\n)+)", report, re.MULTILINE)
    listed = [row.split()[3] for row in table[1].splitlines()] if table else []
    return code == 0 and {*listed, *re.findall(r"--rounding (\S+)", report)} == {m["rounding"]}


# With no guard digits, a sum is a tie only if it carries.
devices = [draw_machine(base, rounding, guard)
           for base in DIGITS
           for rounding in INSIDE + OUTSIDE
           for guard in [0, rng.choice([1, 2, 3, "exact"])]]

# This one gives to-odd's answer to every question that divides the candidates.
devices.append({"base": 2, "digits": 31, "guard": 2, "rounding": "half-odd", "underflow": "error",
                "min-exponent": -1100, "display": 3, "display-rounding": "half-up"})

mistaken = [m for m in devices if not is_described_truly(m)]
assert not mistaken, f"{len(mistaken)} of {len(devices)} devices were described wrongly: {mistaken}"

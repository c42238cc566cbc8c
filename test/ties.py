#!/usr/bin/env python3
"""Sums that round to nearest are described with their own rule for ties, or not at all."""
import random
import re

import model
from model import DIGITS
from user import converse

INSIDE = ["half-up", "half-even", "half-down", "half-ceiling"]
OUTSIDE = ["half-floor", "half-odd"]
TWINS = {"half-down": "chop", "half-ceiling": "ceiling", "half-floor": "floor", "half-odd": "to-odd"}
rng = random.Random(1)


def draw_machine(base, rounding, guard):
    """Favors few digits, a short range and a narrow display, which leave little room for a tie."""
    digits = rng.choice([DIGITS[base][0], rng.randint(*DIGITS[base])])
    underflow = rng.choice(["flush", "gradual", "error"])
    shortest = 0 if underflow == "gradual" else 1 - digits
    return {
        "base": base,
        "digits": digits,
        "guard": guard,
        "rounding": rounding,
        "underflow": underflow,
        "min-exponent": rng.choice([shortest, rng.randint(-1100, shortest)]),
        "display": rng.choice([3, rng.randint(3, 30)]),
        "display-rounding": rng.choice(["chop", "half-up", "half-even"]),
    }


def true_names(m):
    """The family's roundings that fit the device's sums.

    In base 2 with no guard digits, only ties are ever rounded. So unless another operation shows
    the difference, the rounding that always goes the way of those ties fits too.
    """
    sums = m["rounding"]
    names = {sums} - set(OUTSIDE)
    telling = ["product", "quotient", "key"]
    if sums == "half-down":  # Its twin comes with half-up, so this takes a tie.
        telling = ["product", "quotient"] if m["underflow"] == "gradual" else ["product"]
    if (m["base"], m["guard"]) == (2, 0) and sums in TWINS:
        if all(model.rounding_of(m, name) != sums for name in telling):
            names.add(TWINS[sums])
    return names


def is_described_truly(m):
    code, report, _ = converse(lambda text: model.answer(m, text), m["display"])
    if not true_names(m):
        return code == 1 and "contradictory" in report and "whatfloat imitate" not in report

    # The roundings that are left are in the command, and in the table if there's one.
    table = re.search(r"^  base .*\n((?:.+\n)+)", report, re.MULTILINE)
    rows = table[1].splitlines() if table else []
    listed = [word for row in rows for word in row.split()[3].split(",")]
    return code == 0 and {*listed, *re.findall(r"--rounding (\S+)", report)} == true_names(m)


# With no guard digits, a sum is a tie only if it carries.
devices = [draw_machine(base, rounding, guard)
           for base in DIGITS
           for rounding in INSIDE + OUTSIDE
           for guard in [0, rng.choice([1, 2, 3, "exact"])]]

# This one gives to-odd's answer to every question that divides the candidates.
devices.append({"base": 2, "digits": 31, "guard": 2, "rounding": "half-odd", "underflow": "error",
                "min-exponent": -1100, "display": 3, "display-rounding": "half-up"})

# Each rule is tried again in each base, with products and quotients that don't show it.
devices += [draw_machine(base, rounding, rng.choice([0, 1, 2, 3, "exact"]))
            | rng.choice([mixture for mixture in model.mixtures(base, rounding)
                          if rounding not in (mixture["product-rounding"], mixture["quotient-rounding"])])
            for base in DIGITS
            for rounding in INSIDE + OUTSIDE]

# Here it's shown by one other operation, or by none.
CHOPPED = {f"{name}-rounding": "chop" for name in ["product", "quotient", "key"]}
devices += [draw_machine(2, rounding, 0) | CHOPPED | {option: rounding}
            for rounding in TWINS
            for option in [*CHOPPED, "rounding"]]

mistaken = [m for m in devices if not is_described_truly(m)]
assert not mistaken, f"{len(mistaken)} of {len(devices)} devices were described wrongly: {mistaken}"

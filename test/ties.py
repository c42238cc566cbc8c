#!/usr/bin/env python3
"""Sums that round to nearest are described with their own rule for ties, or not at all."""
import re

import model
from draws import any_min_exponent, draw_machine, highest_min_exponent, often_fewest_digits, rng
from model import DIGITS
from user import converse_as

INSIDE = ["half-up", "half-even", "half-down", "half-ceiling"]
OUTSIDE = ["half-floor", "half-odd"]
TWINS = {"half-down": "chop", "half-ceiling": "ceiling", "half-floor": "floor", "half-odd": "to-odd"}


def draw_cramped(base, rounding, guard):
    """Favors few digits, a short range and a narrow display, which leave little room for a tie."""
    return draw_machine(base=base, digits=often_fewest_digits, guard=guard, rounding=rounding,
                        min_exponent=lambda m: rng.choice([highest_min_exponent(m), any_min_exponent(m)]),
                        display=lambda m: rng.choice([3, rng.randint(3, 30)]))


def true_names(m):
    """The family's roundings that fit the device's sums.

    In base 2 with no guard digits, only ties are ever rounded. So unless another operation shows
    the difference, the rounding that always goes the way of those ties fits too.
    """
    sums = m["rounding"]
    names = {sums} - set(OUTSIDE)
    telling = ["product", "quotient", "key"]
    if sums == "half-down":  # Its twin comes with half-up, so this takes a tie.
        telling = ["product", "quotient"] if m["underflow"] == "gradual" else ["product"]
    if (m["base"], m["guard"]) == (2, 0) and sums in TWINS:
        if all(model.rounding_of(m, name) != sums for name in telling):
            names.add(TWINS[sums])
    return names


def is_described_truly(m):
    ending = converse_as(m)
    if not true_names(m):
        return ending.is_contradiction()

    # The roundings that are left are in the command, and in the table if there's one.
    table = re.search(r"^  base .*\n((?:.+\n)+)", ending.report, re.MULTILINE)
    rows = table[1].splitlines() if table else []
    listed = [word for row in rows for word in row.split()[3].split(",")]
    named = re.findall(r"--rounding (\S+)", ending.report)
    return ending.code == 0 and {*listed, *named} == true_names(m)


# With no guard digits, a sum is a tie only if it carries.
devices = [draw_cramped(base, rounding, guard)
           for base in DIGITS
           for rounding in INSIDE + OUTSIDE
           for guard in [0, rng.choice([1, 2, 3, "exact"])]]

# This one gives to-odd's answer to every question that divides the candidates.
devices.append({"base": 2, "digits": 31, "guard": 2, "rounding": "half-odd", "underflow": "error",
                "min-exponent": -1100, "display": 3, "display-rounding": "half-up"})

# Each rule is tried again in each base, with products and quotients that don't show it.
devices += [draw_cramped(base, rounding, rng.choice([0, 1, 2, 3, "exact"]))
            | rng.choice([mixture for mixture in model.mixtures(base, rounding)
                          if rounding not in (mixture["product-rounding"], mixture["quotient-rounding"])])
            for base in DIGITS
            for rounding in INSIDE + OUTSIDE]

# Here it's shown by one other operation, or by none.
CHOPPED = {f"{name}-rounding": "chop" for name in ["product", "quotient", "key"]}
devices += [draw_cramped(2, rounding, 0) | CHOPPED | {option: rounding}
            for rounding in TWINS
            for option in [*CHOPPED, "rounding"]]

mistaken = [m for m in devices if not is_described_truly(m)]
assert not mistaken, f"{len(mistaken)} of {len(devices)} devices were described wrongly: {mistaken}"

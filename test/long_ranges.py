#!/usr/bin/env python3
"""A device whose range is longer than the family's ends in a contradiction, however long it is."""
from draws import any_mixture, draw_machine, often_fewest_digits, rng
from model import DIGITS, ROUNDINGS
from user import converse_as


def draw_ranges(m):
    # Gradual underflow takes a candidate's numbers this far, so these ranges are the likeliest to pass.
    deepest = -1100 - (m["digits"] - 1)
    return [("flush", rng.choice([deepest, rng.randint(deepest, -1101)])),
            (rng.choice(["flush", "gradual", "error"]),
             rng.choice([rng.randint(deepest, -1101), deepest - 1, rng.randint(-5000, deepest)]))]


longest = [draw_machine(base=base, digits=often_fewest_digits, rounding=rounding, mixture=any_mixture,
                        underflow="gradual", min_exponent=-1100)
           for base in DIGITS for rounding in ROUNDINGS]
devices = [m | {"underflow": underflow, "min-exponent": exponent}
           for m in longest for underflow, exponent in draw_ranges(m)]

mistaken = [m for m in devices if not converse_as(m).is_contradiction()]
assert not mistaken, f"{len(mistaken)} of {len(devices)} devices passed for candidates: {mistaken}"

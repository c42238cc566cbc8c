#!/usr/bin/env python3
"""Sums that round to nearest don't get another rule because the other operations suggest it."""
import re

from draws import between, draw_machine, one_of, rng
from model import ROUNDINGS, mixtures
from user import converse_as

# Each rule, and the one that adds just as it does in base 2 with no guard digits.
RULES = {"half-up": None, "half-even": None, "half-down": "chop", "half-ceiling": "ceiling",
         "half-floor": "floor", "half-odd": "to-odd"}


def is_described_truly(m):
    ending = converse_as(m)
    if ending.is_contradiction():
        return True
    twin = RULES[m["rounding"]] if m["base"] == 2 else None
    return ending.code == 0 and re.search(r"--rounding (\S+)", ending.report)[1] in (m["rounding"], twin)


# With no guard digits, few of the questions round a sum at all.
devices = [draw_machine(base=base, guard=0, rounding=sums, mixture=one_of(*mixtures(base, disguise)),
                        min_exponent=between(-400, -60))
           for sums in RULES
           for disguise in ROUNDINGS if disguise != sums
           for base in [2, rng.choice([4, 8, 10, 16, 100])]]

mistaken = [m for m in devices if not is_described_truly(m)]
assert not mistaken, f"{len(mistaken)} of {len(devices)} devices were described wrongly: {mistaken}"

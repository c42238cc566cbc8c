#!/usr/bin/env python3
"""A device that mixes roundings is identified, and its imitation does everyday sums as it does."""
import re
from fractions import Fraction

import model
from draws import rng
from user import converse_as, imitate


def draw_everyday_sum():
    prices = [f"{rng.randrange(1, 1000)}.{rng.randrange(100):02}" for _ in range(3)]
    return f"{prices[0]} {rng.choice('+-*/')} {prices[1]} {rng.choice('+-*/')} {prices[2]}"


def identify(m):
    ending = converse_as(m)
    report = ending.report
    assert ending.code == 0, (m, report)
    assert "One candidate is left" in report and "Nothing has" not in report, (m, report)

    named = dict(re.findall(r"--(product|quotient|key)-rounding (\S+)", ending.imitation()))
    own = {name: model.rounding_of(m, name) for name in ["product", "quotient", "key"]}
    assert named == {name: word for name, word in own.items() if word != m["rounding"]}, (m, report)

    sums = [draw_everyday_sum() for _ in range(300)]
    shown = imitate(ending.imitation().split(), sums)
    assert list(map(Fraction, shown)) == [Fraction(model.answer(m, text)) for text in sums], m


for base, digits, guard, rounding in [(10, 6, 1, "half-up"), (2, 24, "exact", "half-even"),
                                      (100, 2, 0, "chop")]:
    for mixture in model.mixtures(base, rounding):
        identify({"base": base, "digits": digits, "guard": guard, "rounding": rounding, **mixture,
                  "underflow": "flush", "min-exponent": -99, "display": 9,
                  "display-rounding": "half-up"})

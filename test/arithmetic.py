#!/usr/bin/env python3
"""Compares the imitation with a plain model in exact fractions, and with Python's own arithmetics."""
import decimal
import math
import operator
from fractions import Fraction

import model
from draws import any_digits, draw_machine, one_of, rng
from model import DIGITS, ROUNDINGS
from user import imitate, options_of

OPERATORS = {"+": operator.add, "-": operator.sub, "*": operator.mul, "/": operator.truediv}


def draw_operand(m, leading):
    """Returns a number's text. Most fit the machine, and some are long decimals."""
    base, sign = m["base"], rng.choice([1, -1])
    if rng.random() < 0.2:
        whole = rng.choice([0, 1, rng.randrange(10**6), rng.randrange(10**45)])
        return f"{sign * whole}e{round(leading * math.log10(base)) - len(str(whole))}"
    whole = rng.randrange(1, base)
    for _ in range(m["digits"] - 1):
        whole = whole * base + rng.choice([0, 0, base // 2, base - 1, rng.randrange(base)])
    value = whole * Fraction(base) ** (leading - m["digits"] + 1)
    places = value.denominator.bit_length() if base % 5 else len(str(value.denominator)) * 4
    return f"{sign * int(value * 10**places)}e-{places}"


def draw_cases(m):
    for _ in range(60):
        reach = m["digits"] + 5
        leading = rng.choice([0, m["min-exponent"], m["min-exponent"] // 2]) + rng.randint(-3, 3)
        other = rng.choice([leading, leading - 1, leading - rng.randint(0, reach), -rng.randint(0, reach)])
        yield f"{draw_operand(m, leading)} {rng.choice('+-*/')} {draw_operand(m, other)}"


def draw_nested(m, depth):
    if depth == 0:
        leading = rng.choice([0, 0, m["min-exponent"] // 2]) + rng.randint(-3, 3)
        return rng.choice([draw_operand(m, leading), f"{rng.choice(list(DIGITS))}^{leading}"])
    sides = rng.sample([draw_nested(m, depth - 1), draw_nested(m, rng.randrange(depth))], 2)
    return rng.choice(["%s", "(%s)", "-(%s)"]) % f" {rng.choice('+-*/')} ".join(sides)


def value(shown):
    return shown if shown == "error" else Fraction(shown)


def compare(m, lines, expected):
    answers = imitate(options_of(m), lines)
    assert len(answers) == len(lines)
    for line, answer in zip(lines, answers):
        wanted = expected(line)
        assert value(answer) == value(wanted), (m, line, answer, wanted)


def draw_extreme(**fixed):
    """Favors the ends of each option's range, and a display that's wide enough to hide nothing."""
    favored = {
        "digits": lambda m: rng.choice([*DIGITS[m["base"]], any_digits(m)]),
        "min_exponent": lambda m: rng.choice([0, -9, -99, -1100 if m["base"] in (2, 10) else -300]),
        "display": one_of(3, 10, 30, 30),
    }
    return draw_machine(**(favored | fixed))


def native(read, show):
    def expected(line):
        x, symbol, y = line.split()
        try:
            return show(OPERATORS[symbol](read(x), read(y)))
        except ArithmeticError:
            return "error"
    return expected


def key_decimal(text):
    magnitude = +decimal.Decimal(text.lstrip("-"))
    return magnitude.copy_negate() if text.startswith("-") else magnitude


OWN_ROUNDINGS = {"product-rounding": ROUNDINGS + ["no-guard"] * 4, "quotient-rounding": ROUNDINGS,
                 "key-rounding": ROUNDINGS}
for _ in range(800):
    m = draw_extreme()
    m |= {name: rng.choice(words) for name, words in OWN_ROUNDINGS.items() if rng.random() < 0.6}
    lines = [*draw_cases(m), *(draw_nested(m, 3) for _ in range(10))]
    compare(m, lines, lambda line: model.answer(m, line))

MODES = {"chop": "DOWN", "half-up": "HALF_UP", "half-even": "HALF_EVEN", "floor": "FLOOR",
         "ceiling": "CEILING", "half-down": "HALF_DOWN"}
for name, mode in MODES.items():
    for _ in range(10):
        m = draw_extreme(base=10, guard="exact", rounding=name, underflow="gradual", display=30)
        decimal.setcontext(decimal.Context(m["digits"], f"ROUND_{mode}", m["min-exponent"]))
        compare(m, list(draw_cases(m)), native(key_decimal, str))

for _ in range(20):
    m = draw_extreme(base=2, digits=53, guard="exact", rounding="half-even", underflow="gradual")
    m |= {"min-exponent": -1022, "display-rounding": "half-even"}
    compare(m, list(draw_cases(m)), native(float, lambda z: "%.*e" % (m["display"] - 1, z)))


def draw_limit():
    """Few of these fit the machine, and some are within a hair of a power."""
    exponent = rng.choice([0, 1, rng.randint(2, 300)])
    return rng.choice([f"{rng.choice(list(DIGITS))}^{exponent}", f"1.{rng.randrange(1000)}e{exponent}",
                       f"1.{'0' * 40}1e{exponent}", f"9.{'9' * 40}e{exponent}"])


def draw_near_limit(m):
    """Keys a number that's within two last digits of the limit, and gets to it by each operation."""
    limit = model.exact(m["overflow"])
    last = Fraction(m["base"]) ** (model.leading_place(limit, m["base"]) - m["digits"] + 1)
    for _ in range(10):
        near = (limit // last + Fraction(rng.randint(-8, 8), 4)) * last
        whole, half, third, rest = (f"{int(x * 10**70)}e-70" for x in [near, near / 2, near / 3, near / 6])
        yield from [whole, f"-{whole}*0", f"{half} + {third} + {rest}", f"-{half} - {half}",
                    f"{third}*-3", f"{third}/0.3333333333333333333333", f"{half}/0.5/4"]


for _ in range(300):
    m = draw_extreme() | {"overflow": draw_limit()}
    m |= {name: rng.choice(words) for name, words in OWN_ROUNDINGS.items() if rng.random() < 0.6}
    lines = [*draw_near_limit(m), *(draw_nested(m, 3) for _ in range(10))]
    compare(m, lines, lambda line: model.answer(m, line))

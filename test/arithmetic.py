#!/usr/bin/env python3
"""Compares the imitation with a plain model in exact fractions, and with Python's own arithmetics."""
import decimal
import math
import operator
import os
import random
import subprocess
from fractions import Fraction

DIGITS = {2: (10, 60), 4: (5, 30), 8: (4, 20), 10: (3, 18), 16: (3, 15), 100: (2, 9)}
ROUNDINGS = ["chop", "half-up", "half-even", "floor", "ceiling", "to-odd"]
OPERATORS = {"+": operator.add, "-": operator.sub, "*": operator.mul, "/": operator.truediv}
rng = random.Random(1)


def leading_place(x, base):
    place = int((math.log(abs(x.numerator)) - math.log(x.denominator)) / math.log(base)) + 2
    while Fraction(base) ** place > abs(x):
        place -= 1
    return place


def round_at(x, base, place, rounding):
    unit = Fraction(base) ** place
    units = x / unit
    low, high = math.floor(units), math.ceil(units)
    return unit * {
        "chop": math.trunc(units),
        "half-up": math.trunc(units + Fraction(1 if x > 0 else -1, 2)),
        "half-even": round(units),
        "floor": low,
        "ceiling": high,
        "to-odd": low if low % 2 else high,
    }[rounding]


def store(m, x):
    if x == 0:
        return x
    leading = leading_place(x, m["base"])
    if m["underflow"] == "gradual":
        leading = max(leading, m["min-exponent"])
    x = round_at(x, m["base"], leading - m["digits"] + 1, m["rounding"])
    if m["underflow"] == "gradual" or abs(x) >= Fraction(m["base"]) ** m["min-exponent"]:
        return x
    if m["underflow"] == "error":
        raise ArithmeticError
    return Fraction(0)


def model(m, x, symbol, y):
    try:
        x, y = (store(m, abs(v)) * (-1 if v < 0 else 1) for v in (x, y))
        if symbol in "+-" and m["guard"] != "exact" and x and y:
            last = leading_place(max(abs(x), abs(y)), m["base"]) - m["digits"] + 1 - m["guard"]
            x, y = (round_at(v, m["base"], last, "chop") for v in (x, y))
        z = store(m, OPERATORS[symbol](x, y))
    except ArithmeticError:
        return "error"
    return z and round_at(z, 10, leading_place(z, 10) - m["display"] + 1, m["display-rounding"])


def draw_operand(m, leading):
    """Returns a number's text and its value. Most fit the machine, and some are long decimals."""
    base, sign = m["base"], rng.choice([1, -1])
    if rng.random() < 0.2:
        whole = rng.choice([0, 1, rng.randrange(10**6), rng.randrange(10**45)])
        text = f"{sign * whole}e{round(leading * math.log10(base)) - len(str(whole))}"
        return text, Fraction(text)
    whole = rng.randrange(1, base)
    for _ in range(m["digits"] - 1):
        whole = whole * base + rng.choice([0, 0, base // 2, base - 1, rng.randrange(base)])
    value = whole * Fraction(base) ** (leading - m["digits"] + 1)
    places = value.denominator.bit_length() if base % 5 else len(str(value.denominator)) * 4
    return f"{sign * int(value * 10**places)}e-{places}", sign * value


def draw_cases(m):
    for _ in range(60):
        reach = m["digits"] + 5
        leading = rng.choice([0, m["min-exponent"], m["min-exponent"] // 2]) + rng.randint(-3, 3)
        other = rng.choice([leading, leading - 1, leading - rng.randint(0, reach), -rng.randint(0, reach)])
        yield draw_operand(m, leading), rng.choice("+-*/"), draw_operand(m, other)


def compare(m, expected):
    cases = list(draw_cases(m))
    lines = [f"{x[0]} {symbol} {y[0]}" for x, symbol, y in cases]
    command = [os.environ["PROGRAM"], "imitate"] + [f"--{name}={value}" for name, value in m.items()]
    run = subprocess.run(command, input="\n".join(lines), text=True, capture_output=True, check=True)
    answers = run.stdout.split()
    assert len(answers) == len(cases)
    for line, (x, symbol, y), answer in zip(lines, cases, answers):
        wanted = expected(x, symbol, y)
        assert (answer if answer == "error" else Fraction(answer)) == wanted, (m, line, answer, wanted)


def draw_machine(**fixed):
    base = fixed.get("base", rng.choice(list(DIGITS)))
    return {
        "base": base,
        "digits": rng.choice([*DIGITS[base], rng.randint(*DIGITS[base])]),
        "guard": rng.choice([0, 1, 2, 3, "exact"]),
        "rounding": rng.choice(ROUNDINGS),
        "underflow": rng.choice(["flush", "gradual", "error"]),
        "min-exponent": rng.choice([0, -9, -99, -1100 if base in (2, 10) else -300]),
        "display": rng.choice([3, 10, 30, 30]),
        "display-rounding": rng.choice(ROUNDINGS[:3]),
    } | fixed


def native(read, show):
    def expected(x, symbol, y):
        try:
            return Fraction(show(OPERATORS[symbol](read(x[0]), read(y[0]))))
        except ArithmeticError:
            return "error"
    return expected


def key_decimal(text):
    magnitude = +decimal.Decimal(text.lstrip("-"))
    return magnitude.copy_negate() if text.startswith("-") else magnitude


for _ in range(600):
    m = draw_machine()
    compare(m, lambda x, symbol, y: model(m, x[1], symbol, y[1]))

for name, mode in zip(ROUNDINGS, ["DOWN", "HALF_UP", "HALF_EVEN", "FLOOR", "CEILING"]):
    for _ in range(10):
        m = draw_machine(base=10, guard="exact", rounding=name, underflow="gradual", display=30)
        decimal.setcontext(decimal.Context(m["digits"], f"ROUND_{mode}", m["min-exponent"]))
        compare(m, native(key_decimal, str))

for _ in range(20):
    m = draw_machine(base=2, digits=53, guard="exact", rounding="half-even", underflow="gradual")
    m |= {"min-exponent": -1022, "display-rounding": "half-even"}
    compare(m, native(float, lambda z: "%.*e" % (m["display"] - 1, z)))

#!/usr/bin/env python3
"""Plays the user at `ask`, with devices that share no code with it, and runs the imitation it gives."""
import decimal
import struct

import model
from user import converse, converse_as, imitate


def calculator(number, show):
    """Returns a device, which takes a calculation's text and gives its display's."""
    def key(match):
        return f"(number('{match[1]}')**{match[2]})" if match[1] else f"number('{match[0]}')"
    return lambda text: show(eval(model.NUMERAL.sub(key, text), {"number": number}))


class Single(float):
    """A double has enough digits that rounding its result again gives the single's own."""
    def __new__(cls, value):
        return super().__new__(cls, struct.unpack("f", struct.pack("f", float(value)))[0])


for name in ["add", "sub", "mul", "truediv", "pow", "neg"]:
    operation = getattr(float, f"__{name}__")
    setattr(Single, f"__{name}__", lambda *operands, operation=operation: Single(operation(*operands)))


def identify(device, width, expected):
    ending = converse(device, width)
    assert ending.code == 0 and "One candidate is left" in ending.report, ending.report
    assert len(ending.answers) <= 26 and ending.imitation() == expected, ending.report

    unseen = ["0.1 + 0.2", "1/3 - 0.3333", "(1.7/9.1 - 0.18)*123.456", "1e-20*1e-22/7",
              "-1 - 5e-10", "1 + 1.5e-9"]
    answers = ending.answers + [(text, device(text)) for text in unseen]
    shown = imitate(ending.imitation().split(), [text for text, _ in answers])
    assert list(map(decimal.Decimal, shown)) == [decimal.Decimal(answer) for _, answer in answers]


IEEE = "--guard exact --rounding half-even --underflow gradual"
identify(calculator(float, "{:.9e}".format), 10,
         f"--base 2 --digits 53 {IEEE} --min-exponent -1022 --display 10 --display-rounding half-even")
identify(calculator(Single, "{:.5e}".format), 6,
         f"--base 2 --digits 24 {IEEE} --min-exponent -126 --display 6 --display-rounding half-even")

# This one keeps 13 digits, and shows 10.
decimal.setcontext(decimal.Context(13, decimal.ROUND_HALF_EVEN, Emin=-499))
chopping = decimal.Context(10, decimal.ROUND_DOWN)
identify(calculator(decimal.Decimal, lambda x: str(chopping.plus(x))), 10,
         f"--base 10 --digits 13 {IEEE} --min-exponent -499 --display 10 --display-rounding chop")

# These differ from better-known machines only in their ties.
for rounding in ["half-ceiling", "half-down"]:
    ten_digits = {"base": 10, "digits": 10, "guard": "exact", "rounding": rounding,
                  "underflow": "flush", "min-exponent": -99, "display": 10}
    identify(lambda text: model.answer(ten_digits | {"display-rounding": "half-up"}, text), 10,
             " ".join(f"--{name} {value}" for name, value in ten_digits.items()))

# These are outside the family: one rounds away from zero, and one has too many digits.
for context in [decimal.Context(10, decimal.ROUND_UP, Emin=-99), decimal.Context(24, Emin=-99)]:
    decimal.setcontext(context)
    ending = converse(calculator(decimal.Decimal, lambda x: str(chopping.plus(x))), 10)
    assert ending.is_contradiction(), ending.report

# So is this one, which adds in a register of double length, as an IBM 7094 does.
double_length = {"base": 2, "digits": 27, "guard": 27, "rounding": "chop", "underflow": "flush",
                 "min-exponent": -129, "display": 8, "display-rounding": "half-up"}
ending = converse_as(double_length)
assert ending.is_contradiction(), ending.report

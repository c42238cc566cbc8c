"""A plain model of a machine, in exact fractions. A machine is a dict of imitate's options."""
import ast
import math
import operator
import re
from fractions import Fraction

DIGITS = {2: (10, 60), 4: (5, 30), 8: (4, 20), 10: (3, 18), 16: (3, 15), 100: (2, 9)}
ROUNDINGS = ["chop", "half-up", "half-even", "floor", "ceiling", "to-odd", "half-down", "half-ceiling"]
NUMERAL = re.compile(r"(\d+)\^(-?\d+)|[\d.]+(?:e-?\d+)?")
OPERATORS = {ast.Add: operator.add, ast.Sub: operator.sub, ast.Mult: operator.mul,
             ast.Div: operator.truediv}


def mixtures(base, sums):
    """The family's choices for products, quotients and keyed numbers."""
    both = [sums, "half-up" if sums == "chop" else "chop"]
    return [{"product-rounding": product, "quotient-rounding": quotient, "key-rounding": key}
            for product in both + ["no-guard"]
            for quotient in both
            for key in ([sums] if base in (10, 100) or sums == "floor" else both)]


def leading_place(x, base):
    place = int((math.log(abs(x.numerator)) - math.log(x.denominator)) / math.log(base)) + 2
    while Fraction(base) ** place > abs(x):
        place -= 1
    return place


def round_at(x, base, place, rounding):
    unit = Fraction(base) ** place
    units = x / unit
    low, high = math.floor(units), math.ceil(units)
    return unit * {
        "chop": math.trunc(units),
        "half-up": math.trunc(units + Fraction(1 if x > 0 else -1, 2)),
        "half-even": round(units),
        "floor": low,
        "ceiling": high,
        "to-odd": low if low % 2 else high,
        "half-down": min(low, high, key=lambda n: (abs(n - units), abs(n))),
        "half-ceiling": min(low, high, key=lambda n: (abs(n - units), -n)),
        # These two are outside the family.
        "half-floor": min(low, high, key=lambda n: (abs(n - units), n)),
        "half-odd": min(low, high, key=lambda n: (abs(n - units), n % 2 == 0)),
    }[rounding]


def rounding_of(m, name):
    return m.get(f"{name}-rounding", m["rounding"])


def exact(numeral):
    base, _, exponent = numeral.partition("^")
    return Fraction(base) ** int(exponent or 1)


def store(m, x, rounding):
    x = store_without_limit(m, x, rounding)
    if "overflow" in m and abs(x) >= exact(m["overflow"]):
        raise ArithmeticError
    return x


def store_without_limit(m, x, rounding):
    if x == 0:
        return x
    leading = leading_place(x, m["base"])
    if m["underflow"] == "gradual":
        leading = max(leading, m["min-exponent"])
    x = round_at(x, m["base"], leading - m["digits"] + 1, rounding)
    if m["underflow"] == "gradual" or abs(x) >= Fraction(m["base"]) ** m["min-exponent"]:
        return x
    if m["underflow"] == "error":
        raise ArithmeticError
    return Fraction(0)


def evaluate(m, node):
    if isinstance(node, ast.Constant):
        return store(m, exact(node.value), rounding_of(m, "key"))
    if isinstance(node, ast.UnaryOp):
        return -evaluate(m, node.operand)
    x, y = evaluate(m, node.left), evaluate(m, node.right)
    if isinstance(node.op, (ast.Add, ast.Sub)) and m["guard"] != "exact" and x and y:
        last = leading_place(max(abs(x), abs(y)), m["base"]) - m["digits"] + 1 - m["guard"]
        x, y = (round_at(v, m["base"], last, "chop") for v in (x, y))
    z = OPERATORS[type(node.op)](x, y)
    own = {ast.Mult: rounding_of(m, "product"), ast.Div: rounding_of(m, "quotient")}
    rounding = own.get(type(node.op), m["rounding"])
    if rounding == "no-guard" and z:
        # Each factor is 0.ddd times a power of the base.
        scale = Fraction(m["base"]) ** sum(leading_place(v, m["base"]) + 1 for v in (x, y))
        return store(m, round_at(z / scale, m["base"], -m["digits"], "chop") * scale, "chop")
    return store(m, z, rounding)


def answer(m, text):
    """Returns what the machine's display shows. Python parses the calculation."""
    try:
        z = evaluate(m, ast.parse(NUMERAL.sub(r"'\g<0>'", text), mode="eval").body)
    except ArithmeticError:
        return "error"
    if z == 0:
        return "0"
    place = leading_place(z, 10) - m["display"] + 1
    return f"{round_at(z, 10, place, m['display-rounding']) / Fraction(10) ** place}e{place}"

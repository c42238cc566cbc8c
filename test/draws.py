"""Draws machines. A script names only the options that it fixes or favors."""
import random

from model import DIGITS, ROUNDINGS, mixtures

rng = random.Random(1)


def one_of(*choices):
    return lambda m: rng.choice(choices)


def between(low, high):
    return lambda m: rng.randint(low, high)


def any_digits(m):
    return rng.randint(*DIGITS[m["base"]])


def often_fewest_digits(m):
    return rng.choice([DIGITS[m["base"]][0], any_digits(m)])


def any_mixture(m):
    return rng.choice(mixtures(m["base"], m["rounding"]))


def highest_min_exponent(m):
    """The shortest range that a candidate with these digits and this underflow has."""
    return 0 if m["underflow"] == "gradual" else 1 - m["digits"]


def any_min_exponent(m):
    return rng.randint(-1100, highest_min_exponent(m))


USUAL = {
    "base": one_of(*DIGITS),
    "rounding": one_of(*ROUNDINGS),
    "digits": any_digits,
    "guard": one_of(0, 1, 2, 3, "exact"),
    "mixture": {},  # The options for products, quotients and keyed numbers, if they're named.
    "underflow": one_of("flush", "gradual", "error"),
    "min_exponent": any_min_exponent,
    "display": between(3, 30),
    "display_rounding": one_of(*ROUNDINGS[:3]),
}


def draw_machine(**favored):
    """Each argument is a value, or a function that draws one, given the options before it in USUAL."""
    assert favored.keys() <= USUAL.keys(), favored
    m = {}
    for name, choice in (USUAL | favored).items():
        value = choice(m) if callable(choice) else choice
        m |= value if name == "mixture" else {name.replace("_", "-"): value}
    return m

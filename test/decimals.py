#!/usr/bin/env python3
"""Checks --decimal against Python's own decimal division, at small and large sizes."""
import decimal
import random
import re
import sys
from fractions import Fraction

from against_python import (
    EITHER, STYLES, digits_of, draw_bowed, draw_crowded, draw_scattered, draw_ties, offers, run,
    write_samples,
)


def roundings(top, bottom, length):
    """Returns the nearest number of this length, and then the one on the other side."""
    nearest, below, above = [
        (context := decimal.Context(length, mode)).divide(top, bottom).normalize(context)
        for mode in (decimal.ROUND_HALF_UP, decimal.ROUND_FLOOR, decimal.ROUND_CEILING)
    ]
    return nearest, above if nearest == below else below


def expected_cell(formula, style, samples, places):
    multiply, add, divide = formula
    for length in range(8, 16):
        for gain in roundings(multiply, divide, length):
            for offset in roundings(add, divide, length):
                written = (Fraction(gain), Fraction(offset), 1)
                if all(digits_of(written, style, places, r, [(r, d)]) == d for r, d in samples):
                    return f"raw * {gain:f} {'-' if add < 0 else '+'} {offset.copy_abs():f}"
    return "none"


def table(result):
    return [re.split("  +", row) for row in result.stdout.splitlines()]


def check(samples, places, named=(*STYLES, EITHER)):
    """Returns the new cell of each row that has a simplest formula."""
    write_samples(samples, places)
    plain, result = run(named, "fit", "samples"), run(named, "fit", "--decimal", "samples")
    assert (result.returncode, result.stderr) == (plain.returncode, plain.stderr), samples
    assert [row[:2] + row[3:] for row in table(result)] == table(plain), samples
    offered = offers(named) if plain.returncode == 0 else {}
    cells = {style: cell for style, _, cell, _ in table(result)[3:]}
    for style, cell in cells.items():
        formula = offered.get(style)
        expected = expected_cell(formula, style, samples, places) if formula else "none"
        assert cell == expected, (samples, style)
    return [cells[style] for style in offered]


def draw_round(rng):
    """A large gain and offset that eight digits can hold."""
    gain, offset = [rng.randint(-(10**8), 10**8) * 10 ** rng.randint(0, 40) for _ in range(2)]
    return [(raw, raw * gain + offset) for raw in (0, 1, 1000)], rng.randint(0, 3), 1000


def draw_tiny(rng):
    """A small gain, whose divisor is at or beside a power of two, for ties, or a power of ten."""
    divide = rng.choice([2 ** rng.randint(10, 14), 10 ** rng.randint(7, 40)]) + rng.randint(-1, 1)
    multiply = rng.choice([-3, -1, 1, 7])
    return [(k * divide, k * multiply * 100) for k in (0, 1, 1000)], 2, divide


def draw_wide(rng):
    """A converter of 24 to 56 bits, with readings that need up to 17 digits."""
    size, places = 2 ** rng.choice([24, 32, 32, 40, 48, 56]), rng.randint(4, 14)
    formula = (rng.randint(-300, 300), rng.randint(-50, 50) * size, size - 1)
    style, raws = rng.choice(list(STYLES)), [rng.randrange(size) for _ in range(8)]
    return [(raw, digits_of(formula, style, places, raw)) for raw in raws], places, size


def draw_thirds(rng):
    """A gain and an offset that never end, with samples right on the edges of their readings."""
    formula = (rng.randint(-30, 30), rng.randint(-30, 30), rng.choice([3, 6, 7, 9]))
    style, start = rng.choice(list(STYLES)), rng.choice([-20, -9, 0, 1])
    raws = [*range(start, start + 20), start + rng.choice([300, 10**9])]
    return [(raw, digits_of(formula, style, 0, raw)) for raw in raws], 0, 300


def check_long_numbers():
    zeros = "0" * 70_000
    large = int(f"1{zeros}")
    assert check([(0, -large), (1, 2 * large)], 0, ["floor"]) == [f"raw * 3{zeros} - 1{zeros}"]
    ties = [(large, -1), (3 * large, -1), (5 * large, -3)]  # These leave just one formula.
    assert check(ties, 0, [EITHER]) == [f"raw * -0.{zeros}5 + 0"]


def check_many_samples():
    """The decimals miss only the samples that are added at the very end."""
    samples = [(raw, raw // 3) for raw in range(150_000) if raw % 3]
    assert check([(0, 0), *samples], 0, ["floor"]) == ["raw * 0.33333333 + 0"]
    assert check([(0, 0), *samples, (3, 1)], 0, ["floor"]) == ["raw * 0.33333334 + 0"]
    assert check([(0, 0), (3, 1), *samples, (-3, -1)], 0, ["floor"]) == ["none"]


if __name__ == "__main__":
    if hasattr(sys, "set_int_max_str_digits"):
        sys.set_int_max_str_digits(0)
    rng = random.Random(1)
    draws = [draw_scattered, draw_crowded, draw_ties, draw_bowed, draw_round, draw_tiny]
    for draw in [*draws, draw_wide, draw_thirds]:
        cells = [cell for _ in range(60) for cell in check(*draw(rng)[:2])]
        assert cells.count("none") < len(cells) / 2, draw.__name__
    check_long_numbers()
    check_many_samples()

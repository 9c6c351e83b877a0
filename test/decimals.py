#!/usr/bin/env python3
"""Checks --decimal against Python's own decimal division, at small and large sizes."""
import decimal
import random
import re
import sys
from fractions import Fraction

from support.drawing import (
    draw_bowed, draw_crowded, draw_round, draw_scattered, draw_thirds, draw_ties, draw_tiny,
    draw_wide,
)
from support.model import EITHER, STYLES, digits_of
from support.program import offers, run, write_samples


def roundings(top, bottom, length):
    """Returns the nearest number of this length, and then the one on the other side."""
    nearest, below, above = [
        (context := decimal.Context(length, mode)).divide(top, bottom).normalize(context)
        for mode in (decimal.ROUND_HALF_UP, decimal.ROUND_FLOOR, decimal.ROUND_CEILING)
    ]
    return nearest, above if nearest == below else below


def expected_cell(formula, style, samples, places):
    multiply, add, divide = formula
    for length in range(8, 16):
        for gain in roundings(multiply, divide, length):
            for offset in roundings(add, divide, length):
                written = (Fraction(gain), Fraction(offset), 1)
                if all(digits_of(written, style, places, r, [(r, d)]) == d for r, d in samples):
                    return f"raw * {gain:f} {'-' if add < 0 else '+'} {offset.copy_abs():f}"
    return "none"


def table(result):
    return [re.split("  +", row) for row in result.stdout.splitlines()]


def check(samples, places, named=(*STYLES, EITHER)):
    """Returns the new cell of each row that has a simplest formula."""
    write_samples(samples, places)
    plain, result = run(named, "fit", "samples"), run(named, "fit", "--decimal", "samples")
    assert (result.returncode, result.stderr) == (plain.returncode, plain.stderr), samples
    assert [row[:2] + row[3:] for row in table(result)] == table(plain), samples
    offered = offers(named) if plain.returncode == 0 else {}
    cells = {style: cell for style, _, cell, _ in table(result)[3:]}
    for style, cell in cells.items():
        formula = offered.get(style)
        expected = expected_cell(formula, style, samples, places) if formula else "none"
        assert cell == expected, (samples, style)
    return [cells[style] for style in offered]


def check_long_numbers():
    zeros = "0" * 70_000
    large = int(f"1{zeros}")
    assert check([(0, -large), (1, 2 * large)], 0, ["floor"]) == [f"raw * 3{zeros} - 1{zeros}"]
    ties = [(large, -1), (3 * large, -1), (5 * large, -3)]  # These leave just one formula.
    assert check(ties, 0, [EITHER]) == [f"raw * -0.{zeros}5 + 0"]


def check_many_samples():
    """The decimals miss only the samples that are added at the very end."""
    samples = [(raw, raw // 3) for raw in range(150_000) if raw % 3]
    assert check([(0, 0), *samples], 0, ["floor"]) == ["raw * 0.33333333 + 0"]
    assert check([(0, 0), *samples, (3, 1)], 0, ["floor"]) == ["raw * 0.33333334 + 0"]
    assert check([(0, 0), (3, 1), *samples, (-3, -1)], 0, ["floor"]) == ["none"]


if __name__ == "__main__":
    if hasattr(sys, "set_int_max_str_digits"):
        sys.set_int_max_str_digits(0)
    rng = random.Random(1)
    draws = [draw_scattered, draw_crowded, draw_ties, draw_bowed, draw_round, draw_tiny]
    for draw in [*draws, draw_wide, draw_thirds]:
        cells = [cell for _ in range(60) for cell in check(*draw(rng)[:2])]
        assert cells.count("none") < len(cells) / 2, draw.__name__
    check_long_numbers()
    check_many_samples()

#!/usr/bin/env python3
"""Checks what the built program prints against Python's exact arithmetic, at small and large sizes."""
import math
import os
import random
import re
import subprocess
import sys
from fractions import Fraction

HALF = Fraction(1, 2)
STYLES = {
    "half-away": lambda v: math.floor(v + HALF) if v >= 0 else math.ceil(v - HALF),
    "half-even": round,
    "toward-zero": math.trunc,
    "floor": math.floor,
    "ceiling": math.ceil,
}


def show(digits, places):
    text = str(abs(digits)).rjust(places + 1, "0")
    return ("-" if digits < 0 else "") + (f"{text[:-places]}.{text[-places:]}" if places else text)


def digits_of(formula, style, places, raw):
    multiply, add, divide = formula
    return STYLES[style](Fraction((raw * multiply + add) * 10**places, divide))


def bound(style, digits, step):
    """Returns one end of the values that round to `digits`, and whether it's left out."""
    end = Fraction(digits)
    while STYLES[style](end + Fraction(step, 4)) == digits:
        end += Fraction(step, 2)
    return end, STYLES[style](end) != digits


def fits(style, samples):
    """Eliminates the offset from every pair of inequalities, and compares the slopes that are left."""
    lows, highs = [], []
    for a, a_digits in samples:
        for b, b_digits in samples:
            low, is_low_open = bound(style, a_digits, -1)
            high, is_high_open = bound(style, b_digits, 1)
            is_open = is_low_open or is_high_open
            if a == b and a_digits != b_digits:
                return False
            if a < b:
                highs.append(((high - low) / (b - a), -is_open))
            if a > b:
                lows.append(((high - low) / (b - a), +is_open))
    return not lows or max(lows) <= min(highs)


def run(*arguments):
    return subprocess.run([os.environ["PROGRAM"], *arguments], capture_output=True, text=True)


def write_samples(samples, places):
    with open("samples", "w") as file:
        file.writelines(f"{raw} {show(digits, places)}\n" for raw, digits in samples)


def offers():
    result = run("fit", "samples")
    assert result.returncode == 0, result.stderr
    rows = re.findall(r"^(\S+) +\(raw \* (-?\d+) ([-+]) (\d+)\) / (\d+)", result.stdout, re.M)
    return {style: (int(m), int(sign + a), int(d)) for style, m, sign, a, d in rows}


def conversions(raws):
    with open("values", "w") as file:
        file.writelines(f"{raw}\n" for raw in raws)
    result = run("convert", "samples", "values")
    assert result.returncode == 0, result.stderr
    rows = [row.replace(".", "").split(",") for row in result.stdout.splitlines()[1:]]
    assert [int(row[0]) for row in rows] == list(raws)
    return [(int(reading), status, int(low), int(high)) for _, reading, status, low, high in rows]


def named_lines():
    result = run("fit", "samples")
    assert result.returncode == 1, result.stderr
    return [int(line) for line in re.findall(r"^  line (\d+):", result.stderr, re.M)]


def check_small_case(rng):
    size = 10 ** rng.choice([1, 2, 4, 30])
    formula = (rng.randint(-size, size), rng.randint(-size, size), rng.randint(1, size))
    style, places = rng.choice(list(STYLES)), rng.randint(0, 3)
    raws = list({rng.randint(-size, size) for _ in range(rng.randint(1, 6))} | {0, size})
    samples = [(raw, digits_of(formula, style, places, raw)) for raw in raws]
    if rng.random() < 0.4:
        samples[0] = (raws[0], samples[0][1] + rng.choice([-1, 1, 2, 90]))
    write_samples(samples, places)

    fitting = [style for style in STYLES if fits(style, samples)]
    if not fitting:
        group = [samples[line - 1] for line in named_lines()]
        assert not any(fits(style, group) for style in STYLES), samples
        return

    offered = offers()
    assert list(offered) == fitting, samples
    for style, offer in offered.items():
        assert all(digits_of(offer, style, places, raw) == digits for raw, digits in samples), samples

    best = min(offered, key=lambda style: offered[style][2])
    queries = [raws[0], rng.randint(-size, size), rng.randint(-3 * size, 3 * size)]
    for raw, (reading, status, low, high) in zip(queries, conversions(queries)):
        assert reading == digits_of(offered[best], best, places, raw), (samples, raw)
        assert status == ("certain" if low == high else "uncertain"), (samples, raw)
        for digits in {low - 1, low, high, high + 1}:
            is_possible = any(fits(style, samples + [(raw, digits)]) for style in fitting)
            assert is_possible == (low <= digits <= high), (samples, raw)


def check_large_case(rng):
    formula, places = (3300, -1_234_567, 1_048_575), 3
    raws = sorted(rng.sample(range(1 << 20), 100_000))
    samples = [(raw, digits_of(formula, "half-away", places, raw)) for raw in raws]
    write_samples(samples, places)
    multiply, _, divide = offers()["half-away"]
    assert Fraction(multiply, divide) == Fraction(formula[0], formula[2])
    for raw, (_, _, low, high) in enumerate(conversions(range(1_000_000))):
        assert low <= digits_of(formula, "half-away", places, raw) <= high, raw

    samples[-2] = (raws[-2], samples[-2][1] + 9)
    write_samples(samples, places)
    lines = named_lines()
    assert len(lines) == 3 and len(samples) - 1 in lines, lines


def check_long_numbers():
    """Each line is longer than one read, and each number longer than a parser's default limit."""
    raw = 10**70_000 + 7
    write_samples([(0, 0), (raw, -3 * raw)], 2)
    assert conversions([raw]) == [(-3 * raw, "certain", -3 * raw, -3 * raw)]


if __name__ == "__main__":
    if hasattr(sys, "set_int_max_str_digits"):
        sys.set_int_max_str_digits(0)
    rng = random.Random(1)
    for _ in range(200):
        check_small_case(rng)
    check_large_case(rng)
    check_long_numbers()

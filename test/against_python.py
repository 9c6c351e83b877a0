#!/usr/bin/env python3
"""Checks what the built program prints against Python's exact arithmetic, at small and large sizes."""
import functools
import math
import os
import random
import re
import subprocess
import sys
from fractions import Fraction

HALF = Fraction(1, 2)
STYLES = {
    "half-away": lambda v: math.floor(v + HALF) if v >= 0 else math.ceil(v - HALF),
    "half-even": round,
    "toward-zero": math.trunc,
    "floor": math.floor,
    "ceiling": math.ceil,
}
EITHER = "half-either"
HINT = "if the lost program used floating point, try --rounding half-either, which fits"


def tried(named):
    return [style for style in [*STYLES, EITHER] if style in (named or STYLES)]


def show(digits, places):
    text = str(abs(digits)).rjust(places + 1, "0")
    return ("-" if digits < 0 else "") + (f"{text[:-places]}.{text[-places:]}" if places else text)


def digits_of(formula, style, places, raw, samples=()):
    """In half-either, a tie goes as it did in the samples, or else to the even digit."""
    multiply, add, divide = formula
    value = Fraction((raw * multiply + add) * 10**places, divide)
    if style != EITHER:
        return STYLES[style](value)
    return dict(samples).get(raw, round(value)) if value.denominator == 2 else round(value)


@functools.cache
def bound(style, digits, step):
    """Returns one end of the values that round to `digits`, and whether it's left out."""
    if style == EITHER:
        return digits + step * HALF, False
    end = Fraction(digits)
    while STYLES[style](end + Fraction(step, 4)) == digits:
        end += Fraction(step, 2)
    return end, STYLES[style](end) != digits


def slope_limits(style, samples):
    """Eliminates the offset from every pair of inequalities, and returns the limits on the slope.

    Each is a value and a nudge, which is toward the inside if the value itself is left out.
    """
    lows, highs = [], []
    for a, a_digits in samples:
        for b, b_digits in samples:
            low, is_low_open = bound(style, a_digits, -1)
            high, is_high_open = bound(style, b_digits, 1)
            is_open = is_low_open or is_high_open
            if a < b:
                highs.append(((high - low) / (b - a), -is_open))
            if a > b:
                lows.append(((high - low) / (b - a), +is_open))
    return lows, highs


def fits(style, samples):
    if len(dict(samples)) < len(set(samples)):
        return False
    lows, highs = slope_limits(style, samples)
    return not lows or max(lows) <= min(highs)


def simplest(low, high):
    """Finds the simplest fraction between two limits, by their continued fractions."""
    if high < (0, 0):
        return -simplest((-high[0], -high[1]), (-low[0], -low[1]))
    whole = math.floor(low[0])
    for nearest in (0, whole, whole + 1):
        if low <= (nearest, 0) <= high:
            return Fraction(nearest)
    far = math.inf if low[0] == whole else 1 / (low[0] - whole)
    return whole + 1 / simplest((1 / (high[0] - whole), -high[1]), (far, -low[1]))


def expected_row(style, samples, places):
    """Returns the formula and the range of slopes, as the table should show them."""
    lows, highs = slope_limits(style, samples)
    low, high = [(value / 10**places, nudge) for value, nudge in (max(lows), min(highs))]
    slope = simplest(low, high)

    def add_limits(step):
        for raw, digits in samples:
            end, is_open = bound(style, digits, step)
            yield (end / 10**places - raw * slope) * slope.denominator, -step * is_open

    add = simplest(max(add_limits(-1)), min(add_limits(1)))
    multiply, divide = slope.numerator * add.denominator, slope.denominator * add.denominator
    return [
        f"(raw * {multiply} {'-' if add < 0 else '+'} {abs(add.numerator)}) / {divide}",
        f"{low[0]} {'<' if low[1] else '<='} slope {'<' if high[1] else '<='} {high[0]}",
    ]


def run(named, *arguments):
    command = [os.environ["PROGRAM"], *arguments, *(f"--rounding={style}" for style in named)]
    return subprocess.run(command, capture_output=True, text=True)


def write_samples(samples, places):
    with open("samples", "w") as file:
        file.writelines(f"{raw} {show(digits, places)}\n" for raw, digits in samples)


def offers(named=()):
    result = run(named, "fit", "samples")
    assert result.returncode == 0, result.stderr
    rows = re.findall(r"^(\S+) +\(raw \* (-?\d+) ([-+]) (\d+)\) / (\d+)", result.stdout, re.M)
    return {style: (int(m), int(sign + a), int(d)) for style, m, sign, a, d in rows}


def conversions(raws, named=()):
    with open("values", "w") as file:
        file.writelines(f"{raw}\n" for raw in raws)
    result = run(named, "convert", "samples", "values")
    assert result.returncode == 0, result.stderr
    rows = [row.replace(".", "").split(",") for row in result.stdout.splitlines()[1:]]
    assert [int(row[0]) for row in rows] == list(raws)
    return [(int(reading), status, int(low), int(high)) for _, reading, status, low, high in rows]


def named_lines(named=()):
    result = run(named, "fit", "samples")
    assert result.returncode == 1, result.stderr
    return [int(line) for line in re.findall(r"^  line (\d+):", result.stderr, re.M)]


def without(samples, line):
    return samples[: line - 1] + samples[line:]


def check_conflict(styles, samples, lines):
    """The lines have to conflict in all of the styles, with none to spare."""
    group = [samples[line - 1] for line in lines]
    assert not any(fits(style, group) for style in styles), samples
    for line in range(1, len(group) + 1):
        assert any(fits(style, without(group, line)) for style in styles), samples


def check_fit(samples, places, named):
    """Checks each row of the table, and each line of the message if nothing fits."""
    result, styles = run(named, "fit", "samples"), tried(named)
    rows = [re.split("  +", row) for row in result.stdout.splitlines()[3:]]
    assert [row[0] for row in rows] == styles, (samples, result.stderr)
    for style, formula, detail in rows:
        if fits(style, samples):
            assert [formula, detail] == expected_row(style, samples, places), (samples, style)
        else:
            assert formula == "none", (samples, style)
            check_conflict([style], samples, [int(line) for line in re.findall(r"\d+", detail)])

    if any(fits(style, samples) for style in styles):
        assert (result.returncode, result.stderr) == (0, ""), samples
        return

    lines = named_lines(named)
    check_conflict(styles, samples, lines)
    hint = [HINT] if not named and fits(EITHER, samples) else []
    assert result.stderr.splitlines()[1 + len(lines) :] == hint, samples
    for line, text in zip(lines, result.stderr.splitlines()[1:]):
        raw, digits = samples[line - 1]
        is_suspect = any(fits(style, without(samples, line)) for style in styles)
        note = "  (all the others fit without this one)" if is_suspect else ""
        assert text == f"  line {line}: {raw} {show(digits, places)}{note}", samples


def draw_scattered(rng):
    size = 10 ** rng.choice([1, 2, 4, 30])
    formula = (rng.randint(-size, size), rng.randint(-size, size), rng.randint(1, size))
    style, places = rng.choice(list(STYLES)), rng.randint(0, 3)
    raws = list({rng.randint(-size, size) for _ in range(rng.randint(1, 6))} | {0, size})
    samples = [(raw, digits_of(formula, style, places, raw)) for raw in raws]
    if rng.random() < 0.4:
        samples[0] = (raws[0], samples[0][1] + rng.choice([-1, 1, 2, 90]))
    return samples, places, size


def draw_crowded(rng):
    """Repeated raw values and ties, which can leave a region that's only a segment or a point."""
    formula = (rng.randint(-4, 4), rng.randint(-4, 4), rng.choice([1, 2, 2, 4]))
    style = rng.choice(list(STYLES))
    raws = rng.sample(range(-3, 4), 2) + rng.choices(range(-3, 4), k=rng.randint(0, 6))
    slips = rng.choices([0, -1, 1], weights=[14, 1, 1], k=len(raws))
    samples = [(raw, digits_of(formula, style, 0, raw) + slip) for raw, slip in zip(raws, slips)]
    return samples, rng.randint(0, 1), 4


def draw_bowed(rng):
    """Samples near a parabola, which give the region many edges, some of them in line."""
    count, bow, slope = rng.randint(5, 14), rng.choice([-1, 1]), rng.choice([-1, 1, 2])
    step, flatness, start = rng.randint(count, count**2), rng.randint(2, 6), rng.randint(-count, 1)
    samples = [(k * step + bow * (k * k // flatness), slope * (start + k)) for k in range(count)]
    rng.shuffle(samples)
    return samples, rng.randint(0, 1), count * step


def draw_ties(rng):
    """Many ties, each sent its own way, even where a raw value is repeated."""
    multiply, add, divide = rng.randint(-5, 5), rng.randint(-4, 4), rng.choice([2, 2, 4, 6])
    raws = rng.sample(range(-8, 9), rng.randint(2, 9)) + rng.choices(range(-8, 9), k=2)
    values = [Fraction(raw * multiply + add, divide) for raw in raws]
    digits = [rng.choice([math.floor(value + HALF), math.ceil(value - HALF)]) for value in values]
    return list(zip(raws, digits)), rng.randint(0, 1), 8


def check_small_case(rng, draw, named=()):
    samples, places, size = draw(rng)
    write_samples(samples, places)
    check_fit(samples, places, named)
    fitting = [style for style in tried(named) if fits(style, samples)]
    if not fitting:
        return

    offered = offers(named)
    assert list(offered) == fitting, samples
    for style, offer in offered.items():
        for raw, digits in samples:
            assert digits_of(offer, style, places, raw, samples) == digits, samples

    best = min(offered, key=lambda style: offered[style][2])
    queries = [samples[0][0], rng.randint(-size, size), rng.randint(-3 * size, 3 * size)]
    for raw, (reading, status, low, high) in zip(queries, conversions(queries, named)):
        assert reading == digits_of(offered[best], best, places, raw, samples), (samples, raw)
        assert status == ("certain" if low == high else "uncertain"), (samples, raw)
        for digits in {low - 1, low, high, high + 1}:
            is_possible = any(fits(style, samples + [(raw, digits)]) for style in fitting)
            assert is_possible == (low <= digits <= high), (samples, raw)


def check_large_case(rng):
    formula, places = (3300, -1_234_567, 1_048_575), 3
    raws = sorted(rng.sample(range(1 << 20), 100_000))
    samples = [(raw, digits_of(formula, "half-away", places, raw)) for raw in raws]
    write_samples(samples, places)
    multiply, _, divide = offers()["half-away"]
    assert Fraction(multiply, divide) == Fraction(formula[0], formula[2])
    for raw, (_, _, low, high) in enumerate(conversions(range(1_000_000))):
        assert low <= digits_of(formula, "half-away", places, raw) <= high, raw

    samples[-2] = (raws[-2], samples[-2][1] + 9)
    write_samples(samples, places)
    lines = named_lines()
    assert len(lines) == 3 and len(samples) - 1 in lines, lines


def check_floating_point(rng, count, size):
    """Whatever the ticket's program printed, in real floating point, has to be in the range."""
    printed = [int(f"{raw * 0.05:.1f}".replace(".", "")) for raw in range(size)]
    samples = {raw: printed[raw] for raw in rng.sample(range(size), count)}
    write_samples(samples.items(), 1)
    for raw, (_, status, low, high) in enumerate(conversions(range(size), [EITHER])):
        assert low <= printed[raw] <= high, raw
        assert status == "certain" or raw not in samples, raw


def check_long_numbers():
    """Each line is longer than one read, and each number longer than a parser's default limit."""
    raw = 10**70_000 + 7
    write_samples([(0, 0), (raw, -3 * raw)], 2)
    assert conversions([raw]) == [(-3 * raw, "certain", -3 * raw, -3 * raw)]


if __name__ == "__main__":
    if hasattr(sys, "set_int_max_str_digits"):
        sys.set_int_max_str_digits(0)
    rng = random.Random(1)
    for _ in range(200):
        check_small_case(rng, draw_scattered)
    check_large_case(rng)
    for _ in range(200):
        check_small_case(rng, draw_crowded)
    for _ in range(60):
        check_small_case(rng, draw_bowed)
    check_long_numbers()
    for _ in range(100):
        check_small_case(rng, draw_ties)
    for draw in [draw_ties, draw_ties, draw_scattered, draw_crowded, draw_bowed] * 60:
        check_small_case(rng, draw, [EITHER, *rng.sample(list(STYLES), rng.choice([0, 0, 1, 5]))])
    for count in [10, 40] * 20:
        check_floating_point(rng, count, 1024)
    check_floating_point(rng, 100_000, 200_000)

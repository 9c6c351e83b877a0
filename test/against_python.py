#!/usr/bin/env python3
"""Checks what the built program prints against Python's exact arithmetic, at small and large sizes."""
import random
import re
import sys
from fractions import Fraction

from support.drawing import draw_bowed, draw_crowded, draw_scattered, draw_ties
from support.model import EITHER, HINT, STYLES, digits_of, expected_row, fits, show, tried
from support.program import conversions, named_lines, offers, run, write_samples


def without(samples, line):
    return samples[: line - 1] + samples[line:]


def check_conflict(styles, samples, lines):
    """The lines have to conflict in all of the styles, with none to spare."""
    group = [samples[line - 1] for line in lines]
    assert not any(fits(style, group) for style in styles), samples
    for line in range(1, len(group) + 1):
        assert any(fits(style, without(group, line)) for style in styles), samples


def check_fit(samples, places, named):
    """Checks each row of the table, and each line of the message if nothing fits."""
    result, styles = run(named, "fit", "samples"), tried(named)
    rows = [re.split("  +", row) for row in result.stdout.splitlines()[3:]]
    assert [row[0] for row in rows] == styles, (samples, result.stderr)
    for style, formula, detail in rows:
        if fits(style, samples):
            assert [formula, detail] == expected_row(style, samples, places), (samples, style)
        else:
            assert formula == "none", (samples, style)
            check_conflict([style], samples, [int(line) for line in re.findall(r"\d+", detail)])

    if any(fits(style, samples) for style in styles):
        assert (result.returncode, result.stderr) == (0, ""), samples
        return

    lines = named_lines(named)
    check_conflict(styles, samples, lines)
    hint = [HINT] if not named and fits(EITHER, samples) else []
    assert result.stderr.splitlines()[1 + len(lines) :] == hint, samples
    for line, text in zip(lines, result.stderr.splitlines()[1:]):
        raw, digits = samples[line - 1]
        is_suspect = any(fits(style, without(samples, line)) for style in styles)
        note = "  (all the others fit without this one)" if is_suspect else ""
        assert text == f"  line {line}: {raw} {show(digits, places)}{note}", samples


def check_small_case(rng, draw, named=()):
    samples, places, size = draw(rng)
    write_samples(samples, places)
    check_fit(samples, places, named)
    fitting = [style for style in tried(named) if fits(style, samples)]
    if not fitting:
        return

    offered = offers(named)
    assert list(offered) == fitting, samples
    for style, offer in offered.items():
        for raw, digits in samples:
            assert digits_of(offer, style, places, raw, samples) == digits, samples

    best = min(offered, key=lambda style: offered[style][2])
    queries = [samples[0][0], rng.randint(-size, size), rng.randint(-3 * size, 3 * size)]
    for raw, (reading, status, low, high) in zip(queries, conversions(queries, named)):
        assert reading == digits_of(offered[best], best, places, raw, samples), (samples, raw)
        assert status == ("certain" if low == high else "uncertain"), (samples, raw)
        for digits in {low - 1, low, high, high + 1}:
            is_possible = any(fits(style, samples + [(raw, digits)]) for style in fitting)
            assert is_possible == (low <= digits <= high), (samples, raw)


def check_large_case(rng):
    formula, places = (3300, -1_234_567, 1_048_575), 3
    raws = sorted(rng.sample(range(1 << 20), 100_000))
    samples = [(raw, digits_of(formula, "half-away", places, raw)) for raw in raws]
    write_samples(samples, places)
    multiply, _, divide = offers()["half-away"]
    assert Fraction(multiply, divide) == Fraction(formula[0], formula[2])
    for raw, (_, _, low, high) in enumerate(conversions(range(1_000_000))):
        assert low <= digits_of(formula, "half-away", places, raw) <= high, raw

    samples[-2] = (raws[-2], samples[-2][1] + 9)
    write_samples(samples, places)
    lines = named_lines()
    assert len(lines) == 3 and len(samples) - 1 in lines, lines


def check_floating_point(rng, count, size):
    """Whatever a program printed for raw * 0.05, in real floating point, has to be in the range."""
    printed = [int(f"{raw * 0.05:.1f}".replace(".", "")) for raw in range(size)]
    samples = {raw: printed[raw] for raw in rng.sample(range(size), count)}
    write_samples(samples.items(), 1)
    for raw, (_, status, low, high) in enumerate(conversions(range(size), [EITHER])):
        assert low <= printed[raw] <= high, raw
        assert status == "certain" or raw not in samples, raw


def check_long_numbers():
    """Each line is longer than one read, and each number longer than a parser's default limit."""
    raw = 10**70_000 + 7
    write_samples([(0, 0), (raw, -3 * raw)], 2)
    assert conversions([raw]) == [(-3 * raw, "certain", -3 * raw, -3 * raw)]


if __name__ == "__main__":
    if hasattr(sys, "set_int_max_str_digits"):
        sys.set_int_max_str_digits(0)
    rng = random.Random(1)
    for _ in range(200):
        check_small_case(rng, draw_scattered)
    check_large_case(rng)
    for _ in range(200):
        check_small_case(rng, draw_crowded)
    for _ in range(60):
        check_small_case(rng, draw_bowed)
    check_long_numbers()
    for _ in range(100):
        check_small_case(rng, draw_ties)
    for draw in [draw_ties, draw_ties, draw_scattered, draw_crowded, draw_bowed] * 60:
        check_small_case(rng, draw, [EITHER, *rng.sample(list(STYLES), rng.choice([0, 0, 1, 5]))])
    for count in [10, 40] * 20:
        check_floating_point(rng, count, 1024)
    check_floating_point(rng, 100_000, 200_000)

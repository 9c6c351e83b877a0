#!/usr/bin/env python3
"""Follows README.md's advice on floating point, which mustn't make a wrong value certain."""
import math
import pathlib
import random
import re
from fractions import Fraction

from support.model import EITHER
from support.program import conversions, write_samples

README = pathlib.Path(__file__).resolve().parent.parent / "README.md"


def advised_styles():
    """Returns the styles of each run of --rounding options in README.md that has half-either."""
    runs = re.findall(r"(?:--rounding\s+[a-z-]+\s*)+", README.read_text(encoding="utf-8"))
    advice = {tuple(run.split()[1::2]) for run in runs if EITHER in run}
    assert advice, "README.md has no advice on floating point"
    return sorted(advice)


def check_cut_tenths(named):
    """The lost program cut raw * 0.1 toward zero, so it printed -1 for -15."""
    write_samples([(raw, int(raw * 0.1)) for raw in (0, 9, 10, 57, 499, 500, 990, 999)], 0)
    rows = conversions([-15, 255], named)
    assert rows == [(-1, "uncertain", -2, -1), (25, "certain", 25, 25)], (named, rows)


def check_drawn_program(rng, named):
    """Whether it rounded to the nearest or cut toward zero, what it printed is in the range."""
    gain, offset = Fraction(rng.randint(-40, 40), rng.choice([10, 20, 100])), rng.randint(-9, 9)
    values = {raw: raw * float(gain) + offset for raw in range(-200, 200)}
    if rng.random() < 0.5:
        printed = {raw: int(f"{value:.1f}".replace(".", "")) for raw, value in values.items()}
        places = 1
    else:
        # README.md says that it's not covered if the error changes what's left after the cut.
        exact = {raw: math.trunc(raw * gain + offset) for raw in values}
        printed = {raw: int(value) for raw, value in values.items() if int(value) == exact[raw]}
        places = 0

    # Samples that are all on one side of zero say least about the other.
    side = rng.choice([[raw for raw in printed if raw * sign >= 0] for sign in (-1, 0, 1)])
    samples = [(raw, printed[raw]) for raw in rng.sample(side, rng.choice([8, 40]))]
    write_samples(samples, places)
    for raw, (_, _, low, high) in zip(printed, conversions(printed, named)):
        assert low <= printed[raw] <= high, (named, gain, offset, raw)


if __name__ == "__main__":
    rng = random.Random(1)
    for named in advised_styles():
        for _ in range(200):
            check_drawn_program(rng, named)
        check_cut_tenths(named)

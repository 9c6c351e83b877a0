#!/usr/bin/env python3
"""Times --misprints 10 on drawn files of 40,000 samples, against a million plain samples."""
import math
import random

from support.drawing import orders
from support.model import EITHER, STYLES
from support.program import outcome_of_ten_misprints, seconds_for_a_million


def draw_readings(rng, size):
    """A sweep or a log of a lost program, which needn't have had a formula that the tool covers."""
    raws = rng.choice([
        range(size),
        range(-size // 2, size // 2),
        sorted(rng.sample(range(2**32), size)),
        sorted(rng.choices(range(rng.choice([20, 256])), k=size)),
    ])
    slope = rng.choice([0.05, 0.5, -1.8, rng.uniform(-3, 3)])
    bow = 10 ** rng.uniform(-4, 0.7) / (raws[-1] - raws[0]) ** 2
    printed = rng.choice([
        lambda raw: round(raw * slope),
        lambda raw: int(raw * slope) + 32,
        lambda raw: round(min(raw, raws[-50]) * slope),
        lambda raw: math.floor(raw * slope + bow * raw**2),
        lambda raw: (raw + raw // 7 % 2) // 2,  # Its ties go both ways.
        lambda raw: (raw + rng.randint(0, 1)) // 2,  # So do these, even for one raw value.
    ])
    return [(raw, printed(raw)) for raw in raws]


def check_drawn_file(rng, limit):
    """In any order, it's quick, and the same samples are set aside."""
    samples, count = draw_readings(rng, 40_000), rng.choice([5, 10, 10, 11])
    errors = rng.choice([[-1, 1], [500]])
    sources = rng.choice([samples[-count:], rng.sample(samples, count)])
    samples += [(raw + rng.randint(0, 1), digits + rng.choice(errors)) for raw, digits in sources]
    named = rng.choice([[], [], [EITHER], [*STYLES, EITHER]])
    first, second = [
        outcome_of_ten_misprints(ordered, named, limit)
        for ordered in rng.sample(orders(rng, samples), 2)
    ]
    assert first == second, samples[-count:]


if __name__ == "__main__":
    rng = random.Random(1)
    limit = math.ceil(seconds_for_a_million())
    for _ in range(20):
        check_drawn_file(rng, limit)

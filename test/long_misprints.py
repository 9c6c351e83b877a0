#!/usr/bin/env python3
"""Times --misprints 10 on files of about 100,000 samples, which README.md gives 20 seconds."""
import collections
import math
import random
import re

from support.drawing import calibration_table
from support.model import EITHER, STYLES
from support.program import seconds_for_a_million, timed_fit

NOT_ENOUGH = "--misprints 10 is not enough"


def outcome(samples, named, limit):
    """Returns the last line of the conflict, or counts the samples that were set aside."""
    result, _ = timed_fit(samples, 0, named, ["--misprints=10"], limit=limit)
    if result.returncode == 1:
        return result.stderr.splitlines()[-1]
    assert result.returncode == 0, result.stderr
    listed = re.findall(r"line \d+: (\S+) (\S+)  \((\w+),", result.stderr)
    return collections.Counter((int(raw), int(digits), kind) for raw, digits, kind in listed)


def all_listed(samples, kind):
    return collections.Counter((raw, digits, kind) for raw, digits in samples)


def with_last_wrong(samples, count):
    """Returns the samples, the styles to name and what to expect, as each known file does."""
    wrong = [(raw, digits + 500) for raw, digits in samples[-count:]]
    return samples[:-count] + wrong, [], all_listed(wrong, "misprint")


def known_files():
    """Hard cases: typos at the end, a clamp, repeats, two roundings and 1,024 smallest choices."""
    fifths = [(raw, (4 * raw + 2) // 5) for raw in range(100_000)]
    yield with_last_wrong(fifths, 10)
    yield with_last_wrong(calibration_table(100_000), 10)
    yield [(raw, min(digits, 52400)) for raw, digits in fifths[:65536]], [], NOT_ENOUGH
    yield with_last_wrong([sample for sample in fifths[:256] for _ in range(400)], 4000)
    yield [(raw, int(raw * 9 / 5) + 32) for raw in range(-32768, 32768)], [], NOT_ENOUGH

    ties = [(raw, (raw + (raw % 3 == 0)) // 2) for raw in range(100_000)]
    rivals = [(raw, raw - digits) for raw, digits in ties[1::10_000]]
    yield ties + rivals, [EITHER], all_listed(ties[1::10_000] + rivals, "doubtful")


def orders(rng, samples):
    """The last lines of a file are the furthest to read to, so some orders leave them there."""
    body, end = samples[:-10], samples[-10:]
    return [samples, samples[::-1], body[::-1] + end, rng.sample(body, len(body)) + end]


def draw_readings(rng, size):
    """A sweep or a log of a lost program, which needn't have had a formula that the tool covers."""
    raws = rng.choice([
        range(size),
        range(-size // 2, size // 2),
        sorted(rng.sample(range(2**32), size)),
        sorted(rng.choices(range(rng.choice([20, 256])), k=size)),
    ])
    slope = rng.choice([0.05, 0.5, -1.8, rng.uniform(-3, 3)])
    bow = 10 ** rng.uniform(-4, 0.7) / (raws[-1] - raws[0]) ** 2
    printed = rng.choice([
        lambda raw: round(raw * slope),
        lambda raw: int(raw * slope) + 32,
        lambda raw: round(min(raw, raws[-50]) * slope),
        lambda raw: math.floor(raw * slope + bow * raw**2),
        lambda raw: (raw + raw // 7 % 2) // 2,  # Its ties go both ways.
        lambda raw: (raw + rng.randint(0, 1)) // 2,  # So do these, even for one raw value.
    ])
    return [(raw, printed(raw)) for raw in raws]


def check_drawn_file(rng, limit):
    """In any order, it's quick, and the same samples are set aside."""
    samples, count = draw_readings(rng, 40_000), rng.choice([5, 10, 10, 11])
    errors = rng.choice([[-1, 1], [500]])
    sources = rng.choice([samples[-count:], rng.sample(samples, count)])
    samples += [(raw + rng.randint(0, 1), digits + rng.choice(errors)) for raw, digits in sources]
    named = rng.choice([[], [], [EITHER], [*STYLES, EITHER]])
    first, second = rng.sample(orders(rng, samples), 2)
    assert outcome(first, named, limit) == outcome(second, named, limit), samples[-count:]


if __name__ == "__main__":
    rng = random.Random(1)
    limit = math.ceil(seconds_for_a_million())
    for _ in range(20):
        check_drawn_file(rng, limit)
    for samples, named, expected in known_files():
        for ordered in orders(rng, samples):
            assert outcome(ordered, named, limit=20) == expected, ordered[-1]

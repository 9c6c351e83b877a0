#!/usr/bin/env python3
"""Times --misprints 10 on files of about 100,000 samples, which README.md gives 20 seconds."""
import collections
import random

from support.drawing import calibration_table, orders
from support.model import EITHER
from support.program import outcome_of_ten_misprints

NOT_ENOUGH = "--misprints 10 is not enough"


def all_listed(samples, kind):
    return collections.Counter((raw, digits, kind) for raw, digits in samples)


def with_last_wrong(samples, count):
    """Returns the samples, the styles to name and what to expect, as each known file does."""
    wrong = [(raw, digits + 500) for raw, digits in samples[-count:]]
    return samples[:-count] + wrong, [], all_listed(wrong, "misprint")


def known_files():
    """Hard cases: typos at the end, a clamp, repeats, two roundings and 1,024 smallest choices."""
    fifths = [(raw, (4 * raw + 2) // 5) for raw in range(100_000)]
    yield with_last_wrong(fifths, 10)
    yield with_last_wrong(calibration_table(100_000), 10)
    yield [(raw, min(digits, 52400)) for raw, digits in fifths[:65536]], [], NOT_ENOUGH
    yield with_last_wrong([sample for sample in fifths[:256] for _ in range(400)], 4000)
    yield [(raw, int(raw * 9 / 5) + 32) for raw in range(-32768, 32768)], [], NOT_ENOUGH

    ties = [(raw, (raw + (raw % 3 == 0)) // 2) for raw in range(100_000)]
    rivals = [(raw, raw - digits) for raw, digits in ties[1::10_000]]
    yield ties + rivals, [EITHER], all_listed(ties[1::10_000] + rivals, "doubtful")


if __name__ == "__main__":
    rng = random.Random(1)
    for samples, named, expected in known_files():
        for ordered in orders(rng, samples):
            assert outcome_of_ten_misprints(ordered, named, limit=20) == expected, ordered[-1]

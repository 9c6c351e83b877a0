#!/usr/bin/env python3
"""However its samples lie, a small file mustn't take longer than a million plain samples do."""
import itertools
import random

from support.drawing import calibration_table
from support.program import seconds_for_a_million, timed_fit


def all_edges(size, bow):
    """The worst case: the samples are on a parabola, so each gives the region an edge."""
    return [(k * size**2 // 4 + bow * k * (k - 1) // 2, k) for k in range(size)]


def check_fits(samples, limit):
    result, _ = timed_fit(samples, 0, limit=limit)
    assert result.returncode == 0, result.stderr


if __name__ == "__main__":
    limit = seconds_for_a_million()
    orders = [list.sort, list.reverse, random.Random(1).shuffle]
    for bow, order in itertools.product([-1, 1], orders):
        samples = all_edges(10_000, bow)
        order(samples)
        check_fits(samples, limit)

    check_fits(calibration_table(50_000), limit)

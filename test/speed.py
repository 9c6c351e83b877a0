#!/usr/bin/env python3
"""However its samples lie, a small file mustn't take longer than a million plain samples do."""
import itertools
import os
import random
import resource
import subprocess

from support.drawing import calibration_table


def seconds_to_fit(samples):
    """Counts the processor's time, so that a busy machine doesn't matter."""
    with open("samples", "w") as file:
        file.writelines(f"{raw} {reading}\n" for raw, reading in samples)
    before = resource.getrusage(resource.RUSAGE_CHILDREN).ru_utime
    result = subprocess.run([os.environ["PROGRAM"], "fit", "samples"], capture_output=True)
    assert result.returncode == 0, result.stderr
    return resource.getrusage(resource.RUSAGE_CHILDREN).ru_utime - before


def all_edges(size, bow):
    """The worst case: the samples are on a parabola, so each gives the region an edge."""
    return [(k * size**2 // 4 + bow * k * (k - 1) // 2, k) for k in range(size)]


if __name__ == "__main__":
    limit = seconds_to_fit((raw, raw) for raw in range(1_000_000))
    orders = [list.sort, list.reverse, random.Random(1).shuffle]
    for bow, order in itertools.product([-1, 1], orders):
        samples = all_edges(10_000, bow)
        order(samples)
        seconds = seconds_to_fit(samples)
        assert seconds < limit, (bow, order.__name__, seconds, limit)

    seconds = seconds_to_fit(calibration_table(50_000))
    assert seconds < limit, (seconds, limit)

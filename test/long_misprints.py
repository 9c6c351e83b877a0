#!/usr/bin/env python3
"""Times --misprints 10 on files of about 100,000 samples, which README.md gives 20 seconds."""
import collections
import os
import re
import resource
import subprocess

from against_python import EITHER, write_samples
from speed import calibration_table

NOT_ENOUGH = "--misprints 10 is not enough"


def fit_within(seconds, samples, named=()):
    """Returns the last line of the conflict, or counts the samples that were set aside.

    It limits the processor's time, so that a busy machine doesn't matter.
    """
    write_samples(samples, 0)
    result = subprocess.run(
        [os.environ["PROGRAM"], "fit", "--misprints=10", "samples"]
        + [f"--rounding={style}" for style in named],
        capture_output=True,
        text=True,
        preexec_fn=lambda: resource.setrlimit(resource.RLIMIT_CPU, (seconds, seconds)),
    )
    assert result.returncode >= 0, f"it was stopped, with a limit of {seconds} seconds"
    if result.returncode == 1:
        return result.stderr.splitlines()[-1]
    assert result.returncode == 0, result.stderr
    listed = re.findall(r"line \d+: (\S+) (\S+)  \((\w+),", result.stderr)
    return collections.Counter((int(raw), int(digits), kind) for raw, digits, kind in listed)


def all_listed(samples, kind):
    return collections.Counter((raw, digits, kind) for raw, digits in samples)


def with_last_wrong(samples, count):
    """Returns the samples, the styles to name and what to expect, as each known file does."""
    wrong = [(raw, digits + 500) for raw, digits in samples[-count:]]
    return samples[:-count] + wrong, [], all_listed(wrong, "misprint")


def known_files():
    """Each of these once took from half a minute to eight minutes."""
    fifths = [(raw, (4 * raw + 2) // 5) for raw in range(100_000)]
    yield with_last_wrong(fifths, 10)
    yield with_last_wrong(calibration_table(100_000), 10)
    yield [(raw, min(digits, 52400)) for raw, digits in fifths[:65536]], [], NOT_ENOUGH
    yield with_last_wrong([sample for sample in fifths[:256] for _ in range(400)], 4000)
    yield [(raw, int(raw * 9 / 5) + 32) for raw in range(-32768, 32768)], [], NOT_ENOUGH

    ties = [(raw, (raw + (raw % 3 == 0)) // 2) for raw in range(100_000)]
    rivals = [(raw, raw - digits) for raw, digits in ties[1::10_000]]
    yield ties + rivals, [EITHER], all_listed(ties[1::10_000] + rivals, "doubtful")


if __name__ == "__main__":
    for samples, named, expected in known_files():
        assert fit_within(20, samples, named) == expected, samples[-1]

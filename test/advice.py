#!/usr/bin/env python3
"""Follows README.md's advice on floating point, which mustn't make a wrong value certain."""
import pathlib
import re

from against_python import EITHER, conversions, write_samples

README = pathlib.Path(__file__).resolve().parent.parent / "README.md"


def advised_styles():
    """Returns the styles of each run of --rounding options in README.md that has half-either."""
    runs = re.findall(r"(?:--rounding\s+[a-z-]+\s*)+", README.read_text(encoding="utf-8"))
    advice = {tuple(run.split()[1::2]) for run in runs if EITHER in run}
    assert advice, "README.md has no advice on floating point"
    return sorted(advice)


def check_cut_tenths(named):
    """The lost program cut raw * 0.1 toward zero, so it printed -1 for -15."""
    write_samples([(raw, int(raw * 0.1)) for raw in (0, 9, 10, 57, 499, 500, 990, 999)], 0)
    rows = conversions([-15, 255], named)
    assert rows == [(-1, "uncertain", -2, -1), (25, "certain", 25, 25)], (named, rows)


if __name__ == "__main__":
    for named in advised_styles():
        check_cut_tenths(named)

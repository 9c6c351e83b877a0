#!/usr/bin/env python3
"""Checks --misprints against trying every set of samples, and times it on 1,000 of them."""
import itertools
import random
import re

from support.drawing import draw_bowed, draw_crowded, draw_scattered, draw_ties
from support.model import EITHER, HINT, STYLES, digits_of, fits, show, tried
from support.program import conversions, run, timed_fit, write_samples


def smallest_choices(styles, samples, limit):
    different = sorted(set(samples))
    for size in range(limit + 1):
        choices = [
            choice
            for choice in itertools.combinations(different, size)
            if any(fits(style, [s for s in different if s not in choice]) for style in styles)
        ]
        if choices:
            return choices
    return []


def obstacle(named, samples, limit, choices):
    either = [] if named else smallest_choices([EITHER], samples, limit)
    if either and (not choices or len(either[0]) < len(choices[0])):
        return HINT
    if not choices:
        return f"--misprints {limit} is not enough"
    if len({raw for raw, _ in set(samples).difference(*choices)}) < 2:
        return "too few samples to tell which are wrong"


def check_small_case(rng, draw):
    """Returns the obstacle, or how many lines were set aside."""
    samples, places, _ = draw(rng)
    for raw, digits in rng.choices(samples, k=rng.randint(0, 2)):
        typo = (raw + rng.randint(-1, 1), digits + rng.choice([-1, 0, 1, 9]))
        samples.insert(rng.randint(0, len(samples)), typo)
    named = rng.choice([[], [], [EITHER], rng.sample([*STYLES, EITHER], 2)])
    limit = rng.randint(1, 3)
    write_samples(samples, places)
    result = run(named, "fit", "samples", f"--misprints={limit}")
    choices = smallest_choices(tried(named), samples, limit)
    if reason := obstacle(named, samples, limit, choices):
        plain = run(named, "fit", "samples")
        assert (result.returncode, result.stdout) == (1, plain.stdout), samples
        assert result.stderr == plain.stderr.replace(HINT + "\n", "") + reason + "\n", samples
        return reason

    aside = set().union(*choices)
    with open("samples", "w") as file:
        for raw, digits in samples:
            file.write("\n" if (raw, digits) in aside else f"{raw} {show(digits, places)}\n")
    assert (result.returncode, result.stdout) == (0, run(named, "fit", "samples").stdout), samples
    lines = []
    ranges = conversions([raw for raw, _ in samples], named)
    for line, ((raw, digits), (_, _, low, high)) in enumerate(zip(samples, ranges), 1):
        if (raw, digits) in aside:
            kind = "misprint" if all((raw, digits) in choice for choice in choices) else "doubtful"
            expected = " to ".join(show(end, places) for end in sorted({low, high}))
            lines.append(f"  line {line}: {raw} {show(digits, places)}  ({kind}, expected {expected})")
    heading = ["unscale: these samples were set aside:"] if lines else []
    assert result.stderr.splitlines() == heading + lines, samples
    return len(lines)


def allow_ten_misprints(samples, named=()):
    result, _ = timed_fit(samples, 1, named, ["--misprints=10"], limit=10)
    return result


def check_converter(rng, formula, count, errors):
    raws = rng.sample(range(4096), 1000)
    samples = [(raw, digits_of(formula, "half-away", 1, raw)) for raw in raws]
    wrong = sorted(rng.sample(range(1000), count))
    for at in wrong:
        samples[at] = (raws[at], samples[at][1] + rng.choice(errors))
    result = allow_ten_misprints(samples)
    lines = result.stderr.splitlines()
    if count > 10:
        assert (result.returncode, lines[-1]) == (1, "--misprints 10 is not enough"), lines
        return

    # A reading that's off by one last digit may still fit, or leave a good one in doubt.
    assert result.returncode == 0, lines
    if 1 not in errors:
        listed = re.findall(r"line (\d+):.*\((\w+),", result.stderr)
        assert listed == [(str(at + 1), "misprint") for at in wrong], lines


def check_most_choices():
    """Ten ties are each printed both ways, which gives half-either 1,024 choices."""
    samples = [(raw, (raw + (raw % 3 == 0)) // 2) for raw in range(990)]
    samples += [(raw, raw - digits) for raw, digits in samples[1::100]]
    assert allow_ten_misprints(samples).stderr.endswith(HINT + "\n")
    assert allow_ten_misprints(samples, [EITHER]).stderr.count("(doubtful, ") == 20


if __name__ == "__main__":
    rng = random.Random(1)
    draws = [draw_scattered, draw_crowded, draw_ties, draw_crowded, draw_bowed] * 60
    outcomes = {check_small_case(rng, draw) for draw in draws}
    assert outcomes > {0, 1, 2, 3, 4, HINT, "--misprints 1 is not enough"}, outcomes
    assert "too few samples to tell which are wrong" in outcomes
    formulas = [(1, -320, 8), (3300, -1234, 4095)]
    for formula, count, errors in itertools.product(formulas, [10, 300], [[-1, 1], [-90, 9, 500]]):
        check_converter(rng, formula, count, errors)
    check_most_choices()

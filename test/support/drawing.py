"""Makes lists of samples, each a raw value and its reading's digits.

Each draw_ function returns the samples, their decimal places and about how large a raw value gets.
"""
import math
from fractions import Fraction

from support.model import HALF, STYLES, digits_of


def draw_scattered(rng):
    size = 10 ** rng.choice([1, 2, 4, 30])
    formula = (rng.randint(-size, size), rng.randint(-size, size), rng.randint(1, size))
    style, places = rng.choice(list(STYLES)), rng.randint(0, 3)
    raws = list({rng.randint(-size, size) for _ in range(rng.randint(1, 6))} | {0, size})
    samples = [(raw, digits_of(formula, style, places, raw)) for raw in raws]
    if rng.random() < 0.4:
        samples[0] = (raws[0], samples[0][1] + rng.choice([-1, 1, 2, 90]))
    return samples, places, size


def draw_crowded(rng):
    """Repeated raw values and ties, which can leave a region that's only a segment or a point."""
    formula = (rng.randint(-4, 4), rng.randint(-4, 4), rng.choice([1, 2, 2, 4]))
    style = rng.choice(list(STYLES))
    raws = rng.sample(range(-3, 4), 2) + rng.choices(range(-3, 4), k=rng.randint(0, 6))
    slips = rng.choices([0, -1, 1], weights=[14, 1, 1], k=len(raws))
    samples = [(raw, digits_of(formula, style, 0, raw) + slip) for raw, slip in zip(raws, slips)]
    return samples, rng.randint(0, 1), 4


def draw_bowed(rng):
    """Samples near a parabola, which give the region many edges, some of them in line."""
    count, bow, slope = rng.randint(5, 14), rng.choice([-1, 1]), rng.choice([-1, 1, 2])
    step, flatness, start = rng.randint(count, count**2), rng.randint(2, 6), rng.randint(-count, 1)
    samples = [(k * step + bow * (k * k // flatness), slope * (start + k)) for k in range(count)]
    rng.shuffle(samples)
    return samples, rng.randint(0, 1), count * step


def draw_ties(rng):
    """Many ties, each sent its own way, even where a raw value is repeated."""
    multiply, add, divide = rng.randint(-5, 5), rng.randint(-4, 4), rng.choice([2, 2, 4, 6])
    raws = rng.sample(range(-8, 9), rng.randint(2, 9)) + rng.choices(range(-8, 9), k=2)
    values = [Fraction(raw * multiply + add, divide) for raw in raws]
    digits = [rng.choice([math.floor(value + HALF), math.ceil(value - HALF)]) for value in values]
    return list(zip(raws, digits)), rng.randint(0, 1), 8


def draw_round(rng):
    """A large gain and offset that eight digits can hold."""
    gain, offset = [rng.randint(-(10**8), 10**8) * 10 ** rng.randint(0, 40) for _ in range(2)]
    return [(raw, raw * gain + offset) for raw in (0, 1, 1000)], rng.randint(0, 3), 1000


def draw_tiny(rng):
    """A small gain, whose divisor is at or beside a power of two, for ties, or a power of ten."""
    divide = rng.choice([2 ** rng.randint(10, 14), 10 ** rng.randint(7, 40)]) + rng.randint(-1, 1)
    multiply = rng.choice([-3, -1, 1, 7])
    return [(k * divide, k * multiply * 100) for k in (0, 1, 1000)], 2, divide


def draw_wide(rng):
    """A converter of 24 to 56 bits, with readings that need up to 17 digits."""
    size, places = 2 ** rng.choice([24, 32, 32, 40, 48, 56]), rng.randint(4, 14)
    formula = (rng.randint(-300, 300), rng.randint(-50, 50) * size, size - 1)
    style, raws = rng.choice(list(STYLES)), [rng.randrange(size) for _ in range(8)]
    return [(raw, digits_of(formula, style, places, raw)) for raw in raws], places, size


def draw_thirds(rng):
    """A gain and an offset that never end, with samples right on the edges of their readings."""
    formula = (rng.randint(-30, 30), rng.randint(-30, 30), rng.choice([3, 6, 7, 9]))
    style, start = rng.choice(list(STYLES)), rng.choice([-20, -9, 0, 1])
    raws = [*range(start, start + 20), start + rng.choice([300, 10**9])]
    return [(raw, digits_of(formula, style, 0, raw)) for raw in raws], 0, 300


def calibration_table(size):
    """A 32-bit raw value for each reading, from a sensor that's bowed by less than one digit."""
    return [(round(2**32 / size * (k + 1.6 * k / size * (1 - k / size))), k) for k in range(size)]


def orders(rng, samples):
    """The last lines of a file are the furthest to read to, so some orders leave them there."""
    body, end = samples[:-10], samples[-10:]
    return [samples, samples[::-1], body[::-1] + end, rng.sample(body, len(body)) + end]

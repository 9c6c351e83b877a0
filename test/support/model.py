"""A slow model of the formulas that fit, in Python's exact fractions."""
import functools
import math
from fractions import Fraction

HALF = Fraction(1, 2)
STYLES = {
    "half-away": lambda v: math.floor(v + HALF) if v >= 0 else math.ceil(v - HALF),
    "half-even": round,
    "toward-zero": math.trunc,
    "floor": math.floor,
    "ceiling": math.ceil,
}
EITHER = "half-either"
HINT = "if the lost program used floating point, try --rounding half-either, which fits"


def tried(named):
    return [style for style in [*STYLES, EITHER] if style in (named or STYLES)]


def show(digits, places):
    text = str(abs(digits)).rjust(places + 1, "0")
    return ("-" if digits < 0 else "") + (f"{text[:-places]}.{text[-places:]}" if places else text)


def digits_of(formula, style, places, raw, samples=()):
    """In half-either, a tie goes as it did in the samples, or else to the even digit."""
    multiply, add, divide = formula
    value = Fraction((raw * multiply + add) * 10**places, divide)
    if style != EITHER:
        return STYLES[style](value)
    return dict(samples).get(raw, round(value)) if value.denominator == 2 else round(value)


@functools.cache
def bound(style, digits, step):
    """Returns one end of the values that round to `digits`, and whether it's left out."""
    if style == EITHER:
        return digits + step * HALF, False
    end = Fraction(digits)
    while STYLES[style](end + Fraction(step, 4)) == digits:
        end += Fraction(step, 2)
    return end, STYLES[style](end) != digits


def slope_limits(style, samples):
    """Eliminates the offset from every pair of inequalities, and returns the limits on the slope.

    Each is a value and a nudge, which is toward the inside if the value itself is left out.
    """
    lows, highs = [], []
    for a, a_digits in samples:
        for b, b_digits in samples:
            low, is_low_open = bound(style, a_digits, -1)
            high, is_high_open = bound(style, b_digits, 1)
            is_open = is_low_open or is_high_open
            if a < b:
                highs.append(((high - low) / (b - a), -is_open))
            if a > b:
                lows.append(((high - low) / (b - a), +is_open))
    return lows, highs


def fits(style, samples):
    if len(dict(samples)) < len(set(samples)):
        return False
    lows, highs = slope_limits(style, samples)
    return not lows or max(lows) <= min(highs)


def simplest(low, high):
    """Finds the simplest fraction between two limits, by their continued fractions."""
    if high < (0, 0):
        return -simplest((-high[0], -high[1]), (-low[0], -low[1]))
    whole = math.floor(low[0])
    for nearest in (0, whole, whole + 1):
        if low <= (nearest, 0) <= high:
            return Fraction(nearest)
    far = math.inf if low[0] == whole else 1 / (low[0] - whole)
    return whole + 1 / simplest((1 / (high[0] - whole), -high[1]), (far, -low[1]))


def expected_row(style, samples, places):
    """Returns the formula and the range of slopes, as the table should show them."""
    lows, highs = slope_limits(style, samples)
    low, high = [(value / 10**places, nudge) for value, nudge in (max(lows), min(highs))]
    slope = simplest(low, high)

    def add_limits(step):
        for raw, digits in samples:
            end, is_open = bound(style, digits, step)
            yield (end / 10**places - raw * slope) * slope.denominator, -step * is_open

    add = simplest(max(add_limits(-1)), min(add_limits(1)))
    multiply, divide = slope.numerator * add.denominator, slope.denominator * add.denominator
    return [
        f"(raw * {multiply} {'-' if add < 0 else '+'} {abs(add.numerator)}) / {divide}",
        f"{low[0]} {'<' if low[1] else '<='} slope {'<' if high[1] else '<='} {high[0]}",
    ]

// Exact fractions, and intervals of them whose ends may be open or closed.
import big { Integer }

pub type Positive = Integer where not it.negative and not it.is_zero()

// A fraction isn't kept in its lowest terms, so use `compare` and not `==`.
pub data Fraction { top: Integer, bottom: Positive }

pub fn Fraction.of(top: Int, bottom: Int) -> Fraction {
  require bottom > 0

  Fraction { top: Integer.from_int(top), bottom: Integer.from_int(bottom) }
}

// Returns -1, 0 or 1, as this fraction is less than, equal to or greater than the other.
pub fn Fraction.compare(self, other: Fraction) -> Int {
  @top.mul(other.bottom).compare(other.top.mul(@bottom))
}

pub fn Fraction.reduced(self) -> Fraction {
  claim @gap_to(result.top.value(), result.bottom.value()) == 0

  common = @top.magnitude.gcd(@bottom.magnitude).to_integer()
  Fraction { top: exact_quotient(@top, common), bottom: exact_quotient(@bottom, common) }
}

fn exact_quotient(number: Integer, divisor: Integer) -> Integer {
  claim result.value() * divisor.value() == number.value() and divisor.value() != 0

  division = number.div_rem_floor(divisor) else panic("the divisor isn't 0")

  // The library's gcd is tested, and not proved.
  if not division.remainder.is_zero() { panic("a common divisor leaves nothing over") }
  division.quotient
}

pub type Side = low | high

pub fn Side.opposite(self) -> Side {
  if self is :low { :high } else { :low }
}

// One end of an interval. An open end leaves out its own value.
pub data Limit { value: Fraction, is_open: Bool }

// A number with the sign of top / bottom minus this fraction. `bottom` is positive.
pub spec fn Fraction.gap_to(self, top: Int, bottom: Int) -> Int {
  top * @bottom.value() - @top.value() * bottom
}

// Whether top / bottom is on the allowed side of this limit. `bottom` is positive.
pub spec fn Limit.admits(self, side: Side, top: Int, bottom: Int) -> Bool {
  gap = @value.gap_to(top, bottom)
  margin = if side is :low { gap } else { -gap }
  if @is_open { margin > 0 } else { margin >= 0 }
}

// Whether this limit leaves out everything that the other does, when both are on this side.
pub fn Limit.implies(self, side: Side, other: Limit) -> Bool {
  order = @value.compare(other.value)
  if order == 0 { @is_open or not other.is_open } else { (order > 0) == (side is :low) }
}

pub fn Limit.divided_by(self, divisor: Positive) -> Limit {
  Limit {
    value: Fraction { top: @value.top, bottom: @value.bottom.mul(divisor) },
    is_open: @is_open,
  }
}

pub data Interval { low: Limit, high: Limit }

// Returns the interval that has this limit on `side`, and the other at its opposite end.
pub fn Limit.paired_with(take self, side: Side, take other: Limit) -> Interval {
  if side is :low {
    Interval { low: self, high: other }
  } else {
    Interval { low: other, high: self }
  }
}

pub spec fn Interval.holds(self, top: Int, bottom: Int) -> Bool {
  @low.admits(:low, top, bottom) and @high.admits(:high, top, bottom)
}

pub fn Interval.is_empty(self) -> Bool {
  order = @low.value.compare(@high.value)
  order > 0 or (order == 0 and (@low.is_open or @high.is_open))
}

pub proof fn empty_holds_nothing(interval: Interval, top: Int, bottom: Int) {
  require interval.is_empty(), bottom > 0

  claim not interval.holds(top, bottom)

  gaps_are_ordered(interval.high.value, interval.low.value, top, bottom)
}

pub proof fn implied_admits_too(limit: Limit, side: Side, other: Limit, top: Int, bottom: Int) {
  require limit.implies(side, other), bottom > 0

  claim if limit.admits(side, top, bottom) { other.admits(side, top, bottom) }

  if side is :low {
    gaps_are_ordered(other.value, limit.value, top, bottom)
  } else {
    gaps_are_ordered(limit.value, other.value, top, bottom)
  }
}

// If a <= b, then what's above b is above a, and what's below a is below b.
pub proof fn gaps_are_ordered(a: Fraction, b: Fraction, top: Int, bottom: Int) {
  spec distance = a.gap_to(b.top.value(), b.bottom.value())

  require bottom > 0, distance >= 0

  claim if b.gap_to(top, bottom) >= 0 { a.gap_to(top, bottom) >= 0 }
  claim if b.gap_to(top, bottom) > 0 { a.gap_to(top, bottom) > 0 }
  claim if b.gap_to(top, bottom) >= 0 and distance > 0 { a.gap_to(top, bottom) > 0 }

  prove a.gap_to(top, bottom) * b.bottom.value()
    == b.gap_to(top, bottom) * a.bottom.value() + distance * bottom
}

pub proof fn product_sign(a: Int, b: Int) {
  claim (a * b > 0) == ((a > 0 and b > 0) or (a < 0 and b < 0))
  claim (a * b == 0) == (a == 0 or b == 0)
}

test "an interval of one value is empty unless both ends are closed" {
  low = Limit { value: Fraction.of(1, 2), is_open: each(false, true) }
  high = Limit { value: Fraction.of(2, 4), is_open: each(false, true) }
  expect Interval { low, high }.is_empty() == (low.is_open or high.is_open)
}

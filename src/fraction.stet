// Exact fractions, and intervals of them whose ends may be open or closed.
import big { Integer }

pub type Positive = Integer where not it.negative and not it.is_zero()

// A fraction isn't kept in its lowest terms, so use `compare` and not `==`.
pub data Fraction { top: Integer, bottom: Positive }

pub fn Fraction.of(top: Int, bottom: Int) -> Fraction {
  require bottom > 0

  Fraction { top: Integer.from_int(top), bottom: Integer.from_int(bottom) }
}

// Returns -1, 0 or 1, as this fraction is less than, equal to or greater than the other.
pub fn Fraction.compare(self, other: Fraction) -> Int {
  @top.mul(other.bottom).compare(other.top.mul(@bottom))
}

pub type Side = low | high

// One end of an interval. An open end leaves out its own value.
pub data Limit { value: Fraction, is_open: Bool }

// Whether top / bottom is on the allowed side of this limit. `bottom` is positive.
pub spec fn Limit.admits(self, side: Side, top: Int, bottom: Int) -> Bool {
  above = top * @value.bottom.value() - @value.top.value() * bottom
  margin = if side is :low { above } else { -above }
  if @is_open { margin > 0 } else { margin >= 0 }
}

pub data Interval { low: Limit, high: Limit }

pub spec fn Interval.holds(self, top: Int, bottom: Int) -> Bool {
  @low.admits(:low, top, bottom) and @high.admits(:high, top, bottom)
}

pub fn Interval.is_empty(self) -> Bool {
  order = @low.value.compare(@high.value)
  order > 0 or (order == 0 and (@low.is_open or @high.is_open))
}

pub proof fn empty_holds_nothing(interval: Interval, top: Int, bottom: Int) {
  require interval.is_empty(), bottom > 0

  claim not interval.holds(top, bottom)
}

test "an interval of one value is empty unless both ends are closed" {
  low = Limit { value: Fraction.of(1, 2), is_open: each(false, true) }
  high = Limit { value: Fraction.of(2, 4), is_open: each(false, true) }
  expect Interval { low, high }.is_empty() == (low.is_open or high.is_open)
}

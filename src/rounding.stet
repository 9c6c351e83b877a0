// The ways that a program may have rounded, and what a rounded number says about the exact one.
import big { Integer }
import ./fraction { Fraction, Limit, Side, product_sign }

pub table Style | label: Str    | mode: Round {
  half_away     | "half-away"   | :half_up
  half_even     | "half-even"   | :half_even
  toward_zero   | "toward-zero" | :down
  floor         | "floor"       | :floor
  ceiling       | "ceiling"     | :ceiling
}

// Whether this style rounds top / bottom to `reading`. `bottom` is positive.
pub spec fn Style.rounds(self, top: Int, bottom: Int, reading: Int) -> Bool {
  big.is_rounded_quotient(reading, top, bottom, @mode)
}

pub fn Style.round(self, value: Fraction) -> Integer {
  claim @rounds(value.top.value(), value.bottom.value(), result.value())

  value.top.div_rounded(value.bottom, @mode) else panic("a fraction's bottom is positive")
}

// How far from a reading the values that round to it extend on one side, in halves.
data Reach { halves: Int, is_open: Bool }

fn Style.reach(self, reading: Integer, side: Side) -> Reach {
  faces_zero = if side is :low { reading.sign() > 0 } else { reading.sign() < 0 }
  is_one_sided = match self {
    :half_away => return Reach { halves: 1, is_open: not faces_zero }
    :half_even => return Reach { halves: 1, is_open: reading.magnitude.is_odd() }
    :toward_zero => faces_zero
    :floor => side is :low
    :ceiling => side is :high
  }

  if is_one_sided {
    Reach { halves: 0, is_open: false }
  } else {
    Reach { halves: 2, is_open: true }
  }
}

// Returns one end of the values that round to `reading`.
pub fn Style.limit(self, reading: Integer, side: Side) -> Limit {
  claim result.value.bottom.value() == 2

  reach = @reach(reading, side)
  top = reading.mul_int(2).add_int(if side is :low { -reach.halves } else { reach.halves })
  Limit { value: Fraction { top, bottom: Integer.from_int(2) }, is_open: reach.is_open }
}

// A reading's two limits say exactly which values round to it.
pub proof fn limits_are_exact(style: Style, reading: Integer, top: Int, bottom: Int) {
  require bottom > 0

  claim style.rounds(top, bottom, reading.value())
    == (style.limit(reading, :low).admits(:low, top, bottom)
      and style.limit(reading, :high).admits(:high, top, bottom))
}

// A larger value never rounds to a smaller reading.
pub proof fn rounding_keeps_order(
  style: Style,
  value: Fraction,
  rounded: Int,
  top: Int,
  bottom: Int,
  reading: Int,
) {
  require bottom > 0, style.rounds(top, bottom, reading)
  require style.rounds(value.top.value(), value.bottom.value(), rounded)

  claim if value.gap_to(top, bottom) >= 0 { reading >= rounded }
  claim if value.gap_to(top, bottom) <= 0 { reading <= rounded }

  if value.gap_to(top, bottom) >= 0 {
    rounds_no_lower(style, value.top.value(), value.bottom.value(), rounded, top, bottom, reading)
  }

  if value.gap_to(top, bottom) <= 0 {
    rounds_no_lower(style, top, bottom, reading, value.top.value(), value.bottom.value(), rounded)
  }
}

// If a / b <= c / d, and they round to r and s, then r <= s.
proof fn rounds_no_lower(style: Style, a: Int, b: Int, r: Int, c: Int, d: Int, s: Int) {
  require b > 0, d > 0, a * d <= c * b, style.rounds(a, b, r), style.rounds(c, d, s)

  claim r <= s

  passes_same_half(a, b, c, d, 2 * r - 1)
}

proof fn passes_same_half(a: Int, b: Int, c: Int, d: Int, halves: Int) {
  require b > 0, d > 0, a * d <= c * b

  claim if 2 * a >= halves * b { 2 * c >= halves * d }
  claim if 2 * a > halves * b { 2 * c > halves * d }
}

// Rounds a fraction to eight significant digits.
import big { Integer, power }
import ./fraction { Fraction }
import ./reading { Reading }
import ./rounding { Style }

// Whether top / bottom has eight digits before its point, once that's moved right by `shift`
// places. A power whose exponent is negative counts as 1, so the shift may be negative too.
spec fn has_eight_digits(top: Int, bottom: Int, shift: Int) -> Bool {
  unit = bottom * power(10, -shift)
  10_000_000 * unit <= top.abs() * power(10, shift) < 100_000_000 * unit
}

// Whether `number` is top / bottom to eight significant digits, with a tie going away from zero.
pub spec fn is_rounding_of(number: Reading, top: Int, bottom: Int) -> Bool {
  if top == 0 { return number.digits.value() == 0 }
  any shift: Int {
    any digits: Integer { is_rounding_at(number, top, bottom, shift, digits.value()) }
  }
}

// The same, where the point was moved by `shift`, to round to `digits`, and then moved back.
spec fn is_rounding_at(number: Reading, top: Int, bottom: Int, shift: Int, digits: Int) -> Bool {
  (up, down) = (power(10, shift), power(10, -shift))
  has_eight_digits(top, bottom, shift)
    and Style.half_away.rounds(top * up, bottom * down, digits)
    and number.digits.value() * up == digits * down * power(10, number.places)
}

// Whether `number` is off top / bottom by at most one part in 20 million.
pub spec fn is_close_to(number: Reading, top: Int, bottom: Int) -> Bool {
  exact = top * power(10, number.places)
  20_000_000 * (number.digits.value() * bottom - exact).abs() <= exact.abs()
}

pub spec fn has_no_trailing_zero(number: Reading) -> Bool {
  number.places == 0 or number.digits.value() % 10 != 0
}

// Returns 10^exponent, or 1 if the exponent is negative.
fn tens(exponent: Int) -> Integer {
  claim result.value() == power(10, exponent)

  Integer.from_int(10).pow(max(exponent, 0))
}

// Moves the point right by `shift` places, or left if that's negative.
fn shifted(value: Fraction, shift: Int) -> Fraction {
  Fraction { top: value.top.mul(tens(shift)), bottom: value.bottom.mul(tens(-shift)) }
}

// Returns the shift that leaves eight digits before the point, unless the value is zero.
fn shift_to_eight_digits(value: Fraction) -> Int {
  claim if not value.top.is_zero() {
    has_eight_digits(value.top.value(), value.bottom.value(), result)
  }

  // The lengths of the two numbers give a shift that leaves seven digits or eight.
  shift = 7 - value.top.magnitude.decimal().size + value.bottom.magnitude.decimal().size
  proof lengths_give_the_shift(value.top.magnitude.value(), value.bottom.value(), shift)
  Fraction { top, bottom } = shifted(value, shift)
  if top.abs().compare(bottom.mul_int(10_000_000)) < 0 { shift + 1 } else { shift }
}

fn without_trailing_zeros(take number: Reading) -> Reading {
  spec digits = (old number).digits.value()
  spec places = (old number).places

  claim result.digits.value() * power(10, places) == digits * power(10, result.places)
  claim has_no_trailing_zero(result)

  while number.places > 0 {
    tenth = number.digits.div_rem_floor(Integer.from_int(10)) else panic("10 isn't 0")
    if not tenth.remainder.is_zero() { break }
    number = Reading { digits: tenth.quotient, places: number.places - 1 }
  }

  number
}

// A tie goes away from zero, and the result has no more places than it needs.
pub fn to_eight_digits(value: Fraction) -> Reading {
  spec top = value.top.value()
  spec bottom = value.bottom.value()

  claim is_rounding_of(result, top, bottom)
  claim has_no_trailing_zero(result)

  // So no number changes its sign or is lost as zero, however small it is.
  claim is_close_to(result, top, bottom)

  if value.top.is_zero() { return Reading { digits: value.top, places: 0 } }
  shift = shift_to_eight_digits(value)
  digits = Style.half_away.round(shifted(value, shift))
  number =
    without_trailing_zeros(Reading { digits: digits.mul(tens(-shift)), places: max(shift, 0) })
  proof rounding_is_close(number, top, bottom, shift, digits.value())
  number
}

proof fn length_gives_the_size(n: Int) {
  require n > 0
  decreases n

  claim power(10, decimal(n).size - 1) <= n < power(10, decimal(n).size)

  if n >= 10 { length_gives_the_size(n / 10) }
}

proof fn lengths_give_the_shift(top: Int, bottom: Int, shift: Int) {
  require top >= 0, bottom > 0, shift == 7 - decimal(top).size + decimal(bottom).size

  spec up = power(10, shift)
  spec down = power(10, -shift)

  claim if top > 0 {
    1_000_000 * bottom * down <= top * up < 100_000_000 * bottom * down
  }

  if top > 0 {
    spec (a, b) = (decimal(top).size - 1, decimal(bottom).size - 1)
    length_gives_the_size(top)
    length_gives_the_size(bottom)  // Each is within a factor of ten of its power.
    big.exponents_add(10, a, max(shift, 0))
    big.exponents_add(10, b, max(-shift, 0))
    big.exponents_add(10, b + max(-shift, 0), 7)

    // The shift puts those two powers exactly seven digits apart.
    prove power(10, a) * up == 10_000_000 * power(10, b) * down
    prove power(10, a) * up <= top * up < 10 * power(10, a) * up
    prove power(10, b) * down <= bottom * down < 10 * power(10, b) * down
  }
}

proof fn rounding_is_close(number: Reading, top: Int, bottom: Int, shift: Int, digits: Int) {
  require bottom > 0, is_rounding_at(number, top, bottom, shift, digits)

  claim is_close_to(number, top, bottom)

  spec (up, down, scale) = (power(10, shift), power(10, -shift), power(10, number.places))
  spec error = number.digits.value() * bottom - top * scale
  spec shifted_error = digits * bottom * down - top * up
  prove error * up == shifted_error * scale
  prove 20_000_000 * shifted_error.abs() * scale <= top.abs() * up * scale
  prove 20_000_000 * error.abs() * up <= (top * scale).abs() * up
}

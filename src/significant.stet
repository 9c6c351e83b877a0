// Rounds a fraction to eight significant digits.
import big { Integer }
import ./fraction { Fraction }
import ./reading { Reading }
import ./rounding { Style }

// Returns 10^exponent, or 1 if the exponent is negative.
fn tens(exponent: Int) -> Integer { Integer.from_int(10).pow(max(exponent, 0)) }

// Moves the point right by `shift` places, or left if that's negative.
fn shifted(value: Fraction, shift: Int) -> Fraction {
  Fraction { top: value.top.mul(tens(shift)), bottom: value.bottom.mul(tens(-shift)) }
}

// Returns the shift that leaves eight digits before the point, unless the value is zero.
fn shift_to_eight_digits(value: Fraction) -> Int {
  // The lengths of the two numbers give a shift that leaves seven digits or eight.
  shift = 7 - value.top.magnitude.decimal().size + value.bottom.magnitude.decimal().size
  Fraction { top, bottom } = shifted(value, shift)
  if top.abs().compare(bottom.mul_int(10_000_000)) < 0 { shift + 1 } else { shift }
}

fn without_trailing_zeros(take number: Reading) -> Reading {
  while number.places > 0 {
    tenth = number.digits.div_rem_floor(Integer.from_int(10)) else panic("10 isn't 0")
    if not tenth.remainder.is_zero() { break }
    number = Reading { digits: tenth.quotient, places: number.places - 1 }
  }

  number
}

// A tie goes away from zero, and the result has no more places than it needs.
pub fn to_eight_digits(value: Fraction) -> Reading {
  if value.top.is_zero() { return Reading { digits: value.top, places: 0 } }
  shift = shift_to_eight_digits(value)
  digits = Style.half_away.round(shifted(value, shift))
  without_trailing_zeros(Reading { digits: digits.mul(tens(-shift)), places: max(shift, 0) })
}

// Rounds a fraction to a number of significant digits.
import big { Integer, power }
import ./fraction { Fraction }
import ./plain_decimal { PlainDecimal }
import ./rounding { Style }

// How many significant digits a gain or an offset may have.
pub const min_length = 8
pub const max_length = 15
pub type Length = Int where min_length <= it <= max_length

// Which of the two numbers on either side of a fraction to take. At a tie, the nearest is the one
// that's further from zero. If the fraction is exact, both ways leave it as it is.
pub type Way = nearest | other

// Whether this way takes top / bottom to the whole number `digits`.
spec fn Way.rounds(self, top: Int, bottom: Int, digits: Int) -> Bool {
  is_nearest = Style.half_away.rounds(top, bottom, digits)
  error = (digits * bottom - top).abs()
  if self is :nearest { is_nearest } else { error == 0 or (error < bottom and not is_nearest) }
}

// The least that a number's significant digits can come to, counted in the last of them.
const least_digits = 10.pow(min_length - 1)

// A number that's rounded this way is off by at most one part in this many. The nearest is within
// half of its last digit, and the other within a whole one.
spec fn Way.precision(self) -> Int {
  if self is :nearest { 2 * least_digits } else { least_digits }
}

// Whether top / bottom has `length` digits before its point, once that's moved right by `shift`
// places. A power whose exponent is negative counts as 1, so the shift may be negative too.
spec fn has_length(top: Int, bottom: Int, shift: Int, length: Int) -> Bool {
  least = power(10, length - 1) * bottom * power(10, -shift)
  least <= top.abs() * power(10, shift) < 10 * least
}

// Whether `number` is top / bottom to `length` significant digits, rounded this way.
pub spec fn is_rounding_of(
  number: PlainDecimal,
  top: Int,
  bottom: Int,
  length: Int,
  way: Way,
) -> Bool {
  if top == 0 { return number.digits.value() == 0 }
  any shift: Int {
    any digits: Integer {
      has_length(top, bottom, shift, length)
        and is_rounding_at(number, top, bottom, way, shift, digits.value())
    }
  }
}

// Whether the point was moved by `shift`, to round to `digits`, and then moved back.
spec fn is_rounding_at(
  number: PlainDecimal,
  top: Int,
  bottom: Int,
  way: Way,
  shift: Int,
  digits: Int,
) -> Bool {
  (up, down) = (power(10, shift), power(10, -shift))
  way.rounds(top * up, bottom * down, digits)
    and number.digits.value() * up == digits * down * power(10, number.places)
}

// Whether `number` is off top / bottom by at most one part in `parts`.
pub spec fn is_close_to(number: PlainDecimal, top: Int, bottom: Int, parts: Int) -> Bool {
  exact = top * power(10, number.places)
  parts * (number.digits.value() * bottom - exact).abs() <= exact.abs()
}

pub spec fn has_no_trailing_zero(number: PlainDecimal) -> Bool {
  number.places == 0 or number.digits.value() % 10 != 0
}

// Returns 10^exponent, or 1 if the exponent is negative.
fn tens(exponent: Int) -> Integer {
  claim result.value() == power(10, exponent)

  Integer.from_int(10).pow(max(exponent, 0))
}

// Moves the point right by `shift` places, or left if that's negative.
fn shifted(value: Fraction, shift: Int) -> Fraction {
  Fraction { top: value.top.mul(tens(shift)), bottom: value.bottom.mul(tens(-shift)) }
}

// Returns the shift that leaves `length` digits before the point, unless the value is zero.
fn shift_to_length(value: Fraction, length: Length) -> Int {
  claim if not value.top.is_zero() {
    has_length(value.top.value(), value.bottom.value(), result, length)
  }

  // The lengths of the two numbers give a shift that leaves that many digits, or one fewer.
  shift = length - 1 - value.top.magnitude.decimal().size + value.bottom.magnitude.decimal().size
  proof lengths_give_the_shift(value.top.magnitude.value(), value.bottom.value(), shift, length)
  Fraction { top, bottom } = shifted(value, shift)
  if top.abs().compare(bottom.mul(tens(length - 1))) < 0 { shift + 1 } else { shift }
}

fn without_trailing_zeros(take number: PlainDecimal) -> PlainDecimal {
  spec digits = (old number).digits.value()
  spec places = (old number).places

  claim result.digits.value() * power(10, places) == digits * power(10, result.places)
  claim has_no_trailing_zero(result)

  while number.places > 0 {
    tenth = number.digits.div_rem_floor(Integer.from_int(10)) else panic("10 isn't 0")
    if not tenth.remainder.is_zero() { break }
    number = PlainDecimal { digits: tenth.quotient, places: number.places - 1 }
  }

  number
}

fn Way.round(self, value: Fraction) -> Integer {
  claim @rounds(value.top.value(), value.bottom.value(), result.value())

  nearest = Style.half_away.round(value)
  if self is :nearest { return nearest }
  nearest.add_int(value.top.compare(nearest.mul(value.bottom)))
}

// The result has no more places than it needs.
pub fn to_length(value: Fraction, length: Length, way: Way) -> PlainDecimal {
  spec top = value.top.value()
  spec bottom = value.bottom.value()

  claim is_rounding_of(result, top, bottom, length, way)
  claim has_no_trailing_zero(result)

  // So no number changes its sign or is lost as zero, however small it is.
  claim is_close_to(result, top, bottom, way.precision())

  if value.top.is_zero() { return PlainDecimal { digits: value.top, places: 0 } }
  shift = shift_to_length(value, length)
  digits = way.round(shifted(value, shift))
  number =
    without_trailing_zeros(PlainDecimal { digits: digits.mul(tens(-shift)), places: max(shift, 0) })
  proof rounding_is_close(number, top, bottom, length, way, shift, digits.value())
  number
}

proof fn length_gives_the_size(n: Int) {
  require n > 0
  decreases n

  claim power(10, decimal(n).size - 1) <= n < power(10, decimal(n).size)

  if n >= 10 { length_gives_the_size(n / 10) }
}

proof fn lengths_give_the_shift(top: Int, bottom: Int, shift: Int, length: Length) {
  require top >= 0, bottom > 0, shift == length - 1 - decimal(top).size + decimal(bottom).size

  spec up = power(10, shift)
  spec down = power(10, -shift)
  spec least = power(10, length - 1)

  claim if top > 0 {
    least * bottom * down <= 10 * top * up and top * up < 10 * least * bottom * down
  }

  if top > 0 {
    spec (a, b) = (decimal(top).size - 1, decimal(bottom).size - 1)

    // Each number is at least 10^a or 10^b, and less than ten times that.
    length_gives_the_size(top)
    length_gives_the_size(bottom)
    big.exponents_add(10, a, max(shift, 0))
    big.exponents_add(10, b, max(-shift, 0))
    big.exponents_add(10, b + max(-shift, 0), length - 1)

    // The shift puts those two powers exactly length - 1 digits apart.
    prove power(10, a) * up == least * power(10, b) * down

    // The top is within a factor of ten of its power, after the shift too.
    prove power(10, a) * up <= top * up < 10 * power(10, a) * up

    // And so is the bottom.
    prove power(10, b) * down <= bottom * down < 10 * power(10, b) * down
  }
}

proof fn rounding_is_close(
  number: PlainDecimal,
  top: Int,
  bottom: Int,
  length: Length,
  way: Way,
  shift: Int,
  digits: Int,
) {
  require bottom > 0, has_length(top, bottom, shift, length)
  require is_rounding_at(number, top, bottom, way, shift, digits)

  spec parts = way.precision()

  claim is_close_to(number, top, bottom, parts)

  spec (up, down, scale) = (power(10, shift), power(10, -shift), power(10, number.places))
  spec error = number.digits.value() * bottom - top * scale
  spec shifted_error = digits * bottom * down - top * up

  // Moving the point scales the error and the number alike.
  prove error * up == shifted_error * scale
  prove parts * shifted_error.abs() * scale <= top.abs() * up * scale
  prove parts * error.abs() * up <= (top * scale).abs() * up
}

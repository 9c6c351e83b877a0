// Numbers as they're written in decimals, such as -12.50: a reading, a gain or an offset.
import big { Integer, Nat }
import system

// The number digits / 10^places.
pub data PlainDecimal { digits: Integer, places: Size }

spec fn digits_in(text: [u8]) -> [u8] { text.filter(byte => byte.is_digit()) }

pub spec fn places_in(text: [u8]) -> Int { max(text.size - text.find_or_end('.') - 1, 0) }

// Whether the text is an optional sign, and then digits with at most one point before, among or
// after them.
pub spec fn is_decimal(text: [u8]) -> Bool {
  text.any(byte => byte.is_digit()) and every at, byte in text {
    byte.is_digit()
      or (at == 0 and byte is '+' | '-')
      or (byte == '.' and at == text.find_or_end('.'))
  }
}

// Whether the text is digits / 10^places, written to exactly that many places.
pub spec fn spells(text: [u8], digits: Int, places: Int) -> Bool {
  magnitude = value_of_digits(digits_in(text), 10)
  is_decimal(text)
    and digits == (if text[0] == '-' { -magnitude } else { magnitude })
    and places == places_in(text)
}

pub fn parse_decimal(text: Str) -> PlainDecimal? {
  claim (result is not none) == is_decimal(text)
  claim if result is some(number) { spells(text, number.digits.value(), number.places) }

  is_negative = text.starts_with("-")
  unsigned = if is_negative { text.trim_prefix("-") } else { text.trim_prefix("+") }
  (whole, after_point) = unsigned.cut('.')
  decimals = after_point else ""
  magnitude = try Nat.parse_decimal("{whole}{decimals}", system.no_limit)
  spec sign = text.bytes[..text.size - unsigned.size]
  spec point = unsigned.bytes[whole.size..unsigned.size - decimals.size]
  prove text == sign + whole + point + decimals
  proof digits_of_parts(sign, whole, point, decimals)
  PlainDecimal {
    digits: Integer.from_sign_and_magnitude(is_negative, magnitude),
    places: decimals.size,
  }
}

pub fn format_decimal(digits: Integer, places: Size) -> Text {
  claim spells(result, digits.value(), places)

  // Only a number below zero has a minus, and there are no more leading zeros than it needs.
  claim (result[0] == '-') == (digits.value() < 0)
  claim digits_in(result) == zero_padded(digits.magnitude.value(), places + 1)

  var text = digits.magnitude.decimal().pad_start(places + 1, '0')
  spec padded = text.bytes
  proof padding_keeps_value(digits.magnitude.value(), places + 1)
  prove padded == zero_padded(digits.magnitude.value(), places + 1)
  spec whole = padded[..padded.size - places]
  spec decimals = padded[padded.size - places..]
  prove whole + decimals == padded
  spec sign: [u8] = if digits.negative { "-" } else { "" }
  spec point: [u8] = if places > 0 { "." } else { "" }
  proof digits_of_parts(sign, whole, point, decimals)
  if places > 0 { text.insert(text.size - places, ".") }
  prove sign + text == sign + whole + point + decimals
  if digits.negative { "-{text}" } else { text }
}

pub proof fn reads_back(digits: Integer, places: Size) {
  claim parse_decimal(format_decimal(digits, places)) is some(number)
    and number.digits.value() == digits.value()
    and number.places == places
}

proof fn digits_of_parts(sign: [u8], whole: [u8], point: [u8], decimals: [u8]) {
  require every byte in sign + point { not byte.is_digit() }
  require every byte in whole + decimals { byte.is_digit() }

  claim digits_in(sign + whole + point + decimals) == whole + decimals

  // The filter drops the sign and the point, and keeps the two runs of digits.
  filter_none(sign, byte => byte.is_digit())
}

proof fn padding_keeps_value(number: Int, width: Int) {
  require number >= 0

  claim value_of_digits(zero_padded(number, width), 10) == number
  claim decimal(number).char_count() == decimal(number).size

  decimal_back(number)
  zeros_add_nothing(width - decimal(number).size, decimal(number))
}

proof fn zeros_add_nothing(count: Int, digits: [u8]) {
  claim value_of_digits(repeated_byte('0', count) + digits, 10) == value_of_digits(digits, 10)
}

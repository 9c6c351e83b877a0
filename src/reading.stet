// Readings as they're printed, such as -12.50.
import big { Integer, Nat }
import system

// The number digits / 10^places.
pub data Reading { digits: Integer, places: Size }

// Accepts an optional sign, and then digits with at most one point before, among or after them.
pub fn parse_reading(text: Str) -> Reading? {
  is_negative = text.starts_with("-")
  unsigned = if is_negative { text.trim_prefix("-") } else { text.trim_prefix("+") }
  (whole, after_point) = unsigned.cut('.')
  decimals = after_point else ""
  magnitude = try Nat.parse_decimal("{whole}{decimals}", system.no_limit)
  Reading { digits: Integer.from_sign_and_magnitude(is_negative, magnitude), places: decimals.size }
}

pub fn format_reading(digits: Integer, places: Size) -> Text {
  var text = digits.magnitude.decimal().pad_start(places + 1, '0')
  if places > 0 { text.insert(text.size - places, ".") }
  if digits.negative { "-{text}" } else { text }
}

import ./helpers { integer }

test "a number keeps its trailing zeros as places" {
  expect parse_decimal("-12.50") == PlainDecimal { digits: integer(-1250), places: 2 }
  expect parse_decimal("+007") == PlainDecimal { digits: integer(7), places: 0 }
  expect parse_decimal("-.5") == PlainDecimal { digits: integer(-5), places: 1 }
  expect parse_decimal("5.") == PlainDecimal { digits: integer(5), places: 0 }
  expect parse_decimal("-0.0") == PlainDecimal { digits: integer(0), places: 1 }
}

test "anything else is refused" {
  expect parse_decimal(each("", ".", "-", "--1", "-+1", ".-5", "1.2.3", "1e3", "1,5", "1_0", "5V"))
    is none
}

test "a small number is padded with zeros" {
  expect format_decimal(integer(-5), 3) == "-0.005"
  expect format_decimal(integer(0), 1) == "0.0"
  expect format_decimal(integer(120), 0) == "120"
}

test "what's printed reads back the same" (digits: Integer, places: u8) {
  expect parse_decimal(format_decimal(digits, places)) == PlainDecimal { digits, places }
}

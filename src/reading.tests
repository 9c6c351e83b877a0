import ./helpers { integer }

test "a reading keeps its trailing zeros as places" {
  expect parse_reading("-12.50") == Reading { digits: integer(-1250), places: 2 }
  expect parse_reading("+007") == Reading { digits: integer(7), places: 0 }
  expect parse_reading("-.5") == Reading { digits: integer(-5), places: 1 }
  expect parse_reading("5.") == Reading { digits: integer(5), places: 0 }
  expect parse_reading("-0.0") == Reading { digits: integer(0), places: 1 }
}

test "anything else is refused" {
  expect parse_reading(each("", ".", "-", "--1", "-+1", ".-5", "1.2.3", "1e3", "1,5", "1_0", "5V"))
    is none
}

test "a small reading is padded with zeros" {
  expect format_reading(integer(-5), 3) == "-0.005"
  expect format_reading(integer(0), 1) == "0.0"
  expect format_reading(integer(120), 0) == "120"
}

test "what's printed reads back the same" (digits: Integer, places: u8) {
  expect parse_reading(format_reading(digits, places)) == Reading { digits, places }
}

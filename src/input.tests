import ./helpers { samples_of }

fn sheet_of(text: [u8]) -> Sheet {
  var sheet = Sheet {}
  for at, line in text.split('\n').list() { sheet.add_line(at + 1, line) }
  sheet
}

test "fields are separated by spaces, tabs or a comma" {
  sheet = sheet_of("1 0.5\n  -2\t\t-1.0 \n+3, 1.5 # smudged\n\n# the end")
  expect sheet == Sheet { samples: samples_of([(1, 5), (-2, -10), (3, 15)]), places: 1 }
}

test "a comment needn't be UTF-8" {
  expect sheet_of(concat(["1 2 # ", [0xb0], "C"])).samples.size == 1
  expect sheet_of(concat(["1 2", [0xb0]])) fails BadLine { line: 1, problem: :not_text }
}

test "a line that could be misread is refused" {
  expect sheet_of(each("1", "1 2 3", "1,2,3", "1,2,")) fails BadLine { problem: :not_a_pair, .. }
  expect sheet_of(each("1.0 2", "0x10 2", "512 1,5", "1,024 5 ,", ",5")) fails BadLine {
    line: 1,
    ..,
  }

  expect sheet_of("\n1,024 5.0") fails BadLine { line: 2, problem: :bad_reading }
  expect sheet_of("# old Mac\r1 2\r3 4\r") fails BadLine { line: 1, problem: :not_text }
}

test "every reading needs the same number of places" {
  expect sheet_of("\n1 0.25\n2 0.5") fails BadLine { line: 3, problem: :mixed_places(1, 2, 2) }
}

test "any line is either read or refused" (line: List<u8>) {
  var sheet = Sheet {}
  sheet.add_line(1, line) catch _ { return }
  expect sheet.samples.is_empty() == line.cut('#').0.trim().is_empty()
}

test "a line of values has one whole number" {
  expect parse_value(1, " -12 # first") == big.Integer.from_int(-12)
  expect parse_value(1, " # nothing") is none
  expect parse_value(7, each("1 2", "1,024", "1.0")) fails BadLine { line: 7, problem: :bad_raw }
}

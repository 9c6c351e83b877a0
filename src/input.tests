import ./helpers { samples_of }

fn sheet_of(text: [u8]) -> Sheet {
  var sheet = Sheet {}
  for at, line in text.split('\n').list() { sheet.add_line(at + 1, line) }
  sheet
}

test "fields are separated by spaces, tabs or a comma" {
  sheet = sheet_of("1 0.5\n  -2\t\t-1.0 \n+3, 1.5 # smudged\n\n# the end")
  expect sheet == Sheet { samples: samples_of([(1, 5), (-2, -10), (3, 15)]), places: 1 }
}

test "even a comment has to be UTF-8" {
  comment = each(concat(["caf", [0xe9]]), concat([[0xb0], "C"]), concat([[0x85]]))
  expect sheet_of(concat(["1 2 # ", comment])) fails BadLine { line: 1, problem: :not_text }
  expect sheet_of(concat(["1 2", [0xb0]])) fails BadLine { line: 1, problem: :not_text }
}

type Filler = u8 where it == 0 or it >= 0x80

test "wherever a run of damage falls, its line is refused as not text" (filler: Filler) {
  text = "# page 1\n1 2 # a\n#N/A\n3 4 #\n5 x # b\n"
  start = each(0..text.size)
  var bytes = copy text.bytes
  for at in start..min(start + each(1, 2, 9), text.size) { bytes[at] = filler }
  line = bytes.split('\n').list()[text[..start].count("\n")]
  expect sheet_of(line) fails BadLine { problem: :not_text, .. }
  expect parse_value(1, line) fails BadLine { problem: :not_text, .. }
}

test "a line that could be misread is refused" {
  expect sheet_of(each("1", "1 2 3", "1,2,3", "1,2,")) fails BadLine { problem: :not_a_pair, .. }
  expect sheet_of(each("1.0 2", "0x10 2", "512 1,5", "1,024 5 ,", ",5")) fails BadLine {
    line: 1,
    ..,
  }

  expect sheet_of("\n1,024 5.0") fails BadLine { line: 2, problem: :bad_reading }
  expect sheet_of("# old Mac\r1 2\r3 4\r") fails BadLine { line: 1, problem: :not_text }
}

test "a # that touches other text is refused, even before a comment" {
  line = each("#####", "#519 29.4", "400 #note", "400# note", "## note", "12#4 # note", "1,# note")
  expect sheet_of(line) fails BadLine { line: 1, problem: :stray_hash }
  expect parse_value(1, line) fails BadLine { line: 1, problem: :stray_hash }
}

test "every reading needs the same number of places" {
  expect sheet_of("\n1 0.25\n2 0.5") fails BadLine { line: 3, problem: :mixed_places(1, 2, 2) }
}

test "any line is either read or refused" (line: List<u8>) {
  var sheet = Sheet {}
  sheet.add_line(1, line) catch _ { return }
  expect sheet.samples.is_empty() == words_before_comment(line).is_empty()
}

// A comment starts at the first word that's just a #.
fn words_before_comment(line: [u8]) -> List<List<u8>> {
  words = line.words().map(word => copy word)
  copy words[..words.find_where(word => word == "#") else words.size]
}

test "of all short lines, only a comment is left unread" {
  alphabet = "7# \t,x"
  size = each(0..=6)
  for code in 0..6.pow(size) {
    line = List.filled_by(size, at => alphabet[code / 6.pow(at) % 6])
    words = words_before_comment(line)
    if words.any(word => word.has('#')) {
      expect parse_value(1, line) fails bad and bad.message().contains("comment")
      expect sheet_of(concat(["5 ", line])) fails bad and bad.message().contains("comment")
    } else if words.is_empty() {
      expect parse_value(1, line) is none
    } else if words is [word] and word.to_int() is some(number) {
      expect parse_value(1, line) == Integer.from_int(number)
      expect sheet_of(concat(["5 ", line])).samples == samples_of([(5, number)])
    } else {
      expect parse_value(1, line) fails BadLine { problem: :bad_raw, .. }
    }
  }
}

type Ending = lf | cr_lf | cr | nel | line_separator | paragraph_separator
type Lines = List<(Bool, Ending)> where it.size <= 5  // Each says whether it has a comment.

table text_of(ending: Ending) -> Str {
  :lf                  => "\n"
  :cr_lf               => "\r\n"
  :cr                  => "\r"
  :nel                 => "\u{85}"
  :line_separator      => "\u{2028}"
  :paragraph_separator => "\u{2029}"
}

test "however its lines end, a file gives all of its samples or is refused" (lines: Lines) {
  var text = ""
  for (has_comment, ending) in lines {
    text.add("1 2{if has_comment { " # note" } else { "" }}{text_of(ending)}")
  }

  text.add("1 2")
  if lines.all(line => line.1 is :lf | :cr_lf) {
    expect sheet_of(text).samples.size == lines.size + 1
  } else {
    expect sheet_of(text) fails BadLine { problem: :not_text, .. }
  }
}

test "a comment may have characters that share a byte with a line ending" {
  expect sheet_of("1 2 # \u{c5} \u{b0}C \u{2026} \u{2005} \u{a8}\u{a9}").samples.size == 1
}

test "a line of values has one whole number" {
  expect parse_value(1, " -12 # first") == big.Integer.from_int(-12)
  expect parse_value(1, " # nothing") is none
  expect parse_value(7, each("1 2", "1,024", "1.0")) fails BadLine { line: 7, problem: :bad_raw }
}

// Reads the user's files a line at a time. Blank lines and whatever follows a # are ignored.
import big { Integer }
import system
import ./formula { Sample }
import ./reading { parse_reading }

pub type Problem =
  | not_text
  | not_a_pair
  | bad_raw
  | bad_reading
  | mixed_places(places: Size, first_line: Int, first_places: Size)

pub data BadLine { line: Int, problem: Problem }

pub fn BadLine.message(self) -> Text {
  reason = match @problem {
    :not_text => "expected UTF-8 text, with lines that end in LF or CR LF"
    :not_a_pair => "expected a raw value and its reading, such as 512 25.0"
    :bad_raw => "a raw value has to be a whole number, such as 512"
    :bad_reading => "a reading has to be a plain decimal number, such as -25.0"
    :mixed_places(places, first_line, first_places) => "the reading has {places.with_noun("decimal place", "decimal places")}, but line {first_line}'s has {first_places}. If trailing zeros were left off, write them out"
  }

  "line {@line}: {reason}"
}

// Returns a line without its comment, which may be in any encoding.
fn content(line: Int, bytes: [u8]) -> Str {
  // In a file whose lines end in CR alone, one comment would hide all that follows it.
  if bytes.trim_end().has('\r') { fail BadLine { line, problem: :not_text } }
  bytes.cut('#').0.trim().utf8() else fail BadLine { line, problem: :not_text }
}

fn parse_raw(line: Int, text: Str) -> Integer {
  Integer.parse_decimal(text, system.no_limit) else fail BadLine { line, problem: :bad_raw }
}

// Samples whose readings all have the same number of decimal places.
pub data Sheet { samples: List<Sample> = [], places: Size = 0 }

// Adds a line that has a raw value and a reading, with spaces, tabs or a comma between them.
pub fn Sheet.add_line(edit self, line: Int, bytes: [u8]) {
  text = content(line, bytes)
  if text.is_empty() { return }
  fields = if text.has(',') {
    text.split(',').map(field => field.trim())
  } else {
    text.words().list()
  }

  [raw_text, reading_text] = fields else fail BadLine { line, problem: :not_a_pair }
  raw = parse_raw(line, raw_text)
  reading = parse_reading(reading_text) else fail BadLine { line, problem: :bad_reading }
  if @samples.first() is some(first) and reading.places != @places {
    fail BadLine { line, problem: :mixed_places(reading.places, first.line, @places) }
  }

  @places = reading.places
  @samples.push(Sample { line, raw, reading: reading.digits })
}

// Reads a line that has one raw value to convert, or nothing.
pub fn parse_value(line: Int, bytes: [u8]) -> Integer? {
  text = content(line, bytes)
  if text.is_empty() { none } else { parse_raw(line, text) }
}

// Reads the user's files a line at a time. Blank lines and comments are ignored.
import big { Integer }
import system
import ./formula { Sample }
import ./plain_decimal { is_decimal, parse_decimal, places_in, spells }

pub type Problem =
  | not_text
  | stray_hash
  | not_a_pair
  | bad_raw
  | bad_reading
  | mixed_places(places: Size, first_line: Int, first_places: Size)

pub data BadLine { line: Int, problem: Problem }

pub fn BadLine.message(self) -> Text {
  reason = match @problem {
    :not_text => "expected UTF-8 text, with lines that end in LF or CR LF"
    :stray_hash => "a # that touches other text may be damaged data. To write a comment, put a space on each side of its #"
    :not_a_pair => "expected a raw value and its reading, such as 512 25.0"
    :bad_raw => "a raw value has to be a whole number, such as 512"
    :bad_reading => "a reading has to be a plain decimal number, such as -25.0"
    :mixed_places(places, first_line, first_places) => "the reading has {places.with_noun("decimal place", "decimal places")}, but line {first_line}'s has {first_places}. If trailing zeros were left off, write them out"
  }

  "line {@line}: {reason}"
}

// Whether there's a # here, with white space or the line's edge on each side.
spec fn starts_comment(bytes: [u8], at: Int) -> Bool {
  bytes.get(at) == '#'
    and (bytes.get(at - 1) else ' ').is_space()
    and (bytes.get(at + 1) else ' ').is_space()
}

spec fn before_comment(bytes: [u8]) -> [u8] {
  bytes[..range_list(0, bytes.size).find_where(at => starts_comment(bytes, at)) else bytes.size]
}

// Only a line with nothing but white space before its comment may be passed over.
pub spec fn is_blank(bytes: [u8]) -> Bool {
  every byte in before_comment(bytes) { byte.is_space() }
}

// Whether it's still one line where lines end in CR, NEL, or Unicode's line or paragraph separator.
spec fn is_one_line(bytes: [u8]) -> Bool {
  not bytes.trim_end().has('\r')
    and not bytes.contains("\u{85}")
    and not bytes.contains("\u{2028}")
    and not bytes.contains("\u{2029}")
}

// This is about the whole line, since damage may have overwritten the end of its comment.
spec fn is_text(bytes: [u8]) -> Bool { is_utf8(bytes) and not bytes.has(0) }

spec fn is_legible(bytes: [u8]) -> Bool {
  is_text(bytes) and is_one_line(bytes) and not before_comment(bytes).has('#')
}

spec fn fields_of(bytes: [u8]) -> List<List<u8>> {
  text = before_comment(bytes).trim()
  if text.has(',') { text.parts(',').map(field => field.trim()) } else { text.word_list() }
}

spec fn is_whole(text: [u8]) -> Bool { is_decimal(text) and not text.has('.') }

// Whether the line has this sample's two numbers, and nothing else but a comment.
pub spec fn states_sample(bytes: [u8], sample: Sample, places: Int) -> Bool {
  fields = fields_of(bytes)
  fields.size == 2
    and spells(fields[0], sample.raw.value(), 0)
    and spells(fields[1], sample.reading.value(), places)
}

// Whether the line has this number, and nothing else but a comment.
pub spec fn states_value(bytes: [u8], raw: Integer) -> Bool {
  spells(before_comment(bytes).trim(), raw.value(), 0)
}

// Returns a line without its comment.
fn content(line: Int, bytes: [u8]) -> Str {
  claim succeeds == is_legible(bytes)
  claim if succeeds { result == before_comment(bytes).trim() }
  claim if succeeds { result.is_empty() == is_blank(bytes) }
  claim if fails bad { bad.line == line }

  // If a line's ending is damaged, or of another kind, its comment would hide what follows it.
  text = bytes.utf8() else fail BadLine { line, problem: :not_text }
  if bytes.has(0) or has_other_ending(bytes) { fail BadLine { line, problem: :not_text } }
  at = bytes.find_or_end('#')
  if at < bytes.size and not stands_alone(bytes, at) { fail BadLine { line, problem: :stray_hash } }
  prove before_comment(bytes) == bytes[..at] by {
    prove at == bytes.size or range_list(0, bytes.size)[at] == at
  }

  text[..at].trim()
}

fn has_other_ending(bytes: [u8]) -> Bool {
  bytes.trim_end().has('\r')
    or bytes.contains("\u{85}")
    or bytes.contains("\u{2028}")
    or bytes.contains("\u{2029}")
}

fn stands_alone(bytes: [u8], at: Int) -> Bool {
  (at == 0 or bytes[at - 1].is_space()) and (at == bytes.size - 1 or bytes[at + 1].is_space())
}

fn parse_raw(line: Int, text: Str) -> Integer {
  claim succeeds == is_whole(text)
  claim if succeeds { spells(text, result.value(), 0) }
  claim if fails bad { bad.line == line }

  Integer.parse_decimal(text, system.no_limit) else fail BadLine { line, problem: :bad_raw }
}

// Samples whose readings all have the same number of decimal places.
pub data Sheet { samples: List<Sample> = [], places: Size = 0 }

spec fn Sheet.accepts(self, bytes: [u8]) -> Bool {
  fields = fields_of(bytes)
  fields.size == 2
    and is_whole(fields[0])
    and is_decimal(fields[1])
    and (@samples.size == 0 or places_in(fields[1]) == @places)
}

// Adds a line that has a raw value and a reading, with spaces, tabs or a comma between them.
pub fn Sheet.add_line(edit self, line: Int, bytes: [u8]) {
  claim succeeds == (is_legible(bytes) and (is_blank(bytes) or (old self).accepts(bytes)))
  claim if fails bad { bad.line == line }
  claim if not is_text(bytes) { fails BadLine { problem: :not_text, .. } }
  claim if fails or is_blank(bytes) { self == old self }
  claim if succeeds and not is_blank(bytes) {
    @samples.last() is some(sample)
      and @samples == old @samples + [sample]
      and sample.line == line
      and states_sample(bytes, sample, @places)
  }

  // The samples that were read before keep their meaning.
  claim if not (old @samples).is_empty() { @places == old @places }

  text = content(line, bytes)
  if text.is_empty() { return }
  fields = if text.has(',') {
    text.split(',').map(field => field.trim())
  } else {
    text.words().list()
  }

  [raw_text, reading_text] = fields else fail BadLine { line, problem: :not_a_pair }
  raw = parse_raw(line, raw_text)
  reading = parse_decimal(reading_text) else fail BadLine { line, problem: :bad_reading }
  if @samples.first() is some(first) and reading.places != @places {
    fail BadLine { line, problem: :mixed_places(reading.places, first.line, @places) }
  }

  @places = reading.places
  @samples.push(Sample { line, raw, reading: reading.digits })
}

// Reads a line that has one raw value to convert, or nothing.
pub fn parse_value(line: Int, bytes: [u8]) -> Integer? {
  claim succeeds
    == (is_legible(bytes) and (is_blank(bytes) or is_whole(before_comment(bytes).trim())))
  claim if fails bad { bad.line == line }
  claim if not is_text(bytes) { fails BadLine { problem: :not_text, .. } }
  claim if succeeds {
    if result is some(raw) { states_value(bytes, raw) } else { is_blank(bytes) }
  }

  text = content(line, bytes)
  if text.is_empty() { none } else { parse_raw(line, text) }
}

import ./helpers { formula_of, integer, samples_of }
import ./plain_decimal { format_decimal }
import ./recovery { recover }

// Returns the gain and the offset, with a space between them.
fn offered(style: Style, formula: Formula, pairs: [(Int, Int)], places: Size = 0) -> Text? {
  DecimalFormula { gain, offset } =
    try in_decimals(recover([style], samples_of(pairs), places), style, formula)
  "{format_decimal(gain.digits, gain.places)} {format_decimal(offset.digits, offset.places)}"
}

test "the gain and the offset are each divided and rounded" {
  recovery = recover([:half_even], samples_of([(0, -400), (322, 3), (1001, 851)]), 1)
  expect in_decimals(recovery, :half_even, formula_of(6, -1919, 48)) == DecimalFormula {
    gain: PlainDecimal { digits: integer(125), places: 3 },
    offset: PlainDecimal { digits: integer(-39_979_167), places: 6 },
  }
}

test "a number is rounded the other way only if the nearest would miss a sample in its style" {
  thirds = [(0, 0), (3, 1), (300, 100)]  // 3 * 0.33333333 is below 1.
  expect offered(:floor, formula_of(1, 0, 3), thirds) == "0.33333334 0"
  expect offered(each(:half_away, :ceiling), formula_of(1, 0, 3), thirds) == "0.33333333 0"
  expect offered(:floor, formula_of(1, 0, 3), thirds + [(-3, -1)]) is none
}

test "the offset is rounded the other way before the gain is" {
  expect offered(:floor, formula_of(1, 1, 3), [(-1, 0), (2, 1)]) == "0.33333333 0.33333334"
}

test "more digits are given only if the readings need them, and at most 15" {
  third = formula_of(1, 0, 3)
  expect offered(:half_away, third, [(0, 0), (1, 33_333_333)], 8) == "0.33333333 0"
  expect offered(:half_away, third, [(0, 0), (1, 333_333_333)], 9) == "0.333333333 0"

  length = each(9..=16)
  offset = 1_234_567_891_234_567 / 10.pow(16 - length)
  expect offered(:half_away, formula_of(0, offset, 1), [(0, offset), (1, offset)])
    == if length <= 15 { some("0 {offset}") } else { none }
}

test "in half-either, the decimals have to hit a tie that went both ways" {
  expect offered(:half_either, formula_of(1, 0, 2), [(1, 1), (3, 1), (5, 3)]) == "0.5 0"
  expect offered(:half_either, formula_of(1, 0, 6), [(3, 1), (9, 1), (15, 3)]) is none
}

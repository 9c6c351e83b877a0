import ./plain_decimal { format_decimal }

fn text_of(value: Fraction, length: Length = 8, way: Way = :nearest) -> Text {
  PlainDecimal { digits, places } = to_length(value, length, way)
  format_decimal(digits, places)
}

fn rounded(top: Int, bottom: Int) -> Text { text_of(Fraction.of(top, bottom)) }

test "eight digits are kept, wherever the point is" {
  expect rounded(1919, 48) == "39.979167"
  expect rounded(4, 4964) == "0.00080580177"
  expect rounded(-1, 3) == "-0.33333333"
  expect rounded(99_999_999, 1) == "99999999"
  expect rounded(123_456_789_012, 1) == "123456790000"
}

test "a tie goes away from zero, and what's just short of one doesn't" {
  expect rounded(1, 4096) == "0.00024414063"
  expect rounded(-1, 4096) == "-0.00024414063"
  expect rounded(100_000_005, 1) == "100000010"
  expect rounded(100_000_004_999, 1000) == "100000000"
}

test "rounding can carry into a new digit" {
  expect rounded(999_999_995, 1_000_000_000) == "1"
  expect rounded(999_999_994, 1_000_000_000) == "0.99999999"
  expect rounded(-199_999_999, 2) == "-100000000"
}

test "the other way is on the far side of the fraction, even beside a power of ten" {
  (top, bottom, other) = each(
    (1, 3, "0.33333334"),
    (-2, 3, "-0.66666666"),
    (1, 4096, "0.00024414062"),
    (999_999_996, 1_000_000_000, "0.99999999"),
    (999_999_994, 1_000_000_000, "1"),
    (1_000_000_004, 1_000_000_000, "1.0000001"),
    (1_700_000_123, 1, "1700000200"),
  )

  expect text_of(Fraction.of(top, bottom), 8, :other) == other
}

test "a number that's exact at its length stays as it is" {
  way = each(Way.all)
  expect text_of(Fraction.of(-1, 8), each(8..=15), way) == "-0.125"
  expect text_of(Fraction.of(1_700_000_123, 1), 10, way) == "1700000123"
  expect text_of(Fraction.of(0, 3), 15, way) == "0"
}

test "zeros are dropped only after the point" {
  expect rounded(1, 8) == "0.125"
  expect rounded(-320, 8) == "-40"
  expect rounded(1500, 1) == "1500"
  expect rounded(0, each(1, 4096)) == "0"
}

test "no number is too large or too small to be written out" {
  (two, three) = (Integer.from_int(2), Integer.from_int(3))
  zeros = "0".repeat(400)
  expect text_of(Fraction { top: two.mul(tens(408)), bottom: three }) == "66666667{zeros}"
  expect text_of(Fraction { top: two, bottom: three.mul(tens(400)) }) == "0.{zeros}66666667"
}

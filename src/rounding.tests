// Rounds -2.5, -1.5, -0.75, -0.5, 0.25, 0.5, 1.5, 2.5 and 3.
fn rounded(style: Style) -> Text {
  [-10, -6, -3, -2, 1, 2, 6, 10, 12]
    .map(quarters => "{style.round(Fraction.of(quarters, 4))}")
    .join(" ")
}

test "each style rounds as its name says" {
  expect rounded(:half_away) == "-3 -2 -1 -1 0 1 2 3 3"
  expect rounded(:half_even) == "-2 -2 -1 0 0 0 2 2 3"
  expect rounded(:toward_zero) == "-2 -1 0 0 0 0 1 2 3"
  expect rounded(:floor) == "-3 -2 -1 -1 0 0 1 2 3"
  expect rounded(:ceiling) == "-2 -1 0 0 1 1 2 3 3"
  expect rounded(:half_either) == rounded(:half_even)
}

test "half-either can round a tie both ways, and anything else only to the nearest" {
  quarters = each(-12..=12)
  reading = each(-4..=4)
  expect Style.half_either.can_round(Fraction.of(quarters, 4), Integer.from_int(reading))
    == ((quarters - 4 * reading).abs() <= 2)
}

test "rounding toward zero gives 0 for twice as many values as any other reading" {
  zero = Integer.from_int(0)
  expect Style.toward_zero.limit(zero, :low) == Limit { value: Fraction.of(-2, 2), is_open: true }
  expect Style.toward_zero.limit(zero, :high) == Limit { value: Fraction.of(2, 2), is_open: true }
}

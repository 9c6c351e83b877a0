import ./helpers { integer, samples_of }

// When rounding down, these say that 10 <= value < 11 at 0, and that 20 <= value < 21 at 4.
fn limit_at(raw: Int, side: Side, side_at_0: Side, side_at_4: Side) -> Text {
  samples = samples_of([(0, 10), (4, 20)])
  a = Fence(:floor, samples[0], side_at_0)
  b = Fence(:floor, samples[1], side_at_4)
  limit = implied_limit(a, b, integer(raw), side) else return "none"
  expect implied_limit(b, a, integer(raw), side) == limit
  "{limit.value.top}/{limit.value.bottom} {if limit.is_open { "open" } else { "closed" }}"
}

test "two fences on one side limit the values between them" {
  expect limit_at(2, :low, :low, :low) == "120/8 closed"
  expect limit_at(2, :high, :high, :high) == "128/8 open"
  expect limit_at(2, :high, :low, :low) == "none"
  expect limit_at(8, :low, :low, :low) == "none"
}

test "two fences on opposite sides limit the values beyond them" {
  expect limit_at(8, :high, :low, :high) == "256/8 open"
  expect limit_at(-4, :low, :low, :high) == "-8/8 open"
  expect limit_at(2, each(Side.all), :low, :high) == "none"
}

test "an open fence doesn't open the limit at the other fence's own raw value" {
  expect limit_at(0, :low, :low, :high) == "80/8 closed"
}

import ./helpers { formula_of, samples_of }

test "a formula reproduces samples only if it gives every one of them" {
  fahrenheit = formula_of(9, 160, 5)
  samples = samples_of([(-40, -40), (37, 99), (100, 212)])
  expect fahrenheit.reproduces(:half_away, samples)
  expect not fahrenheit.reproduces(:floor, samples)  // 37 gives 98.6.
}

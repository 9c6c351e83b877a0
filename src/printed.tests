import ./helpers { samples_of }

fn rival_lines(pairs: [(Int, Int)]) -> (Int, Int)? {
  (a, b) = try find_rivals(samples_of(pairs))
  (a.line, b.line)
}

test "two readings of one raw value are found, however far apart" {
  expect rival_lines([(5, 1), (6, 1), (5, 1), (-5, 3), (5, 2)]) == (1, 5)
}

test "a repeated sample has no rival" {
  expect rival_lines([(5, 1), (-5, 2), (5, 1)]) is none
  expect rival_lines([]) is none
}

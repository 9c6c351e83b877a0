import ./helpers { samples_of }

fn rival_lines(pairs: [(Int, Int)], extent: Extent) -> List<Int> {
  find_rivals(samples_of(pairs), extent).map(rival => rival.line)
}

test "two readings of one raw value are found, however far apart" {
  expect rival_lines([(5, 1), (6, 1), (5, 1), (-5, 3), (5, 2)], each(Extent.first_two, :all))
    == [1, 5]
}

test "the search stops at the first two rivals, unless it's asked for all" {
  pairs = [(5, 1), (6, 1), (6, 2), (5, 3), (5, 4)]
  expect rival_lines(pairs, :first_two) == [2, 3]
  expect rival_lines(pairs, :all) == [2, 3, 1, 4, 1, 5]
}

test "a repeated sample has no rival" {
  extent = each(Extent.first_two, :all)
  expect rival_lines([(5, 1), (-5, 2), (5, 1)], extent).is_empty()
  expect rival_lines([], extent).is_empty()
}

import ./helpers { formula_of, integer, samples_of }
import ./recovery { recover }

fn is_offered(style: Style, formula: Formula, pairs: [(Int, Int)], places: Size = 0) -> Bool {
  in_decimals(recover([style], samples_of(pairs), places), style, formula) is not none
}

test "the gain and the offset are each divided and rounded" {
  recovery = recover([:half_even], samples_of([(0, -400), (322, 3), (1001, 851)]), 1)
  expect in_decimals(recovery, :half_even, formula_of(6, -1919, 48)) == DecimalFormula {
    gain: Reading { digits: integer(125), places: 3 },
    offset: Reading { digits: integer(-39_979_167), places: 6 },
  }
}

test "decimals aren't offered if they fall just short of a sample in its style" {
  thirds = [(0, 0), (3, 1), (300, 100)]  // 3 * 0.33333333 is below 1.
  expect not is_offered(:floor, formula_of(1, 0, 3), thirds)
  expect is_offered(each(:half_away, :ceiling), formula_of(1, 0, 3), thirds)
}

test "nor if a reading needs more than eight digits" {
  expect is_offered(:half_away, formula_of(1, 0, 3), [(0, 0), (1, 33_333_333)], 8)
  expect not is_offered(:half_away, formula_of(1, 0, 3), [(0, 0), (1, 333_333_333)], 9)
  expect not is_offered(:half_away, formula_of(0, 123_456_789, 1), [
    (0, 123_456_789),
    (1, 123_456_789),
  ])
}

test "in half-either, the decimals have to hit a tie that went both ways" {
  expect is_offered(:half_either, formula_of(1, 0, 2), [(1, 1), (3, 1), (5, 3)])
  expect not is_offered(:half_either, formula_of(1, 0, 6), [(3, 1), (9, 1), (15, 3)])
}

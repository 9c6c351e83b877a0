import ./conflict { intersect }
import ./helpers { integer, samples_of }

test "ties to even can leave just one formula" {
  samples = samples_of([(0, 0), (1, 2), (2, 2), (3, 4)])
  :region(region) = intersect(:half_even, samples) else panic("raw + 1/2 fits")
  limit = region.limit(integer(10), each(Side.all))
  expect limit.value.compare(fraction.Fraction.of(21, 2)) == 0 and not limit.is_open
}

test "a region keeps few edges however many samples it has" {
  pairs = List.filled_by(2000, raw => (raw, (raw * 987 + 5) / 1597))
  :region(region) = intersect(:floor, samples_of(pairs)) else panic("the samples fit")
  expect region.fences.size <= 4
}

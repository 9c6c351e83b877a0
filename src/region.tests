import ./helpers { all_small_readings, integer, samples_of }
import ./model { Printout, model_fits }

fn expect_same_as_model(style: Style, pairs: [(Int, Int)]) {
  match intersect(style, samples_of(pairs)) {
    :region(_) => expect model_fits(style, pairs)
    :unbounded => expect pairs.all(pair => pair == pairs[0])
    :conflict(group) => expect not model_fits(style, group.map(sample => pairs[sample.line - 1]))
  }
}

test "finds a region just when the model says that something fits" (printout: Printout) {
  expect_same_as_model(each(Style.all), printout.pairs())
}

test "agrees with the model on all small readings of four raw values" {
  style = each(Style.all)
  for pairs in all_small_readings() { expect_same_as_model(style, pairs) }
}

test "ties to even can leave just one formula" {
  samples = samples_of([(0, 0), (1, 2), (2, 2), (3, 4)])
  :region(region) = intersect(:half_even, samples) else panic("raw + 1/2 fits")
  limit = region.limit(integer(10), each(Side.all))
  expect limit.value.compare(fraction.Fraction.of(21, 2)) == 0 and not limit.is_open
}

test "a region keeps few edges however many samples it has" {
  pairs = List.filled_by(2000, raw => (raw, (raw * 987 + 5) / 1597))
  :region(region) = intersect(:floor, samples_of(pairs)) else panic("the samples fit")
  expect region.fences.size <= 4
}

import ./helpers { all_small_readings, samples_of }
import ./model { Printout, model_fits }

fn expect_same_as_model(style: Style, pairs: [(Int, Int)]) {
  match intersect(style, samples_of(pairs)) {
    :region(_) => expect model_fits(style, pairs)
    :unbounded => expect pairs.all(pair => pair == pairs[0])
    :conflict(group) => expect not model_fits(style, group.map(sample => pairs[sample.line - 1]))
  }
}

test "finds a region just when the model says that something fits" (printout: Printout) {
  expect_same_as_model(each(Style.all), printout.pairs())
}

test "agrees with the model on all small readings of four raw values" {
  style = each(Style.all)
  for pairs in all_small_readings() { expect_same_as_model(style, pairs) }
}

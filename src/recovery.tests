import ./helpers { samples_of, without }
import ./model { Printout, model_fits }

fn expect_no_spare(pairs: [(Int, Int)]) {
  recovery = recover(Style.all, samples_of(pairs), 0) catch _ { return }
  for attempt in recovery.attempts {
    :conflict(group) = attempt.outcome else continue
    named = group.map(sample => pairs[sample.line - 1])
    expect not model_fits(attempt.style, named)
    for at in 0..named.size { expect model_fits(attempt.style, without(named, at)) }
  }
}

test "each style's conflict needs all of its samples" (printout: Printout) {
  expect_no_spare(printout.pairs())
}

test "the same holds for any three small samples, even of one raw value" {
  samples = List.filled_by(9, code => (code / 3, code % 3 - 1))
  for a in samples {
    for b in samples {
      for c in samples { expect_no_spare([a, b, c]) }
    }
  }
}

import ./helpers { all_small_readings, integer, samples_of, small }
import ./model { Printout, model_fits, model_round }
import ./recovery { recover }
import ./rounding { styles_to_try }

type Query = Int where -20 <= it <= 20

fn range_at(styles: [Style], pairs: [(Int, Int)], raw: Int) -> (Int, Int)? {
  recovery = recover(styles, samples_of(pairs), 0) catch _ { return none }
  if recovery.best() is none { return none }
  conversion = convert(recovery, integer(raw))
  (small(conversion.lowest), small(conversion.highest))
}

// A reading is possible if something would still fit with that reading as one more sample.
fn expect_exact_range(styles: [Style], pairs: [(Int, Int)], raw: Int) {
  (lowest, highest) = range_at(styles, pairs, raw) else return
  for reading in [lowest - 1, lowest, highest, highest + 1] {
    is_possible = styles.any(style => model_fits(style, pairs + [(raw, reading)]))
    expect is_possible == (lowest <= reading <= highest)
  }
}

test "the range is no wider and no narrower than the model's" (printout: Printout, raw: Query) {
  expect_exact_range(Style.all, printout.pairs(), raw)
  expect_exact_range(styles_to_try([]), printout.pairs(), raw)
  for style in Style.all { expect_exact_range([style], printout.pairs(), raw) }
}

test "the same holds for all small readings of four raw values" {
  style = each(Style.all)
  for pairs in all_small_readings() {
    for raw in -3..=7 { expect_exact_range([style], pairs, raw) }
  }
}

test "the lost program's own reading is always in the range" (printout: Printout, raw: Query) {
  styles = each(Style.all.list(), styles_to_try([]) + [printout.style], [printout.style])
  (lowest, highest) = range_at(styles, Printout { ..printout, slips: [] }.pairs(), raw) else {
    expect printout.raws.all(other => other == printout.raws[0])
    return
  }

  expect lowest <= printout.reading(raw) <= highest
}

test "samples above zero don't settle how the program rounded below it" {
  pairs = List.filled_by(300, raw => (raw + 3, (raw + 3) / 3))
  expect range_at([:floor], pairs, -2) == (-1, -1)
  expect range_at([:toward_zero], pairs, -2) == (0, 0)
  expect range_at(Style.all, pairs, -2) == (-1, 0)
}

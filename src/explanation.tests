import ./helpers { all_small_readings, samples_of, without }
import ./model { Printout, model_fits, model_round }
import ./recovery { recover }
import ./rounding { Style, styles_to_try }

fn anything_fits(styles: [Style], pairs: [(Int, Int)]) -> Bool {
  styles.any(style => model_fits(style, pairs))
}

fn some_styles() -> List<Style> {
  styles_to_try(each([], [Style.half_either], Style.all.list()))
}

fn expect_same_as_model(styles: [Style], pairs: [(Int, Int)]) {
  if anything_fits(styles, pairs) { return }
  recovery = recover(styles, samples_of(pairs), 0)
  group = conflicting_group(recovery)
  named = group.map(sample => pairs[sample.line - 1])
  expect not anything_fits(styles, named)
  for at, sample in group {
    expect anything_fits(styles, without(named, at))
    expect is_suspect(recovery, sample) == anything_fits(styles, without(pairs, sample.line - 1))
  }
}

test "the group conflicts in every style, and needs each of its samples" (printout: Printout) {
  expect_same_as_model(some_styles(), printout.pairs())
}

test "the same holds for all small readings of four raw values" {
  styles = some_styles()
  for pairs in all_small_readings() { expect_same_as_model(styles, pairs) }
}

test "one misprint among many samples is the only suspect" {
  var pairs =
    List.filled_by(100, at => (at * 37 % 100, model_round(:half_away, at * 37 % 100 * 500, 93)))
  misprint = each(0, 1, 50, 99)
  pairs[misprint].1 += 9
  recovery = recover(some_styles(), samples_of(pairs), 0)
  group = conflicting_group(recovery)
  expect group.size == 3
  expect group.filter(sample => is_suspect(recovery, sample)).map(sample => sample.line)
    == [misprint + 1]
}

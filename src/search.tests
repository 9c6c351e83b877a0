import ./helpers { samples_of, small }
import ./model { Printout, Small, model_choices, model_round }
import ./rounding { styles_to_try }

type Limit = Int where 0 <= it <= 5
type Scatter = List<(Small, Small)> where it.size <= 7

fn choices_of(styles: [Style], pairs: [(Int, Int)], limit: Size) -> Set<List<(Int, Int)>> {
  Set.of(smallest_choices(styles, samples_of(pairs), limit)
    .map(choice => { choice.map(pair => (small(pair.raw), small(pair.reading))) }))
}

fn expect_same_as_model(pairs: [(Int, Int)], limit: Size) {
  styles = styles_to_try(each([], [Style.half_either], [Style.floor, Style.half_even]))
  expect choices_of(styles, pairs, limit)
    == Set.of(model_choices(styles, pairs).filter(choice => choice.size <= limit))
}

test "finds the model's choices in a printout with slips" (printout: Printout, limit: Limit) {
  expect_same_as_model(printout.pairs(), limit)
}

test "finds the model's choices in samples that follow no formula" (pairs: Scatter, limit: Limit) {
  expect_same_as_model(pairs.map(pair => (Int(pair.0), Int(pair.1))), limit)
}

test "ten misprints among many samples are the only choice, even if they're repeated" {
  var pairs = List.filled_by(100, at => (at * 37, model_round(:half_away, at * 37 * 500, 93)))
  for at in 0..100 by 10 { pairs[at].1 += at + 5 }
  misprints = List.filled_by(10, at => pairs[at * 10])
  expect choices_of([:half_away], pairs + misprints, 10) == Set.of([misprints])
  expect choices_of([:half_away], pairs + misprints, 9).is_empty()
}

test "in half-either, each tie that's printed both ways doubles the choices" {
  pairs = List.filled_by(20, at => (at / 2 * 2 + 1, (at + 1) / 2))
  expect choices_of([:half_either], pairs, 10).size == 1024
}

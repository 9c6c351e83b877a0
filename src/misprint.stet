// Decides which samples --misprints sets aside, or why it can't help.
import ./choice { pair_of, smallest_choices }
import ./formula { Sample }
import ./recovery { Recovery, recover }
import ./rounding { Style, styles_to_try }

pub type Allowance = Int where 1 <= it <= 10

// A sample is a misprint if it's in every smallest choice, and doubtful if it's in only some.
pub data Reject { sample: Sample, is_misprint: Bool }

// Both lists are in the file's order.
data Selection { accepted: List<Sample>, set_aside: List<Reject> }

pub type Obstacle = floating_point | not_enough(Allowance) | too_few

// `recovery` is of the accepted samples. If there's an obstacle, that's all of them.
pub data Finding { recovery: Recovery, set_aside: List<Reject> = [], obstacle: Obstacle? = none }

// Recovers the formulas. If the samples conflict and there's an allowance, it tries to do so
// without the misprints. `named` has the styles that --rounding named.
pub fn examine(named: [Style], samples: [Sample], places: Size, allowance: Allowance?) -> Finding {
  styles = styles_to_try(named)
  recovery = recover(styles, samples, places)
  if recovery.best() is not none { return Finding { recovery } }
  limit = allowance else return Finding { recovery }
  selection = select(named, samples, limit) catch obstacle { return Finding { recovery, obstacle } }
  Finding { recovery: recover(styles, selection.accepted, places), set_aside: selection.set_aside }
}

// Sets aside each sample that's in any smallest choice, or fails with the first obstacle that
// applies.
fn select(named: [Style], samples: [Sample], allowance: Allowance) -> Selection {
  choices = smallest_choices(styles_to_try(named), samples, allowance)

  // Ties that floating point sent both ways mustn't be thrown away as typos.
  to_beat = if choices.first() is some(choice) { choice.size } else { allowance + 1 }
  if named.is_empty()
      and to_beat > 0
      and not smallest_choices([:half_either], samples, to_beat - 1).is_empty() {
    fail Obstacle.floating_point
  }

  if choices.is_empty() { fail Obstacle.not_enough(allowance) }
  var accepted = List<Sample>(), set_aside = List<Reject>()
  for sample in samples {
    pair = pair_of(sample)
    if choices.any(choice => choice.has(pair)) {
      set_aside.push(Reject { sample, is_misprint: choices.all(choice => choice.has(pair)) })
    } else {
      accepted.push(sample)
    }
  }

  if accepted.all(sample => sample.raw == accepted[0].raw) { fail Obstacle.too_few }
  Selection { accepted, set_aside }
}

// Decides which samples --misprints sets aside, or why it can't help.
import big { Integer }
import ./choice {
  Pair, Pairs, has_same_pairs, includes, is_choice, is_smallest, needs_at_least, pair_of, rest_of,
}
import ./conversion { convert }
import ./formula { Candidate, Sample }
import ./recovery { Recovery, recover }
import ./rounding { Style, styles_to_try }
import ./search { smallest_choices }
import ./spare { fewer_still_fit, something_fits }

pub type Allowance = Int where 1 <= it <= 10

// A sample is a misprint if it's in every smallest choice, and doubtful if it's in only some.
pub data Reject { sample: Sample, is_misprint: Bool }

// Both lists are in the file's order.
data Selection { accepted: List<Sample>, set_aside: List<Reject> }

pub type Obstacle = floating_point | not_enough(Allowance) | too_few

// `recovery` is of the accepted samples. If there's an obstacle, that's all of them.
pub data Finding { recovery: Recovery, set_aside: List<Reject> = [], obstacle: Obstacle? = none }

spec fn is_in_any(styles: [Style], samples: [Sample], sample: Sample) -> Bool {
  any choice: Pairs {
    is_smallest(styles, samples, choice) and includes(choice, sample)
  }
}

spec fn is_in_all(styles: [Style], samples: [Sample], sample: Sample) -> Bool {
  every choice: Pairs {
    if is_smallest(styles, samples, choice) { includes(choice, sample) }
  }
}

spec fn are_sorted_out(
  styles: [Style],
  samples: [Sample],
  accepted: [Sample],
  set_aside: [Reject],
) -> Bool {
  accepted == samples.filter(sample => not is_in_any(styles, samples, sample))
    and set_aside.map(reject => reject.sample)
      == samples.filter(sample => is_in_any(styles, samples, sample))
    and every reject in set_aside {
      reject.is_misprint == is_in_all(styles, samples, reject.sample)
    }
}

spec fn half_either_does_better(styles: [Style], samples: [Sample], allowance: Int) -> Bool {
  any choice: Pairs {
    is_choice([:half_either], samples, choice)
      and choice.size <= allowance
      and needs_at_least(styles, samples, choice.size + 1)
  }
}

spec fn leaves_two_raws(styles: [Style], samples: [Sample]) -> Bool {
  any a in samples {
    any b in samples {
      a.raw != b.raw and not is_in_any(styles, samples, a) and not is_in_any(styles, samples, b)
    }
  }
}

spec fn first_obstacle(named: [Style], samples: [Sample], allowance: Allowance) -> Obstacle? {
  styles = styles_to_try(named)
  if named.is_empty() and half_either_does_better(styles, samples, allowance) {
    :floating_point
  } else if needs_at_least(styles, samples, allowance + 1) {
    :not_enough(allowance)
  } else if not leaves_two_raws(styles, samples) {
    :too_few
  } else {
    none
  }
}

// Recovers the formulas. If the samples conflict and there's an allowance, it tries to do so
// without the misprints. `named` has the styles that --rounding named.
pub fn examine(named: [Style], samples: [Sample], places: Size, allowance: Allowance?) -> Finding {
  spec tried = styles_to_try(named)

  claim if fails {
    every sample in samples { sample.raw == samples[0].raw }
  }

  claim if succeeds {
    result.recovery.styles() == tried and result.recovery.places == places
  }

  claim if succeeds {
    if allowance is some(limit) and not something_fits(tried, samples) {
      result.obstacle == first_obstacle(named, samples, limit)
    } else {
      result.obstacle is none
    }
  }

  claim if succeeds {
    if allowance is none or something_fits(tried, samples) or result.obstacle is not none {
      result.recovery.samples == samples and result.set_aside.is_empty()
    } else {
      are_sorted_out(tried, samples, result.recovery.samples, result.set_aside)
        and result.recovery.best() is not none
    }
  }

  styles = styles_to_try(named)
  recovery = recover(styles, samples, places)
  if recovery.best() is not none { return Finding { recovery } }
  limit = allowance else return Finding { recovery }
  selection = select(named, samples, limit) catch obstacle { return Finding { recovery, obstacle } }
  Finding { recovery: recover(styles, selection.accepted, places), set_aside: selection.set_aside }
}

// Sets aside each sample that's in any smallest choice, or fails with the first obstacle that
// applies.
fn select(named: [Style], samples: [Sample], allowance: Allowance) -> Selection {
  spec tried = styles_to_try(named)

  claim if fails obstacle {
    first_obstacle(named, samples, allowance) == obstacle
  } else {
    first_obstacle(named, samples, allowance) is none
  }

  claim if succeeds {
    are_sorted_out(tried, samples, result.accepted, result.set_aside)
  }

  claim if succeeds { something_fits(tried, result.accepted) }
  claim if succeeds {
    any sample in result.accepted { sample.raw != result.accepted[0].raw }
  }

  styles = styles_to_try(named)
  choices = smallest_choices(styles, samples, allowance)

  // Ties that floating point sent both ways mustn't be thrown away as typos.
  if named.is_empty() and half_either_needs_fewer(choices, samples, allowance) {
    fail Obstacle.floating_point
  }

  if choices.is_empty() { fail Obstacle.not_enough(allowance) }
  selection = sort_out(styles, samples, choices)
  accepted = selection.accepted
  if accepted.all(sample => sample.raw == accepted[0].raw) { fail Obstacle.too_few }
  proof fewer_still_fit(styles, rest_of(samples, choices[0]), accepted)
  selection
}

// Whether half-either has a choice within the allowance that's smaller than the other styles'
// `choices`. Those are all of one size, and there are none if they'd be over the allowance.
fn half_either_needs_fewer(choices: [Pairs], samples: [Sample], allowance: Allowance) -> Bool {
  to_beat = if choices.first() is some(choice) { choice.size } else { allowance + 1 }

  // If the samples fit as they are, the choice is empty, and nothing can be smaller than that.
  if to_beat == 0 { return false }
  not smallest_choices([:half_either], samples, to_beat - 1).is_empty()
}

// Sets aside the lines that are in any of the smallest choices, and accepts the others.
fn sort_out(styles: [Style], samples: [Sample], choices: [Pairs]) -> Selection {
  proved require are_all_the_smallest(styles, samples, choices)

  claim are_sorted_out(styles, samples, result.accepted, result.set_aside)

  suspects = pairs_in_any(choices)
  var accepted = List<Sample>(), set_aside = List<Reject>()
  for at, sample in samples {
    invariant accepted == samples[..at].filter(done => not is_in_any(styles, samples, done))
    invariant set_aside.map(reject => reject.sample)
      == samples[..at].filter(done => is_in_any(styles, samples, done))

    pair = pair_of(sample)
    proof found_choices_decide(styles, samples, choices, sample)
    prove suspects.has(pair) == is_in_any(styles, samples, sample)
    prove choices.all(choice => choice.has(pair)) == is_in_all(styles, samples, sample)
    if suspects.has(pair) {
      set_aside.push(Reject { sample, is_misprint: choices.all(choice => choice.has(pair)) })
    } else {
      accepted.push(sample)
    }
  }

  Selection { accepted, set_aside }
}

// There can be over a thousand choices, which are too many to search for each line.
fn pairs_in_any(choices: [Pairs]) -> Set<Frozen<Pair>> {
  claim every pair: Frozen<Pair> {
    result.has(pair) == any choice in choices { choice.has(pair) }
  }

  var pairs = Set<Frozen<Pair>>()
  for choice in choices { pairs.extend(choice) }
  pairs
}

// Whether `found` has each smallest choice, though perhaps in another order, and nothing else.
spec fn are_all_the_smallest(styles: [Style], samples: [Sample], found: [Pairs]) -> Bool {
  (every own in found { is_smallest(styles, samples, own) }) and every choice: Pairs {
    if is_smallest(styles, samples, choice) {
      any own in found { has_same_pairs(own, choice) }
    }
  }
}

proof fn found_choices_decide(styles: [Style], samples: [Sample], found: [Pairs], sample: Sample) {
  require are_all_the_smallest(styles, samples, found)

  claim is_in_any(styles, samples, sample) == any own in found { own.has(pair_of(sample)) }
  claim is_in_all(styles, samples, sample) == every own in found { own.has(pair_of(sample)) }
}

// Whichever smallest choice holds the real typos, and whichever formula the lost program had, what
// it printed for `raw` is in the range. So it printed exactly what's marked certain.
pub proof fn covers_every_choice(
  styles: List<Style>,
  samples: List<Sample>,
  finding: Finding,
  typos: Pairs,
  style: Style,
  lost: Candidate,
  raw: Integer,
  printed: Integer,
) {
  require are_sorted_out(styles, samples, finding.recovery.samples, finding.set_aside)
  require finding.recovery.styles() == styles, styles.has(style)
  require is_smallest(styles, samples, typos)
  require lost.also_prints(style, rest_of(samples, typos), raw, printed)

  claim if convert(finding.recovery, raw) returns conversion {
    conversion.lowest.value() <= printed.value() <= conversion.highest.value()
      and if conversion.is_certain() { conversion.reading.value() == printed.value() }
  }

  accepted_are_in_rest(styles, samples, typos, finding.recovery.samples)
  prove lost.also_prints(style, finding.recovery.samples, raw, printed)
  prove any attempt in finding.recovery.attempts { attempt.style == style }
}

proof fn accepted_are_in_rest(
  styles: [Style],
  samples: [Sample],
  choice: Pairs,
  accepted: [Sample],
) {
  require is_smallest(styles, samples, choice)
  require accepted == samples.filter(sample => not is_in_any(styles, samples, sample))

  claim every sample in accepted { rest_of(samples, choice).has(sample) }
}

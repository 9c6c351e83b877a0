// Decides which samples --misprints sets aside, or why it can't help.
import ./choice {
  Pair, Pairs, has_same_pairs, includes, is_choice, is_smallest, needs_at_least, pair_of, rest_of,
}
import ./conflict { fewer_still_fit, something_fits }
import ./formula { Sample }
import ./rounding { Style, styles_to_try }
import ./search { smallest_choices }

pub type Allowance = Int where 1 <= it <= 10

// A sample is a misprint if it's in every smallest choice, and doubtful if it's in only some.
pub data Reject { sample: Sample, is_misprint: Bool }

// Both lists are in the file's order.
pub data Selection { accepted: List<Sample>, set_aside: List<Reject> }

// What a conflict's message ends with. `floating_point` suggests half-either, and is the only one
// that can apply without an allowance.
pub type Obstacle = floating_point | not_enough(Allowance) | too_few

pub spec fn is_in_any(styles: [Style], samples: [Sample], sample: Sample) -> Bool {
  any choice: Pairs {
    is_smallest(styles, samples, choice) and includes(choice, sample)
  }
}

spec fn is_in_all(styles: [Style], samples: [Sample], sample: Sample) -> Bool {
  every choice: Pairs {
    if is_smallest(styles, samples, choice) { includes(choice, sample) }
  }
}

pub spec fn are_sorted_out(
  styles: [Style],
  samples: [Sample],
  accepted: [Sample],
  set_aside: [Reject],
) -> Bool {
  accepted == samples.filter(sample => not is_in_any(styles, samples, sample))
    and set_aside.map(reject => reject.sample)
      == samples.filter(sample => is_in_any(styles, samples, sample))
    and every reject in set_aside {
      reject.is_misprint == is_in_all(styles, samples, reject.sample)
    }
}

spec fn half_either_does_better(styles: [Style], samples: [Sample], allowance: Int) -> Bool {
  any choice: Pairs {
    is_choice([:half_either], samples, choice)
      and choice.size <= allowance
      and needs_at_least(styles, samples, choice.size + 1)
  }
}

spec fn leaves_two_raws(styles: [Style], samples: [Sample]) -> Bool {
  any a in samples {
    any b in samples {
      a.raw != b.raw and not is_in_any(styles, samples, a) and not is_in_any(styles, samples, b)
    }
  }
}

pub spec fn first_obstacle(named: [Style], samples: [Sample], allowance: Allowance) -> Obstacle? {
  styles = styles_to_try(named)
  if named.is_empty() and half_either_does_better(styles, samples, allowance) {
    :floating_point
  } else if needs_at_least(styles, samples, allowance + 1) {
    :not_enough(allowance)
  } else if not leaves_two_raws(styles, samples) {
    :too_few
  } else {
    none
  }
}

// Sets aside each sample that's in any smallest choice, or fails with the first obstacle that
// applies.
pub fn select(named: [Style], samples: [Sample], allowance: Allowance) -> Selection {
  spec tried = styles_to_try(named)

  claim if fails obstacle {
    first_obstacle(named, samples, allowance) == obstacle
  } else {
    first_obstacle(named, samples, allowance) is none
  }

  claim if succeeds {
    are_sorted_out(tried, samples, result.accepted, result.set_aside)
  }

  claim if succeeds { something_fits(tried, result.accepted) }
  claim if succeeds {
    any sample in result.accepted { sample.raw != result.accepted[0].raw }
  }

  styles = styles_to_try(named)
  choices = smallest_choices(styles, samples, allowance)

  // Ties that floating point sent both ways mustn't be thrown away as typos.
  if named.is_empty() and half_either_needs_fewer(choices, samples, allowance) {
    fail Obstacle.floating_point
  }

  if choices.is_empty() { fail Obstacle.not_enough(allowance) }
  selection = sort_out(styles, samples, choices)
  accepted = selection.accepted
  if accepted.all(sample => sample.raw == accepted[0].raw) { fail Obstacle.too_few }
  proof fewer_still_fit(styles, rest_of(samples, choices[0]), accepted)
  selection
}

// Whether half-either has a choice within the allowance that's smaller than the other styles'
// `choices`. Those are all of one size, and there are none if they'd be over the allowance.
fn half_either_needs_fewer(choices: [Pairs], samples: [Sample], allowance: Allowance) -> Bool {
  to_beat = if choices.first() is some(choice) { choice.size } else { allowance + 1 }

  // If the samples fit as they are, the choice is empty, and nothing can be smaller than that.
  if to_beat == 0 { return false }
  not smallest_choices([:half_either], samples, to_beat - 1).is_empty()
}

// Sets aside the lines that are in any of the smallest choices, and accepts the others.
fn sort_out(styles: [Style], samples: [Sample], choices: [Pairs]) -> Selection {
  proved require are_all_the_smallest(styles, samples, choices)

  claim are_sorted_out(styles, samples, result.accepted, result.set_aside)

  suspects = pairs_in_any(choices)
  var accepted = List<Sample>(), set_aside = List<Reject>()
  for at, sample in samples {
    invariant accepted == samples[..at].filter(done => not is_in_any(styles, samples, done))
    invariant set_aside.map(reject => reject.sample)
      == samples[..at].filter(done => is_in_any(styles, samples, done))

    pair = pair_of(sample)
    proof found_choices_decide(styles, samples, choices, sample)
    prove suspects.has(pair) == is_in_any(styles, samples, sample)
    prove choices.all(choice => choice.has(pair)) == is_in_all(styles, samples, sample)
    if suspects.has(pair) {
      set_aside.push(Reject { sample, is_misprint: choices.all(choice => choice.has(pair)) })
    } else {
      accepted.push(sample)
    }
  }

  Selection { accepted, set_aside }
}

// There can be over a thousand choices, which are too many to search for each line.
fn pairs_in_any(choices: [Pairs]) -> Set<Frozen<Pair>> {
  claim every pair: Frozen<Pair> {
    result.has(pair) == any choice in choices { choice.has(pair) }
  }

  var pairs = Set<Frozen<Pair>>()
  for choice in choices { pairs.extend(choice) }
  pairs
}

// Whether `found` has each smallest choice, though perhaps in another order, and nothing else.
spec fn are_all_the_smallest(styles: [Style], samples: [Sample], found: [Pairs]) -> Bool {
  (every own in found { is_smallest(styles, samples, own) }) and every choice: Pairs {
    if is_smallest(styles, samples, choice) {
      any own in found { has_same_pairs(own, choice) }
    }
  }
}

proof fn found_choices_decide(styles: [Style], samples: [Sample], found: [Pairs], sample: Sample) {
  require are_all_the_smallest(styles, samples, found)

  claim is_in_any(styles, samples, sample) == any own in found { own.has(pair_of(sample)) }
  claim is_in_all(styles, samples, sample) == every own in found { own.has(pair_of(sample)) }
}

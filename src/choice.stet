// Says what a choice is: a set of samples without which a formula fits the rest. search.stet finds
// the smallest ones.
import big { Integer }
import ./formula { Candidate, Sample }
import ./rounding { Style }

// A sample without its line. Lines that have the same pair count once, and go or stay together.
pub data Pair { raw: Integer, reading: Integer }

// The search keeps many thousands of these, so they share their numbers.
pub type Pairs = List<Frozen<Pair>>

pub fn pair_of(sample: Sample) -> Frozen<Pair> {
  Frozen.of(Pair { raw: sample.raw, reading: sample.reading })
}

pub spec fn includes(choice: [Frozen<Pair>], sample: Sample) -> Bool {
  any pair in choice { pair.raw == sample.raw and pair.reading == sample.reading }
}

pub spec fn rest_of(samples: [Sample], choice: [Frozen<Pair>]) -> [Sample] {
  samples.filter(sample => not includes(choice, sample))
}

pub spec fn fits_without(style: Style, samples: [Sample], choice: [Frozen<Pair>]) -> Bool {
  any formula: Candidate { formula.fits(style, rest_of(samples, choice)) }
}

pub spec fn is_choice(styles: [Style], samples: [Sample], choice: [Frozen<Pair>]) -> Bool {
  any style in styles { fits_without(style, samples, choice) }
}

// Whether every choice has this many samples or more.
pub spec fn needs_at_least(styles: [Style], samples: [Sample], size: Int) -> Bool {
  every choice: Pairs {
    if is_choice(styles, samples, choice) { choice.size >= size }
  }
}

// A list that repeats a pair, or has one that no sample does, is never the smallest.
pub spec fn is_smallest(styles: [Style], samples: [Sample], choice: [Frozen<Pair>]) -> Bool {
  is_choice(styles, samples, choice) and needs_at_least(styles, samples, choice.size)
}

pub spec fn is_within(some_pairs: [Frozen<Pair>], pairs: [Frozen<Pair>]) -> Bool {
  every pair in some_pairs { pairs.has(pair) }
}

pub spec fn has_same_pairs(a: [Frozen<Pair>], b: [Frozen<Pair>]) -> Bool {
  is_within(a, b) and is_within(b, a)
}

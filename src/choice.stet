// Finds the smallest choices. A choice is a set of samples without which a formula fits the rest.
import big { Integer }
import ./formula { Sample }
import ./region { intersect }
import ./rounding { Style }

// A sample without its line. Lines that have the same pair count once, and go or stay together.
pub data Pair { raw: Integer, reading: Integer }

// The search keeps many thousands of these, so they share their numbers.
pub type Pairs = List<Frozen<Pair>>

pub fn pair_of(sample: Sample) -> Frozen<Pair> {
  Frozen.of(Pair { raw: sample.raw, reading: sample.reading })
}

// No formula of this style fits a set of samples that has all of these pairs.
data Conflict { style: Style, pairs: Pairs }

// An attempt to fit the samples in one style, without some of them.
data Trial { style: Style, left_out: Pairs }

// Returns the smallest choices over all of the styles, or none if they're larger than `limit`. One
// that works in several styles is there once for each.
//
// A choice has to include a sample from every conflict. So a trial that still has a conflict is
// followed by at most three others, each of which also leaves out one of that conflict's samples.
pub fn smallest_choices(styles: [Style], samples: [Sample], limit: Size) -> List<Pairs> {
  var known = List<Conflict>()
  var trials = styles.map(style => Trial { style, left_out: [] })
  for size in 0..limit + 1 {
    var choices = List<Pairs>(), next = Set<Trial>()
    for trial in trials {
      conflict = find_conflict(edit known, samples, trial) else {
        choices.push(trial.left_out)
        continue
      }

      if size == limit { continue }
      for pair in conflict.pairs { next.put(trial.without(pair)) }
    }

    if not choices.is_empty() { return choices }
    trials = next.into_list()
  }

  []
}

// The pairs are kept in order, so that trials are equal if they leave out the same ones.
fn Trial.without(self, pair: Frozen<Pair>) -> Trial {
  var left_out = @left_out
  left_out.insert(@left_out.partition_point(other => is_before(other, pair)), pair)
  Trial { style: @style, left_out }
}

fn is_before(a: Pair, b: Pair) -> Bool {
  if a.raw == b.raw { a.reading.compare(b.reading) < 0 } else { a.raw.compare(b.raw) < 0 }
}

// Returns a conflict among the samples that the trial keeps, or none if a formula fits them.
//
// Going through the samples is the slow part, so that's only done if the trial breaks up every
// known conflict. By the skew form of Bollobás's theorem on pairs of sets, a style then gathers at
// most 286 conflicts, which is 13 choose 3, in the 88,573 trials that a limit of 10 can take.
fn find_conflict(edit known: List<Conflict>, samples: [Sample], trial: Trial) -> Conflict? {
  if known.last_where(conflict => trial.keeps(conflict)) is some(conflict) { return conflict }
  rest = samples.filter(sample => not trial.left_out.has(pair_of(sample)))
  :conflict(group) = intersect(trial.style, rest) else return none
  conflict = Conflict { style: trial.style, pairs: group.map(sample => pair_of(sample)) }
  known.push(conflict)
  conflict
}

fn Trial.keeps(self, conflict: Conflict) -> Bool {
  conflict.style == @style and not conflict.pairs.any(pair => @left_out.has(pair))
}

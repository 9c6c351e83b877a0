// Finds the smallest choices, by trying to fit the samples without more and more of them.
import ./choice {
  Pair, Pairs, fits_without, has_same_pairs, includes, is_choice, is_smallest, is_within,
  needs_at_least, pair_of,
}
import ./conflict { is_conflict }
import ./formula { Sample }
import ./rounding { Style }
import ./shortlist { Shortlist }

// The pairs of some samples that no formula fits in this style.
data Conflict { style: Style, pairs: Pairs }

// Whether every choice in the conflict's style has one of its pairs.
spec fn Conflict.holds(self, samples: [Sample]) -> Bool {
  every choice: Pairs {
    if fits_without(@style, samples, choice) {
      any pair in @pairs { choice.has(pair) }
    }
  }
}

// The conflicts that the trials so far have met, and each style's shortlist for finding more.
data ConflictCache { conflicts: List<Conflict> = [], shortlists: Map<Style, Shortlist> = Map() }

spec fn ConflictCache.holds(self, samples: [Sample]) -> Bool {
  (every conflict in @conflicts { conflict.holds(samples) })
    and every style, shortlist in @shortlists {
      shortlist.style == style and shortlist.is_of(samples)
    }
}

// An attempt to fit the samples in one style, without some of them.
data Trial { style: Style, left_out: Pairs }

// Whether it's in one of the styles, and leaves out this many different pairs.
spec fn Trial.is_at(self, styles: [Style], size: Int) -> Bool {
  styles.has(@style) and @left_out.size == size and @left_out.all_distinct(pair => pair)
}

spec fn Trial.fits(self, samples: [Sample]) -> Bool { fits_without(@style, samples, @left_out) }

// Whether it leaves out one more pair than the earlier trial, and repeats none.
spec fn Trial.follows(self, earlier: Trial) -> Bool {
  @style == earlier.style
    and @left_out.size == earlier.left_out.size + 1
    and if earlier.left_out.all_distinct(pair => pair) { @left_out.all_distinct(pair => pair) }
}

// Whether it leaves out nothing but this pair and those of the earlier trial.
spec fn Trial.adds(self, earlier: Trial, pair: Frozen<Pair>) -> Bool {
  @style == earlier.style and every own in @left_out { own == pair or earlier.left_out.has(own) }
}

// Whether each choice that this trial leads to is one that a later trial does too.
spec fn Trial.is_carried_on(self, samples: [Sample], later: [Trial]) -> Bool {
  every choice: Pairs {
    if fits_without(@style, samples, choice) and is_within(@left_out, choice) {
      leads_to(later, @style, choice)
    }
  }
}

// Whether one of the trials is in this style, and leaves out only what the choice does.
spec fn leads_to(trials: [Trial], style: Style, choice: [Frozen<Pair>]) -> Bool {
  any trial in trials { trial.style == style and is_within(trial.left_out, choice) }
}

// Whether the trials lead to every choice there is.
spec fn misses_nothing(trials: [Trial], styles: [Style], samples: [Sample]) -> Bool {
  every style in styles {
    every choice: Pairs {
      if fits_without(style, samples, choice) { leads_to(trials, style, choice) }
    }
  }
}

// Returns the smallest choices over all of the styles, or an empty list if they're larger than
// `limit`. One that works in several styles is there once for each.
//
// A choice has to include a sample from every conflict. So a trial that still has a conflict is
// followed by at most three others, each of which also leaves out one of that conflict's samples.
pub fn smallest_choices(styles: [Style], samples: [Sample], limit: Size) -> List<Pairs> {
  claim every found in result { is_smallest(styles, samples, found) and found.size <= limit }
  claim result.is_empty() == needs_at_least(styles, samples, limit + 1)
  claim every choice: Pairs {
    if is_smallest(styles, samples, choice) and choice.size <= limit {
      any found in result { has_same_pairs(found, choice) }
    }
  }

  var cache = ConflictCache {}
  var trials = styles.map(style => Trial { style, left_out: [] })
  for size in 0..limit + 1 {
    invariant needs_at_least(styles, samples, size)
    invariant size > limit or misses_nothing(trials, styles, samples)

    proof small_choices_are_trials(trials, styles, samples, size)
    ChoicesAndNextTrials { choices, next } = try_each(edit cache, samples, trials, size == limit)
    if not choices.is_empty() {
      prove is_choice(styles, samples, choices[0]) and choices[0].size == size
      return choices
    }

    trials = next
  }

  []
}

// `choices` are from the trials that fit, and `next` are the trials that follow the others.
data ChoicesAndNextTrials { choices: List<Pairs>, next: List<Trial> }

// Runs the trials of one size. If that's the last size, none follow them.
fn try_each(
  edit cache: ConflictCache,
  samples: [Sample],
  trials: [Trial],
  is_last: Bool,
) -> ChoicesAndNextTrials {
  proved require cache.holds(samples)

  claim cache.holds(samples)
  claim every choice in result.choices {
    any trial in trials { trial.left_out == choice and trial.fits(samples) }
  }

  claim every trial in trials {
    if trial.fits(samples) {
      result.choices.has(trial.left_out)
    } else {
      is_last or trial.is_carried_on(samples, result.next)
    }
  }

  claim every later in result.next {
    any trial in trials { later.follows(trial) }
  }

  var choices = List<Pairs>(), next = Set<Trial>()
  for at, trial in trials {
    invariant every done in trials[..at] {
      if done.fits(samples) {
        choices.has(done.left_out)
      } else {
        is_last or done.is_carried_on(samples, next.keys())
      }
    }

    invariant every later in next.keys() {
      any done in trials { later.follows(done) }
    }

    if conflicting_pairs(edit cache, samples, trial) is some(conflict) {
      if not is_last { trial.branch(conflict, edit next) }
    } else {
      choices.push(trial.left_out)
    }
  }

  ChoicesAndNextTrials { choices, next: next.into_list() }
}

// Adds a trial to `next` for each way of breaking up the conflict.
fn Trial.branch(self, conflict: Conflict, edit next: Set<Trial>) {
  proved require @keeps(conflict)

  claim every later in (old next).keys() { next.keys().has(later) }
  claim every later in next.keys() { (old next).keys().has(later) or later.follows(self) }
  claim every pair in conflict.pairs {
    any later in next.keys() { later.adds(self, pair) }
  }

  for pair in conflict.pairs {
    invariant every later in (old next).keys() { next.keys().has(later) }

    next.put(@without(pair))
  }
}

// The pairs are kept in order, so that trials are equal if they leave out the same ones.
fn Trial.without(self, pair: Frozen<Pair>) -> Trial {
  proved require not @left_out.has(pair)

  claim result.follows(self) and result.adds(self, pair)

  var left_out = @left_out
  left_out.insert(@left_out.partition_point(other => is_before(other, pair)), pair)
  Trial { style: @style, left_out }
}

fn is_before(a: Pair, b: Pair) -> Bool {
  if a.raw == b.raw { a.reading.compare(b.reading) < 0 } else { a.raw.compare(b.raw) < 0 }
}

// Returns pairs that the trial keeps and that conflict, or none if a formula fits all that it
// keeps.
//
// The shortlist is only asked if the trial breaks up every cached conflict. By the skew form of
// Bollobás's theorem on pairs of sets, a style then gathers at most 286 conflicts, which is 13
// choose 3, in the 88,573 trials that a limit of 10 can take.
fn conflicting_pairs(edit cache: ConflictCache, samples: [Sample], trial: Trial) -> Conflict? {
  proved require cache.holds(samples)

  claim cache.holds(samples)
  claim (result is none) == trial.fits(samples)
  claim if result is some(conflict) { conflict.holds(samples) and trial.keeps(conflict) }

  if cache.conflicts.last_where(conflict => trial.keeps(conflict)) is some(conflict) {
    return conflict
  }

  edit shortlist =
    cache.shortlists.get_or_insert_by(trial.style, () => Shortlist(trial.style, samples))
  group = try shortlist.conflicting_samples(samples, trial.left_out)
  conflict = Conflict { style: trial.style, pairs: group.map(sample => pair_of(sample)) }
  prove every choice: Pairs {
    if fits_without(trial.style, samples, choice) {
      any pair in conflict.pairs { choice.has(pair) }
    }
  } by {
    breaks_up(trial.style, samples, choice, group)
  }

  cache.conflicts.push(conflict)
  conflict
}

fn Trial.keeps(self, conflict: Conflict) -> Bool {
  conflict.style == @style and not conflict.pairs.any(pair => @left_out.has(pair))
}

proof fn breaks_up(style: Style, samples: [Sample], choice: [Frozen<Pair>], group: [Sample]) {
  require fits_without(style, samples, choice), is_conflict(style, group)
  require every sample in group { samples.has(sample) }

  claim any sample in group { includes(choice, sample) }
}

// A choice that's no larger than the trials has no room for more than its trial leaves out.
proof fn small_choices_are_trials(trials: [Trial], styles: [Style], samples: [Sample], size: Int) {
  require misses_nothing(trials, styles, samples),
    every trial in trials { trial.is_at(styles, size) }

  claim every choice: Pairs {
    if is_choice(styles, samples, choice) and choice.size <= size {
      any trial in trials {
        trial.fits(samples) and has_same_pairs(trial.left_out, choice)
      }
    }
  }

  prove every trial in trials {
    every choice: Pairs {
      if fits_without(trial.style, samples, choice)
          and is_within(trial.left_out, choice)
          and choice.size <= size {
        trial.fits(samples) and has_same_pairs(trial.left_out, choice)
      }
    }
  } by {
    if fits_without(trial.style, samples, choice)
        and is_within(trial.left_out, choice)
        and choice.size <= size {
      pigeonhole(trial.left_out, pair => pair, choice)
      filter_same(
        samples,
        sample => not includes(choice, sample),
        sample => not includes(trial.left_out, sample),
      )
    }
  }
}

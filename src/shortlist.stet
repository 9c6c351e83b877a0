// Decides whether a long file fits without a few of its samples, and seldom reads all of it.
//
// A conflict among some of the samples is a conflict among them all, so only a shortlist is
// intersected. If that fits, one of its formulas is tried on the whole file. Either it misses no
// other sample, which is remembered, or some that it misses join the shortlist.
import big { Integer }
import ./choice { Pair, fits_without, includes, pair_of, rest_of }
import ./conflict { intersect, is_conflict }
import ./formula { Candidate, Formula, Sample, agrees_with }
import ./printed { find_rivals }
import ./rounding { Style }

// How many misses join at once. More would save passes over the file, but slow every intersection.
const batch_size = 16

pub type Shortlist {
  pub readonly style: Style,
  listed: Map<Frozen<Pair>, Sample>,  // One line stands for all that repeat it.
  cleared: List<Formula>,             // Each gives every sample that isn't listed.
}

spec fn Shortlist.lists(self, sample: Sample) -> Bool { @listed.has(pair_of(sample)) }

// Whether it can stand in for these samples.
pub spec fn Shortlist.is_of(self, samples: [Sample]) -> Bool {
  (every pair, sample in @listed { pair == pair_of(sample) and samples.has(sample) })
    and every sample in samples {
      @lists(sample)
        or ((@style is not :half_either or agrees_with(samples, sample.raw, sample.reading))
          and every formula in @cleared {
            formula.candidate().prints(@style, sample.raw, sample.reading)
          })
    }
}

pub fn Shortlist.new(style: Style, samples: [Sample]) -> Shortlist {
  claim result.style == style and result.is_of(samples)

  var listed = Map<Frozen<Pair>, Sample>()

  // In half-either, a formula can give both readings of one raw value, and would miss neither.
  if style is :half_either {
    for rival in find_rivals(samples, :all) { listed.put(pair_of(rival), rival) }
  }

  Shortlist { style, listed, cleared: [] }
}

// Returns samples that aren't left out and that conflict, or none if a formula fits all the rest.
pub fn Shortlist.conflicting_samples(
  edit self,
  samples: [Sample],
  left_out: [Frozen<Pair>],
) -> List<Sample>? {
  proved require @is_of(samples)

  claim @style == old @style and @is_of(samples)
  claim if result is some(group) {
    is_conflict(@style, group)
      and every sample in group { samples.has(sample) and not includes(left_out, sample) }
  } else {
    fits_without(@style, samples, left_out)
  }

  loop {
    kept = @listed.values().filter(sample => not left_out.has(pair_of(sample)))
    formula = match intersect(@style, kept) {
      :conflict(group) => return group
      :region(region) => region.middle()
      :unbounded => level_with(kept)
    }

    if @cleared.first_where(cleared => cleared.reproduces(@style, kept)) is some(cleared) {
      proof rest_fits_too(self, samples, left_out, kept, cleared)
      return none
    }

    if not formula.reproduces(@style, kept) { panic("a formula in the region fits its samples") }
    @try_out(formula, samples)
  }
}

// Returns a formula that fits samples which don't bound the slope. They have just one raw value and
// one reading, so a level line through that will do, and trying it out lists what it misses. There
// may be no samples, since a shortlist starts empty and all of it may be left out. Then any formula
// fits, and this gives 0.
fn level_with(samples: [Sample]) -> Formula {
  zero = Integer.from_int(0)
  Formula { multiply: zero, add: samples.first()?.reading else zero, divide: Integer.from_int(1) }
}

// Clears the formula, or lists some of the samples that it misses. They're taken evenly from all of
// its misses, so that the next formula misses few of those, whatever the order of the lines.
fn Shortlist.try_out(edit self, formula: Formula, samples: [Sample]) {
  proved require @is_of(samples)

  claim @style == old @style and @is_of(samples)

  misses = samples.filter(sample => {
    not @style.can_round(formula.value_at(sample.raw), sample.reading)
      and not @listed.has(pair_of(sample))
  })

  if misses.is_empty() {
    @cleared.push(formula)
    return
  }

  for step in 0..batch_size {
    sample = misses[step * (misses.size - 1) / (batch_size - 1)]
    @listed.put(pair_of(sample), sample)
  }
}

// Each sample that's left is either the same as one that was kept, or was no trouble to the
// formula.
proof fn rest_fits_too(
  shortlist: Shortlist,
  samples: [Sample],
  left_out: [Frozen<Pair>],
  kept: [Sample],
  formula: Formula,
) {
  require shortlist.is_of(samples), shortlist.cleared.has(formula)
  require formula.candidate().fits(shortlist.style, kept)
  require every pair, sample in shortlist.listed { left_out.has(pair) or kept.has(sample) }

  claim fits_without(shortlist.style, samples, left_out)

  spec rest = rest_of(samples, left_out)
  prove every sample in rest {
    samples.has(sample)
      and if shortlist.lists(sample) {
        any same in kept { same.raw == sample.raw and same.reading == sample.reading }
      }
  }
}

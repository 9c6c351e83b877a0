// Decides whether anything fits. In each style, the samples either leave a region of formulas, or a
// few of them conflict.
import ./corner { forms_polygon }
import ./formula { Candidate, Sample }
import ./printed { find_rivals }
import ./region { Region, parallelogram }
import ./rounding { Style }

// Whether no formula at all reproduces these samples in this style.
pub spec fn is_conflict(style: Style, group: [Sample]) -> Bool {
  every formula: Candidate { not formula.fits(style, group) }
}

pub spec fn conflicts_in_all(styles: [Style], samples: [Sample]) -> Bool {
  every style in styles { is_conflict(style, samples) }
}

pub spec fn something_fits(styles: [Style], samples: [Sample]) -> Bool {
  any style in styles {
    any formula: Candidate { formula.fits(style, samples) }
  }
}

pub fn nothing_fits(styles: [Style], samples: [Sample]) -> Bool {
  claim if result { conflicts_in_all(styles, samples) } else { something_fits(styles, samples) }

  for style in styles {
    if intersect(style, samples) is not :conflict(_) { return false }
  }

  true
}

pub type Intersection =
  | region(Region)
  | conflict(List<Sample>)
  | unbounded  // There aren't two different raw values, so every slope fits.

// Intersects the samples' inequalities in this style.
pub fn intersect(style: Style, samples: [Sample]) -> Intersection {
  claim if result is :region(region) {
    region.style == style
      and region.is_tight()
      and every formula: Candidate { region.admits(formula) == formula.fits(style, samples) }
  }

  claim if result is :conflict(group) {
    group.size <= 3 and is_conflict(style, group) and every sample in group { samples.has(sample) }
  }

  // So there's a conflict exactly when no formula fits.
  claim if result is not :conflict(_) {
    any formula: Candidate { formula.fits(style, samples) }
  }

  claim if result is :unbounded {
    every sample in samples { sample.raw == samples[0].raw }
  }

  other = samples.first_where(sample => sample.raw != samples[0].raw)

  // A region's fences notice two readings of one raw value, except in two cases. Both readings of a
  // tie are within half-either's fences, and with just one raw value there's no region.
  if (style is :half_either or other is none) and find_rivals(samples, :first_two) is [a, b, ..] {
    proof one_raw_has_one_reading(style, a, b)
    return :conflict([a, b])
  }

  proof one_reading_fits(style, samples)
  second = other else return :unbounded
  var region = parallelogram(style, samples[0], second)
  for at, sample in samples {
    invariant region.comes_from(style, samples)
    invariant every formula: Candidate {
      if region.admits(formula) { formula.prints_each(style, samples[..at]) }
    }

    if region.narrow(sample) is some((a, b)) { return :conflict([a, b, sample]) }
  }

  if not forms_polygon(region.fences) { panic("a region's fences are its edges") }
  :region(region)
}

pub proof fn fewer_still_fit(styles: [Style], samples: [Sample], fewer: [Sample]) {
  require something_fits(styles, samples), every sample in fewer { samples.has(sample) }

  claim something_fits(styles, fewer)
}

proof fn one_reading_fits(style: Style, samples: [Sample]) {
  claim if every sample in samples { sample.reading == samples[0].reading } {
    any formula: Candidate { formula.fits(style, samples) }
  }

  spec level = if samples.size == 0 { 0 } else { samples[0].reading.value() }
  prove if every sample in samples { sample.reading == samples[0].reading } {
    Candidate { multiply: 0, add: level, divide: 1 }.fits(style, samples)
  }
}

proof fn one_raw_has_one_reading(style: Style, a: Sample, b: Sample) {
  require a.raw == b.raw, a.reading != b.reading

  claim is_conflict(style, [a, b])

  a.reading.equals_by_value(b.reading)
  prove every formula: Candidate {
    if style is not :half_either and formula.prints(style, a.raw, a.reading) {
      not formula.prints(style, b.raw, b.reading)
    }
  }
}

// Tries each rounding style on the samples.
import big { Integer }
import ./conflict { intersect, is_conflict }
import ./formula { Candidate, Formula, Sample }
import ./fraction { Positive }
import ./offer { Offer, has_all_slopes, simplest_offer }
import ./printed { is_index_of, samples_by_raw }
import ./region { Region }
import ./rounding { Style }
import ./spare { has_no_spare, without_spares }

pub data Fit { region: Region, offer: Offer }
pub type Outcome = fit(Fit) | conflict(List<Sample>)
pub data Attempt { style: Style, outcome: Outcome }

// Either the offer fits and the region has just the formulas that do, or some of the samples
// conflict.
pub spec fn Attempt.is_right(self, samples: [Sample], scale: Positive) -> Bool {
  match @outcome {
    :fit(fit) => fit.region.style == @style
      and fit.region.is_tight()
      and fit.offer.formula.in_digits(scale).fits(@style, samples)
      and fit.offer.is_simplest(fit.region, scale)
      and has_all_slopes(fit.region, fit.offer.slopes, scale)
      and every formula: Candidate { fit.region.admits(formula) == formula.fits(@style, samples) }
    :conflict(group) => group.size <= 3
      and is_conflict(@style, samples)
      and is_conflict(@style, group)
      and has_no_spare([@style], group)
      and every sample in group { samples.has(sample) }
  }
}

pub type Recovery {
  pub readonly samples: List<Sample>,
  pub readonly places: Size,
  pub readonly scale: Positive,
  pub readonly attempts: List<Attempt>,
  by_raw: Map<Integer, Sample>?,  // This is for `overriding_sample`, and none if that needs no map.
}
  claim @scale.value() == big.power(10, @places)
  claim every attempt in @attempts { attempt.is_right(@samples, @scale) }
  claim if @by_raw is some(by_raw) {
    is_index_of(by_raw, @samples)
  } else {
    every attempt in @attempts { attempt.style is not :half_either }
  }

// There aren't two different raw values, so nothing is known about the slope.
pub data TooFewSamples {}

pub fn recover(styles: [Style], samples: [Sample], places: Size) -> Recovery {
  claim if fails {
    every sample in samples { sample.raw == samples[0].raw }
  }

  claim if succeeds { result.samples == samples and result.places == places }
  claim if succeeds { result.attempts.map(attempt => attempt.style) == styles }

  scale: Positive = Integer.from_int(10).pow(places)
  var attempts = List<Attempt>()
  for style in styles { attempts.push(try_style(style, samples, scale)) }
  by_raw = if styles.has(:half_either) { some(samples_by_raw(samples)) } else { none }
  Recovery { samples, places, scale, attempts, by_raw }
}

fn try_style(style: Style, samples: [Sample], scale: Positive) -> Attempt {
  claim if fails {
    every sample in samples { sample.raw == samples[0].raw }
  }

  claim if succeeds { result.style == style and result.is_right(samples, scale) }

  outcome: Outcome = match intersect(style, samples) {
    :region(region) => :fit(Fit { region, offer: simplest_offer(region, samples, scale) })
    :conflict(group) => :conflict(without_spares([style], group))
    :unbounded => fail TooFewSamples {}
  }

  Attempt { style, outcome }
}

pub fn Recovery.styles(self) -> List<Style> { @attempts.map(attempt => attempt.style) }

// Returns the sample that has to be asked for this raw value's reading, in place of the formulas.
//
// A sample may be on a tie of half-either's, where the formulas allow a second reading that wasn't
// printed. In every other style they give just the sample's own. So a run without half-either needs
// no sample, and is spared the map, which is as large as the file.
pub fn Recovery.overriding_sample(self, raw: Integer) -> read Sample? {
  claim if result is some(sample) {
    sample.raw == raw and @samples.has(sample)
  } else {
    (every attempt in @attempts { attempt.style is not :half_either })
      or every sample in @samples { sample.raw != raw }
  }

  (try @by_raw).get(raw)
}

pub spec fn Attempt.offers(self, style: Style, formula: Formula) -> Bool {
  @style == style and @outcome is :fit(fit) and fit.offer.formula == formula
}

// Returns the offered formula with the smallest divisor, and of several the earliest style's.
pub fn Recovery.best(self) -> (Style, Formula)? {
  claim (result is none) == every attempt in @attempts { attempt.outcome is :conflict(_) }
  claim if result is some((style, formula)) {
    formula.in_digits(@scale).fits(style, @samples)
      and (any attempt in @attempts { attempt.offers(style, formula) })
      and every attempt in @attempts {
        if attempt.outcome is :fit(fit) {
          formula.divide.value() <= fit.offer.formula.divide.value()
        }
      }
  }

  var best: (Style, Formula)? = none
  for attempt in @attempts {
    :fit(fit) = attempt.outcome else continue
    if best is some((_, formula)) and formula.divide.compare(fit.offer.formula.divide) <= 0 {
      continue
    }

    best = (attempt.style, fit.offer.formula)
  }

  best
}

// Picks the simplest formula from a region.
import ./formula { Candidate, Formula, Sample }
import ./fraction { Fraction, Interval, Positive, product_sign }
import ./region { Region, has_slope_within }
import ./stern_brocot { simplest }

// These are in the display's own units, while a sample and a region count in its last digit.
pub data Offer { formula: Formula, slope: Fraction, slopes: Interval }

// Whether every slope in the region is among `slopes`, and none has a smaller bottom than the
// offer's.
pub spec fn Offer.is_simplest(self, region: Region, scale: Positive) -> Bool {
  @formula.candidate().has_slope(@slope, 1) and every other: Candidate {
    every slope: Fraction {
      if region.admits(other) and other.has_slope(slope, scale.value()) {
        @slopes.holds(slope.top.value(), slope.bottom.value())
          and @slope.bottom.value() <= slope.bottom.value()
      }
    }
  }
}

// Whether each of `slopes` is that of a formula in the region.
pub spec fn has_all_slopes(region: Region, slopes: Interval, scale: Positive) -> Bool {
  every slope: Fraction {
    if slopes.holds(slope.top.value(), slope.bottom.value()) {
      region.has_slope(scale.value() * slope.top.value(), slope.bottom.value())
    }
  }
}

// The region has to be that of the samples. `scale` is how many of the last digit make 1.
pub fn simplest_offer(region: Region, samples: [Sample], scale: Positive) -> Offer {
  claim result.formula.in_digits(scale).prints_each(region.style, samples)
  claim result.is_simplest(region, scale)
  claim if region.is_tight() { has_all_slopes(region, result.slopes, scale) }

  in_digits = region.slopes()
  slopes = Interval { low: in_digits.low.divided_by(scale), high: in_digits.high.divided_by(scale) }
  prove every other: Candidate {
    every slope: Fraction {
      if region.admits(other) and other.has_slope(slope, scale.value()) {
        slopes.holds(slope.top.value(), slope.bottom.value())
      }
    }
  } by {
    if other.has_slope(slope, scale.value()) {
      scaling_keeps_order(in_digits.low.value, slopes.low.value, other, slope, scale.value())
      scaling_keeps_order(in_digits.high.value, slopes.high.value, other, slope, scale.value())
    }
  }

  prove every slope: Fraction {
    if region.is_tight() and slopes.holds(slope.top.value(), slope.bottom.value()) {
      region.has_slope(scale.value() * slope.top.value(), slope.bottom.value())
    }
  } by {
    if region.is_tight() and slopes.holds(slope.top.value(), slope.bottom.value()) {
      has_slope_within(region, in_digits, scale.value() * slope.top.value(), slope.bottom.value())
    }
  }

  slope = simplest(slopes)

  // If no whole number can be added, the fraction's bottom goes into the other two numbers.
  add = simplest(region.adds(slope, scale))
  formula = Formula {
    multiply: slope.top.mul(add.bottom),
    add: add.top,
    divide: slope.bottom.mul(add.bottom),
  }

  if not formula.times(scale).reproduces(region.style, samples) {
    panic("a formula in the region reproduces the samples")
  }

  Offer { formula, slope, slopes }
}

// Dividing a slope and a limit by the same scale leaves them in the same order.
proof fn scaling_keeps_order(
  end: Fraction,
  scaled: Fraction,
  formula: Candidate,
  slope: Fraction,
  scale: Int,
) {
  spec before = end.gap_to(formula.multiply, formula.divide)
  spec after = scaled.gap_to(slope.top.value(), slope.bottom.value())

  require scaled.top == end.top, scaled.bottom.value() == end.bottom.value() * scale
  require formula.has_slope(slope, scale)

  claim (before > 0) == (after > 0) and (before == 0) == (after == 0)

  prove before * slope.bottom.value() == after * formula.divide
  product_sign(before, slope.bottom.value())
  product_sign(after, formula.divide)
}

// Picks the simplest formula from a region.
import ./corner { steps_inside }
import ./fence { reaches }
import ./formula { Candidate, Formula, Sample }
import ./fraction { Fraction, Interval, Limit, Positive, Side, product_sign }
import ./region { Region }
import ./stern_brocot { simplest }

// These are in the display's own units, while a sample and a region count in its last digit.
pub data Offer { formula: Formula, slope: Fraction, slopes: Interval }

// Whether every slope in the region is among `slopes`, and none has a smaller bottom than the
// offer's.
pub spec fn Offer.is_simplest(self, region: Region, scale: Positive) -> Bool {
  @formula.candidate().has_slope(@slope, 1) and every other: Candidate {
    every slope: Fraction {
      if region.admits(other) and other.has_slope(slope, scale.value()) {
        @slopes.holds(slope.top.value(), slope.bottom.value())
          and @slope.bottom.value() <= slope.bottom.value()
      }
    }
  }
}

// Whether each of `slopes` is that of a formula in the region.
pub spec fn has_all_slopes(region: Region, slopes: Interval, scale: Positive) -> Bool {
  every slope: Fraction {
    if slopes.holds(slope.top.value(), slope.bottom.value()) {
      region.has_slope(scale.value() * slope.top.value(), slope.bottom.value())
    }
  }
}

// The region has to be that of the samples. `scale` is how many of the last digit make 1.
pub fn simplest_offer(region: Region, samples: [Sample], scale: Positive) -> Offer {
  claim result.formula.in_digits(scale).prints_each(region.style, samples)
  claim result.is_simplest(region, scale)
  claim if region.is_tight() { has_all_slopes(region, result.slopes, scale) }

  in_digits = region.slopes()
  slopes = Interval { low: in_digits.low.divided_by(scale), high: in_digits.high.divided_by(scale) }
  prove every other: Candidate {
    every slope: Fraction {
      if region.admits(other) and other.has_slope(slope, scale.value()) {
        slopes.holds(slope.top.value(), slope.bottom.value())
      }
    }
  } by {
    if other.has_slope(slope, scale.value()) {
      scaling_keeps_order(in_digits.low.value, slopes.low.value, other, slope, scale.value())
      scaling_keeps_order(in_digits.high.value, slopes.high.value, other, slope, scale.value())
    }
  }

  prove every slope: Fraction {
    if region.is_tight() and slopes.holds(slope.top.value(), slope.bottom.value()) {
      region.has_slope(scale.value() * slope.top.value(), slope.bottom.value())
    }
  } by {
    if region.is_tight() and slopes.holds(slope.top.value(), slope.bottom.value()) {
      has_slope_within(region, in_digits, scale.value() * slope.top.value(), slope.bottom.value())
    }
  }

  slope = simplest(slopes)

  // If no whole number can be added, the fraction's bottom goes into the other two numbers.
  add = simplest(region.adds(slope, scale))
  formula = Formula {
    multiply: slope.top.mul(add.bottom),
    add: add.top,
    divide: slope.bottom.mul(add.bottom),
  }

  if not formula.times(scale).reproduces(region.style, samples) {
    panic("a formula in the region reproduces the samples")
  }

  Offer { formula, slope, slopes }
}

// Dividing a slope and a limit by the same scale leaves them in the same order.
proof fn scaling_keeps_order(
  end: Fraction,
  scaled: Fraction,
  formula: Candidate,
  slope: Fraction,
  scale: Int,
) {
  spec before = end.gap_to(formula.multiply, formula.divide)
  spec after = scaled.gap_to(slope.top.value(), slope.bottom.value())

  require scaled.top == end.top, scaled.bottom.value() == end.bottom.value() * scale
  require formula.has_slope(slope, scale)

  claim (before > 0) == (after > 0) and (before == 0) == (after == 0)

  prove before * slope.bottom.value() == after * formula.divide
  product_sign(before, slope.bottom.value())
  product_sign(after, formula.divide)
}

proof fn has_slope_within(region: Region, slopes: Interval, top: Int, bottom: Int) {
  require region.is_tight(), region.attains_slope(slopes.low), region.attains_slope(slopes.high)
  require bottom > 0, slopes.holds(top, bottom)

  claim region.has_slope(top, bottom)

  prove every inside: Candidate {
    if region.admits(inside) { region.has_slope(top, bottom) }
  } by {
    if inside.multiply * bottom >= top * inside.divide {
      has_slopes_between(region, slopes.low, :low, inside, top, bottom)
    } else {
      has_slopes_between(region, slopes.high, :high, inside, top, bottom)
    }
  }
}

// A slope that's within the limit is found on the way from the limit's corner to a formula inside.
proof fn has_slopes_between(
  region: Region,
  limit: Limit,
  side: Side,
  inside: Candidate,
  top: Int,
  bottom: Int,
) {
  spec beyond = inside.multiply * bottom - top * inside.divide
  spec inside_gap = if side is :low { beyond } else { -beyond }

  require region.attains_slope(limit), region.admits(inside)
  require bottom > 0, limit.admits(side, top, bottom), inside_gap >= 0

  claim region.has_slope(top, bottom)

  prove every border: Candidate {
    if limit.value.gap_to(border.multiply, border.divide) == 0
        and reaches(region.fences, border, limit.is_open) {
      region.has_slope(top, bottom)
    }
  } by {
    spec short = top * border.divide - border.multiply * bottom
    spec border_gap = if side is :low { short } else { -short }
    if limit.value.gap_to(border.multiply, border.divide) == 0
        and reaches(region.fences, border, limit.is_open) {
      product_sign(short, limit.value.bottom.value())
      product_sign(limit.value.gap_to(top, bottom), border.divide)
      if border_gap > 0 {
        spec between = border.mixed(inside_gap, inside, border_gap)
        steps_inside(region.fences, border, inside_gap, inside, border_gap)
        prove between.multiply * bottom == top * between.divide
      }
    }
  }
}

// A fence is one inequality on a formula's slope and offset. Each sample gives two, since
// raw * slope + offset can be neither too low nor too high to round to its reading.
import big { Integer }
import ./formula { Candidate, Sample }
import ./fraction { Fraction, Limit, Positive, Side, product_sign }
import ./rounding { Style }

pub type Fence {
  pub readonly style: Style,
  pub readonly sample: Sample,
  pub readonly side: Side,
  pub readonly limit: Limit,
}
  claim @limit.value.bottom.value() == 2
  // A fence never shuts out a formula that reproduces its sample.
  claim every formula: Candidate {
    if formula.prints(@style, @sample.raw, @sample.reading) {
      keeps_to(formula, @sample.raw, @side, @limit)
    }
  }

// Whether the formula's value for `raw`, before it's rounded, is within the limit.
pub spec fn keeps_to(formula: Candidate, raw: Integer, side: Side, limit: Limit) -> Bool {
  limit.admits(side, formula.top_at(raw), formula.divide)
}

pub spec fn Fence.admits(self, formula: Candidate) -> Bool {
  keeps_to(formula, @sample.raw, @side, @limit)
}

// Positive if the formula is on the allowed side of the fence, and 0 if it's exactly on the fence.
pub spec fn Fence.margin(self, formula: Candidate) -> Int {
  above = gap(formula, @sample.raw, @limit.value)
  if @side is :low { above } else { -above }
}

pub spec fn all_admit(fences: [Fence], formula: Candidate) -> Bool {
  every fence in fences { fence.admits(formula) }
}

// Whether the formula is in the region, or if `is_open`, at least on its border.
pub spec fn reaches(fences: [Fence], formula: Candidate, is_open: Bool) -> Bool {
  if is_open {
    every fence in fences { fence.margin(formula) >= 0 }
  } else {
    all_admit(fences, formula)
  }
}

pub fn Fence.new(style: Style, sample: Sample, side: Side) -> Fence {
  claim result.style == style and result.sample == sample and result.side == side
  claim every formula: Candidate {
    result.admits(formula)
      == style.allows(sample.reading, side, formula.top_at(sample.raw), formula.divide)
  }

  Fence { style, sample, side, limit: style.limit(sample.reading, side) }
}

// Whether this fence, multiplied by `weight`, is still an inequality for `side`.
fn Fence.can_limit(self, side: Side, weight: Integer) -> Bool {
  if @side == side { weight.sign() >= 0 } else { weight.sign() <= 0 }
}

// Returns the limit that two fences together put on the value at another raw number, or none if
// they put none on that side.
//
// A formula is a straight line, so its value at `raw` is a weighted sum of its values at the two
// fences. The same weighted sum of the two inequalities is the limit.
pub fn implied_limit(a: Fence, b: Fence, raw: Integer, side: Side) -> Limit? {
  claim if a.sample.raw == b.sample.raw { result is none }
  claim if result is some(limit) {
    every formula: Candidate {
      if a.admits(formula) and b.admits(formula) { keeps_to(formula, raw, side, limit) }
    }
  }

  // A formula that's exactly on the fences that count is exactly on the limit.
  claim if result is some(limit) {
    limit.is_open
        == ((a.limit.is_open and raw.value() != b.sample.raw.value())
          or (b.limit.is_open and raw.value() != a.sample.raw.value()))
      and every formula: Candidate {
        if (a.margin(formula) == 0 or raw.value() == b.sample.raw.value())
            and (b.margin(formula) == 0 or raw.value() == a.sample.raw.value()) {
          gap(formula, raw, limit.value) == 0
        }
      }
  }

  order = a.sample.raw.compare(b.sample.raw)
  if order == 0 { return none }
  left = if order < 0 { a } else { b }
  right = if order < 0 { b } else { a }
  left_weight = right.sample.raw.sub(raw)
  right_weight = raw.sub(left.sample.raw)
  if not left.can_limit(side, left_weight) or not right.can_limit(side, right_weight) {
    return none
  }

  top = left.limit.value.top.mul(left_weight).add(right.limit.value.top.mul(right_weight))
  bottom = left_weight.add(right_weight).mul_int(2)
  is_open = (left.limit.is_open and not left_weight.is_zero())
    or (right.limit.is_open and not right_weight.is_zero())
  limit = Limit { value: Fraction { top, bottom }, is_open }
  prove every formula: Candidate {
    if left.admits(formula) and right.admits(formula) { keeps_to(formula, raw, side, limit) }
  } by {
    gaps_add_up(formula, left, right, raw, limit.value)
    product_sign(left_weight.value(), gap(formula, left.sample.raw, left.limit.value))
    product_sign(right_weight.value(), gap(formula, right.sample.raw, right.limit.value))
  }

  limit
}

// Returns the limit that two fences on opposite sides put on the slope. It's on the side of the
// right-hand one: a line that starts above one point and ends below another is only so steep.
pub fn slope_limit(left: Fence, right: Fence) -> Limit {
  require left.side != right.side, left.sample.raw.compare(right.sample.raw) < 0

  claim every formula: Candidate {
    if left.admits(formula) and right.admits(formula) {
      result.admits(right.side, formula.multiply, formula.divide)
    }
  }

  claim result.is_open == (left.limit.is_open or right.limit.is_open)
  claim every formula: Candidate {
    if left.margin(formula) == 0 and right.margin(formula) == 0 {
      result.value.gap_to(formula.multiply, formula.divide) == 0
    }
  }

  top = right.limit.value.top.sub(left.limit.value.top)
  bottom = right.sample.raw.sub(left.sample.raw).mul_int(2)
  Limit { value: Fraction { top, bottom }, is_open: left.limit.is_open or right.limit.is_open }
}

// Whether a limit at this fence's raw value and side already shuts out all that the fence does.
pub fn Fence.follows_from(self, limit: Limit) -> Bool {
  claim every formula: Candidate {
    if result and keeps_to(formula, @sample.raw, @side, limit) { @admits(formula) }
  } by {
    if result {
      fraction.implied_admits_too(limit, @side, @limit, formula.top_at(@sample.raw), formula.divide)
    }
  }

  limit.implies(@side, @limit)
}

// Returns this fence's limit on `add` in scale * (raw * slope.top + add) / slope.bottom.
pub fn Fence.add_limit(self, slope: Fraction, scale: Positive) -> Limit {
  value = @limit.divided_by(scale).value
  top = value.top.mul(slope.bottom).sub(@sample.raw.mul(slope.top).mul(value.bottom))
  Limit { value: Fraction { top, bottom: value.bottom }, is_open: @limit.is_open }
}

pub spec fn gap(formula: Candidate, raw: Integer, value: Fraction) -> Int {
  value.gap_to(formula.top_at(raw), formula.divide)
}

// A formula's gap from the weighted sum of two fences is the weighted sum of its gaps from them.
proof fn gaps_add_up(formula: Candidate, left: Fence, right: Fence, raw: Integer, sum: Fraction) {
  spec left_weight = right.sample.raw.value() - raw.value()
  spec right_weight = raw.value() - left.sample.raw.value()

  require sum.top.value()
    == left.limit.value.top.value() * left_weight + right.limit.value.top.value() * right_weight
  require sum.bottom.value() == 2 * (left_weight + right_weight)

  claim gap(formula, raw, sum)
    == left_weight * gap(formula, left.sample.raw, left.limit.value)
      + right_weight * gap(formula, right.sample.raw, right.limit.value)
}

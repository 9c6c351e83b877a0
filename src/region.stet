// The slopes and offsets that satisfy the samples' inequalities. They form a convex polygon, which
// may be as thin as a segment or a point, and may leave out some of its edges.
import big { Integer }
import ./corner { is_corner, is_edge, is_polygon, middle_of }
import ./fence { Fence, all_admit, gap, implied_limit, keeps_to, reaches, slope_limit }
import ./formula { Candidate, Formula, Sample }
import ./fraction { Fraction, Interval, Limit, Positive, Side }
import ./rounding { Style }

// `fences` are the polygon's edges, in order around it: the low ones by their raw values, and then
// the high ones. Neighbors meet at a corner, and the last is a neighbor of the first.
pub type Region { pub readonly style: Style, pub readonly fences: List<Fence> }

pub spec fn Region.admits(self, formula: Candidate) -> Bool { all_admit(@fences, formula) }

// Whether the region has a formula, and reaches each of its edges and corners.
pub spec fn Region.is_tight(self) -> Bool { is_polygon(@fences) }

// Whether some of the region's formulas are on the limit at `raw`, or if it's open, come as near to
// it as you like.
pub spec fn Region.attains(self, raw: Integer, limit: Limit) -> Bool {
  any formula: Candidate {
    gap(formula, raw, limit.value) == 0 and reaches(@fences, formula, limit.is_open)
  }
}

pub spec fn Region.attains_slope(self, limit: Limit) -> Bool {
  any formula: Candidate {
    limit.value.gap_to(formula.multiply, formula.divide) == 0
      and reaches(@fences, formula, limit.is_open)
  }
}

pub spec fn Region.has_slope(self, top: Int, bottom: Int) -> Bool {
  any formula: Candidate {
    @admits(formula) and formula.multiply * bottom == top * formula.divide
  }
}

pub spec fn Region.comes_from(self, style: Style, samples: [Sample]) -> Bool {
  @style == style and every fence in @fences { fence.style == style and samples.has(fence.sample) }
}

// Returns the region of two samples whose raw values differ.
pub fn parallelogram(style: Style, a: Sample, b: Sample) -> Region {
  (left, right) = if a.raw.compare(b.raw) < 0 { (a, b) } else { (b, a) }
  Region {
    style,
    fences: [
      Fence(style, left, :low),
      Fence(style, right, :low),
      Fence(style, left, :high),
      Fence(style, right, :high),
    ],
  }
}

// Where a fence with this raw value and side belongs in the order.
fn Region.position(self, raw: Integer, side: Side) -> Int {
  @fences.partition_point(fence => {
    if fence.side == side { fence.sample.raw.compare(raw) < 0 } else { fence.side is :low }
  })
}

// Returns the fence at a position that may have gone past either end.
fn Region.fence(self, at: Int) -> read Fence {
  claim if 0 <= at < @fences.size { result == @fences[at] }
  claim if at == -1 { result == @fences[@fences.size - 1] }
  claim if at == @fences.size { result == @fences[0] }

  @fences[at.floor_mod(@fences.size)]
}

// Two neighboring edges, and the limit that they put on the value at some raw number.
data Corner { a: read Fence, b: read Fence, limit: Limit }

// Returns the corner where the values at `raw` go furthest to this side. That's where a fence for
// `raw` would be inserted.
fn Region.furthest_corner(self, raw: Integer, side: Side) -> Corner {
  claim @fences.has(result.a) and @fences.has(result.b)
  claim every formula: Candidate {
    if result.a.admits(formula) and result.b.admits(formula) {
      keeps_to(formula, raw, side, result.limit)
    }
  }

  claim if @is_tight() { @attains(raw, result.limit) }

  at = @position(raw, side)
  a = @fence(at - 1)
  b = @fence(at)
  prove if @is_tight() {
    is_corner(@fences, a, b) and is_edge(@fences, a) and is_edge(@fences, b)
  }

  Corner { a, b, limit: implied_limit(a, b, raw, side) else panic("a region is bounded") }
}

// Returns the exact limit of the values that the region's formulas have at `raw`.
pub fn Region.limit(self, raw: Integer, side: Side) -> Limit {
  claim every formula: Candidate {
    if @admits(formula) { keeps_to(formula, raw, side, result) }
  }

  claim if @is_tight() { @attains(raw, result) }

  @furthest_corner(raw, side).limit
}

// Returns the region's slopes. The extremes are at the two corners where low fences meet high ones.
pub fn Region.slopes(self) -> Interval {
  claim every formula: Candidate {
    if @admits(formula) { result.holds(formula.multiply, formula.divide) }
  }

  claim if @is_tight() { @attains_slope(result.low) and @attains_slope(result.high) }

  first_high = @fences.partition_point(fence => fence.side is :low)
  shallowest = (@fences[first_high], @fences[first_high - 1])
  steepest = (@fences[0], @fences[@fences.size - 1])
  if steepest.1.side is not :high { panic("the high fences come last") }
  prove if @is_tight() {
    is_corner(@fences, shallowest.1, shallowest.0) and is_corner(@fences, steepest.1, steepest.0)
  }

  Interval {
    low: slope_limit(shallowest.0, shallowest.1),
    high: slope_limit(steepest.0, steepest.1),
  }
}

// Returns one of the region's formulas. With long numbers, that's far quicker than the simplest.
pub fn Region.middle(self) -> Formula { middle_of(@fences) else panic("a region has corners") }

// Returns the values of `add` that put scale * (raw * slope.top + add) / slope.bottom in the
// region.
pub fn Region.adds(self, slope: Fraction, scale: Positive) -> Interval {
  var low = @fence(0).add_limit(slope, scale), high = @fence(-1).add_limit(slope, scale)
  for fence in @fences {
    limit = fence.add_limit(slope, scale)
    edit tightest = if fence.side is :low { low } else { high }
    if limit.implies(fence.side, tightest) { tightest = limit }
  }

  Interval { low, high }
}

// Finds a fence beside the newest that its two neighbors imply, and so is no longer an edge. Any
// other fence still has the neighbors that it had.
fn Region.find_redundant(self, newest: Int) -> Int? {
  claim if result is some(at) {
    0 <= at < @fences.size
      and every formula: Candidate { all_admit(@fences.without(at), formula) == @admits(formula) }
  }

  for step in [-1, 1] {
    at = (newest + step).floor_mod(@fences.size)
    fence = @fences[at]
    limit = implied_limit(@fence(at - 1), @fence(at + 1), fence.sample.raw, fence.side)
    if limit is some(implied) and fence.follows_from(implied) { return at }
  }

  none
}

// Cuts away what's outside the fence, which has to leave something.
fn Region.cut(edit self, fence: Fence) {
  claim @style == old @style
  claim every kept in @fences { kept == fence or (old @fences).has(kept) }
  claim every formula: Candidate {
    @admits(formula) == ((old self).admits(formula) and fence.admits(formula))
  }

  if fence.follows_from(@limit(fence.sample.raw, fence.side)) { return }
  var newest = @position(fence.sample.raw, fence.side)
  @fences.insert(newest, fence)
  while @find_redundant(newest) is some(at) {
    // Dropping a fence that its neighbors imply lets no formula back in.
    invariant every formula: Candidate {
      @admits(formula) == ((old self).admits(formula) and fence.admits(formula))
    }

    _ = @fences.remove(at)
    if at < newest { newest -= 1 }
  }
}

// If the fence would leave nothing, returns the two edges that it conflicts with.
fn Region.opponents(self, fence: Fence) -> (Fence, Fence)? {
  claim if result is some((a, b)) {
    @fences.has(a) and @fences.has(b) and every formula: Candidate {
      not (a.admits(formula) and b.admits(formula) and fence.admits(formula))
    }
  }

  raw = fence.sample.raw
  side = fence.side.opposite()
  Corner { a, b, limit } = @furthest_corner(raw, side)
  left = limit.paired_with(side, fence.limit)
  if not left.is_empty() { return none }
  prove every formula: Candidate { not left.holds(formula.top_at(raw), formula.divide) } by {
    fraction.empty_holds_nothing(left, formula.top_at(raw), formula.divide)
  }

  (a, b)
}

// Keeps just the formulas that reproduce the sample, or returns two samples that it conflicts with.
pub fn Region.narrow(edit self, sample: Sample) -> (Sample, Sample)? {
  proved require every fence in @fences { fence.style == @style }

  claim @style == old @style
  claim every kept in @fences {
    (kept.style == @style and kept.sample == sample) or (old @fences).has(kept)
  }

  claim if result is some((a, b)) {
    (every formula: Candidate { not formula.prints_each(@style, [a, b, sample]) })
      and @fences.any(fence => fence.sample == a)
      and @fences.any(fence => fence.sample == b)
  }

  claim every formula: Candidate {
    if result is none and @admits(formula) {
      (old self).admits(formula) and formula.prints(@style, sample.raw, sample.reading)
    }
  } by {
    rounding.limits_are_exact(@style, sample.reading, formula.top_at(sample.raw), formula.divide)
  }

  for side in Side.all {
    fence = Fence(@style, sample, side)
    if @opponents(fence) is some((a, b)) {
      proof fences_conflict(a, b, fence)
      return (a.sample, b.sample)
    }

    @cut(fence)
  }

  none
}

proof fn fences_conflict(a: Fence, b: Fence, c: Fence) {
  require a.style == c.style, b.style == c.style
  require every formula: Candidate {
    not (a.admits(formula) and b.admits(formula) and c.admits(formula))
  }

  claim every formula: Candidate {
    not formula.prints_each(c.style, [a.sample, b.sample, c.sample])
  }
}

// Checks that a region reaches its own corners. The code that cuts a region is proved to keep just
// the formulas that fit, but not to leave any, nor to drop every fence that's no longer an edge.
import ./chain { bends_one_way, is_convex, keeps_within }
import ./fence { Fence, all_admit, gap, reaches }
import ./formula { Candidate, Formula }
import ./fraction { product_sign }

// Whether the region reaches the point where the two fences cross.
pub spec fn is_corner(fences: [Fence], a: Fence, b: Fence) -> Bool {
  any formula: Candidate {
    a.margin(formula) == 0
      and b.margin(formula) == 0
      and reaches(fences, formula, a.limit.is_open or b.limit.is_open)
  }
}

pub spec fn is_edge(fences: [Fence], fence: Fence) -> Bool {
  any formula: Candidate {
    fence.margin(formula) == 0 and reaches(fences, formula, fence.limit.is_open)
  }
}

pub spec fn has_room(fences: [Fence]) -> Bool {
  any formula: Candidate { all_admit(fences, formula) }
}

// Whether the fences leave room for a formula, and each meets the one before it at a corner.
pub spec fn is_polygon(fences: [Fence]) -> Bool {
  has_room(fences) and every at, fence in fences {
    is_edge(fences, fence)
      and is_corner(fences, fences[if at == 0 { fences.size - 1 } else { at - 1 }], fence)
  }
}

// Every sample can be an edge, so no corner is compared with all of the fences.
pub fn forms_polygon(fences: [Fence]) -> Bool {
  claim if result { is_polygon(fences) }

  first_high = fences.partition_point(fence => fence.side is :low)
  if not (bends_one_way(fences[..first_high]) and bends_one_way(fences[first_high..])) {
    return false
  }

  for at, fence in fences {
    invariant every done in 0..at {
      is_edge(fences, fences[done])
        and is_corner(
          fences,
          fences[if done == 0 { fences.size - 1 } else { done - 1 }],
          fences[done],
        )
    }

    previous = fences[if at == 0 { fences.size - 1 } else { at - 1 }]
    start = crossing(previous, fence) else return false
    end = crossing(fence, fences[(at + 1) % fences.size]) else return false
    along = mediant(start, end)
    if not (is_reached(fences, first_high, start, previous.limit.is_open or fence.limit.is_open)
        and is_reached(fences, first_high, along, fence.limit.is_open)) {
      return false
    }

    prove fence.margin(along.candidate()) == 0
  }

  middle_of(fences) is some(inside) and is_reached(fences, first_high, inside, false)
}

// Returns a weighted mean of a polygon's corners, which is inside it even if its edges are open.
pub fn middle_of(fences: [Fence]) -> Formula? {
  var middle = try crossing(try fences.last(), fences[0])
  for at in 1..fences.size {
    middle = mediant(middle, try crossing(fences[at - 1], fences[at]))
  }

  middle
}

// Returns the formula that's exactly on both fences, or none if they have the same raw value.
fn crossing(a: Fence, b: Fence) -> Formula? {
  claim if result is some(formula) {
    a.margin(formula.candidate()) == 0 and b.margin(formula.candidate()) == 0
  }

  order = a.sample.raw.compare(b.sample.raw)
  if order == 0 { return none }
  left = if order < 0 { a } else { b }
  right = if order < 0 { b } else { a }
  Formula {
    multiply: right.limit.value.top.sub(left.limit.value.top),
    add: left.limit.value.top.mul(right.sample.raw).sub(right.limit.value.top.mul(left.sample.raw)),
    divide: right.sample.raw.sub(left.sample.raw).mul_int(2),
  }
}

// Returns a formula that's between the two, and is neither of them unless they're the same.
fn mediant(a: Formula, b: Formula) -> Formula {
  Formula {
    multiply: a.multiply.add(b.multiply),
    add: a.add.add(b.add),
    divide: a.divide.add(b.divide),
  }
}

fn is_reached(fences: [Fence], first_high: Int, formula: Formula, is_open: Bool) -> Bool {
  proved require 0 <= first_high <= fences.size
  proved require is_convex(fences[..first_high]), is_convex(fences[first_high..])

  claim if result { reaches(fences, formula.candidate(), is_open) }

  keeps_within(fences[..first_high], formula, is_open)
    and keeps_within(fences[first_high..], formula, is_open)
}

// A region is convex, so any step from its border toward a formula inside it ends inside it.
pub proof fn steps_inside(
  fences: [Fence],
  border: Candidate,
  weight: Int,
  inside: Candidate,
  inside_weight: Int,
) {
  require reaches(fences, border, true), all_admit(fences, inside), weight >= 0, inside_weight > 0

  claim all_admit(fences, border.mixed(weight, inside, inside_weight))

  prove every edge in fences { edge.admits(border.mixed(weight, inside, inside_weight)) } by {
    product_sign(inside_weight, gap(inside, edge.sample.raw, edge.limit.value))
  }
}

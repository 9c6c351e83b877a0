// A chain is a region's fences on one side, in order of their raw values. Along a convex chain, a
// formula's margins fall and then rise, so a search by halves finds any fence that it crosses.
import big { Integer }
import ./fence { Fence, reaches }
import ./formula { Candidate, Formula }
import ./fraction { product_sign }

// Whether the formula's margins never rise and then fall, nor level off at the top.
spec fn has_no_peak(a: Fence, b: Fence, c: Fence, formula: Candidate) -> Bool {
  (first, second, third) = (a.margin(formula), b.margin(formula), c.margin(formula))
  second < first or second < third or (second == first and second == third)
}

pub spec fn is_convex(chain: [Fence]) -> Bool {
  every formula: Candidate {
    every at in 2..chain.size {
      has_no_peak(chain[at - 2], chain[at - 1], chain[at], formula)
    }
  }
}

pub fn bends_one_way(chain: [Fence]) -> Bool {
  claim if result { is_convex(chain) }

  for at in 2..chain.size {
    if not sticks_out(chain[at - 2], chain[at - 1], chain[at]) { return false }
  }

  true
}

// Whether `b` is between the other two, and shuts out at least what a line through them would.
fn sticks_out(a: Fence, b: Fence, c: Fence) -> Bool {
  claim every formula: Candidate {
    if result { has_no_peak(a, b, c, formula) }
  }

  before = b.sample.raw.sub(a.sample.raw)
  after = c.sample.raw.sub(b.sample.raw)
  if a.side != b.side or c.side != b.side or before.sign() <= 0 or after.sign() <= 0 {
    return false
  }

  rise_before = b.limit.value.top.sub(a.limit.value.top)
  rise_after = c.limit.value.top.sub(b.limit.value.top)
  bend = rise_before.mul(after).compare(rise_after.mul(before))
  is_dented = if b.side is :low { bend < 0 } else { bend > 0 }
  if is_dented { return false }

  // A peak would need `up` and `down` to have a positive weighted sum, and the bend rules that out.
  prove every formula: Candidate { has_no_peak(a, b, c, formula) } by {
    spec up = b.margin(formula) - a.margin(formula)
    spec down = b.margin(formula) - c.margin(formula)
    spec turn = rise_before.value() * after.value() - rise_after.value() * before.value()
    prove up * after.value() + down * before.value()
      == (if b.side is :low { -turn } else { turn }) * formula.divide
    product_sign(turn, formula.divide)
    product_sign(up, after.value())
    product_sign(down, before.value())
  }

  true
}

// Whether the formula is within each of the chain's fences, or if `is_open`, at least on it.
pub fn keeps_within(chain: [Fence], formula: Formula, is_open: Bool) -> Bool {
  proved require is_convex(chain)

  claim if result { reaches(chain, formula.candidate(), is_open) }

  if chain.is_empty() { return true }
  half = chain.size / 2
  right = margin(chain[half], formula)
  if half == 0 {
    return right.sign() > 0 or (right.is_zero() and (is_open or not chain[0].limit.is_open))
  }

  // A half can be passed over if the margins are positive where it starts, and don't fall into it.
  left = margin(chain[half - 1], formula)
  is_left_clear = left.sign() > 0 and left.compare(right) >= 0
  is_right_clear = right.sign() > 0 and right.compare(left) >= 0
  proof rises_leftward(chain, formula.candidate(), half)
  proof rises_rightward(chain, formula.candidate(), half)
  (is_left_clear or keeps_within(chain[..half], formula, is_open))
    and (is_right_clear or keeps_within(chain[half..], formula, is_open))
}

fn margin(fence: Fence, formula: Formula) -> Integer {
  claim result.value() == fence.margin(formula.candidate())

  value = formula.value_at(fence.sample.raw)
  above = value.top.mul_int(2).sub(fence.limit.value.top.mul(value.bottom))
  if fence.side is :low { above } else { above.neg() }
}

proof fn rises_leftward(chain: [Fence], formula: Candidate, half: Int) {
  require is_convex(chain), 0 < half < chain.size

  spec left = chain[half - 1].margin(formula)

  claim if left >= chain[half].margin(formula) {
    every at in 0..half { chain[at].margin(formula) >= left }
  }

  if half > 1 { rises_leftward(chain, formula, half - 1) }
}

proof fn rises_rightward(chain: [Fence], formula: Candidate, half: Int) {
  require is_convex(chain), 0 < half < chain.size

  spec right = chain[half].margin(formula)

  claim if right >= chain[half - 1].margin(formula) {
    every at in half..chain.size { chain[at].margin(formula) >= right }
  }

  if half + 1 < chain.size { rises_rightward(chain, formula, half + 1) }
}

// Finds the simplest fraction in an interval, by walking down the Stern-Brocot tree.
import big { Integer }
import ./fraction { Fraction, Interval, Limit, Side, product_sign }

// A fraction in the tree, or one of its two ends, which are -1/0 and 1/0.
data Node { top: Integer, bottom: Integer }

fn Node.of(top: Int, bottom: Int) -> Node {
  Node { top: Integer.from_int(top), bottom: Integer.from_int(bottom) }
}

fn Node.mediant(self, other: Node) -> Node {
  Node { top: @top.add(other.top), bottom: @bottom.add(other.bottom) }
}

// Positive on the limit's allowed side, and negative on the other.
fn Node.margin(self, limit: Limit, side: Side) -> Integer {
  gap = @top.mul(limit.value.bottom).sub(limit.value.top.mul(@bottom))
  if side is :low { gap } else { gap.neg() }
}

// How much the margin has to grow for the limit to admit this node.
fn Node.shortfall(self, limit: Limit, side: Side) -> Integer {
  claim (result.value() <= 0) == limit.admits(side, @top.value(), @bottom.value())

  @margin(limit, side).neg().add_int(if limit.is_open { 1 } else { 0 })
}

fn Node.is_outside(self, limit: Limit, side: Side) -> Bool {
  claim result == not limit.admits(side, @top.value(), @bottom.value())

  @shortfall(limit, side).sign() > 0
}

spec fn Node.misses(self, limit: Limit, side: Side) -> Bool {
  @bottom.value() >= 0 and not limit.admits(side, @top.value(), @bottom.value())
}

// This is 1 when `left` and `right` are neighbors in the tree.
spec fn determinant(left: Node, right: Node) -> Int {
  right.top.value() * left.bottom.value() - left.top.value() * right.bottom.value()
}

// Takes as many steps toward `target` as stay outside the limit. One division finds how many, so
// the walk is short even for a fraction like 1/10^30.
fn Node.approach(self, target: Node, limit: Limit, side: Side) -> Node {
  proved require @misses(limit, side), target.bottom.value() >= 0
  require target.margin(limit, side).sign() > 0

  claim result.misses(limit, side)
  claim determinant(result, target) == determinant(self, target)

  room = @shortfall(limit, side).sub_int(1)
  division = room.div_rem_floor(target.margin(limit, side)) else panic("the margin is positive")
  steps = division.quotient
  Node { top: @top.add(target.top.mul(steps)), bottom: @bottom.add(target.bottom.mul(steps)) }
}

// Returns the fraction with the smallest bottom, and of several whole numbers the nearest to 0.
// It's in its lowest terms.
pub fn simplest(interval: Interval) -> Fraction {
  require not interval.is_empty()

  claim interval.holds(result.top.value(), result.bottom.value())
  claim every other: Fraction {
    if interval.holds(other.top.value(), other.bottom.value()) {
      result.bottom.value() <= other.bottom.value()
    }
  }

  zero = Node.of(0, 1)
  var left = zero, right = zero
  if zero.is_outside(interval.low, :low) {
    right = Node.of(1, 0)
  } else if zero.is_outside(interval.high, :high) {
    left = Node.of(-1, 0)
  } else {
    return Fraction.of(0, 1)
  }

  loop {
    invariant left.misses(interval.low, :low) and right.misses(interval.high, :high)

    // The two stay neighbors in the tree, so their mediant is the simplest fraction between them.
    invariant determinant(left, right) == 1

    middle = left.mediant(right)
    if middle.is_outside(interval.low, :low) {
      left = left.approach(right, interval.low, :low)
    } else if middle.is_outside(interval.high, :high) {
      right = right.approach(left, interval.high, :high)
    } else {
      prove every other: Fraction {
        if interval.holds(other.top.value(), other.bottom.value()) {
          middle.bottom.value() <= other.bottom.value()
        }
      } by {
        nothing_simpler_between(left, right, interval, other)
      }

      return Fraction { top: middle.top, bottom: middle.bottom }
    }
  }
}

// A fraction between two neighbors is a sum of at least one of each.
proof fn nothing_simpler_between(left: Node, right: Node, interval: Interval, other: Fraction) {
  require left.misses(interval.low, :low), right.misses(interval.high, :high)
  require determinant(left, right) == 1
  require interval.holds(other.top.value(), other.bottom.value())

  claim left.bottom.value() + right.bottom.value() <= other.bottom.value()

  spec rights = -other.gap_to(left.top.value(), left.bottom.value())
  spec lefts = other.gap_to(right.top.value(), right.bottom.value())
  lies_beyond(left, interval.low, :low, other)
  lies_beyond(right, interval.high, :high, other)
  prove lefts * left.bottom.value() + rights * right.bottom.value()
    == other.bottom.value() * determinant(left, right)
}

proof fn lies_beyond(node: Node, limit: Limit, side: Side, inside: Fraction) {
  spec top = node.top.value()
  spec bottom = node.bottom.value()

  require node.misses(limit, side), limit.admits(side, inside.top.value(), inside.bottom.value())
  require top != 0 or bottom != 0

  claim if side is :low { inside.gap_to(top, bottom) < 0 } else { inside.gap_to(top, bottom) > 0 }

  spec depth = limit.value.gap_to(inside.top.value(), inside.bottom.value())
  prove inside.gap_to(top, bottom) * limit.value.bottom.value()
    == limit.value.gap_to(top, bottom) * inside.bottom.value() - depth * bottom
  product_sign(limit.value.gap_to(top, bottom), inside.bottom.value())
  product_sign(depth, bottom)
}

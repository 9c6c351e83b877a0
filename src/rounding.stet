// The ways that a program may have rounded, and what a rounded number says about the exact one.
import big { Integer }
import ./fraction { Fraction, Limit, Side, product_sign }

pub table Style | label: Str    | mode: Round {
  half_away     | "half-away"   | :half_up
  half_even     | "half-even"   | :half_even
  toward_zero   | "toward-zero" | :down
  floor         | "floor"       | :floor
  ceiling       | "ceiling"     | :ceiling
  half_either   | "half-either" | :half_even
}

// Returns the styles to try when --rounding has named these.
pub fn styles_to_try(named: [Style]) -> List<Style> {
  Style.all.filter(style => if named.is_empty() {
    style is not :half_either
  } else {
    named.has(style)
  })
}

// Whether this style can round top / bottom to `reading`. `bottom` is positive. Only half-either
// ever has two such readings, at a tie.
pub spec fn Style.rounds(self, top: Int, bottom: Int, reading: Int) -> Bool {
  if self is :half_either {
    -bottom <= 2 * (top - reading * bottom) <= bottom
  } else {
    big.is_rounded_quotient(reading, top, bottom, @mode)
  }
}

pub fn Style.round(self, value: Fraction) -> Integer {
  claim @rounds(value.top.value(), value.bottom.value(), result.value())
  claim if self is :half_either {
    Style.half_even.rounds(value.top.value(), value.bottom.value(), result.value())
  }

  round_by(@mode, value)
}

pub fn Style.can_round(self, value: Fraction, reading: Integer) -> Bool {
  claim result == @rounds(value.top.value(), value.bottom.value(), reading.value())

  proof each_mode_has_one_reading(@mode, value, reading)
  proof each_mode_has_one_reading(:half_up, value, reading)
  proof each_mode_has_one_reading(:half_down, value, reading)
  if self is not :half_either { return @round(value) == reading }
  round_by(:half_up, value) == reading or round_by(:half_down, value) == reading
}

fn round_by(mode: Round, value: Fraction) -> Integer {
  value.top.div_rounded(value.bottom, mode) else panic("a fraction's bottom is positive")
}

// How far from a reading the values that round to it extend on one side, in halves.
data Reach { halves: Int, is_open: Bool }

fn Style.reach(self, reading: Integer, side: Side) -> Reach {
  faces_zero = if side is :low { reading.sign() > 0 } else { reading.sign() < 0 }
  is_one_sided = match self {
    :half_away => return Reach { halves: 1, is_open: not faces_zero }
    :half_even => return Reach { halves: 1, is_open: reading.magnitude.is_odd() }
    :half_either => return Reach { halves: 1, is_open: false }
    :toward_zero => faces_zero
    :floor => side is :low
    :ceiling => side is :high
  }

  if is_one_sided {
    Reach { halves: 0, is_open: false }
  } else {
    Reach { halves: 2, is_open: true }
  }
}

// Returns one end of the values that round to `reading`.
pub fn Style.limit(self, reading: Integer, side: Side) -> Limit {
  claim result.value.bottom.value() == 2

  reach = @reach(reading, side)
  top = reading.mul_int(2).add_int(if side is :low { -reach.halves } else { reach.halves })
  Limit { value: Fraction { top, bottom: Integer.from_int(2) }, is_open: reach.is_open }
}

// Positive if top / bottom is inside this end of the values that round to `reading`, and 0 at the
// end.
pub spec fn Style.margin(self, reading: Integer, side: Side, top: Int, bottom: Int) -> Int {
  above = 2 * top - 2 * reading.value() * bottom
  (if side is :low { above } else { -above }) + @reach(reading, side).halves * bottom
}

pub spec fn Style.allows(self, reading: Integer, side: Side, top: Int, bottom: Int) -> Bool {
  margin = @margin(reading, side, top, bottom)
  margin > 0 or (margin == 0 and not @reach(reading, side).is_open)
}

// Whether the limit's own value rounds to `reading`, or if it's open, the values just inside it do.
// At a tie that can go either way, it has to be the outer reading.
pub spec fn Style.starts_with(self, limit: Limit, side: Side, reading: Integer) -> Bool {
  (top, bottom) = (limit.value.top.value(), limit.value.bottom.value())
  if limit.is_open {
    @margin(reading, side, top, bottom) >= 0 and @margin(reading, side.opposite(), top, bottom) > 0
  } else {
    @allows(reading, :low, top, bottom)
      and @allows(reading, :high, top, bottom)
      and (self is not :half_either or @margin(reading, side, top, bottom) > 0)
  }
}

// Returns the lowest reading that a low limit leaves possible, or the highest for a high one.
pub fn Style.first_reading(self, limit: Limit, side: Side) -> Integer {
  claim @starts_with(limit, side, result)

  nearest = @round(limit.value)
  spec (top, bottom) = (limit.value.top.value(), limit.value.bottom.value())
  proof limits_are_exact(self, nearest, top, bottom)

  // A closed limit may be a tie that went inward, and could have gone outward.
  if self is :half_either
      and not limit.is_open
      and limit.value.compare(@limit(nearest, side).value) == 0 {
    return nearest.add_int(if side is :low { -1 } else { 1 })
  }

  // An open limit may be the very last value that rounds to `nearest`, which nothing then prints.
  is_last = limit.paired_with(side, @limit(nearest, side.opposite())).is_empty()
  prove is_last == (limit.is_open and @margin(nearest, side.opposite(), top, bottom) == 0)
  if not is_last { return nearest }
  next = nearest.add_int(if side is :low { 1 } else { -1 })
  proof next_reading_follows(self, nearest, next, side, top, bottom)
  next
}

proof fn each_mode_has_one_reading(mode: Round, value: Fraction, reading: Integer) {
  spec top = value.top.value()
  spec bottom = value.bottom.value()

  claim every other: Integer {
    if big.is_rounded_quotient(reading.value(), top, bottom, mode)
        and big.is_rounded_quotient(other.value(), top, bottom, mode) {
      other == reading
    }
  } by {
    other.equals_by_value(reading)
  }
}

// A reading's two limits say exactly which values round to it.
pub proof fn limits_are_exact(style: Style, reading: Integer, top: Int, bottom: Int) {
  require bottom > 0

  claim style.rounds(top, bottom, reading.value())
    == (style.allows(reading, :low, top, bottom) and style.allows(reading, :high, top, bottom))
}

// A value's margin is the limit's own, plus how far the value is from the limit.
pub proof fn margins_add_up(
  style: Style,
  reading: Integer,
  side: Side,
  from: Fraction,
  top: Int,
  bottom: Int,
) {
  require bottom > 0

  spec margin = style.margin(reading, side, top, bottom)
  spec own = style.margin(reading, side, from.top.value(), from.bottom.value())
  spec distance = if side is :low { from.gap_to(top, bottom) } else { -from.gap_to(top, bottom) }

  claim if own >= 0 and distance >= 0 { margin >= 0 and (margin > 0) == (own > 0 or distance > 0) }

  prove margin * from.bottom.value() == own * bottom + 2 * distance
  product_sign(margin, from.bottom.value())
}

proof fn next_reading_follows(
  style: Style,
  reading: Integer,
  next: Integer,
  side: Side,
  top: Int,
  bottom: Int,
) {
  require bottom > 0, next.value() == reading.value() + if side is :low { 1 } else { -1 }
  require style.margin(reading, side.opposite(), top, bottom) == 0

  claim style.margin(next, side, top, bottom) == 0
  claim style.margin(next, side.opposite(), top, bottom) > 0
}

// A slow, plain model that shares no arithmetic with the program. It decides whether anything fits
// by eliminating the offset from every pair of inequalities, and then comparing the slopes.
import ./rounding { Style }

// Few values, so that samples often share a raw value, tie, or just barely conflict.
pub type Small = Int where -6 <= it <= 6
pub type Divisor = Int where 1 <= it <= 8

// In half-either, this sends a tie to the even digit, and `model_gives` allows both.
pub fn model_round(style: Style, top: Int, bottom: Int) -> Int {
  below = top.floor_div(bottom)
  twice_rest = 2 * (top - below * bottom)
  goes_up = twice_rest > 0 and match style {
    :floor => false
    :ceiling => true
    :toward_zero => top < 0
    :half_away => twice_rest > bottom or (twice_rest == bottom and top > 0)
    :half_even | :half_either => twice_rest > bottom or (twice_rest == bottom and below % 2 != 0)
  }

  if goes_up { below + 1 } else { below }
}

fn is_free_tie(style: Style, top: Int, bottom: Int) -> Bool {
  style is :half_either and 2 * top.floor_mod(bottom) == bottom
}

pub fn model_gives(style: Style, top: Int, bottom: Int, reading: Int) -> Bool {
  if is_free_tie(style, top, bottom) { return reading - top.floor_div(bottom) is 0 | 1 }
  reading == model_round(style, top, bottom)
}

// Says that the value at `raw` is at least or at most quarters / 4.
data Bound { raw: Int, quarters: Int, is_open: Bool }

// Rounding only changes at a multiple of a half. So if the last quarter that rounds to the reading
// is odd, the values go on up to the next one, and leave it out.
fn bound(style: Style, raw: Int, reading: Int, step: Int) -> Bound {
  var quarters = 4 * reading
  while model_gives(style, quarters + step, 4, reading) { quarters += step }
  is_open = quarters % 2 != 0
  Bound { raw, quarters: if is_open { quarters + step } else { quarters }, is_open }
}

// Says that slope * run <= rise / 4.
data SlopeBound { run: Int, rise: Int, is_open: Bool }

fn slope_bounds(style: Style, pairs: [(Int, Int)]) -> List<SlopeBound> {
  var bounds = List<SlopeBound>()
  for (low_raw, low_reading) in pairs {
    for (high_raw, high_reading) in pairs {
      low = bound(style, low_raw, low_reading, -1)
      high = bound(style, high_raw, high_reading, 1)
      bounds.push(SlopeBound {
        run: high.raw - low.raw,
        rise: high.quarters - low.quarters,
        is_open: low.is_open or high.is_open,
      })
    }
  }

  bounds
}

fn is_within(a: Int, b: Int, is_open: Bool) -> Bool {
  if is_open { a < b } else { a <= b }
}

pub fn model_fits(style: Style, pairs: [(Int, Int)]) -> Bool {
  if pairs.any(a => pairs.any(b => a.0 == b.0 and a.1 != b.1)) { return false }
  bounds = slope_bounds(style, pairs)
  bounds.all(a => {
    if a.run == 0 { return is_within(0, a.rise, a.is_open) }
    a.run < 0 or bounds.all(b => {
      b.run >= 0 or is_within(a.rise * b.run, b.rise * a.run, a.is_open or b.is_open)
    })
  })
}

// Whether the slope top / bottom fits, with some offset.
pub fn model_slope_fits(style: Style, pairs: [(Int, Int)], top: Int, bottom: Int) -> Bool {
  slope_bounds(style, pairs).all(b => is_within(4 * top * b.run, b.rise * bottom, b.is_open))
}

// Tries every set of different pairs, and returns the smallest without which the rest fit.
pub fn model_choices(styles: [Style], pairs: [(Int, Int)]) -> List<List<(Int, Int)>> {
  var sets: List<List<(Int, Int)>> = [[]]
  for pair in Set.of(pairs).keys().sorted() { sets.append(sets.map(set => set + [pair])) }
  for size in 0..=pairs.size {
    choices = sets.filter(set => {
      set.size == size and styles.any(style => model_fits(style, pairs.filter(p => not set.has(p))))
    })

    if not choices.is_empty() { return choices }
  }

  panic("anything fits no samples")
}

// Samples that one formula printed, except that each slip adds 1 to a reading or takes 1 from it.
pub data Printout {
  style: Style,
  multiply: Small,
  add: Small,
  divide: Divisor,
  ties_up: FewRaws,  // In half-either, a tie goes up at these raw values, and down at the others.
  raws: FewRaws,
  slips: FewSlips,
}

pub type FewRaws = List<Small> where it.size <= 8
pub type FewSlips = List<(u8, Bool)> where it.size <= 2

pub fn Printout.reading(self, raw: Int) -> Int {
  top = raw * @multiply + @add
  if not is_free_tie(@style, top, @divide) { return model_round(@style, top, @divide) }
  top.floor_div(@divide) + if @ties_up.any(up => up == raw) { 1 } else { 0 }
}

pub fn Printout.pairs(self) -> List<(Int, Int)> {
  var pairs = @raws.map(raw => (Int(raw), @reading(raw)))
  for (at, is_up) in @slips {
    if Int(at) < pairs.size {
      pairs[at].1 += if is_up { 1 } else { -1 }
    }
  }

  pairs
}

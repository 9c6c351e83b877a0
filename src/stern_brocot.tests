import ./model { Divisor }

type Top = Int where -30 <= it <= 30
data End { top: Top, bottom: Divisor, is_open: Bool }

fn End.limit(self) -> Limit {
  Limit { value: Fraction.of(@top, @bottom), is_open: @is_open }
}

// Tries each bottom in turn, and for each of those the tops in order of size.
fn search(low: End, high: End) -> Fraction? {
  for bottom in 1..=16 {
    for size in 0..=31 * bottom {
      for top in [size, -size] {
        above = top * low.bottom - low.top * bottom
        below = high.top * bottom - top * high.bottom
        is_above = above > 0 or (above == 0 and not low.is_open)
        is_below = below > 0 or (below == 0 and not high.is_open)
        if is_above and is_below { return Fraction.of(top, bottom) }
      }
    }
  }

  none
}

test "finds what a plain search does" (low: End, high: End) {
  interval = Interval { low: low.limit(), high: high.limit() }
  expect search(low, high) == if interval.is_empty() { none } else { some(simplest(interval)) }
}

test "an open end is never chosen" {
  low = Limit { value: Fraction.of(1, 3), is_open: true }
  high = Limit { value: Fraction.of(1, 2), is_open: true }
  expect simplest(Interval { low, high }) == Fraction.of(2, 5)
  expect simplest(Interval { low, high: Limit { ..high, is_open: false } }) == Fraction.of(1, 2)
}

test "reaches a fraction that's far down the tree" {
  value = Fraction { top: Integer.from_int(each(-1, 1)), bottom: Integer.from_int(10).pow(30) }
  limit = Limit { value, is_open: false }
  expect simplest(Interval { low: limit, high: limit }) == value
}

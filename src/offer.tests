import ./conflict { intersect }
import ./helpers { formula_of, integer, samples_of, small }
import ./model { Printout, model_gives, model_round, model_slope_fits }
import ./rounding { Style }

fn offer_for(style: Style, pairs: [(Int, Int)], scale: Int) -> Offer? {
  samples = samples_of(pairs)
  :region(region) = intersect(style, samples) else return none
  simplest_offer(region, samples, integer(scale))
}

test "recovers a 10-bit converter's volts, shown to two places" {
  pairs = List.filled_by(1024, raw => (raw, model_round(:half_away, raw * 500, 1023)))
  expect offer_for(:half_away, pairs, 100)?.formula == formula_of(5, 0, 1023)
}

test "recovers a falling scale that was truncated on both sides of zero" {
  pairs = List.filled_by(200, raw => (raw, (raw * -7 + 400) / 3))
  expect offer_for(:toward_zero, pairs, 1)?.formula == formula_of(-7, 400, 3)
}

test "the divisor grows if no whole number can be added" {
  expect offer_for(:half_even, [(0, 0), (1, 2), (2, 2), (3, 4)], 1)?.formula == formula_of(2, 1, 2)
}

test "an offer fits, and the model finds no simpler slope" (printout: Printout) {
  style = each(Style.all)
  scale = each(1, 10)
  pairs = printout.pairs()
  offer = offer_for(style, pairs, scale) else return
  Formula { multiply, add, divide } = offer.formula
  for (raw, reading) in pairs {
    expect model_gives(style, (raw * small(multiply) + small(add)) * scale, small(divide), reading)
  }

  (top, bottom) = (small(offer.slope.top), small(offer.slope.bottom))
  for simpler in 1..bottom {
    nearest = (top * simpler).floor_div(bottom)
    for other in [nearest, nearest + 1] {
      expect not model_slope_fits(style, pairs, other * scale, simpler)
    }
  }

  for end in [offer.slopes.low, offer.slopes.high] {
    is_included =
      model_slope_fits(style, pairs, small(end.value.top) * scale, small(end.value.bottom))
    expect is_included == not end.is_open
  }
}

// Converts a raw value, and works out how sure the result is.
import big { Integer }
import ./formula { Candidate, Sample }
import ./fraction { Side }
import ./recovery { Recovery }
import ./region { Region }
import ./rounding { Style }

// `reading` is the best formula's. The other two cover every formula that fits, in every style.
pub data Conversion { reading: Integer, lowest: Integer, highest: Integer }

pub fn Conversion.is_certain(self) -> Bool {
  claim result == (@lowest.value() == @highest.value())

  @lowest.compare(@highest) == 0
}

// Some formula has to fit.
pub fn convert(recovery: Recovery, raw: Integer) -> Conversion {
  claim result.lowest.value() <= result.reading.value() <= result.highest.value()
  claim every attempt in recovery.attempts { covers(result, attempt.style, recovery.samples, raw) }

  // Whichever fitting formula the lost program had, it printed exactly what's marked certain.
  claim if result.is_certain() {
    every attempt in recovery.attempts {
      every lost: Candidate {
        every printed: Integer {
          if lost.fits(attempt.style, recovery.samples)
              and lost.prints(attempt.style, raw, printed) {
            printed.value() == result.reading.value()
          }
        }
      }
    }
  }

  (style, formula) = recovery.best() else panic("something fits")
  reading = formula.times(recovery.scale).reading(style, raw)
  var conversion = Conversion { reading, lowest: reading, highest: reading }
  for at, attempt in recovery.attempts {
    invariant conversion.lowest.value() <= conversion.reading.value() <= conversion.highest.value()
    invariant every done in recovery.attempts[..at] {
      covers(conversion, done.style, recovery.samples, raw)
    }

    :fit(fit) = attempt.outcome else continue
    lowest = extreme_reading(fit.region, raw, :low)
    highest = extreme_reading(fit.region, raw, :high)
    if lowest.compare(conversion.lowest) < 0 { conversion.lowest = lowest }
    if highest.compare(conversion.highest) > 0 { conversion.highest = highest }
  }

  conversion
}

// Whether each formula that fits the samples in this style prints a reading in the range.
pub spec fn covers(conversion: Conversion, style: Style, samples: [Sample], raw: Integer) -> Bool {
  every formula: Candidate {
    every reading: Integer {
      if formula.fits(style, samples) and formula.prints(style, raw, reading) {
        conversion.lowest.value() <= reading.value() <= conversion.highest.value()
      }
    }
  }
}

// Returns the lowest or the highest reading that any formula in the region prints for `raw`.
fn extreme_reading(region: Region, raw: Integer, side: Side) -> Integer {
  claim every formula: Candidate {
    every reading: Integer {
      if region.admits(formula) and formula.prints(region.style, raw, reading) {
        stops_at(result, side, reading)
      }
    }
  }

  limit = region.limit(raw, side)
  nearest = region.style.round(limit.value)
  spec (exact, rounded) = (limit.value, nearest)

  // An open limit may be the very last value that rounds to `nearest`, which nothing then prints.
  remainder = limit.paired_with(side, region.style.limit(nearest, side.opposite()))
  extreme = if remainder.is_empty() {
    nearest.add_int(if side is :low { 1 } else { -1 })
  } else {
    nearest
  }

  prove every formula: Candidate {
    every reading: Integer {
      if region.admits(formula) and formula.prints(region.style, raw, reading) {
        stops_at(extreme, side, reading)
      }
    }
  } by {
    spec top = formula.top_at(raw)
    spec bottom = formula.divide
    rounding.rounding_keeps_order(
      region.style,
      exact,
      rounded.value(),
      top,
      bottom,
      reading.value(),
    )
    rounding.limits_are_exact(region.style, rounded, top, bottom)
    if remainder.is_empty() { fraction.empty_holds_nothing(remainder, top, bottom) }
  }

  extreme
}

spec fn stops_at(extreme: Integer, side: Side, reading: Integer) -> Bool {
  if side is :low { reading.value() >= extreme.value() } else { reading.value() <= extreme.value() }
}

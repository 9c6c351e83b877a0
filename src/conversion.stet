// Converts a raw value, and works out how sure the result is.
import big { Integer }
import ./corner { steps_inside }
import ./fence { gap, reaches }
import ./formula { Candidate, Sample }
import ./fraction { Limit, Side }
import ./recovery { Recovery }
import ./region { Region }
import ./rounding { Style }

// `reading` is the best formula's. The other two cover every formula that fits, in every style.
pub data Conversion { reading: Integer, lowest: Integer, highest: Integer }

pub fn Conversion.is_certain(self) -> Bool {
  claim result == (@lowest.value() == @highest.value())

  @lowest.compare(@highest) == 0
}

// Some formula has to fit.
pub fn convert(recovery: Recovery, raw: Integer) -> Conversion {
  claim result.lowest.value() <= result.reading.value() <= result.highest.value()
  claim every attempt in recovery.attempts { covers(result, attempt.style, recovery.samples, raw) }

  // Whichever fitting formula the lost program had, it printed exactly what's marked certain.
  claim if result.is_certain() {
    every attempt in recovery.attempts {
      every lost: Candidate {
        every printed: Integer {
          if lost.also_prints(attempt.style, recovery.samples, raw, printed) {
            printed.value() == result.reading.value()
          }
        }
      }
    }
  }

  // The lost program may have printed any of the three, so a value is uncertain only if two
  // formulas that fit disagree on it, or a tie can go either way.
  claim is_possible(recovery, raw, result.reading)
  claim is_possible(recovery, raw, result.lowest) and is_possible(recovery, raw, result.highest)
  claim recovery.best() is some((style, best))
    and best.in_digits(recovery.scale).prints(style, raw, result.reading)

  // A sample's raw value gets the reading that was printed for it, and no other.
  claim every sample in recovery.samples {
    if sample.raw == raw {
      result.is_certain() and result.reading.value() == sample.reading.value()
    }
  }

  // Elsewhere, a tie in half-either's formula goes to the even digit.
  claim if recovery.best() is some((:half_either, best))
      and every sample in recovery.samples { sample.raw != raw } {
    best.in_digits(recovery.scale).prints(:half_even, raw, result.reading)
  }

  (style, formula) = recovery.best() else panic("something fits")

  // A tie that's among the samples went the way that it was printed, which no formula can tell.
  if recovery.overriding_sample(raw) is some(sample) {
    return Conversion { reading: sample.reading, lowest: sample.reading, highest: sample.reading }
  }

  reading = formula.times(recovery.scale).reading(style, raw)
  var conversion = Conversion { reading, lowest: reading, highest: reading }
  for at, attempt in recovery.attempts {
    invariant conversion.lowest.value() <= conversion.reading.value() <= conversion.highest.value()
    invariant is_possible(recovery, raw, conversion.lowest)
    invariant is_possible(recovery, raw, conversion.highest)
    invariant every done in recovery.attempts[..at] {
      covers(conversion, done.style, recovery.samples, raw)
    }

    :fit(fit) = attempt.outcome else continue
    lowest = extreme_reading(fit.region, raw, :low)
    highest = extreme_reading(fit.region, raw, :high)
    if lowest.compare(conversion.lowest) < 0 { conversion.lowest = lowest }
    if highest.compare(conversion.highest) > 0 { conversion.highest = highest }
  }

  proof only_its_reading_is_possible(recovery, raw, conversion.lowest)
  proof only_its_reading_is_possible(recovery, raw, conversion.highest)
  conversion
}

// Whether each formula that fits the samples in this style prints a reading in the range.
pub spec fn covers(conversion: Conversion, style: Style, samples: [Sample], raw: Integer) -> Bool {
  every formula: Candidate {
    every reading: Integer {
      if formula.also_prints(style, samples, raw, reading) {
        conversion.lowest.value() <= reading.value() <= conversion.highest.value()
      }
    }
  }
}

// Whether some formula that fits, in a style that was tried, prints this reading for `raw`.
pub spec fn is_possible(recovery: Recovery, raw: Integer, reading: Integer) -> Bool {
  any attempt in recovery.attempts {
    any formula: Candidate {
      formula.also_prints(attempt.style, recovery.samples, raw, reading)
    }
  }
}

proof fn only_its_reading_is_possible(recovery: Recovery, raw: Integer, reading: Integer) {
  require is_possible(recovery, raw, reading)

  claim every sample in recovery.samples {
    if sample.raw == raw { sample.reading.value() == reading.value() }
  }
}

// Returns the lowest or the highest reading that any formula in the region prints for `raw`.
fn extreme_reading(region: Region, raw: Integer, side: Side) -> Integer {
  claim every formula: Candidate {
    every reading: Integer {
      if region.admits(formula) and formula.prints(region.style, raw, reading) {
        stops_at(result, side, reading)
      }
    }
  }

  claim if region.is_tight() {
    any formula: Candidate {
      region.admits(formula) and formula.prints(region.style, raw, result)
    }
  }

  limit = region.limit(raw, side)
  extreme = region.style.first_reading(limit, side)
  prove every formula: Candidate {
    if region.admits(formula) {
      region.style.allows(extreme, side, formula.top_at(raw), formula.divide)
    }
  } by {
    rounding.margins_add_up(
      region.style,
      extreme,
      side,
      limit.value,
      formula.top_at(raw),
      formula.divide,
    )
  }

  prove every formula: Candidate {
    if region.admits(formula)
        and region.style.allows(extreme, side.opposite(), formula.top_at(raw), formula.divide) {
      formula.prints(region.style, raw, extreme)
    }
  } by {
    rounding.limits_are_exact(region.style, extreme, formula.top_at(raw), formula.divide)
  }

  proof if region.is_tight() { gets_to_reading(region, raw, side, limit, extreme) }
  extreme
}

spec fn stops_at(extreme: Integer, side: Side, reading: Integer) -> Bool {
  if side is :low { reading.value() >= extreme.value() } else { reading.value() <= extreme.value() }
}

// If a region attains a limit, one of its formulas gets as far as the reading that it starts with.
proof fn gets_to_reading(region: Region, raw: Integer, side: Side, limit: Limit, reading: Integer) {
  require region.is_tight(),
    region.attains(raw, limit),
    region.style.starts_with(limit, side, reading)

  spec far = side.opposite()
  spec is_got_to = any formula: Candidate {
    region.admits(formula)
      and region.style.allows(reading, far, formula.top_at(raw), formula.divide)
  }

  claim is_got_to

  prove every border: Candidate {
    every inside: Candidate {
      if gap(border, raw, limit.value) == 0
          and reaches(region.fences, border, limit.is_open)
          and region.admits(inside) {
        is_got_to
      }
    }
  } by {
    rounding.margins_add_up(
      region.style,
      reading,
      far,
      limit.value,
      border.top_at(raw),
      border.divide,
    )
    if limit.is_open and reaches(region.fences, border, true) and region.admits(inside) {
      spec spare = region.style.margin(reading, far, border.top_at(raw), border.divide)
      spec lack = -region.style.margin(reading, far, inside.top_at(raw), inside.divide)
      spec weight = max(lack, 0) + 1
      spec near = border.mixed(weight, inside, 1)
      steps_inside(region.fences, border, weight, inside, 1)
      prove region.style.margin(reading, far, near.top_at(raw), near.divide)
        == weight * spare - lack
    }
  }
}

// Samples, and what it means for a formula to reproduce them.
import big { Integer }
import ./fraction { Fraction, Positive }
import ./rounding { Style }

// A stored value and what was printed for it. The reading has no decimal point, so 12.5 is 125.
pub data Sample { line: Int, raw: Integer, reading: Integer }

// Whether no sample has another reading for `raw`.
pub spec fn agrees_with(samples: [Sample], raw: Integer, reading: Integer) -> Bool {
  every sample in samples {
    if sample.raw == raw { sample.reading == reading }
  }
}

// Whether each raw value has just one reading.
pub spec fn is_consistent(samples: [Sample]) -> Bool {
  every sample in samples { agrees_with(samples, sample.raw, sample.reading) }
}

// Stands for (raw * multiply + add) / divide.
pub data Formula { multiply: Integer, add: Integer, divide: Positive }

// A formula that the lost program may have had. Its numbers needn't even fit in memory, so a proof
// can make one from others, to show that something fits.
pub spec data Candidate { multiply: Int, add: Int, divide: Int } where divide > 0

pub spec fn Candidate.top_at(self, raw: Integer) -> Int { raw.value() * @multiply + @add }

// Whether a program with this formula and rounding style can print `reading` for `raw`.
pub spec fn Candidate.prints(self, style: Style, raw: Integer, reading: Integer) -> Bool {
  style.rounds(@top_at(raw), @divide, reading.value())
}

pub spec fn Candidate.prints_each(self, style: Style, samples: [Sample]) -> Bool {
  every sample in samples { @prints(style, sample.raw, sample.reading) }
}

// In half-either a tie can go either way, but always goes the same way for one raw value.
pub spec fn Candidate.fits(self, style: Style, samples: [Sample]) -> Bool {
  @prints_each(style, samples) and (style is not :half_either or is_consistent(samples))
}

// Whether one program with this formula and style can print both the samples and this reading.
pub spec fn Candidate.also_prints(
  self,
  style: Style,
  samples: [Sample],
  raw: Integer,
  reading: Integer,
) -> Bool {
  @fits(style, samples)
    and @prints(style, raw, reading)
    and (style is not :half_either or agrees_with(samples, raw, reading))
}

// Whether multiply / divide is `scale` times `slope`.
pub spec fn Candidate.has_slope(self, slope: Fraction, scale: Int) -> Bool {
  @multiply * slope.bottom.value() == scale * slope.top.value() * @divide
}

// A formula between this one and the other, or the other itself if `weight` is 0.
pub spec fn Candidate.mixed(self, weight: Int, other: Candidate, other_weight: Int) -> Candidate {
  require weight >= 0, other_weight > 0

  Candidate {
    multiply: weight * @multiply + other_weight * other.multiply,
    add: weight * @add + other_weight * other.add,
    divide: weight * @divide + other_weight * other.divide,
  }
}

pub spec fn Formula.candidate(self) -> Candidate {
  Candidate { multiply: @multiply.value(), add: @add.value(), divide: @divide.value() }
}

// An offer is in the display's own units, and this counts in its last digit, as a sample does.
// `scale` is how many of the last digit make 1.
pub spec fn Formula.in_digits(self, scale: Integer) -> Candidate {
  Candidate {
    multiply: @multiply.value() * scale.value(),
    add: @add.value() * scale.value(),
    divide: @divide.value(),
  }
}

pub fn Formula.times(self, factor: Integer) -> Formula {
  claim result.candidate() == @in_digits(factor)

  Formula { multiply: @multiply.mul(factor), add: @add.mul(factor), divide: @divide }
}

pub fn Formula.value_at(self, raw: Integer) -> Fraction {
  Fraction { top: raw.mul(@multiply).add(@add), bottom: @divide }
}

pub fn Formula.reading(self, style: Style, raw: Integer) -> Integer {
  claim @candidate().prints(style, raw, result)
  claim if style is :half_either { @candidate().prints(:half_even, raw, result) }

  style.round(@value_at(raw))
}

pub fn Formula.reproduces(self, style: Style, samples: [Sample]) -> Bool {
  claim result == @candidate().prints_each(style, samples)

  for sample in samples {
    if not style.can_round(@value_at(sample.raw), sample.reading) { return false }
  }

  true
}

// Samples, and what it means for a formula to reproduce them.
import big { Integer }
import ./fraction { Fraction, Positive }
import ./rounding { Style }

// A stored value and what was printed for it. The reading has no decimal point, so 12.5 is 125.
pub data Sample { line: Int, raw: Integer, reading: Integer }

// Stands for (raw * multiply + add) / divide.
pub data Formula { multiply: Integer, add: Integer, divide: Positive }

pub spec fn Formula.top_at(self, raw: Integer) -> Int {
  raw.value() * @multiply.value() + @add.value()
}

// Whether a program with this formula and rounding style prints `reading` for `raw`.
pub spec fn Formula.prints(self, style: Style, raw: Integer, reading: Integer) -> Bool {
  style.rounds(@top_at(raw), @divide.value(), reading.value())
}

pub spec fn Formula.fits(self, style: Style, samples: [Sample]) -> Bool {
  every sample in samples { @prints(style, sample.raw, sample.reading) }
}

// The same for a formula in the display's own units. `scale` is how many of the last digit make 1.
pub spec fn Formula.scaled_fits(self, scale: Integer, style: Style, samples: [Sample]) -> Bool {
  every sample in samples {
    style.rounds(@top_at(sample.raw) * scale.value(), @divide.value(), sample.reading.value())
  }
}

// Whether multiply / divide is `scale` times `slope`.
pub spec fn Formula.has_slope(self, slope: Fraction, scale: Int) -> Bool {
  @multiply.value() * slope.bottom.value() == scale * slope.top.value() * @divide.value()
}

pub fn Formula.times(self, factor: Integer) -> Formula {
  claim result.divide == @divide
  claim every raw: Integer { result.top_at(raw) == @top_at(raw) * factor.value() }

  Formula { multiply: @multiply.mul(factor), add: @add.mul(factor), divide: @divide }
}

pub fn Formula.reading(self, style: Style, raw: Integer) -> Integer {
  claim @prints(style, raw, result)

  style.round(Fraction { top: raw.mul(@multiply).add(@add), bottom: @divide })
}

pub fn Formula.reproduces(self, style: Style, samples: [Sample]) -> Bool {
  claim if result { @fits(style, samples) }

  for sample in samples {
    if @reading(style, sample.raw) != sample.reading { return false }
  }

  true
}

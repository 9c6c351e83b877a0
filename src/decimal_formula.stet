// A formula as a gain and an offset in decimals, which is what charting software takes.
import big { Integer, power }
import ./formula { Candidate, Formula }
import ./fraction { Fraction }
import ./reading { Reading }
import ./recovery { Recovery }
import ./rounding { Style }
import ./significant { has_no_trailing_zero, is_rounding_of, to_eight_digits }

// Stands for raw * gain + offset.
pub data DecimalFormula { gain: Reading, offset: Reading }

pub spec fn DecimalFormula.is_rounding_of(self, formula: Formula) -> Bool {
  is_rounding_of(@gain, formula.multiply.value(), formula.divide.value())
    and is_rounding_of(@offset, formula.add.value(), formula.divide.value())
    and has_no_trailing_zero(@gain)
    and has_no_trailing_zero(@offset)
}

// What the decimals say, counted in the last digit of a reading that has `places` places.
pub spec fn DecimalFormula.in_digits(self, places: Int) -> Candidate {
  Candidate {
    multiply: @gain.digits.value() * power(10, @offset.places) * power(10, places),
    add: @offset.digits.value() * power(10, @gain.places) * power(10, places),
    divide: power(10, @gain.places) * power(10, @offset.places),
  }
}

fn DecimalFormula.of(formula: Formula) -> DecimalFormula {
  claim result.is_rounding_of(formula)

  DecimalFormula {
    gain: to_eight_digits(Fraction { top: formula.multiply, bottom: formula.divide }),
    offset: to_eight_digits(Fraction { top: formula.add, bottom: formula.divide }),
  }
}

// Returns just what the decimals say, over one divisor.
fn DecimalFormula.as_written(self) -> Formula {
  gain_scale = Integer.from_int(10).pow(@gain.places)
  offset_scale = Integer.from_int(10).pow(@offset.places)
  Formula {
    multiply: @gain.digits.mul(offset_scale),
    add: @offset.digits.mul(gain_scale),
    divide: gain_scale.mul(offset_scale),
  }
}

// Returns none if eight digits aren't enough to reproduce the samples in this style.
pub fn in_decimals(recovery: Recovery, style: Style, formula: Formula) -> DecimalFormula? {
  claim if result is some(given) {
    given.is_rounding_of(formula)
      and given.in_digits(recovery.places).prints_each(style, recovery.samples)
  }

  claim if result is none {
    not DecimalFormula.of(formula).in_digits(recovery.places).prints_each(style, recovery.samples)
  }

  decimals = DecimalFormula.of(formula)
  if not decimals.as_written().times(recovery.scale).reproduces(style, recovery.samples) {
    return none
  }

  decimals
}

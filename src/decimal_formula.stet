// A formula as a gain and an offset in decimals, which is what charting software takes.
import big { Integer }
import ./formula { Formula }
import ./fraction { Fraction }
import ./reading { Reading }
import ./recovery { Recovery }
import ./rounding { Style }
import ./significant { to_eight_digits }

// Stands for raw * gain + offset.
pub data DecimalFormula { gain: Reading, offset: Reading }

fn DecimalFormula.of(formula: Formula) -> DecimalFormula {
  DecimalFormula {
    gain: to_eight_digits(Fraction { top: formula.multiply, bottom: formula.divide }),
    offset: to_eight_digits(Fraction { top: formula.add, bottom: formula.divide }),
  }
}

// Returns just what the decimals say, over one divisor.
fn DecimalFormula.as_written(self) -> Formula {
  gain_scale = Integer.from_int(10).pow(@gain.places)
  offset_scale = Integer.from_int(10).pow(@offset.places)
  Formula {
    multiply: @gain.digits.mul(offset_scale),
    add: @offset.digits.mul(gain_scale),
    divide: gain_scale.mul(offset_scale),
  }
}

// Returns none if eight digits aren't enough to reproduce the samples in this style.
pub fn in_decimals(recovery: Recovery, style: Style, formula: Formula) -> DecimalFormula? {
  decimals = DecimalFormula.of(formula)
  if not decimals.as_written().times(recovery.scale).reproduces(style, recovery.samples) {
    return none
  }

  decimals
}

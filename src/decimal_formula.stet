// A formula as a gain and an offset in decimals, which is what charting software takes.
import big { Integer, power }
import ./formula { Candidate, Formula }
import ./fraction { Fraction }
import ./plain_decimal { PlainDecimal }
import ./recovery { Recovery }
import ./rounding { Style }
import ./significant {
  Length, Way, has_no_trailing_zero, is_rounding_of, max_length, min_length, to_length,
}

// Stands for raw * gain + offset.
pub data DecimalFormula { gain: PlainDecimal, offset: PlainDecimal }

// How many significant digits to give the gain and the offset, and which way to round each.
data Recipe { length: Length, gain: Way, offset: Way }

// The ways to round the gain and the offset, in the order that they're tried at each length.
const ways: List<(Way, Way)> = [
  (:nearest, :nearest),
  (:nearest, :other),
  (:other, :nearest),
  (:other, :other),
]

const recipe_count = (max_length - min_length + 1) * ways.size

// Recipes are tried from the lowest rank up. The length counts for most, and the offset's way for
// least. This doesn't read the order from `ways`, so that the claims check it.
spec fn Recipe.rank(self) -> Int {
  ways.size * (@length - min_length)
    + (if @gain is :other { 2 } else { 0 })
    + (if @offset is :other { 1 } else { 0 })
}

fn Recipe.with_rank(rank: Int) -> Recipe {
  require 0 <= rank < recipe_count

  claim every recipe: Recipe { (recipe.rank() == rank) == (recipe == result) }

  (gain, offset) = ways[rank % ways.size]
  Recipe { length: min_length + rank / ways.size, gain, offset }
}

spec fn DecimalFormula.is_rounding_of(self, formula: Formula, recipe: Recipe) -> Bool {
  divide = formula.divide.value()
  is_rounding_of(@gain, formula.multiply.value(), divide, recipe.length, recipe.gain)
    and is_rounding_of(@offset, formula.add.value(), divide, recipe.length, recipe.offset)
    and has_no_trailing_zero(@gain)
    and has_no_trailing_zero(@offset)
}

// What the decimals say, counted in the last digit of a reading that has `places` places.
pub spec fn DecimalFormula.in_digits(self, places: Int) -> Candidate {
  Candidate {
    multiply: @gain.digits.value() * power(10, @offset.places) * power(10, places),
    add: @offset.digits.value() * power(10, @gain.places) * power(10, places),
    divide: power(10, @gain.places) * power(10, @offset.places),
  }
}

fn DecimalFormula.of(formula: Formula, recipe: Recipe) -> DecimalFormula {
  claim result.is_rounding_of(formula, recipe)

  gain = Fraction { top: formula.multiply, bottom: formula.divide }
  offset = Fraction { top: formula.add, bottom: formula.divide }
  DecimalFormula {
    gain: to_length(gain, recipe.length, recipe.gain),
    offset: to_length(offset, recipe.length, recipe.offset),
  }
}

// Returns just what the decimals say, over one divisor.
fn DecimalFormula.as_written(self) -> Formula {
  gain_scale = Integer.from_int(10).pow(@gain.places)
  offset_scale = Integer.from_int(10).pow(@offset.places)
  Formula {
    multiply: @gain.digits.mul(offset_scale),
    add: @offset.digits.mul(gain_scale),
    divide: gain_scale.mul(offset_scale),
  }
}

spec fn DecimalFormula.fits(self, recovery: Recovery, style: Style) -> Bool {
  @in_digits(recovery.places).prints_each(style, recovery.samples)
}

// Returns the first decimals that reproduce the samples in this style, or none if no recipe's do.
pub fn in_decimals(recovery: Recovery, style: Style, formula: Formula) -> DecimalFormula? {
  claim if result is some(given) { given.fits(recovery, style) }
  claim if result is some(given) {
    any recipe: Recipe {
      given.is_rounding_of(formula, recipe)
        and given == DecimalFormula.of(formula, recipe)
        and every earlier: Recipe {
          if earlier.rank() < recipe.rank() {
            not DecimalFormula.of(formula, earlier).fits(recovery, style)
          }
        }
    }
  }

  claim if result is none {
    every recipe: Recipe { not DecimalFormula.of(formula, recipe).fits(recovery, style) }
  }

  // No row gets more digits, or a number that's further off, unless it needs them. Eight is
  // written out, as it is in NOTES.md's rule, so that this claim also checks `min_length`.
  spec plainest = DecimalFormula.of(formula, Recipe { length: 8, gain: :nearest, offset: :nearest })
  claim if plainest.fits(recovery, style) { result == plainest }

  for rank in 0..recipe_count {
    invariant every earlier: Recipe {
      if earlier.rank() < rank {
        not DecimalFormula.of(formula, earlier).fits(recovery, style)
      }
    }

    decimals = DecimalFormula.of(formula, Recipe.with_rank(rank))
    if decimals.as_written().times(recovery.scale).reproduces(style, recovery.samples) {
      return decimals
    }
  }

  none
}

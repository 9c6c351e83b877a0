// Words the results.
import big { Integer }
import unicode
import ./conversion { Conversion, convert }
import ./decimal_formula { DecimalFormula, in_decimals }
import ./explanation { conflicting_group, is_suspect, others_fit }
import ./finding { Finding }
import ./formula { Formula, Sample }
import ./fraction { Fraction, Interval, Limit }
import ./misprint { Obstacle, Reject }
import ./plain_decimal { format_decimal }
import ./recovery { Attempt, Recovery }

fn formula_text(formula: Formula) -> Text {
  spec add = formula.add.value()

  claim result
    == "(raw * "
      + signed_decimal(formula.multiply.value())
      + (if add < 0 { " - " + decimal(-add) } else { " + " + decimal(add) })
      + ") / "
      + decimal(formula.divide.value())

  sign = if formula.add.negative { "-" } else { "+" }
  "(raw * {formula.multiply} {sign} {formula.add.magnitude}) / {formula.divide}"
}

fn decimal_formula_text(decimals: DecimalFormula) -> Text {
  claim result
    == "raw * "
      + format_decimal(decimals.gain.digits, decimals.gain.places)
      + (if decimals.offset.digits.value() < 0 { " - " } else { " + " })
      + format_decimal(decimals.offset.digits.abs(), decimals.offset.places)

  DecimalFormula { gain, offset } = decimals
  sign = if offset.digits.negative { "-" } else { "+" }
  magnitude = format_decimal(offset.digits.abs(), offset.places)
  "raw * {format_decimal(gain.digits, gain.places)} {sign} {magnitude}"
}

fn decimal_cell(recovery: Recovery, attempt: Attempt) -> Text {
  claim result
    == if attempt.outcome is :fit(offered)
        and in_decimals(recovery, attempt.style, offered.offer.formula) is some(given) {
          decimal_formula_text(given)
        } else {
          "none"
        }

  :fit(fit) = attempt.outcome else return "none"
  decimals = in_decimals(recovery, attempt.style, fit.offer.formula) else return "none"
  decimal_formula_text(decimals)
}

fn fraction_text(value: Fraction) -> Text {
  Fraction { top, bottom } = value.reduced()
  if bottom.to_int() == 1 { "{top}" } else { "{top}/{bottom}" }
}

fn comparison(limit: Limit) -> Str {
  if limit.is_open { "<" } else { "<=" }
}

fn slopes_text(slopes: Interval) -> Text {
  Interval { low, high } = slopes
  "{fraction_text(low.value)} {comparison(low)} slope {comparison(high)} {fraction_text(high.value)}"
}

// Returns words such as "lines 2, 5 and 9".
fn lines_text(group: [Sample]) -> Text {
  var lines = group.map(sample => sample.line).sorted()
  lines.dedup()
  last = lines.pop() else panic("a conflict has samples")
  "lines {lines.map(line => "{line}").join(", ")} and {last}"
}

// The table's columns, from left to right.
table Column       | heading: Str {
  rounding         | "rounding"
  simplest_formula | "simplest formula"
  decimal_formula  | "decimal formula"
  what_fits        | "what fits"
}

fn cell(recovery: Recovery, attempt: Attempt, column: Column) -> Text {
  match (column, attempt.outcome) {
    (:rounding, _) => attempt.style.label
    (:simplest_formula, :fit(fit)) => formula_text(fit.offer.formula)
    (:simplest_formula, :conflict(_)) => "none"
    (:decimal_formula, _) => decimal_cell(recovery, attempt)
    (:what_fits, :fit(fit)) => slopes_text(fit.offer.slopes)
    (:what_fits, :conflict(group)) => "{lines_text(group)} conflict"
  }
}

// Returns a table with a row for each rounding style.
pub fn formulas_text(recovery: Recovery, has_decimals: Bool) -> Text {
  columns = Column.all.filter(column => has_decimals or column is not :decimal_formula)
  var rows: List<List<Text>> = [columns.map(column => column.heading)]
  for attempt in recovery.attempts {
    rows.push(columns.map(column => cell(recovery, attempt, column)))
  }

  count = recovery.samples.size.with_noun("sample", "samples")
  precision = recovery.places.with_noun("decimal place", "decimal places")
  "{count}, rounded to {precision}\n\n{unicode.format_table(rows, [])}"
}

const suspect_note = "  (all the others fit without this one)"

fn sample_text(sample: Sample, places: Size) -> Text {
  "\n  line {sample.line}: {sample.raw} {format_decimal(sample.reading, places)}"
}

fn conflict_line(recovery: Recovery, sample: Sample) -> Text {
  claim result
    == sample_text(sample, recovery.places)
      + if others_fit(recovery, sample) { suspect_note } else { "" }

  text = sample_text(sample, recovery.places)
  if is_suspect(recovery, sample) { text + suspect_note } else { text }
}

const floating_point_hint =
  "\nif the lost program used floating point, try --rounding half-either, which fits"

fn ending(obstacle: Obstacle?) -> Text {
  claim if obstacle is none { result == "" }
  claim if obstacle == :floating_point { result == floating_point_hint }

  match obstacle {
    none => ""
    some(:floating_point) => floating_point_hint
    some(:not_enough(allowance)) => "\n--misprints {allowance} is not enough"
    some(:too_few) => "\ntoo few samples to tell which are wrong"
  }
}

// Returns the message for when nothing fits, with a line for each sample that's in conflict.
pub fn conflict_text(finding: Finding) -> Text {
  recovery = finding.recovery
  var text = "no formula fits, because these samples conflict:"
  for sample in conflicting_group(recovery).sorted_by(sample => sample.line) {
    text.add(conflict_line(recovery, sample))
  }

  text + ending(finding.obstacle)
}

fn reject_line(recovery: Recovery, reject: Reject) -> Text {
  kind = if reject.is_misprint { "misprint" } else { "doubtful" }
  conversion = convert(recovery, reject.sample.raw)
  lowest = format_decimal(conversion.lowest, recovery.places)
  highest = format_decimal(conversion.highest, recovery.places)
  expected = if conversion.is_certain() { lowest } else { "{lowest} to {highest}" }
  "{sample_text(reject.sample, recovery.places)}  ({kind}, expected {expected})"
}

// Returns the message that lists each line that was set aside.
pub fn set_aside_text(finding: Finding) -> Text {
  claim every reject in finding.set_aside { result.contains(reject_line(finding.recovery, reject)) }

  var text = "these samples were set aside:"
  for reject in finding.set_aside { text.add(reject_line(finding.recovery, reject)) }

  text
}

pub const conversions_header = "raw,reading,status,lowest,highest\n"

pub fn conversion_row(raw: Integer, conversion: Conversion, places: Size) -> Text {
  spec agrees = conversion.lowest.value() == conversion.highest.value()

  claim result
    == signed_decimal(raw.value())
      + ","
      + format_decimal(conversion.reading, places)
      + (if agrees { ",certain," } else { ",uncertain," })
      + format_decimal(conversion.lowest, places)
      + ","
      + format_decimal(conversion.highest, places)
      + "\n"

  status = if conversion.is_certain() { "certain" } else { "uncertain" }
  reading = format_decimal(conversion.reading, places)
  lowest = format_decimal(conversion.lowest, places)
  highest = format_decimal(conversion.highest, places)
  "{raw},{reading},{status},{lowest},{highest}\n"
}

# Notes

## Open questions about the spec
None.

## Rules that must always hold
1. A formula that I'm offered reproduces every accepted sample, digit for digit. That goes for a
   decimal formula too, as it's written. In half-either, a sample's tie goes the way that it was
   printed.
2. A value is marked certain only if every formula that fits the accepted samples, in any style
   tried, gives that reading. That's whichever smallest choice holds the real typos, and in
   half-either, whichever way the ties that I have no sample for go. If it's uncertain, every such
   formula gives a reading in the range that I'm shown, and the reading and both ends of the range
   each come from one of them.
3. I'm told that samples conflict only if no formula fits them, and the group that's named is small,
   with no sample to spare. I'm told that all the others fit without a sample only if they do.
4. The slope that I'm offered is the simplest one that fits, and the range has just those that fit.
5. No line of my files is skipped or misread silently, unless it's blank or a comment, which starts
   at a `#` that stands alone. No line with a zero byte, or that isn't UTF-8, is ever accepted or
   passed over, even as a comment. No number is too large to be exact.
6. Samples are set aside only if I ask, by `--misprints`. They are exactly those in any smallest
   choice, and I'm told of every line. A choice is a set of samples without which a formula fits the
   rest, in some style tried. Lines with the same raw value and reading are one sample.
7. `--decimal` only adds its column. The other columns, standard error and the exit code are as they
   are without it.
8. A decimal formula's gain and offset are plain decimals, never with an exponent, however large or
   small they are. They're the nearest at eight significant digits, whenever those give every
   accepted sample.

## Other rules
- Samples need at least two different raw values, or the file is refused. Two different readings of
  one raw value are a conflict, with exit 1, even in half-either or if the file has no other raw
  value, with or without `--misprints`. A repeated sample is harmless.
- half-either is tried only when `--rounding` names it, and its row comes last. It rounds to the
  nearest, and an exact tie may go up or down, separately for each raw value.
- With half-either, a sample's raw value converts to its reading, certain. At any other, the range
  covers both sides of a tie, and if `reading` is from this style's formula, it's the even digit.
- Without `--misprints`, the conflict message ends by suggesting half-either just when no style was
  named and it would fit.
- "All the others fit without this one" leaves out one line, so a misprint that's on two lines
  doesn't get that note.
- Every well-formed sample is accepted, unless `--misprints` sets it aside. A malformed line stops
  the run, and is never left out.
- The lines that were set aside are listed before the answer is written, so that `| head` can't lose
  them. `convert` doesn't list them if it refuses the file of values. If the list can't be written,
  there's no answer, and the exit code is 3.
- Lines end in LF or CR LF. A CR inside a line is refused, even in a comment, and so is any NEL
  (U+0085), line separator (U+2028) or paragraph separator (U+2029). Those lines, and any that has
  a zero byte or isn't UTF-8, get "expected UTF-8 text", ahead of any other message about the line.
  A form feed or a vertical tab doesn't end a line or a comment.
- A reading may be written as `.5`, `5.` or `+007`. Exponents, units, thousands separators and
  decimal commas aren't understood, and a line that has a comma is split there.
- `-0.0` is read as 0.0, and zero is printed with no sign. A file's last line needs no ending.
- A slope is simplest in the display's own units, such as volts, and not in units of its last digit.
  Of several whole numbers, the nearest to zero is chosen. The number to add is then the simplest
  that fits, and if it's a fraction, all three numbers are multiplied by its denominator.
- A decimal formula's digits are significant ones even before the point, so at eight, 123456789 is
  `123456790`, or the other way `123456780`. No zero trails after a point, and a number below one
  starts with `0.`. Signs go as in the simplest formula.
- "The other way" is the number of that length on the far side of the exact value. So 0.999999996
  is `1`, or the other way `0.99999999`.
- If several offers share the smallest divisor, `convert` uses the first in the table's order.
- `convert` refuses one file or pipe as both SAMPLES and VALUES, under any two of its names. A file
  of values may be empty, and then gives just the header.
- `convert` keeps the values' order and repeats. It prints nothing if a line is malformed or no
  formula fits, and uncertain values don't change its exit code.

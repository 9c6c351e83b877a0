# Notes

## Open questions about the spec
None.

## Rules that must always hold
1. A formula that I'm offered reproduces every accepted sample, digit for digit. That goes for a
   decimal formula too, as it's written. In half-either, a sample's tie goes the way that it was
   printed.
2. A value is marked certain only if every formula that fits the accepted samples, in any style
   tried, gives that reading. That's whichever smallest choice holds the real typos, and in
   half-either, whichever way the ties that I have no sample for go. If it's uncertain, every such
   formula gives a reading in the range that I'm shown, and the reading and both ends of the range
   each come from one of them.
3. I'm told that samples conflict only if no formula fits them, and the group that's named is small,
   with no sample to spare. I'm told that all the others fit without a sample only if they do.
4. The slope that I'm offered is the simplest one that fits, and the range has just those that fit.
5. No line of my files is skipped or misread silently, unless it's blank or a comment, which starts
   at a `#` that stands alone. A malformed line stops the run, even with `--misprints`, and so does
   any line that has a zero byte or isn't UTF-8, even in a comment. No number is too large to be
   exact.
6. Every well-formed sample is accepted, unless I ask for `--misprints`. The samples that it sets
   aside are exactly those in any smallest choice, and I'm told of every line. A choice is a set of
   samples without which a formula fits the rest, in some style tried. Lines with the same raw value
   and reading are one sample.
7. `--decimal` only adds its column. The other columns, standard error and the exit code are as they
   are without it.
8. A decimal formula's gain and offset are plain decimals, never with an exponent, however large or
   small they are. They're the nearest at eight significant digits, whenever those give every
   accepted sample.

## Other rules
Reading the files:
- Samples need at least two different raw values, or the file is refused. But two different readings
  of one raw value are a conflict, with exit 1, even if the file has no other raw value, with or
  without `--misprints`. A repeated sample is harmless.
- A reading may be written as `.5`, `5.` or `+007`. Exponents, units, thousands separators and
  decimal commas aren't understood, and a line that has a comma is split there.
- `-0.0` is read as 0.0, and zero is printed with no sign.
- A file's last line needs no ending. A form feed or a vertical tab doesn't end a line or a comment.
- A line that has another line ending inside it gets the message for one that isn't text, ahead of
  any other message about the line.

Formulas and conflicts:
- The table's rows are in a fixed order, with half-either's last.
- A slope is simplest in the display's own units, such as volts, and not in units of its last digit.
  Of several whole numbers, the nearest to zero is chosen. The number to add is then the simplest
  that fits, and if it's a fraction, all three numbers are multiplied by its denominator.
- A decimal formula's digits are significant ones even before the point, so at eight, 123456789 is
  `123456790`, or the other way `123456780`. "The other way" is the number of that length on the far
  side of the exact value, so 0.999999996 is `1`, or the other way `0.99999999`.
- In a decimal formula, a number below one starts with `0.`, and signs go as in the simplest formula.
- "All the others fit without this one" leaves out one line, so a misprint that's on two lines
  doesn't get that note.
- The lines that were set aside are listed before the answer is written, so that `| head` can't lose
  them. `convert` doesn't list them if it refuses the file of values. If the list can't be written,
  there's no answer, and the exit code is 3.

Converting:
- If several offers share the smallest divisor, `convert` uses the first in the table's order.
- `convert` refuses one file or pipe as both SAMPLES and VALUES, under any two of its names. A file
  of values may be empty, and then gives just the header.
- `convert` keeps the values' order and repeats. It prints nothing if a line is malformed or no
  formula fits, and uncertain values don't change its exit code.

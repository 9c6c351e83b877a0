# unscale

unscale is for measurement files that have outlived the program that displayed them. The files hold
raw whole numbers, and old printouts show the readings for a few of them. From those samples,
`unscale fit` recovers the lost program's formula, `(raw * multiply + add) / divide`. Then
`unscale convert` gives the readings that were never printed, and says which of them are certain.
All of its arithmetic is exact, on numbers of any size.

Build it with `stet release -o out/unscale`, and put out/ on your PATH.

## First, find the formula
Write each raw value and its printed reading on a line, and give the file to `fit`.

    $ printf '%s\n' '0 -40.0' '137 -22.9' '322 0.3' '519 24.9' '642 40.3' '1001 85.1' > oven.txt
    $ unscale fit oven.txt
    6 samples, rounded to 1 decimal place

    rounding     simplest formula       what fits
    half-away    (raw * 1 - 320) / 8    631/5050 <= slope < 849/6790
    half-even    (raw * 6 - 1919) / 48  631/5050 < slope < 849/6790
    toward-zero  none                   lines 2, 3 and 4 conflict
    floor        (raw * 2 - 639) / 16   631/5050 < slope < 849/6790
    ceiling      (raw * 3 - 961) / 24   631/5050 < slope < 849/6790

Each row is for one style of rounding that the lost program may have used. It has the simplest
formula that gives every sample, and the range of slopes that would do. To use a formula, work it
out exactly, and then round it once, in its row's style, to the printed places.

## Then, convert the rest
Give `convert` the same samples, and a file that has one raw value on each line.

    $ printf '%s\n' 400 318 5000 > values.txt
    $ unscale convert oven.txt values.txt
    raw,reading,status,lowest,highest
    400,10.0,certain,10.0,10.0
    318,-0.3,uncertain,-0.3,-0.2
    5000,585.0,uncertain,584.8,585.2

`reading` comes from the table's formula with the smallest divisor. `lowest` and `highest` cover
every formula that fits, in the table or not, in every style that was tried. A value is `certain` if
they all agree.

**`certain` takes for granted that the lost program had such a formula.** If it had a curve, a
clamp, two roundings, another style of rounding or floating-point error, a few samples may still
fit, and a certain value can then differ from what it printed.

## When nothing fits
Either command then names a few samples that conflict. Here, 24.9 was typed as 29.4.

    $ sed 's/24.9/29.4/' oven.txt > typos.txt
    $ unscale convert typos.txt values.txt
    unscale: no formula fits, because these samples conflict:
      line 1: 0 -40.0
      line 3: 322 0.3
      line 4: 519 29.4  (all the others fit without this one)

Check those lines against the printout, and correct the wrong one or put `#` and a space before it.
If you named no style, and half-either would fit, the message ends by saying so. That's the style for
programs that used floating point, which is explained below.

## Options and limits

### Naming the style: `--rounding`
half-away and half-even round to the nearest, and send a tie away from zero or to the even digit.
toward-zero cuts the extra digits off, floor rounds down and ceiling rounds up. If you know the
style, name it, as in `--rounding half-even`. **Naming a style drops the others,** so repeat the
option for each one that the lost program may have used.

### If the lost program used floating point
Such a program's ties can go both ways: `raw * 0.05`, printed to one place, gives 6.5 for 129 but
7.2 for 145. Correct samples then often conflict, or they fit and a wrong value is marked certain.
So if it may have used floating point, add `--rounding half-either --rounding toward-zero`, even if
other styles fit. half-either is tried only when it's named. It rounds to the nearest, and lets an
exact tie go up or down, separately for each raw value.

**Name both, since naming a style drops the others.** A program that cut `raw * 0.1` toward zero
printed -1 for -15, but with half-either alone, samples above zero can make -2 certain. If it may
have rounded down or up, name floor or ceiling too.

    $ printf '%s\n' '129 6.5' '145 7.2' '241 12.1' '275 13.8' '522 26.1' > floats.txt
    $ printf '%s\n' 145 147 200 > values.txt
    $ unscale convert --rounding half-either --rounding toward-zero floats.txt values.txt
    raw,reading,status,lowest,highest
    145,7.2,certain,7.2,7.2
    147,7.4,uncertain,7.3,7.4
    200,10.0,certain,10.0,10.0

A raw value that's among the samples gives its sample's reading, and two different readings of it
conflict. At any other tie, the range covers both sides, and this style's formula gives the even
digit. The style covers exact ties, and not errors that are large enough to move other values.

**Floating-point error in cutting toward zero isn't fully covered,** since toward-zero takes the
arithmetic to be exact. In floating point, `800 * 0.29` is just under 232, and is cut to 231. Such
a sample may conflict with the others, and such a value may be marked certain as 232. The same goes
for floor and ceiling.

### Carrying on past typos: `--misprints`
Give either command `--misprints N`, from 1 to 10, to allow for up to N wrong samples.

    $ printf '%s\n' '318 -0.3' '318 -0.2' >> typos.txt
    $ printf '%s\n' 519 318 | unscale convert --misprints 2 typos.txt -
    unscale: these samples were set aside:
      line 4: 519 29.4  (misprint, expected 24.9)
      line 7: 318 -0.3  (doubtful, expected -0.3 to -0.2)
      line 8: 318 -0.2  (doubtful, expected -0.3 to -0.2)
    raw,reading,status,lowest,highest
    519,24.9,certain,24.9,24.9
    318,-0.3,uncertain,-0.3,-0.2

A *choice* is a set of samples without which a formula fits the rest, in some style tried. Lines
with the same raw value and reading are one sample. Every sample that's in any of the smallest
choices is set aside, even if that comes to more than N. It's a `misprint` if it's in all of them,
and otherwise `doubtful`. The other samples are *accepted*, and `expected` is what they give for that
raw value. The list goes to standard error, standard output is what it would be if those lines were
blank, and the exit code is 0.

**A small typo that still fits goes unnoticed, and `certain` trusts every accepted sample.** The
smallest choices needn't hold all the real typos, so check the list against the printout. If they
don't, a certain value can be wrong, and a correct sample can be called a misprint, even with no
more than N typos.

If the option can't help, nothing is set aside, and the conflict message ends with the first reason
that applies:
1. You named no style, and half-either has a choice of N or fewer that's smaller than any other
   style's. Add `--rounding half-either --rounding toward-zero`, as above, and keep `--misprints`,
   since there may be typos as well.
2. Every choice has more than N samples.
3. The accepted samples wouldn't have two different raw values.

### A gain and an offset: `--decimal`
For software that takes a gain and an offset, give `fit` the option `--decimal`. It adds one column,
and changes nothing else. `convert` refuses it.

    $ unscale fit --decimal --rounding half-away --rounding half-even oven.txt
    6 samples, rounded to 1 decimal place

    rounding   simplest formula       decimal formula          what fits
    half-away  (raw * 1 - 320) / 8    raw * 0.125 - 40         631/5050 <= slope < 849/6790
    half-even  (raw * 6 - 1919) / 48  raw * 0.125 - 39.979167  631/5050 < slope < 849/6790

The gain is multiply / divide, and the offset is add / divide. They're rounded to 8 significant
digits, then 9, and so on up to 15, and at each length these pairs are tried in order:
1. the nearest gain and the nearest offset, with a tie going away from zero
2. the nearest gain, and the offset rounded the other way
3. the gain rounded the other way, and the nearest offset
4. both rounded the other way

A number that's exact at that length stays as it is. The first pair that gives every accepted sample
is shown, and never with an exponent. In floor, `(raw * 1 + 0) / 3` gives the sample `3 1`, which
`raw * 0.33333333 + 0` would miss, so the column has `raw * 0.33333334 + 0`.

**The column has `none` if the samples conflict, or if none of those pairs gives them all.** That
happens if they need more than 15 digits, or if the floor example also has the sample `-3 -1`. Other
decimals might still fit, and another row may have a pair. A decimal formula is checked by working
it out exactly, and rounding in its row's style. At other raw values it can differ from the simplest
formula, and software that uses floating point can differ even at a sample.

### The files
A sample has spaces, tabs or a comma between its two numbers, and every reading needs the same
number of decimal places. One of the two files can be `-`, for standard input.

In either file, a `#` starts a comment if it stands alone, with white space or the line's edge on
each side. Outside a comment, any other `#`, as in `#N/A`, `12#4` or `400 #note`, stops the run.

Lines end in LF or CR LF. A line stops the run if it has another ending inside it (a CR, a NEL,
U+2028 or U+2029), has a zero byte or isn't UTF-8. That goes for its comment too, as with `# café`
in Latin-1. **Damage that still reads as text can't be noticed,** such as a changed digit, or spaces
that overwrote a comment's end and the lines after it.

### Exit codes and speed
The exit code is 0 if a formula fits, 1 if none does, 2 for input or options that can't be used, and
3 if the output couldn't be written.

A million values take about 3 seconds, and a million plain samples 4 to 6. With `--misprints 10`,
1,000 samples take a second or so at most. 100,000 usually take a second or two, and about 20 at
most, in any order of lines, with repeats or with many smallest choices. A million with ten typos
take about 7 seconds if the typos are spread out, and 11 to 14 if they're the last ten lines.

Two kinds of file are slower, with or without `--misprints`:
- 100,000 samples can take a minute or two if they're on a smooth curve that's within a digit or so
  of a line, with raw values of about 40 bits or more.
- Numbers with thousands of digits are slow. Two samples of 16,000 digits take about half a minute.

## What's proved and what's only tested
A proof covers files of any size, in every run that reaches an answer. A test covers just the files
that it tries. A sample is accepted unless `--misprints` sets it aside. A formula *fits* if it gives
every accepted sample's reading, when it's worked out exactly and rounded once, in a style that was
tried. In half-either, a tie may go either way, but one raw value has one reading. **Nothing is
proved about a lost program that worked another way, or about what it printed if an accepted sample
has a typo.**

### Proved
- Every formula that fits gives a reading from `lowest` to `highest`. If a value is certain, they
  all give exactly `reading`, whichever way half-either's other ties go.
- Every slope that fits is in the table's range, and none has a smaller denominator than the
  simplest formula's slope.
- No formula fits samples that are said to conflict. In the table, that's in the row's style, and in
  the message it's in any style tried. They're your own samples, and at most three for each style.
- A line is passed over only if it's blank or a comment. Any other gives exactly the numbers that
  are written on it, or is refused. A well-formed line is never refused.
- A line that has another ending inside it is refused. One that has a zero byte or isn't UTF-8 is
  refused for that, whatever else is wrong with it. Both go for comments too.
- A reading is written with exactly its digits and places, and reads back the same. The text of a
  formula has its three numbers, and a row from `convert` has the right numbers and status.
- A decimal formula that's shown fits in its row's style, in exact arithmetic. It's the first pair
  that does, in the order above, and a row with a simplest formula has `none` only if no pair fits.
  Its numbers are rounded as described there, and written with the right signs, no exponent and no
  zero trailing after a point.

### Checked on every run
The program checks two things before it answers, and would stop if either failed. The checks
themselves are proved right.
- Each simplest formula gives every accepted sample, digit for digit.
- Where the samples seem to fit, some formula really does, and the limits that were found on the
  slope and the offset are as tight as the samples allow.

The following is proved of any run that passes those checks:
- `reading` comes from a simplest formula with the smallest divisor, so from one that fits.
- Some formula that fits gives `lowest`, and some gives `highest`. So a value is uncertain only if
  two that fit disagree on it, or one of half-either's has a tie there.
- An accepted sample's raw value converts to its reading, and is certain. At any other raw value, if
  `reading` comes from half-either's formula, a tie goes to the even digit.
- Every slope in the table's range fits.
- No conflict names a sample needlessly: without any one of its samples, a formula fits the others.
  A line has the note "all the others fit without this one" exactly when the rest of the file fits.
- If samples conflict without `--misprints`, half-either is picked as a suggestion exactly when you
  named no style and it would fit.
- Samples are set aside only if you give `--misprints`, they conflict, and none of the three reasons
  above applies. If several reasons apply, the first is picked.
- The lines that are set aside are exactly those in any smallest choice, and the misprints are
  exactly those in all of them. The list has an entry for each line, and a formula fits the rest.
- If the real typos are one of the smallest choices, what the lost program printed is from `lowest`
  to `highest`, so a certain value is right.

### Only tested
Most of this is compared with two slow, simple versions of the program, one of them in Python.
- The program reaches an answer, with no failed check, crash or endless loop, and is quick enough.
- It reads the options, refuses one input as both files, splits a file into numbered lines, and
  passes on each line and each value in order. The proofs begin with a single line.
- Each style's name goes with the right way of rounding, and the right styles are tried.
- The number to add is the simplest, and ties between slopes or divisors go as NOTES.md says.
- The table is put together rightly, with its ranges of slopes and its line numbers, and `--decimal`
  changes nothing but its own column.
- The exit codes and the printed messages are right. That includes the samples in a conflict, the
  suggestion that ends it, what's said of each line that was set aside, and which message a
  malformed line gets if it's text.
- The advice on floating point covers programs that round to the nearest or cut toward zero, and the
  examples on this page run as shown.

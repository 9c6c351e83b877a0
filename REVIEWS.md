# Reviews

## 2027-01-09: independent review

**Tried.** About 50,000 drawn files, with ties, repeats, misprints and up to 60 samples, against a
new model that clips a polygon in Python's fractions. Five minutes of `stet test --for`. Pipes, links,
closed and full outputs, odd encodings and file names, the tool piped into itself, and a million
samples or values. For the formulas that the tool covers, no formula, range or conflict was wrong.

### Bugs, both fixed
1. `cat samples | unscale convert /dev/stdin -` printed only the header and exited with 0. It should
   be refused, as `- -` is, since the samples leave no values to read.
2. 200,000 samples of a 32-bit sensor that's bowed by less than one digit took 92 seconds, and 20,000
   of a 48-bit one took 200, where a million plain ones take 3 to 6. Each now takes under 4.

### For the owner to decide
1. **Should "certain" allow for more kinds of lost program?** It covers exact formulas, rounded once
   in one of five styles. Each program below is outside that, yet its samples fit, and a value is
   marked certain that it printed differently. With 8 random samples, each did so in about 7 runs
   of 10. More samples usually bring a conflict, but not always. The alternative is to try more
   styles, or to call a value uncertain when it's very near a tie. Fewer would then be certain.

   | Lost program | Samples | Raw | It printed | Marked certain |
   |-|-|-|-|-|
   | `printf("%.1f", raw * 0.05)` | 129 6.5, 241 12.1, 275 13.8, 522 26.1 | 145 | 7.2 | 7.3 |
   | `raw * 9 / 5 + 32`, in C's integers | -52 -61, 7 44, 94 201, 149 300 | -17 | 2 | 1 |
   | `raw * 3 / 7`, rounded away from zero | -363 -156, 82 36, 321 138, 367 158 | -215 | -93 | -92 |

2. **Should a comment need a space before it?** Today any `#` starts one. So a smudged value `12#4`
   is converted as 12, and a spreadsheet's `#N/A` or `#####` gets no row and no warning. A comment
   also runs to the next LF, so it hides the rest of a file whose lines end in NEL (U+0085).
3. **Should a misprint that's on two lines be pointed out?** With README.md's misprinted file given
   twice, the right three samples are named, but none gets "all the others fit without this one".
   The alternative is to leave out every copy of a sample together.
4. **Should `-0.0` keep its sign?** The sample `0 -0.0` converts back as `0.0`, certain, and it fits
   floor, which never rounds a value below zero to 0. The digits are right.
5. **Should a last line with no line ending be refused?** It's accepted, so a file that's cut short
   in `5000` converts 50. Refusing it would also refuse many files that were typed by hand.
6. **Do these extremes matter?** They're still slow, and no instrument seems likely to give them.
   100,000 samples whose 48-bit raw values are exactly on a parabola take up to 84 seconds, and two
   samples of 16,000 random digits take 28.

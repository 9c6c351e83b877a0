# Reviews

## 2027-01-09: independent review

**Tried.** About 50,000 drawn files, with ties, repeats, misprints and up to 60 samples, against a
new model that clips a polygon in Python's fractions. Five minutes of `stet test --for`. Pipes, links,
closed and full outputs, odd encodings and file names, the tool piped into itself, and a million
samples or values. For the formulas that the tool covers, no formula, range or conflict was wrong.

### Bugs, both fixed
1. `cat samples | unscale convert /dev/stdin -` printed only the header and exited with 0. It should
   be refused, as `- -` is, since the samples leave no values to read.
2. 200,000 samples of a 32-bit sensor that's bowed by less than one digit took 92 seconds, and 20,000
   of a 48-bit one took 200, where a million plain ones take 3 to 6. Each now takes under 4.

### Questions for the owner, all since settled
1. **Should "certain" allow for more kinds of lost program?** `--rounding half-either` allows for
   floating-point ties, and there are to be no further styles. Without it, each program below has
   samples that fit, and a value marked certain that it printed differently. With 8 random samples,
   each did so in about 7 runs of 10. README.md warns of this.

   | Lost program | Samples | Raw | It printed | Marked certain |
   |-|-|-|-|-|
   | `printf("%.1f", raw * 0.05)` | 129 6.5, 241 12.1, 275 13.8, 522 26.1 | 145 | 7.2 | 7.3 |
   | `raw * 9 / 5 + 32`, in C's integers | -52 -61, 7 44, 94 201, 149 300 | -17 | 2 | 1 |
   | `raw * 3 / 7`, rounded away from zero | -363 -156, 82 36, 321 138, 367 158 | -215 | -93 | -92 |

2. **Should a comment need a space before it?** Yes, and after it. A line with a NEL is refused.
3. **Left as they are:** a misprint on two lines gets no note, `-0.0` is 0.0, and a last line needs
   no ending. Two slow extremes don't matter: 100,000 samples exactly on a 48-bit parabola take up
   to 84 seconds, and two samples of 16,000 random digits take 28.

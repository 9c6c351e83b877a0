# Reviews

## 2027-01-09: independent review

**Tried.** About 50,000 drawn files, with ties, repeats, misprints and up to 60 samples, against a
new model that clips a polygon in Python's fractions. Five minutes of `stet test --for`. Pipes, links,
closed and full outputs, odd encodings and file names, the tool piped into itself, and a million
samples or values. For the formulas that the tool covers, no formula, range or conflict was wrong.

### Bugs, both fixed
1. `cat samples | unscale convert /dev/stdin -` printed only the header and exited with 0. It should
   be refused, as `- -` is, since the samples leave no values to read.
2. 200,000 samples of a 32-bit sensor that's bowed by less than one digit took 92 seconds, and 20,000
   of a 48-bit one took 200, where a million plain ones take 3 to 6. Each now takes under 4.

### Questions for the owner, all since settled
1. **Should "certain" allow for more kinds of lost program?** `--rounding half-either` allows for
   floating-point ties, and there are to be no further styles. Without it, each program below has
   samples that fit, and a value marked certain that it printed differently. With 8 random samples,
   each did so in about 7 runs of 10. README.md warns of this.

   | Lost program | Samples | Raw | It printed | Marked certain |
   |-|-|-|-|-|
   | `printf("%.1f", raw * 0.05)` | 129 6.5, 241 12.1, 275 13.8, 522 26.1 | 145 | 7.2 | 7.3 |
   | `raw * 9 / 5 + 32`, in C's integers | -52 -61, 7 44, 94 201, 149 300 | -17 | 2 | 1 |
   | `raw * 3 / 7`, rounded away from zero | -363 -156, 82 36, 321 138, 367 158 | -215 | -93 | -92 |

2. **Should a comment need a space before it?** Yes, and after it. A line with a NEL is refused.
3. **Left as they are:** a misprint on two lines gets no note, `-0.0` is 0.0, and a last line needs
   no ending. Two slow extremes don't matter: 100,000 samples exactly on a 48-bit parabola take up
   to 84 seconds, and two samples of 16,000 random digits take 28.

## 2027-01-09: second review, after --misprints and --decimal

**Tried.** About 30,000 drawn files against a new model in Python's fractions, which tries every set
of samples. They had ties, repeats, up to three typos, raw values of up to 25 digits, and all six
styles. No table, decimal formula, conflict, list of misprints, conversion or exit code was wrong.
Also odd options and encodings, pipes, links, closed streams, a file cut short or given twice, the
tool piped into itself, a million samples or values, and `--misprints 10` on 18 kinds of file, each
with 1,000, 10,000 and 100,000 samples.

### Bug, not yet fixed
1. **`--misprints 10` takes minutes if the wrong samples come at the end of a long file.**

       awk 'BEGIN { for (k = 0; k < 100000; k++) print k, int((4*k+2)/5) + 500*(k >= 99990) }' > s
       unscale fit --misprints 10 s

   This should take "about 20 seconds for 100,000 with ten typos", as README.md says, and the same
   lines in reverse order take 9. It took 108, though its answer was right. On the same machine, a
   million plain samples took 3 seconds.

   | Samples | Seconds | In reverse order |
   |-|-|-|
   | The file above | 108 | 9 |
   | `calibration_table(100_000)` from test/speed.py, with 500 added to the last ten readings | 493 | 13 |
   | A 16-bit sweep that clips at the top: `min((4*raw+2)//5, 52400)` for raw from 0 to 65535 | 71 | 6 |

   The last ends in `--misprints 10 is not enough`. With 1,000 samples, the second kind takes 2.6
   seconds. That's over README.md's "a second or so at most", but within the ticket's ten.

### Questions for the owner
Each of these looks deliberate, and could hurt a user.
1. **Should `--decimal` use more digits when eight aren't enough?** This is the open question in
   NOTES.md. For 24-bit samples with six decimal places, every row was `none` in 34 of 150 drawn files
   with 8 samples, and in 99 of 150 with 200. For 32-bit ones with seven places, it was in all 300.
   The exit code is 0, and nothing says why. Up to 16 bits, it was 3 files in 900.
2. **Should a decimal formula be marked if floating point would miss a sample?** Charting software is
   likely to use it. In half-away, `0 0.0`, `3 0.5` and `100 15.0` give `raw * 0.15 + 0`. In doubles,
   that's 0.44999999999999996 for 3, which rounds to 0.4. README.md warns of this.
3. **Should "certain" allow for all N typos of `--misprints N`?** It allows only for the smallest
   choices, as the ticket asks. Take `45 -34.4`, `325 0.7`, `349 3.6`, `399 9.9`, `428 13.6` and
   `826 63.3`, from `(raw - 320) / 8` in half-away, where 0.7 and 13.6 are typos for 0.6 and 13.5.
   `--misprints 2` calls the correct `349 3.6` a misprint, keeps both typos, and marks -36.2 certain
   for 30, where the program printed -36.3. With 8 samples and two typos, at least one of them off by
   one last digit, some certain value was wrong in 154 runs of 300. README.md warns of this.
4. **Should a comment be refused if it has Latin-1's NEL, the single byte 0x85?** Mainframe text
   that's converted to Latin-1 can end its lines that way. `printf '# values\205400\205318\205'` as
   VALUES gives just the header, with exit 0, so both values are lost. The ticket asked only for
   UTF-8's NEL, and in Windows-1252 that byte is an ellipsis.

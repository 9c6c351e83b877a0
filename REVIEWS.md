# Reviews

## 2027-01-09: independent review

**Tried.** About 50,000 drawn files, with ties, repeats, misprints and up to 60 samples, against a
new model that clips a polygon in Python's fractions. Five minutes of `stet test --for`. Pipes, links,
closed and full outputs, odd encodings and file names, the tool piped into itself, and a million
samples or values. For the formulas that the tool covers, no formula, range or conflict was wrong.

### Bugs, both fixed
1. `cat samples | unscale convert /dev/stdin -` printed only the header and exited with 0. It should
   be refused, as `- -` is, since the samples leave no values to read.
2. 200,000 samples of a 32-bit sensor that's bowed by less than one digit took 92 seconds, and 20,000
   of a 48-bit one took 200, where a million plain ones take 3 to 6. Each now takes under 4.

### Questions for the owner, all since settled
1. **Should "certain" allow for more kinds of lost program?** `--rounding half-either` allows for
   floating-point ties, and there are to be no further styles. Without it, each program below has
   samples that fit, and a value marked certain that it printed differently. With 8 random samples,
   each did so in about 7 runs of 10. README.md warns of this.

   | Lost program | Samples | Raw | It printed | Marked certain |
   |-|-|-|-|-|
   | `printf("%.1f", raw * 0.05)` | 129 6.5, 241 12.1, 275 13.8, 522 26.1 | 145 | 7.2 | 7.3 |
   | `raw * 9 / 5 + 32`, in C's integers | -52 -61, 7 44, 94 201, 149 300 | -17 | 2 | 1 |
   | `raw * 3 / 7`, rounded away from zero | -363 -156, 82 36, 321 138, 367 158 | -215 | -93 | -92 |

2. **Should a comment need a space before it?** Yes, and after it. A line with a NEL is refused.
3. **Left as they are:** a misprint on two lines gets no note, `-0.0` is 0.0, and a last line needs
   no ending. Two slow extremes don't matter: 100,000 samples exactly on a 48-bit parabola take up
   to 84 seconds, and two samples of 16,000 random digits take 28.

## 2027-01-09: second review, after --misprints and --decimal

**Tried.** About 30,000 drawn files against a new model in Python's fractions, which tries every set
of samples. They had ties, repeats, up to three typos, raw values of up to 25 digits, and all six
styles. No table, decimal formula, conflict, list of misprints, conversion or exit code was wrong.
Also odd options and encodings, pipes, links, closed streams, a file cut short or given twice, the
tool piped into itself, a million samples or values, and `--misprints 10` on 18 kinds of file, each
with 1,000, 10,000 and 100,000 samples.

### Bug, since fixed
1. **`--misprints 10` takes minutes if the wrong samples come at the end of a long file.**

       awk 'BEGIN { for (k = 0; k < 100000; k++) print k, int((4*k+2)/5) + 500*(k >= 99990) }' > s
       unscale fit --misprints 10 s

   This should take "about 20 seconds for 100,000 with ten typos", as README.md says, and the same
   lines in reverse order take 9. It took 108, though its answer was right. On the same machine, a
   million plain samples took 3 seconds.

   | Samples | Seconds | In reverse order |
   |-|-|-|
   | The file above | 108 | 9 |
   | `calibration_table(100_000)` from test/speed.py, with 500 added to the last ten readings | 493 | 13 |
   | A 16-bit sweep that clips at the top: `min((4*raw+2)//5, 52400)` for raw from 0 to 65535 | 71 | 6 |

   The last ends in `--misprints 10 is not enough`. With 1,000 samples, the second kind takes 2.6
   seconds. That's over README.md's "a second or so at most", but within the ticket's ten.

### Questions for the owner, all since settled
Each of these looked deliberate, and could hurt a user. The answers were yes to 1 and 4, and no to 2
and 3.
1. **Should `--decimal` use more digits when eight aren't enough?** This was the open question in
   NOTES.md. For 24-bit samples with six decimal places, every row was `none` in 34 of 150 drawn files
   with 8 samples, and in 99 of 150 with 200. For 32-bit ones with seven places, it was in all 300.
   The exit code is 0, and nothing says why. Up to 16 bits, it was 3 files in 900.
2. **Should a decimal formula be marked if floating point would miss a sample?** Charting software is
   likely to use it. In half-away, `0 0.0`, `3 0.5` and `100 15.0` give `raw * 0.15 + 0`. In doubles,
   that's 0.44999999999999996 for 3, which rounds to 0.4. README.md warns of this.
3. **Should "certain" allow for all N typos of `--misprints N`?** It allows only for the smallest
   choices, as the ticket asks. Take `45 -34.4`, `325 0.7`, `349 3.6`, `399 9.9`, `428 13.6` and
   `826 63.3`, from `(raw - 320) / 8` in half-away, where 0.7 and 13.6 are typos for 0.6 and 13.5.
   `--misprints 2` calls the correct `349 3.6` a misprint, keeps both typos, and marks -36.2 certain
   for 30, where the program printed -36.3. With 8 samples and two typos, at least one of them off by
   one last digit, some certain value was wrong in 154 runs of 300. README.md warns of this.
4. **Should a comment be refused if it has Latin-1's NEL, the single byte 0x85?** Mainframe text
   that's converted to Latin-1 can end its lines that way. `printf '# values\205400\205318\205'` as
   VALUES gives just the header, with exit 0, so both values are lost. The ticket asked only for
   UTF-8's NEL, and in Windows-1252 that byte is an ellipsis.

## 2027-01-09: third review, of what the second left out

**Tried.** No answer broke a rule, and nothing panicked.
- Every list of three samples on a 7 by 7 grid, of four on 6 by 7, and of five on 4 by 4. That's
  4.3 million, in all six styles, looking only for a failed check or a hang.
- Against a new Python model: 10,000 files with numbers beside powers of two and ten, up to 2^4096,
  and 1,500 with `--misprints` 4 to 10, whose smallest choices had up to nine samples.
- Input that comes a byte at a time, non-blocking pipes, line endings at a buffer's edge, signals, a
  limit on the output's size, zeroed bytes, and options on both sides of the command.
- The time of `--misprints 10` on long files with repeats, many equally small choices or the wrong
  kind of formula. Of 1,000 files of 1,000 12-bit samples, none took over 3 of the ticket's 10 seconds.

### Bugs, both since fixed
Both are slow cases, with right answers. They were timed up to three at once on four cores, where a
million plain samples took 6 seconds.

1. **`--misprints 10` takes minutes, in any order of lines, if there are many smallest choices.**
   Here ten ties are each printed both ways, as in test/misprints.py, but in a longer file.

       awk 'BEGIN { for (k = 0; k < 100000; k++) print k, int((k + (k%3 == 0)) / 2)
                    for (k = 1; k < 100000; k += 10000) print k, k - int((k + (k%3 == 0)) / 2) }' > s
       unscale fit --rounding half-either --misprints 10 s

   This should take "about 20 seconds for 100,000 with ten typos", as README.md says. It took 113,
   or 115 reversed and 125 shuffled. With the ten extra lines off by 500 instead, and shuffled, it
   took under 2.
2. **The second review's slow case is still there, and two more kinds of file have it.** Each is run
   as `unscale fit --misprints 10 s`, and should take about 20 seconds at most, for its length.

   | Samples | Seconds | Reversed | Shuffled |
   |-|-|-|-|
   | A log with only 256 different samples, ten of them wrong | 156 | 18 | 9 |
   | A 16-bit sweep of `raw * 9 / 5 + 32` in C's integers | 74 | 75 | 39 |

       awk 'BEGIN { for (k = 0; k < 256; k++) for (n = 0; n < 400; n++)
                      print k, int((4*k+2)/5) + 500*(k >= 246) }' > s
       awk 'BEGIN { for (k = -32768; k < 32768; k++) print k, int(k*9/5) + 32 }' > s

   After `uniq`, the log gives the same formulas in 0.4 seconds. The sweep ends in
   `--misprints 10 is not enough`, and is slow in all three orders.

### Questions for the owner, both since settled
Each of these followed the rules as they were written, and could hurt a user. Both answers were yes.
1. **Should README.md's advice on floating point name toward-zero too?** It says to "add
   `--rounding half-either`, even if other styles fit". But that drops the other five styles, and
   half-either doesn't cover toward-zero below zero. A program that printed `(int)(raw * 0.1)` gives
   `0 0`, `9 0`, `10 1`, `57 5`, `499 49`, `500 50`, `990 99` and `999 99`, and it printed -1 for -15.
   With no option, `convert` gives `-15,-1,uncertain,-2,-1`. Following the advice gives
   `-15,-2,certain,-2,-2`, which is wrong, with exit 0. Naming both styles gives the first answer.
2. **Should a comment be refused if it has a zero byte?** A rescued file may have a sector of them.
   Take the line `# page 1 of the rescued values`, and then the values 1000 to 1199, and zero 512
   bytes from offset 10. `convert` gives 101 rows for the 200 values, with exit 0 and no message. The
   same damage from offset 100, outside the comment, is refused with exit 2.

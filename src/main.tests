// These tests run the real main on a simulated machine.
import server/scenarios { CommandResult, run_command, start_command, write_file }

// The lost program showed raw / 8 - 40, with ties rounded away from zero.
const oven = "# raw printed\n0 -40.0\n137 -22.9\n322 0.3\n519 24.9\n642 40.3\n1001 85.1\n"

// The lost program showed raw * 0.05 in floating point, so the tie at 129 went up, and at 145 down.
const floats = "129 6.5\n145 7.2\n241 12.1\n275 13.8\n522 26.1\n"

const not_text = "expected UTF-8 text, with lines that end in LF or CR LF"

fn with_tool(scene: fn()) {
  scenarios.run(main, autostart: false, files: [("oven", oven), ("floats", floats)], scene)
}

fn refusal(message: Str) -> CommandResult {
  CommandResult { exit_code: 2, stderr: "unscale: {message}\n" }
}

test "fit prints a row for each style" with scenarios {
  stdout = """
    6 samples, rounded to 1 decimal place

    rounding     simplest formula       what fits
    half-away    (raw * 1 - 320) / 8    631/5050 <= slope < 849/6790
    half-even    (raw * 6 - 1919) / 48  631/5050 < slope < 849/6790
    toward-zero  none                   lines 3, 4 and 5 conflict
    floor        (raw * 2 - 639) / 16   631/5050 < slope < 849/6790
    ceiling      (raw * 3 - 961) / 24   631/5050 < slope < 849/6790

    """
  with_tool(() => {
    expect run_command("fit oven") == CommandResult { stdout }
    expect run_command("fit -", input: "\u{feff}" + oven.replace("\n", "\r\n"))
      == CommandResult { stdout }
  })
}

test "--rounding leaves out the other styles" with scenarios {
  stdout = """
    2 samples, rounded to 0 decimal places

    rounding  simplest formula    what fits
    floor     (raw * -3 + 7) / 1  -7/2 < slope < -5/2

    """
  with_tool(() => {
    expect run_command("fit - -r floor -r floor", input: "0 7\n2 1") == CommandResult { stdout }
  })
}

test "when nothing fits, the samples that conflict are named" with scenarios {
  with_tool(() => {
    result = run_command("fit -", input: oven.replace("24.9", "29.4"))
    expect result.exit_code == 1 and not result.stdout.contains("raw *")
    expect result.stderr == """
      unscale: no formula fits, because these samples conflict:
        line 2: 0 -40.0
        line 4: 322 0.3
        line 5: 519 29.4  (all the others fit without this one)

      """
  })
}

test "two readings of one raw value conflict" with scenarios {
  with_tool(() => {
    result = run_command("fit -", input: each("5 1\n5 2", "5 1\n5 2\n6 3"))
    expect result.exit_code == 1
    expect result.stderr.lines()[1..].map(line => line.first_bytes(13))
      == ["  line 1: 5 1", "  line 2: 5 2"]
  })
}

test "a row of the table names no spare sample" with scenarios {
  stdout = """
    3 samples, rounded to 0 decimal places

    rounding     simplest formula  what fits
    half-away    none              lines 2 and 3 conflict
    half-even    none              lines 2 and 3 conflict
    toward-zero  none              lines 2 and 3 conflict
    floor        none              lines 2 and 3 conflict
    ceiling      none              lines 2 and 3 conflict

    """
  with_tool(() => {
    expect run_command("fit -", input: each("0 0\n5 5\n5 6", "0 0\n5 5\n5 4")).stdout == stdout
  })
}

test "input that can't be used exits with 2, and says where" with scenarios {
  too_few = refusal("standard input: samples of at least two different raw values are needed")
  with_tool(() => {
    expect run_command("fit x") == refusal("x: no such file or folder")
    expect run_command("fit -", input: "") == too_few
    expect run_command("fit -", input: "5 1.0\n5 1.0") == too_few
    expect run_command("fit -", input: "1 2\n\n3 x") == refusal(
      "standard input: line 3: a reading has to be a plain decimal number, such as -25.0"
    )
    expect run_command("fit -", input: "1 0.25\n2 0.5").stderr
      .contains("line 2: the reading has 1 decimal place, but line 1's has 2")
    expect run_command("fit oven --rounding nearest").exit_code == 2
  })
}

test "convert marks each value, in the order given" with scenarios {
  stdout = """
    raw,reading,status,lowest,highest
    519,24.9,certain,24.9,24.9
    320,0.0,certain,0.0,0.0
    400,10.0,certain,10.0,10.0
    401,10.1,certain,10.1,10.1
    318,-0.3,uncertain,-0.3,-0.2
    5000,585.0,uncertain,584.8,585.2
    -8,-41.0,certain,-41.0,-41.0
    519,24.9,certain,24.9,24.9

    """
  with_tool(() => {
    input = "519\n320\n\n400 # a comment\n401\n318\n5000\n-8\n519"
    expect run_command("convert oven -", input: input) == CommandResult { stdout }
  })
}

test "convert prints nothing unless it can convert everything" with scenarios {
  with_tool(() => {
    expect run_command("convert oven -", input: "1\n2.5")
      == refusal("standard input: line 2: a raw value has to be a whole number, such as 512")
    expect run_command("convert - -", input: oven)
      == refusal("SAMPLES and VALUES can't be the same file, or both be standard input")

    result = run_command("convert oven - -r toward-zero", input: "1")
    expect result.exit_code == 1
      and result.stdout == ""
      and result.stderr.contains("line 4: 322 0.3")
  })
}

type LineKind = numbers | commented | blank | comment
type FewLines = List<(LineKind, Bool)> where it.size <= 8  // Each says whether it ends in CR LF.
data Layout { lines: FewLines, has_byte_order_mark: Bool, has_last_ending: Bool }

// A line that has numbers gets its own position, and then `rest`.
fn Layout.text(self, rest: Str, last_line: Str) -> Text {
  var text = if @has_byte_order_mark { "\u{feff}" } else { "" }
  for at, (kind, has_cr) in @lines {
    text.add(match kind {
      :numbers => "{at}{rest}"
      :commented => "\t{at}{rest} # 7, 7"
      :blank => ""
      :comment => " # 7 7"
    })

    text.add(if has_cr { "\r\n" } else { "\n" })
  }

  text + last_line + if @has_last_ending { "\n" } else { "" }
}

fn Layout.raws(self) -> List<Int> {
  List.filled_by(@lines.size, at => at).filter(at => @lines[at].0 is :numbers | :commented)
}

test "every line of a file is read, in any layout" (layout: Layout) with scenarios {
  raws = layout.raws() + [98, 99]
  with_tool(() => {
    write_file("samples", layout.text(" 1.5", "98 1.5\n99 1.5"))
    expect run_command("fit samples").stdout.starts_with("{raws.size} samples, ")

    rows = run_command("convert samples -", input: layout.text("", "98\n99")).stdout.lines()
    expect rows[1..].map(row => row.cut(',').0.to_int()) == raws.map(raw => some(raw))
  })
}

test "a bad line is named by its file and number, in any layout" (layout: Layout) with scenarios {
  place = "bad: line {layout.lines.size + 1}"
  with_tool(() => {
    write_file("bad", layout.text(" 1.5", "99"))
    expect run_command("fit bad")
      == refusal("{place}: expected a raw value and its reading, such as 512 25.0")

    write_file("bad", layout.text("", "98\r99"))
    expect run_command("convert oven bad") == refusal("{place}: {not_text}")
  })
}

test "a reader that goes away ends the tool with 141" with scenarios {
  with_tool(() => {
    process = start_command("fit oven")
    process.close_output()
    expect process.wait_for_exit(1m) == 141
  })
}

test "a damaged line isn't taken for a comment" with scenarios {
  with_tool(() => {
    values = run_command("convert oven -", input: each("400\n#N/A\n318\n", "400\n12#4\n318\n"))
    expect values.exit_code == 2 and values.stdout == ""
    expect values.stderr.contains("line 2: ") and values.stderr.contains("comment")

    samples = run_command("fit -", input: "0 0\n10 5\n24 12#4\n")
    expect samples.exit_code == 2 and samples.stdout == ""
    expect samples.stderr.contains("line 3: ") and samples.stderr.contains("comment")
  })
}

test "a # that stands alone starts a comment, which may hold any other" with scenarios {
  stdout = """
    raw,reading,status,lowest,highest
    400,10.0,certain,10.0,10.0
    318,-0.3,uncertain,-0.3,-0.2

    """
  with_tool(() => {
    write_file("noted", "# oven #2\n#\n# 519 29.4\n" + oven)
    expect run_command("convert noted -", input: "400\t# page #3\r\n  #\r\n318 #")
      == CommandResult { stdout }
  })
}

test "a comment doesn't hide the rest of a file whose lines end in NEL" with scenarios {
  with_tool(() => {
    expect run_command("convert oven -", input: "400 # first\u{85}318\u{85}")
      == refusal("standard input: line 1: {not_text}")
    expect run_command("fit -", input: "0 0\n10 5 # second\u{85}20 99\u{85}")
      == refusal("standard input: line 2: {not_text}")
  })
}

test "damage that starts in a comment doesn't swallow the values after it" with scenarios {
  var page = copy "# page 1 of the rescued values\n".bytes
  for raw in 1000..1200 { page.extend("{raw}\n") }
  filler: u8 = each(0, 0xff, 0xe5)
  for at in 10..522 { page[at] = filler }
  with_tool(() => {
    write_file("v", each(page, concat(["# values", [0x85], "400", [0x85], "318", [0x85]])))
    expect run_command("convert oven v") == refusal("v: line 1: {not_text}")
  })
}

test "a comment with zero bytes is refused in either file" with scenarios {
  zeros = "\u{0}".repeat(4)
  with_tool(() => {
    write_file("v", "400\n# page 2{zeros.repeat(3)}1004\n1005\n")
    expect run_command("convert oven v") == refusal("v: line 2: {not_text}")

    write_file("s", "0 -40.0\n137 -22.9\n322 0.3 # fai{zeros} 24.9\n642 40.3\n")
    expect run_command("fit --misprints 2 s") == refusal("s: line 3: {not_text}")
  })
}

test "half-either fits ties that went both ways" with scenarios {
  stdout = """
    5 samples, rounded to 1 decimal place

    rounding     simplest formula    what fits
    half-either  (raw * 1 + 0) / 20  1/20 <= slope <= 1/20

    """
  with_tool(() => {
    expect run_command("fit --rounding half-either floats") == CommandResult { stdout }
  })
}

test "in half-either, a tie is certain only if it's a sample" with scenarios {
  stdout = """
    raw,reading,status,lowest,highest
    129,6.5,certain,6.5,6.5
    145,7.2,certain,7.2,7.2
    147,7.4,uncertain,7.3,7.4
    149,7.4,uncertain,7.4,7.5
    -3,-0.2,uncertain,-0.2,-0.1
    200,10.0,certain,10.0,10.0

    """
  with_tool(() => {
    others = each("", " -r floor -r half-even")
    input = "129\n145\n147\n149\n-3\n200\n"
    expect run_command("convert -r half-either floats -{others}", input: input)
      == CommandResult { stdout }
  })
}

test "with toward-zero named too, half-either doesn't settle a value below zero" with scenarios {
  stdout = """
    raw,reading,status,lowest,highest
    -15,-1,uncertain,-2,-1
    255,25,certain,25,25

    """
  with_tool(() => {
    comment = "# \u{c5}land, in \u{b0}C \u{2026}\n"
    write_file("s", comment + "0 0\n9 0\n10 1\n57 5\n499 49\n500 50\n990 99\n999 99\n")
    command = "convert --rounding half-either --rounding toward-zero s -"
    expect run_command(command, input: "-15\n255\n") == CommandResult { stdout }
  })
}

test "half-either's row comes last, and both readings of one tie conflict" with scenarios {
  stdout = """
    3 samples, rounded to 1 decimal place

    rounding     simplest formula  what fits
    half-even    none              lines 1 and 2 conflict
    half-either  none              lines 1 and 2 conflict

    """
  stderr = """
    unscale: no formula fits, because these samples conflict:
      line 1: 145 7.2  (all the others fit without this one)
      line 2: 145 7.3  (all the others fit without this one)

    """
  with_tool(() => {
    expect run_command("fit -r half-either -r half-even -", input: "145 7.2\n145 7.3\n522 26.1\n")
      == CommandResult { exit_code: 1, stdout, stderr }
  })
}

test "both commands suggest half-either if no style is named and only it fits" with scenarios {
  hint = "if the lost program used floating point, try --rounding half-either, which fits\n"
  five = "-r half-away -r half-even -r toward-zero -r floor -r ceiling"
  with_tool(() => {
    command = each("fit floats", "convert floats -")
    named = run_command("{command} {five}", input: "200\n")
    expect named.exit_code == 1 and not named.stderr.contains("half-either")
    expect run_command(command, input: "200\n")
      == CommandResult { exit_code: 1, stdout: named.stdout, stderr: named.stderr + hint }
  })
}

test "half-either isn't suggested if it wouldn't fit, or another style does" with scenarios {
  with_tool(() => {
    result = run_command("fit -", input: floats + each("145 7.3", "600 31.0"))
    expect result.exit_code == 1 and not result.stderr.contains("half-either")
    expect run_command("fit -", input: floats.replace("7.2", "7.3")).stderr == ""
  })
}

// Line 3 lost its sign, and 24.9 was typed as 29.4, twice.
const typos = """
  # oven
  0 -40.0
  137 22.9
  322 0.3
  519 29.4
  642 40.3
  1001 85.1
  519 29.4
  800 60.0
  83 -29.6

  """

test "--misprints answers as if the lines that it lists were blank" with scenarios {
  table = """
    6 samples, rounded to 1 decimal place

    rounding   simplest formula      what fits
    half-away  (raw * 1 - 320) / 8   401/3210 <= slope < 849/6790
    floor      (raw * 2 - 639) / 16  401/3210 < slope < 849/6790

    """
  rows = """
    raw,reading,status,lowest,highest
    519,24.9,certain,24.9,24.9
    137,-22.9,uncertain,-22.9,-22.8
    400,10.0,certain,10.0,10.0
    318,-0.3,uncertain,-0.3,-0.2

    """
  stderr = """
    unscale: these samples were set aside:
      line 3: 137 22.9  (misprint, expected -22.9 to -22.8)
      line 5: 519 29.4  (misprint, expected 24.9)
      line 8: 519 29.4  (misprint, expected 24.9)

    """
  with_tool(() => {
    write_file("typos", typos)
    expect run_command("fit --misprints 2 -r half-away -r floor typos")
      == CommandResult { stdout: table, stderr }
    expect run_command("convert --misprints 10 typos -", input: "519\n137\n400\n318\n")
      == CommandResult { stdout: rows, stderr }

    blanked = run_command("fit -", input: typos.replace("137 22.9", "").replace("519 29.4", ""))
    expect blanked.stdout.contains(" conflict\n")
    expect run_command("fit --misprints 2 typos") == CommandResult { ..blanked, stderr }
  })
}

test "--misprints doesn't pick between two readings of one raw value" with scenarios {
  stdout = """
    raw,reading,status,lowest,highest
    318,-0.3,uncertain,-0.3,-0.2
    519,24.9,certain,24.9,24.9
    322,0.3,certain,0.3,0.3

    """
  stderr = """
    unscale: these samples were set aside:
      line 4: 519 29.4  (misprint, expected 24.9)
      line 7: 318 -0.3  (doubtful, expected -0.3 to -0.2)
      line 8: 318 -0.2  (doubtful, expected -0.3 to -0.2)

    """
  with_tool(() => {
    write_file(
      "s",
      "0 -40.0\n137 -22.9\n322 0.3\n519 29.4\n642 40.3\n1001 85.1\n318 -0.3\n318 -0.2\n",
    )
    expect run_command("convert --misprints 3 s -", input: "318\n519\n322\n")
      == CommandResult { stdout, stderr }
  })
}

test "a value isn't certain if it depends on which doubtful sample is wrong" with scenarios {
  stdout = """
    raw,reading,status,lowest,highest
    25,25,uncertain,24,26
    40,40,certain,40,40
    41,41,uncertain,40,42
    42,42,uncertain,41,43

    """
  stderr = """
    unscale: these samples were set aside:
      line 6: 41 42  (doubtful, expected 40 to 42)
      line 7: 42 41  (doubtful, expected 41 to 43)

    """
  with_tool(() => {
    write_file("s", "0 0\n10 10\n20 20\n30 30\n40 40\n41 42\n42 41\n")
    expect run_command("convert --misprints 1 s -", input: "25\n40\n41\n42\n")
      == CommandResult { stdout, stderr }
  })
}

test "with half-either named, --misprints keeps the ties" with scenarios {
  stdout = """
    raw,reading,status,lowest,highest
    145,7.2,certain,7.2,7.2
    400,20.0,certain,20.0,20.0
    147,7.4,uncertain,7.3,7.4

    """
  stderr = "unscale: these samples were set aside:\n  line 6: 400 29.0  (misprint, expected 20.0)\n"
  with_tool(() => {
    write_file("s", floats + "400 29.0\n10 0.5\n")
    expect run_command("convert --misprints 3 -r half-either s -", input: "145\n400\n147\n")
      == CommandResult { stdout, stderr }
  })
}

test "when --misprints can't help, the conflict ends with the reason" with scenarios {
  hint = "if the lost program used floating point, try --rounding half-either, which fits\n"
  too_few = "too few samples to tell which are wrong\n"
  (samples, allowance, reason) = each(
    (typos[..], 1, "--misprints 1 is not enough\n"),
    ("0 0\n10 10\n20 50\n", 2, too_few),
    ("5 1\n5 2\n", 1, too_few),
    ("5 1\n5 2\n5 3\n5 4\n", 2, "--misprints 2 is not enough\n"),
    ("129 6.5\n145 7.2\n241 12.1\n275 13.8\n522 26.1\n400 29.0\n10 0.5\n", 3, hint),
    (floats[..], 1, hint),
  )

  with_tool(() => {
    write_file("s", samples)
    command = each("fit s", "convert s -")
    plain = run_command(command, input: "400\n")
    expect run_command("{command} --misprints {allowance}", input: "400\n") == CommandResult {
      exit_code: 1,
      stdout: plain.stdout,
      stderr: plain.stderr.trim_suffix(hint) + reason,
    }
  })
}

test "--misprints changes nothing if the samples fit, or can't be used" with scenarios {
  with_tool(() => {
    write_file("s", each(oven, "", "5 1\n5 1\n", "{typos}7 x\n", "{typos}7 0.25\n"))
    command = each("fit s", "convert s -")
    plain = run_command(command, input: "400\n")
    expect plain.exit_code != 1
    expect run_command("{command} --misprints 10", input: "400\n") == plain
  })
}

test "nothing is listed as set aside if the values are refused" with scenarios {
  with_tool(() => {
    write_file("typos", typos)
    expect run_command("convert --misprints 2 typos -", input: "2.5")
      == refusal("standard input: line 1: a raw value has to be a whole number, such as 512")
  })
}

test "--misprints takes only a whole number from 1 to 10" with scenarios {
  with_tool(() => {
    result = run_command("fit oven --misprints {each("0", "11", "-1", "1.5", "two", "")}")
    expect result.exit_code == 2 and result.stdout == "" and result.stderr.contains("--misprints")
  })
}

test "a form feed or a vertical tab doesn't end a comment" with scenarios {
  with_tool(() => {
    expect run_command("convert oven -", input: "400 # page{each("\u{c}", "\u{b}")}318\n").stdout
      == "raw,reading,status,lowest,highest\n400,10.0,certain,10.0,10.0\n"
  })
}

test "--decimal adds a column before what fits" with scenarios {
  stdout = """
    6 samples, rounded to 1 decimal place

    rounding     simplest formula       decimal formula          what fits
    half-away    (raw * 1 - 320) / 8    raw * 0.125 - 40         631/5050 <= slope < 849/6790
    half-even    (raw * 6 - 1919) / 48  raw * 0.125 - 39.979167  631/5050 < slope < 849/6790
    toward-zero  none                   none                     lines 2, 3 and 4 conflict
    floor        (raw * 2 - 639) / 16   raw * 0.125 - 39.9375    631/5050 < slope < 849/6790
    ceiling      (raw * 3 - 961) / 24   raw * 0.125 - 40.041667  631/5050 < slope < 849/6790

    """
  with_tool(() => {
    input = "0 -40.0\n137 -22.9\n322 0.3\n519 24.9\n642 40.3\n1001 85.1\n"
    expect run_command("fit --decimal -", input: input) == CommandResult { stdout }
  })
}

test "--decimal counts digits from the first that isn't zero" with scenarios {
  stdout = """
    6 samples, rounded to 3 decimal places

    rounding   simplest formula      decimal formula                      what fits
    half-away  (raw * 4 + 1) / 4964  raw * 0.00080580177 + 0.00020145044  1649/2047000 < slope < 1641/2036000
    floor      (raw * 3 + 2) / 3723  raw * 0.00080580177 + 0.00053720118  1649/2047000 < slope < 1641/2036000

    """
  with_tool(() => {
    input = "12 0.010\n517 0.417\n1290 1.040\n2048 1.650\n3333 2.686\n4095 3.300\n"
    expect run_command("fit --decimal -r half-away -r floor -", input: input)
      == CommandResult { stdout }
  })
}

test "--decimal puts a minus on the gain, and no point in a whole number" with scenarios {
  stdout = """
    4 samples, rounded to 0 decimal places

    rounding   simplest formula        decimal formula   what fits
    half-even  (raw * -20 + 1500) / 1  raw * -20 + 1500  -2001/100 <= slope <= -1999/100
    ceiling    (raw * -20 + 1500) / 1  raw * -20 + 1500  -2001/100 < slope < -1999/100

    """
  with_tool(() => {
    input = "0 1500\n10 1300\n25 1000\n100 -500\n"
    expect run_command("fit --decimal -r half-even -r ceiling -", input: input)
      == CommandResult { stdout }
  })
}

test "--decimal rounds a tie away from zero, and adds an offset of zero" with scenarios {
  stdout = """
    5 samples, rounded to 4 decimal places

    rounding   simplest formula      decimal formula          what fits
    half-away  (raw * 1 + 0) / 4096  raw * 0.00024414063 + 0  19951/81720000 < slope < 100001/409600000

    """
  with_tool(() => {
    input = "0 0.0000\n100 0.0244\n2048 0.5000\n4096 1.0000\n40960 10.0000\n"
    expect run_command("fit --decimal -r half-away -", input: input) == CommandResult { stdout }
  })
}

test "--decimal works in half-either" with scenarios {
  stdout = """
    5 samples, rounded to 1 decimal place

    rounding     simplest formula    decimal formula  what fits
    half-either  (raw * 1 + 0) / 20  raw * 0.05 + 0   1/20 <= slope <= 1/20

    """
  with_tool(() => {
    input = "129 6.5\n145 7.2\n241 12.1\n275 13.8\n522 26.1\n"
    expect run_command("fit --decimal -r half-either -", input: input) == CommandResult { stdout }
  })
}

test "a decimal formula needn't give the samples that were set aside" with scenarios {
  stdout = """
    6 samples, rounded to 1 decimal place

    rounding   simplest formula      decimal formula        what fits
    half-away  (raw * 1 - 320) / 8   raw * 0.125 - 40       401/3210 <= slope < 849/6790
    floor      (raw * 2 - 639) / 16  raw * 0.125 - 39.9375  401/3210 < slope < 849/6790

    """
  with_tool(() => {
    write_file(
      "s",
      "0 -40.0\n137 22.9\n322 0.3\n519 29.4\n642 40.3\n1001 85.1\n800 60.0\n83 -29.6\n",
    )
    result = run_command("fit --decimal --misprints 2 -r half-away -r floor s")
    expect result.exit_code == 0 and result.stdout == stdout and result.stderr.contains("misprint")
  })
}

test "one raw value with two readings is a conflict, with no decimal formula" with scenarios {
  stdout = """
    2 samples, rounded to 0 decimal places

    rounding  simplest formula  decimal formula  what fits
    floor     none              none             lines 1 and 2 conflict

    """
  with_tool(() => {
    result = run_command("fit --decimal --misprints 1 -r floor -", input: "5 1\n5 2\n")
    expect result.exit_code == 1 and result.stdout == stdout and result.stderr.contains("too few")
  })
}

test "a decimal formula that would miss a sample isn't given" with scenarios {
  stdout = """
    6 samples, rounded to 0 decimal places

    rounding  simplest formula   decimal formula                what fits
    floor     (raw * 1 + 0) / 3  raw * 0.33333334 + 0           99/298 < slope < 101/300
    ceiling   (raw * 1 - 2) / 3  raw * 0.33333333 - 0.66666667  99/298 < slope < 101/300

    """
  with_tool(() => {
    input = "0 0\n1 0\n2 0\n3 1\n5 1\n300 100\n"
    expect run_command("fit --decimal -r floor -r ceiling -", input: input)
      == CommandResult { stdout }
  })
}

test "--decimal rounds the gain the other way if the nearest would miss a sample" with scenarios {
  stdout = """
    5 samples, rounded to 0 decimal places

    rounding   simplest formula   decimal formula                what fits
    half-away  (raw * 1 - 1) / 3  raw * 0.33333333 - 0.33333333  99/298 < slope < 101/300
    floor      (raw * 1 + 0) / 3  raw * 0.33333334 + 0           99/298 < slope < 101/300

    """
  with_tool(() => {
    input = "0 0\n2 0\n3 1\n100 33\n300 100\n"
    expect run_command("fit --decimal -r half-away -r floor -", input: input)
      == CommandResult { stdout }
  })
}

test "--decimal gives a long offset the digits that it needs" with scenarios {
  stdout = """
    4 samples, rounded to 0 decimal places

    rounding   simplest formula              decimal formula         what fits
    half-away  (raw * 1 + 17000001230) / 10  raw * 0.1 + 1700000123  49/493 < slope < 99/985

    """
  with_tool(() => {
    input = "0 1700000123\n14 1700000124\n15 1700000125\n1000 1700000223\n"
    expect run_command("fit --decimal -r half-away -", input: input) == CommandResult { stdout }
  })
}

test "--decimal gives a 32-bit sensor the digits that it needs" with scenarios {
  stdout = """
    6 samples, rounded to 7 decimal places

    rounding   simplest formula             decimal formula                                  what fits
    half-away  (raw * 13 - 8) / 558345748   raw * 0.00000002328306438 - 0.00000001432803962  1086543/46666666520000 < slope < 42228499/1813700220000000
    floor      (raw * 13 + 19) / 558345748  raw * 0.00000002328306438 + 0.0000000340290941   1086543/46666666520000 < slope < 42228499/1813700220000000

    """
  with_tool(() => {
    input = """
      0 0.0000000
      123456789 2.8744524
      1000000007 23.2830645
      2147483648 50.0000000
      3333333333 77.6102146
      4294967295 100.0000000

      """
    expect run_command("fit --decimal -r half-away -r floor -", input: input)
      == CommandResult { stdout }
  })
}

test "--decimal gives none if no decimals would do" with scenarios {
  stdout = """
    5 samples, rounded to 0 decimal places

    rounding  simplest formula   decimal formula  what fits
    floor     (raw * 1 + 0) / 3  none             99/298 < slope < 101/302

    """
  with_tool(() => {
    input = "-300 -100\n-3 -1\n2 0\n3 1\n300 100\n"
    expect run_command("fit --decimal -r floor -", input: input) == CommandResult { stdout }
  })
}

test "--decimal can round both numbers the other way" with scenarios {
  stdout = """
    5 samples, rounded to 0 decimal places

    rounding  simplest formula   decimal formula                what fits
    floor     (raw * 1 - 1) / 3  raw * 0.33333334 - 0.33333333  98/295 < slope < 101/300
    ceiling   (raw * 1 - 3) / 3  raw * 0.33333333 - 1           98/295 < slope < 101/300

    """
  with_tool(() => {
    input = "1 0\n4 1\n6 1\n7 2\n301 100\n"
    expect run_command("fit --decimal -r floor -r ceiling -", input: input)
      == CommandResult { stdout }
  })
}

fn without_decimal_column(stdout: Str) -> Text {
  header = stdout.lines().get(2) else return stdout
  from = header.find_bytes("decimal formula") else panic("the table has the column")
  to = header.find_bytes("what fits") else panic("the table has its last column")
  var text = ""
  for at, line in stdout.lines() {
    text.add(if at < 2 { "{line}\n" } else { "{line[..from]}{line[to..]}\n" })
  }

  text
}

test "--decimal only adds its column" with scenarios {
  with_tool(() => {
    write_file("s", each(oven, floats, typos, "0 0\n3 1\n300 100\n", "5 1\n5 2\n", "5 1\n", "7 x"))
    command = "fit s{each("", " --misprints 2", " -r floor -r half-either")}"
    result = run_command(each("{command} --decimal", "--decimal {command}"))
    expect CommandResult { ..result, stdout: without_decimal_column(result.stdout) }
      == run_command(command)
  })
}

test "convert refuses --decimal" with scenarios {
  with_tool(() => {
    command = each("convert --decimal oven -", "--decimal convert oven -")
    expect run_command(command, input: "400\n") == refusal("--decimal is only for fit (see --help)")
  })
}

// These tests run the real main on a simulated machine, and try its two commands. Those in
// end_to_end/ do the same for one topic each, with the samples and helpers that are here.
import server/scenarios { CommandResult, run_command, start_command, write_file }

// The lost program showed raw / 8 - 40, with ties rounded away from zero.
pub const untitled_oven = "0 -40.0\n137 -22.9\n322 0.3\n519 24.9\n642 40.3\n1001 85.1\n"
pub const oven = "# raw printed\n{untitled_oven}"

// The lost program showed raw * 0.05 in floating point, so the tie at 129 went up, and at 145 down.
pub const floats = "129 6.5\n145 7.2\n241 12.1\n275 13.8\n522 26.1\n"

// Line 3 lost its sign, and 24.9 was typed as 29.4, twice.
pub const typos = """
  # oven
  0 -40.0
  137 22.9
  322 0.3
  519 29.4
  642 40.3
  1001 85.1
  519 29.4
  800 60.0
  83 -29.6

  """

pub const hint = "if the lost program used floating point, try --rounding half-either, which fits\n"

pub fn with_tool(scene: fn()) {
  scenarios.run(main, autostart: false, files: [("oven", oven), ("floats", floats)], scene)
}

pub fn refusal(message: Str) -> CommandResult {
  CommandResult { exit_code: 2, stderr: "unscale: {message}\n" }
}

test "fit prints a row for each style" with scenarios {
  stdout = """
    6 samples, rounded to 1 decimal place

    rounding     simplest formula       what fits
    half-away    (raw * 1 - 320) / 8    631/5050 <= slope < 849/6790
    half-even    (raw * 6 - 1919) / 48  631/5050 < slope < 849/6790
    toward-zero  none                   lines 3, 4 and 5 conflict
    floor        (raw * 2 - 639) / 16   631/5050 < slope < 849/6790
    ceiling      (raw * 3 - 961) / 24   631/5050 < slope < 849/6790

    """
  with_tool(() => {
    expect run_command("fit oven") == CommandResult { stdout }
    expect run_command("fit -", input: "\u{feff}" + oven.replace("\n", "\r\n"))
      == CommandResult { stdout }
  })
}

test "--rounding leaves out the other styles" with scenarios {
  stdout = """
    2 samples, rounded to 0 decimal places

    rounding  simplest formula    what fits
    floor     (raw * -3 + 7) / 1  -7/2 < slope < -5/2

    """
  with_tool(() => {
    expect run_command("fit - -r floor -r floor", input: "0 7\n2 1") == CommandResult { stdout }
  })
}

test "convert marks each value, in the order given" with scenarios {
  stdout = """
    raw,reading,status,lowest,highest
    519,24.9,certain,24.9,24.9
    320,0.0,certain,0.0,0.0
    400,10.0,certain,10.0,10.0
    401,10.1,certain,10.1,10.1
    318,-0.3,uncertain,-0.3,-0.2
    5000,585.0,uncertain,584.8,585.2
    -8,-41.0,certain,-41.0,-41.0
    519,24.9,certain,24.9,24.9

    """
  with_tool(() => {
    input = "519\n320\n\n400 # a comment\n401\n318\n5000\n-8\n519"
    expect run_command("convert oven -", input: input) == CommandResult { stdout }
  })
}

test "convert's range spans the styles named, and its reading is the table's first" with scenarios {
  stdout = """
    raw,reading,status,lowest,highest
    1,0,uncertain,0,1
    2,0,uncertain,0,1
    30,10,certain,10,10
    -1,-1,uncertain,-1,0

    """
  with_tool(() => {
    write_file("s", "0 0\n30 10\n300 100\n")
    expect run_command("convert -r ceiling -r floor s -", input: "1\n2\n30\n-1\n")
      == CommandResult { stdout }
  })
}

test "convert is exact on numbers of thirty digits" with scenarios {
  samples = """
    0 0.07
    1000000000000000000000000000000 30000000000000000000000000000.07
    -1000000000000000000000000000000 -29999999999999999999999999999.93

    """
  input = """
    500000000000000000000000000001
    -1000000000000000000000000000000
    2000000000000000000000000000000
    500000000000000000000000000001

    """
  stdout = """
    raw,reading,status,lowest,highest
    500000000000000000000000000001,15000000000000000000000000000.10,certain,15000000000000000000000000000.10,15000000000000000000000000000.10
    -1000000000000000000000000000000,-29999999999999999999999999999.93,certain,-29999999999999999999999999999.93,-29999999999999999999999999999.93
    2000000000000000000000000000000,60000000000000000000000000000.07,uncertain,60000000000000000000000000000.06,60000000000000000000000000000.08
    500000000000000000000000000001,15000000000000000000000000000.10,certain,15000000000000000000000000000.10,15000000000000000000000000000.10

    """
  with_tool(() => {
    write_file("s", samples)
    expect run_command("convert -r half-away s -", input: input) == CommandResult { stdout }
  })
}

test "convert prints nothing unless it can convert everything" with scenarios {
  with_tool(() => {
    expect run_command("convert oven -", input: "1\n2.5")
      == refusal("standard input: line 2: a raw value has to be a whole number, such as 512")
    expect run_command("convert - -", input: oven)
      == refusal("SAMPLES and VALUES can't be the same file, or both be standard input")

    result = run_command("convert oven - -r toward-zero", input: "1")
    expect result.exit_code == 1
      and result.stdout == ""
      and result.stderr.contains("line 4: 322 0.3")
  })
}

test "when nothing fits, the samples that conflict are named" with scenarios {
  with_tool(() => {
    result = run_command("fit -", input: oven.replace("24.9", "29.4"))
    expect result.exit_code == 1 and not result.stdout.contains("raw *")
    expect result.stderr == """
      unscale: no formula fits, because these samples conflict:
        line 2: 0 -40.0
        line 4: 322 0.3
        line 5: 519 29.4  (all the others fit without this one)

      """
  })
}

test "of three samples that conflict, each is one that the others fit without" with scenarios {
  stdout = """
    3 samples, rounded to 1 decimal place

    rounding     simplest formula  what fits
    half-away    none              lines 1, 2 and 3 conflict
    half-even    none              lines 1, 2 and 3 conflict
    toward-zero  none              lines 1, 2 and 3 conflict
    floor        none              lines 1, 2 and 3 conflict
    ceiling      none              lines 1, 2 and 3 conflict

    """
  stderr = """
    unscale: no formula fits, because these samples conflict:
      line 1: 0 0.0  (all the others fit without this one)
      line 2: 10 9.0  (all the others fit without this one)
      line 3: 20 0.2  (all the others fit without this one)

    """
  with_tool(() => {
    expect run_command("fit -", input: "0 0.0\n10 9.0\n20 0.2\n")
      == CommandResult { exit_code: 1, stdout, stderr }
  })
}

test "two readings of one raw value conflict" with scenarios {
  with_tool(() => {
    result = run_command("fit -", input: each("5 1\n5 2", "5 1\n5 2\n6 3"))
    expect result.exit_code == 1
    expect result.stderr.lines()[1..].map(line => line.first_bytes(13))
      == ["  line 1: 5 1", "  line 2: 5 2"]
  })
}

test "a row of the table names no spare sample" with scenarios {
  stdout = """
    3 samples, rounded to 0 decimal places

    rounding     simplest formula  what fits
    half-away    none              lines 2 and 3 conflict
    half-even    none              lines 2 and 3 conflict
    toward-zero  none              lines 2 and 3 conflict
    floor        none              lines 2 and 3 conflict
    ceiling      none              lines 2 and 3 conflict

    """
  with_tool(() => {
    expect run_command("fit -", input: each("0 0\n5 5\n5 6", "0 0\n5 5\n5 4")).stdout == stdout
  })
}

test "input that can't be used exits with 2, and says where" with scenarios {
  too_few = refusal("standard input: samples of at least two different raw values are needed")
  with_tool(() => {
    expect run_command("fit x") == refusal("x: no such file or folder")
    expect run_command("fit -", input: "") == too_few
    expect run_command("fit -", input: "5 1.0\n5 1.0") == too_few
    expect run_command("fit --misprints 3 -", input: "5 1.0\n5 1.0\n") == too_few
    expect run_command("fit -", input: "1 2\n\n3 x") == refusal(
      "standard input: line 3: a reading has to be a plain decimal number, such as -25.0"
    )
    expect run_command("fit -", input: "1 0.25\n2 0.5").stderr
      .contains("line 2: the reading has 1 decimal place, but line 1's has 2")
    expect run_command("fit -", input: "# volts\n1 0.25\n2 0.5\n") == refusal(
      "standard input: line 3: the reading has 1 decimal place, but line 2's has 2. If trailing zeros were left off, write them out"
    )
    expect run_command("fit oven --rounding nearest").exit_code == 2
  })
}

test "a reader that goes away ends the tool with 141" with scenarios {
  with_tool(() => {
    process = start_command("fit oven")
    process.close_output()
    expect process.wait_for_exit(1m) == 141
  })
}

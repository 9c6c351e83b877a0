// The style half-either, and the hint that suggests it.
import server/scenarios { CommandResult, run_command, write_file }
import ../main { floats, hint, with_tool }

test "half-either fits ties that went both ways" with scenarios {
  stdout = """
    5 samples, rounded to 1 decimal place

    rounding     simplest formula    what fits
    half-either  (raw * 1 + 0) / 20  1/20 <= slope <= 1/20

    """
  with_tool(() => {
    expect run_command("fit --rounding half-either floats") == CommandResult { stdout }
  })
}

test "half-either's row comes last, and both readings of one tie conflict" with scenarios {
  stdout = """
    3 samples, rounded to 1 decimal place

    rounding     simplest formula  what fits
    half-even    none              lines 1 and 2 conflict
    half-either  none              lines 1 and 2 conflict

    """
  stderr = """
    unscale: no formula fits, because these samples conflict:
      line 1: 145 7.2  (all the others fit without this one)
      line 2: 145 7.3  (all the others fit without this one)

    """
  with_tool(() => {
    expect run_command("fit -r half-either -r half-even -", input: "145 7.2\n145 7.3\n522 26.1\n")
      == CommandResult { exit_code: 1, stdout, stderr }
  })
}

test "in half-either, a tie is certain only if it's a sample" with scenarios {
  stdout = """
    raw,reading,status,lowest,highest
    129,6.5,certain,6.5,6.5
    145,7.2,certain,7.2,7.2
    147,7.4,uncertain,7.3,7.4
    149,7.4,uncertain,7.4,7.5
    -3,-0.2,uncertain,-0.2,-0.1
    200,10.0,certain,10.0,10.0

    """
  with_tool(() => {
    others = each("", " -r floor -r half-even")
    input = "129\n145\n147\n149\n-3\n200\n"
    expect run_command("convert -r half-either floats -{others}", input: input)
      == CommandResult { stdout }
  })
}

test "with toward-zero named too, half-either doesn't settle a value below zero" with scenarios {
  stdout = """
    raw,reading,status,lowest,highest
    -15,-1,uncertain,-2,-1
    255,25,certain,25,25

    """
  with_tool(() => {
    comment = "# \u{c5}land, in \u{b0}C \u{2026}\n"
    write_file("s", comment + "0 0\n9 0\n10 1\n57 5\n499 49\n500 50\n990 99\n999 99\n")
    command = "convert --rounding half-either --rounding toward-zero s -"
    expect run_command(command, input: "-15\n255\n") == CommandResult { stdout }
  })
}

test "both commands suggest half-either if no style is named and only it fits" with scenarios {
  five = "-r half-away -r half-even -r toward-zero -r floor -r ceiling"
  with_tool(() => {
    command = each("fit floats", "convert floats -")
    named = run_command("{command} {five}", input: "200\n")
    expect named.exit_code == 1 and not named.stderr.contains("half-either")
    expect run_command(command, input: "200\n")
      == CommandResult { exit_code: 1, stdout: named.stdout, stderr: named.stderr + hint }
  })
}

test "half-either isn't suggested if it wouldn't fit, or another style does" with scenarios {
  with_tool(() => {
    result = run_command("fit -", input: floats + each("145 7.3", "600 31.0"))
    expect result.exit_code == 1 and not result.stderr.contains("half-either")
    expect run_command("fit -", input: floats.replace("7.2", "7.3")).stderr == ""
  })
}

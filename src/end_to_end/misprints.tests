// The option --misprints.
import server/scenarios { CommandResult, run_command, write_file }
import ../main { floats, hint, oven, refusal, typos, untitled_oven, with_tool }

// 20.0 was typed as 29.0.
const floats_with_typo = "{floats}400 29.0\n10 0.5\n"

test "--misprints answers as if the lines that it lists were blank" with scenarios {
  table = """
    6 samples, rounded to 1 decimal place

    rounding   simplest formula      what fits
    half-away  (raw * 1 - 320) / 8   401/3210 <= slope < 849/6790
    floor      (raw * 2 - 639) / 16  401/3210 < slope < 849/6790

    """
  rows = """
    raw,reading,status,lowest,highest
    519,24.9,certain,24.9,24.9
    137,-22.9,uncertain,-22.9,-22.8
    400,10.0,certain,10.0,10.0
    318,-0.3,uncertain,-0.3,-0.2

    """
  stderr = """
    unscale: these samples were set aside:
      line 3: 137 22.9  (misprint, expected -22.9 to -22.8)
      line 5: 519 29.4  (misprint, expected 24.9)
      line 8: 519 29.4  (misprint, expected 24.9)

    """
  with_tool(() => {
    write_file("typos", typos)
    expect run_command("fit --misprints 2 -r half-away -r floor typos")
      == CommandResult { stdout: table, stderr }
    expect run_command("convert --misprints 10 typos -", input: "519\n137\n400\n318\n")
      == CommandResult { stdout: rows, stderr }

    blanked = run_command("fit -", input: typos.replace("137 22.9", "").replace("519 29.4", ""))
    expect blanked.stdout.contains(" conflict\n")
    expect run_command("fit --misprints 2 typos") == CommandResult { ..blanked, stderr }
  })
}

test "--misprints doesn't pick between two readings of one raw value" with scenarios {
  stdout = """
    raw,reading,status,lowest,highest
    318,-0.3,uncertain,-0.3,-0.2
    519,24.9,certain,24.9,24.9
    322,0.3,certain,0.3,0.3

    """
  stderr = """
    unscale: these samples were set aside:
      line 4: 519 29.4  (misprint, expected 24.9)
      line 7: 318 -0.3  (doubtful, expected -0.3 to -0.2)
      line 8: 318 -0.2  (doubtful, expected -0.3 to -0.2)

    """
  with_tool(() => {
    write_file("s", untitled_oven.replace("24.9", "29.4") + "318 -0.3\n318 -0.2\n")
    expect run_command("convert --misprints 3 s -", input: "318\n519\n322\n")
      == CommandResult { stdout, stderr }
  })
}

test "a value isn't certain if it depends on which doubtful sample is wrong" with scenarios {
  stdout = """
    raw,reading,status,lowest,highest
    25,25,uncertain,24,26
    40,40,certain,40,40
    41,41,uncertain,40,42
    42,42,uncertain,41,43

    """
  stderr = """
    unscale: these samples were set aside:
      line 6: 41 42  (doubtful, expected 40 to 42)
      line 7: 42 41  (doubtful, expected 41 to 43)

    """
  with_tool(() => {
    write_file("s", "0 0\n10 10\n20 20\n30 30\n40 40\n41 42\n42 41\n")
    expect run_command("convert --misprints 1 s -", input: "25\n40\n41\n42\n")
      == CommandResult { stdout, stderr }
  })
}

test "with half-either named, --misprints keeps the ties" with scenarios {
  stdout = """
    raw,reading,status,lowest,highest
    145,7.2,certain,7.2,7.2
    400,20.0,certain,20.0,20.0
    147,7.4,uncertain,7.3,7.4

    """
  stderr = "unscale: these samples were set aside:\n  line 6: 400 29.0  (misprint, expected 20.0)\n"
  with_tool(() => {
    write_file("s", floats_with_typo)
    expect run_command("convert --misprints 3 -r half-either s -", input: "145\n400\n147\n")
      == CommandResult { stdout, stderr }
  })
}

test "when --misprints can't help, the conflict ends with the reason" with scenarios {
  too_few = "too few samples to tell which are wrong\n"
  (samples, allowance, reason) = each(
    (typos[..], 1, "--misprints 1 is not enough\n"),
    ("0 0\n10 10\n20 50\n", 2, too_few),
    ("5 1\n5 2\n", 1, too_few),
    ("5 1\n5 2\n5 3\n5 4\n", 2, "--misprints 2 is not enough\n"),
    (floats_with_typo[..], 3, hint),
    (floats[..], 1, hint),
  )

  with_tool(() => {
    write_file("s", samples)
    command = each("fit s", "convert s -")
    plain = run_command(command, input: "400\n")
    expect run_command("{command} --misprints {allowance}", input: "400\n") == CommandResult {
      exit_code: 1,
      stdout: plain.stdout,
      stderr: plain.stderr.trim_suffix(hint) + reason,
    }
  })
}

test "--misprints changes nothing if the samples fit, or can't be used" with scenarios {
  with_tool(() => {
    write_file("s", each(oven, "", "5 1\n5 1\n", "{typos}7 x\n", "{typos}7 0.25\n"))
    command = each("fit s", "convert s -")
    plain = run_command(command, input: "400\n")
    expect plain.exit_code != 1
    expect run_command("{command} --misprints 10", input: "400\n") == plain
  })
}

test "what's set aside is listed even if there are no values" with scenarios {
  stdout = "raw,reading,status,lowest,highest\n"
  stderr = "unscale: these samples were set aside:\n  line 4: 519 29.4  (misprint, expected 24.9)\n"
  with_tool(() => {
    write_file("s", untitled_oven.replace("24.9", "29.4"))
    write_file("v", "# nothing rescued yet\n")
    expect run_command("convert --misprints 1 s v") == CommandResult { stdout, stderr }
  })
}

test "nothing is listed as set aside if the values are refused" with scenarios {
  with_tool(() => {
    write_file("typos", typos)
    expect run_command("convert --misprints 2 typos -", input: "2.5")
      == refusal("standard input: line 1: a raw value has to be a whole number, such as 512")
  })
}

test "--misprints takes only a whole number from 1 to 10" with scenarios {
  with_tool(() => {
    result = run_command("fit oven --misprints {each("0", "11", "-1", "1.5", "two", "")}")
    expect result.exit_code == 2 and result.stdout == "" and result.stderr.contains("--misprints")
  })
}

// The option --decimal.
import server/scenarios { CommandResult, run_command, write_file }
import ../main { floats, oven, refusal, typos, untitled_oven, with_tool }

// Returns what `fit --decimal` prints. It has to succeed, and give no message.
fn decimal_table(samples: Str, options: Str = "") -> Text {
  var stdout = ""
  with_tool(() => {
    result = run_command("fit --decimal {options} -", input: samples)
    expect result == CommandResult { stdout: result.stdout }
    stdout = result.stdout
  })

  stdout
}

test "--decimal adds a column before what fits" with scenarios {
  expect decimal_table(untitled_oven) == """
    6 samples, rounded to 1 decimal place

    rounding     simplest formula       decimal formula          what fits
    half-away    (raw * 1 - 320) / 8    raw * 0.125 - 40         631/5050 <= slope < 849/6790
    half-even    (raw * 6 - 1919) / 48  raw * 0.125 - 39.979167  631/5050 < slope < 849/6790
    toward-zero  none                   none                     lines 2, 3 and 4 conflict
    floor        (raw * 2 - 639) / 16   raw * 0.125 - 39.9375    631/5050 < slope < 849/6790
    ceiling      (raw * 3 - 961) / 24   raw * 0.125 - 40.041667  631/5050 < slope < 849/6790

    """
}

test "--decimal counts digits from the first that isn't zero" with scenarios {
  samples = "12 0.010\n517 0.417\n1290 1.040\n2048 1.650\n3333 2.686\n4095 3.300\n"
  expect decimal_table(samples, "-r half-away -r floor") == """
    6 samples, rounded to 3 decimal places

    rounding   simplest formula      decimal formula                      what fits
    half-away  (raw * 4 + 1) / 4964  raw * 0.00080580177 + 0.00020145044  1649/2047000 < slope < 1641/2036000
    floor      (raw * 3 + 2) / 3723  raw * 0.00080580177 + 0.00053720118  1649/2047000 < slope < 1641/2036000

    """
}

test "--decimal puts a minus on the gain, and no point in a whole number" with scenarios {
  samples = "0 1500\n10 1300\n25 1000\n100 -500\n"
  expect decimal_table(samples, "-r half-even -r ceiling") == """
    4 samples, rounded to 0 decimal places

    rounding   simplest formula        decimal formula   what fits
    half-even  (raw * -20 + 1500) / 1  raw * -20 + 1500  -2001/100 <= slope <= -1999/100
    ceiling    (raw * -20 + 1500) / 1  raw * -20 + 1500  -2001/100 < slope < -1999/100

    """
}

test "--decimal rounds a tie away from zero, and adds an offset of zero" with scenarios {
  samples = "0 0.0000\n100 0.0244\n2048 0.5000\n4096 1.0000\n40960 10.0000\n"
  expect decimal_table(samples, "-r half-away") == """
    5 samples, rounded to 4 decimal places

    rounding   simplest formula      decimal formula          what fits
    half-away  (raw * 1 + 0) / 4096  raw * 0.00024414063 + 0  19951/81720000 < slope < 100001/409600000

    """
}

test "--decimal works in half-either" with scenarios {
  expect decimal_table(floats, "-r half-either") == """
    5 samples, rounded to 1 decimal place

    rounding     simplest formula    decimal formula  what fits
    half-either  (raw * 1 + 0) / 20  raw * 0.05 + 0   1/20 <= slope <= 1/20

    """
}

test "--decimal rounds the gain the other way just where the nearest would miss" with scenarios {
  expect decimal_table("0 0\n2 0\n3 1\n100 33\n300 100\n", "-r half-away -r floor") == """
    5 samples, rounded to 0 decimal places

    rounding   simplest formula   decimal formula                what fits
    half-away  (raw * 1 - 1) / 3  raw * 0.33333333 - 0.33333333  99/298 < slope < 101/300
    floor      (raw * 1 + 0) / 3  raw * 0.33333334 + 0           99/298 < slope < 101/300

    """

  expect decimal_table("0 0\n1 0\n2 0\n3 1\n5 1\n300 100\n", "-r floor -r ceiling") == """
    6 samples, rounded to 0 decimal places

    rounding  simplest formula   decimal formula                what fits
    floor     (raw * 1 + 0) / 3  raw * 0.33333334 + 0           99/298 < slope < 101/300
    ceiling   (raw * 1 - 2) / 3  raw * 0.33333333 - 0.66666667  99/298 < slope < 101/300

    """
}

test "--decimal can round just the offset the other way" with scenarios {
  expect decimal_table("-1 0\n1 0\n2 1\n99 33\n300 100\n", "-r floor") == """
    5 samples, rounded to 0 decimal places

    rounding  simplest formula   decimal formula                what fits
    floor     (raw * 1 + 1) / 3  raw * 0.33333333 + 0.33333334  99/299 < slope < 101/301

    """
}

test "--decimal can round both numbers the other way" with scenarios {
  samples = "1 0\n4 1\n6 1\n7 2\n301 100\n"
  expect decimal_table(samples, "-r floor -r ceiling") == """
    5 samples, rounded to 0 decimal places

    rounding  simplest formula   decimal formula                what fits
    floor     (raw * 1 - 1) / 3  raw * 0.33333334 - 0.33333333  98/295 < slope < 101/300
    ceiling   (raw * 1 - 3) / 3  raw * 0.33333333 - 1           98/295 < slope < 101/300

    """
}

test "--decimal gives a long offset the digits that it needs" with scenarios {
  samples = "0 1700000123\n14 1700000124\n15 1700000125\n1000 1700000223\n"
  expect decimal_table(samples, "-r half-away") == """
    4 samples, rounded to 0 decimal places

    rounding   simplest formula              decimal formula         what fits
    half-away  (raw * 1 + 17000001230) / 10  raw * 0.1 + 1700000123  49/493 < slope < 99/985

    """
}

test "--decimal gives a 32-bit sensor the digits that it needs" with scenarios {
  samples = """
    0 0.0000000
    123456789 2.8744524
    1000000007 23.2830645
    2147483648 50.0000000
    3333333333 77.6102146
    4294967295 100.0000000

    """
  expect decimal_table(samples, "-r half-away -r floor") == """
    6 samples, rounded to 7 decimal places

    rounding   simplest formula             decimal formula                                  what fits
    half-away  (raw * 13 - 8) / 558345748   raw * 0.00000002328306438 - 0.00000001432803962  1086543/46666666520000 < slope < 42228499/1813700220000000
    floor      (raw * 13 + 19) / 558345748  raw * 0.00000002328306438 + 0.0000000340290941   1086543/46666666520000 < slope < 42228499/1813700220000000

    """
}

test "--decimal gives none if no decimals would do" with scenarios {
  samples = "-300 -100\n-3 -1\n2 0\n3 1\n300 100\n"
  expect decimal_table(samples, "-r floor") == """
    5 samples, rounded to 0 decimal places

    rounding  simplest formula   decimal formula  what fits
    floor     (raw * 1 + 0) / 3  none             99/298 < slope < 101/302

    """
}

test "a decimal formula needn't give the samples that were set aside" with scenarios {
  stdout = """
    6 samples, rounded to 1 decimal place

    rounding   simplest formula      decimal formula        what fits
    half-away  (raw * 1 - 320) / 8   raw * 0.125 - 40       401/3210 <= slope < 849/6790
    floor      (raw * 2 - 639) / 16  raw * 0.125 - 39.9375  401/3210 < slope < 849/6790

    """
  with_tool(() => {
    write_file(
      "s",
      "0 -40.0\n137 22.9\n322 0.3\n519 29.4\n642 40.3\n1001 85.1\n800 60.0\n83 -29.6\n",
    )
    result = run_command("fit --decimal --misprints 2 -r half-away -r floor s")
    expect result.exit_code == 0 and result.stdout == stdout and result.stderr.contains("misprint")
  })
}

test "one raw value with two readings is a conflict, with no decimal formula" with scenarios {
  stdout = """
    2 samples, rounded to 0 decimal places

    rounding  simplest formula  decimal formula  what fits
    floor     none              none             lines 1 and 2 conflict

    """
  with_tool(() => {
    result = run_command("fit --decimal --misprints 1 -r floor -", input: "5 1\n5 2\n")
    expect result.exit_code == 1 and result.stdout == stdout and result.stderr.contains("too few")
  })
}

fn without_decimal_column(stdout: Str) -> Text {
  header = stdout.lines().get(2) else return stdout
  from = header.find_bytes("decimal formula") else panic("the table has the column")
  to = header.find_bytes("what fits") else panic("the table has its last column")
  var text = ""
  for at, line in stdout.lines() {
    text.add(if at < 2 { "{line}\n" } else { "{line[..from]}{line[to..]}\n" })
  }

  text
}

test "--decimal only adds its column" with scenarios {
  with_tool(() => {
    write_file("s", each(oven, floats, typos, "0 0\n3 1\n300 100\n", "5 1\n5 2\n", "5 1\n", "7 x"))
    command = "fit s{each("", " --misprints 2", " -r floor -r half-either")}"
    result = run_command(each("{command} --decimal", "--decimal {command}"))
    expect CommandResult { ..result, stdout: without_decimal_column(result.stdout) }
      == run_command(command)
  })
}

test "convert refuses --decimal" with scenarios {
  with_tool(() => {
    command = each("convert --decimal oven -", "--decimal convert oven -")
    expect run_command(command, input: "400\n") == refusal("--decimal is only for fit (see --help)")
  })
}

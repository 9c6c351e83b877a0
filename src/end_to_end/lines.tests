// How the files are split into lines and comments, and which lines are refused.
import server/scenarios { CommandResult, run_command, write_file }
import ../main { oven, refusal, with_tool }

const not_text = "expected UTF-8 text, with lines that end in LF or CR LF"

type LineKind = numbers | commented | blank | comment
type FewLines = List<(LineKind, Bool)> where it.size <= 8  // Each says whether it ends in CR LF.
data Layout { lines: FewLines, has_byte_order_mark: Bool, has_last_ending: Bool }

// A line that has numbers gets its own position, and then `rest`.
fn Layout.text(self, rest: Str, last_line: Str) -> Text {
  var text = if @has_byte_order_mark { "\u{feff}" } else { "" }
  for at, (kind, has_cr) in @lines {
    text.add(match kind {
      :numbers => "{at}{rest}"
      :commented => "\t{at}{rest} # 7, 7"
      :blank => ""
      :comment => " # 7 7"
    })

    text.add(if has_cr { "\r\n" } else { "\n" })
  }

  text + last_line + if @has_last_ending { "\n" } else { "" }
}

fn Layout.raws(self) -> List<Int> {
  List.filled_by(@lines.size, at => at).filter(at => @lines[at].0 is :numbers | :commented)
}

test "every line of a file is read, in any layout" (layout: Layout) with scenarios {
  raws = layout.raws() + [98, 99]
  with_tool(() => {
    write_file("samples", layout.text(" 1.5", "98 1.5\n99 1.5"))
    expect run_command("fit samples").stdout.starts_with("{raws.size} samples, ")

    rows = run_command("convert samples -", input: layout.text("", "98\n99")).stdout.lines()
    expect rows[1..].map(row => row.cut(',').0.to_int()) == raws.map(raw => some(raw))
  })
}

test "a bad line is named by its file and number, in any layout" (layout: Layout) with scenarios {
  place = "bad: line {layout.lines.size + 1}"
  with_tool(() => {
    write_file("bad", layout.text(" 1.5", "99"))
    expect run_command("fit bad")
      == refusal("{place}: expected a raw value and its reading, such as 512 25.0")

    write_file("bad", layout.text("", "98\r99"))
    expect run_command("convert oven bad") == refusal("{place}: {not_text}")
  })
}

test "one file may mix separators, signs, line endings and repeats" with scenarios {
  stdout = """
    6 samples, rounded to 1 decimal place

    rounding     simplest formula      what fits
    half-away    (raw * -1 + 50) / 10  -104/1035 < slope <= -103/1035
    half-even    (raw * -1 + 50) / 10  -104/1035 < slope < -103/1035
    toward-zero  (raw * -1 + 50) / 10  -209/2070 < slope <= -1/10
    floor        (raw * -1 + 50) / 10  -104/1035 < slope < -103/1035
    ceiling      (raw * -1 + 50) / 10  -104/1035 < slope < -103/1035

    """
  with_tool(() => {
    write_file("s", "0,5.0\r\n+045 , .5\r\n50\t-0.0\r\n\r\n-7,+005.7\r\n200,-15.0\r\n45 0.5")
    expect run_command("fit s") == CommandResult { stdout }
  })
}

test "a # that stands alone starts a comment, which may hold any other" with scenarios {
  stdout = """
    raw,reading,status,lowest,highest
    400,10.0,certain,10.0,10.0
    318,-0.3,uncertain,-0.3,-0.2

    """
  with_tool(() => {
    write_file("noted", "# oven #2\n#\n# 519 29.4\n" + oven)
    expect run_command("convert noted -", input: "400\t# page #3\r\n  #\r\n318 #")
      == CommandResult { stdout }
  })
}

test "a damaged line isn't taken for a comment" with scenarios {
  with_tool(() => {
    values = run_command("convert oven -", input: each("400\n#N/A\n318\n", "400\n12#4\n318\n"))
    expect values.exit_code == 2 and values.stdout == ""
    expect values.stderr.contains("line 2: ") and values.stderr.contains("comment")

    samples = run_command("fit -", input: "0 0\n10 5\n24 12#4\n")
    expect samples.exit_code == 2 and samples.stdout == ""
    expect samples.stderr.contains("line 3: ") and samples.stderr.contains("comment")
  })
}

test "a form feed or a vertical tab doesn't end a comment" with scenarios {
  with_tool(() => {
    expect run_command("convert oven -", input: "400 # page{each("\u{c}", "\u{b}")}318\n").stdout
      == "raw,reading,status,lowest,highest\n400,10.0,certain,10.0,10.0\n"
  })
}

test "a comment doesn't hide the rest of a file whose lines end in NEL" with scenarios {
  with_tool(() => {
    expect run_command("convert oven -", input: "400 # first\u{85}318\u{85}")
      == refusal("standard input: line 1: {not_text}")
    expect run_command("fit -", input: "0 0\n10 5 # second\u{85}20 99\u{85}")
      == refusal("standard input: line 2: {not_text}")
  })
}

test "damage that starts in a comment doesn't swallow the values after it" with scenarios {
  var page = copy "# page 1 of the rescued values\n".bytes
  for raw in 1000..1200 { page.extend("{raw}\n") }
  filler: u8 = each(0, 0xff, 0xe5)
  for at in 10..522 { page[at] = filler }
  with_tool(() => {
    write_file("v", each(page, concat(["# values", [0x85], "400", [0x85], "318", [0x85]])))
    expect run_command("convert oven v") == refusal("v: line 1: {not_text}")
  })
}

test "a comment with zero bytes is refused in either file" with scenarios {
  zeros = "\u{0}".repeat(4)
  with_tool(() => {
    write_file("v", "400\n# page 2{zeros.repeat(3)}1004\n1005\n")
    expect run_command("convert oven v") == refusal("v: line 2: {not_text}")

    write_file("s", "0 -40.0\n137 -22.9\n322 0.3 # fai{zeros} 24.9\n642 40.3\n")
    expect run_command("fit --misprints 2 s") == refusal("s: line 3: {not_text}")
  })
}

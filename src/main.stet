// The command line, the files and the exit codes. Only this module uses ports.
import big { Integer }
import cli
import io
import system
import ./conversion { convert }
import ./finding { Finding, examine }
import ./input { BadLine, Sheet, parse_value }
import ./misprint { Allowance }
import ./recovery { TooFewSamples }
import ./report
import ./rounding { Style }

// Recovers the formula behind a lost program's readings. Each line of SAMPLES has a raw whole
// number and the reading that was printed for it, as in "512 25.0". Either file may be -,
// for standard input.
data Options {
  rounding: List<Style>,  // try only this rounding style, and half-either only if it's named
  misprints: Allowance?,  // if samples conflict, allow for up to N wrong ones, and set them aside
  // with fit, show each formula in decimals too, if 8 to 15 digits give every sample
  decimal: Bool,
  command: Command,
} where not decimal or command is :fit(_), "--decimal is only for fit"

type Command =
  | fit(samples: cli.FileOrDash)  // print the simplest formula for each rounding style
  // convert one raw value per line, to CSV
  | convert(samples: cli.FileOrDash, values: cli.FileOrDash)

Options is cli.Cli {
  rounding as "-r --rounding", misprints as "--misprints N", command as "COMMAND"
}

// Each holds the message for the user.
type Failure = conflict(Text) | bad_input(Text) | write_failed(Text)

// Passes each line to `handle` with its number, and names the file if that fails.
fn read_lines(file: cli.FileOrDash, handle: fn(Int, [u8]) fails BadLine) {
  var line = 0
  io.reader_or_stdin(file.path()).each_line(bytes => {
    line += 1
    handle(line, bytes)
  }) catch e {
    fail Failure.bad_input(match e {
      BadLine(bad) => "{name_of(file)}: {bad.message()}"
      io.Error(error) => "{error.unquoted()}"
    })
  }
}

fn name_of(file: cli.FileOrDash) -> Str {
  if file.file() is none { "standard input" } else { file.text() }
}

fn recover_from(file: cli.FileOrDash, options: Options) -> Finding {
  var sheet = Sheet {}
  read_lines(file, (line, bytes) => sheet.add_line(line, bytes))
  examine(options.rounding, sheet.samples, sheet.places, options.misprints) catch TooFewSamples(_) {
    fail Failure.bad_input(
      "{name_of(file)}: samples of at least two different raw values are needed"
    )
  }
}

fn read_values(file: cli.FileOrDash) -> List<Integer> {
  var values = List<Integer>()
  read_lines(file, (line, bytes) => {
    if parse_value(line, bytes) is some(raw) { values.push(raw) }
  })

  values
}

fn require_a_fit(finding: Finding) {
  if finding.recovery.best() is none { fail Failure.conflict(report.conflict_text(finding)) }
}

// This comes before the answer, which isn't given unless the user has been told what it leaves out.
fn list_set_aside(finding: Finding) {
  if finding.set_aside.is_empty() { return }
  if Stderr.write("unscale: {report.set_aside_text(finding)}\n") is not :done {
    fail Failure.write_failed("the samples that were set aside couldn't be listed")
  }
}

fn write_failure(error: io.Error) -> Failure {
  :write_failed("the output is incomplete: {error.text()}")
}

fn run_fit(samples: cli.FileOrDash, options: Options) {
  finding = recover_from(samples, options)
  list_set_aside(finding)
  text = report.formulas_text(finding.recovery, options.decimal)
  io.with_stdout(add => add(text)) catch e { fail write_failure(e) }
  require_a_fit(finding)
}

// Whether two names lead to one file or pipe, as - and /dev/stdin do.
fn is_same_input(a: cli.FileOrDash, b: cli.FileOrDash) -> Bool {
  if a.file() is none and b.file() is none { return true }
  io.is_same_file(a.path() else "/dev/stdin", b.path() else "/dev/stdin") catch error {
    fail Failure.bad_input("{error.unquoted()}")
  }
}

fn run_convert(samples: cli.FileOrDash, values: cli.FileOrDash, options: Options) {
  // The samples would use up a pipe, which would then pass for an empty file of values.
  if is_same_input(samples, values) {
    fail Failure.bad_input("SAMPLES and VALUES can't be the same file, or both be standard input")
  }

  finding = recover_from(samples, options)
  require_a_fit(finding)

  // Every value is read first, so that a bad line can't leave output that looks complete.
  raws = read_values(values)
  list_set_aside(finding)
  recovery = finding.recovery
  io.with_stdout(add => {
    add(report.conversions_header)
    for raw in raws {
      add(report.conversion_row(raw, convert(recovery, raw), recovery.places))
    }
  }) catch e {
    fail write_failure(e)
  }
}

fn run(options: Options) {
  match options.command {
    :fit(samples) => run_fit(samples, options)
    :convert(samples, values) => run_convert(samples, values, options)
  }
}

fn main() -> u8 {
  options = cli.read<Options>("unscale") catch e { return cli.report(e) }
  run(options) catch failure {
    return match failure {
      :conflict(message) => {
        io.print_error("unscale: {message}")
        1
      }
      :bad_input(message) => io.report(2, "unscale: {system.unquoted_line(message)}")
      :write_failed(message) => io.report(3, "unscale: {system.unquoted_line(message)}")
    }
  }

  0
}

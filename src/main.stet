// The command line, the files and the exit codes. Only this module uses ports.
import cli
import io
import system
import ./input { BadLine, Sheet }
import ./recovery { Recovery, TooFewSamples, recover }
import ./report
import ./rounding { Style }

// Recovers the formula behind a lost program's readings. Each line of SAMPLES has a raw whole
// number and the reading that was printed for it, as in "512 25.0".
data Options {
  rounding: List<Style>,  // try only this rounding style
  command: Command,
}

type Command =
  | fit(samples: cli.FileOrDash)  // print the simplest formula for each rounding style

Options is cli.Cli { rounding as "-r --rounding", command as "COMMAND" }

// Each holds the message for the user.
type Failure = conflict(Text) | bad_input(Text) | write_failed(Text)

// Passes each line to `handle` with its number, and names the file if that fails.
fn read_lines(file: cli.FileOrDash, handle: fn(Int, [u8]) fails BadLine) {
  var line = 0
  io.reader_or_stdin(file.path()).each_line(bytes => {
    line += 1
    handle(line, bytes)
  }) catch e {
    fail Failure.bad_input(match e {
      BadLine(bad) => "{name_of(file)}: {bad.message()}"
      io.Error(error) => "{error.unquoted()}"
    })
  }
}

fn name_of(file: cli.FileOrDash) -> Str {
  if file.file() is none { "standard input" } else { file.text() }
}

fn recover_from(file: cli.FileOrDash, styles: [Style]) -> Recovery {
  var sheet = Sheet {}
  read_lines(file, (line, bytes) => sheet.add_line(line, bytes))
  recover(styles, sheet.samples, sheet.places) catch TooFewSamples(_) {
    fail Failure.bad_input(
      "{name_of(file)}: samples of at least two different raw values are needed"
    )
  }
}

fn print(text: Str) {
  io.with_stdout(add => add(text)) catch e {
    fail Failure.write_failed("the output is incomplete: {e.text()}")
  }
}

fn run(options: Options) {
  styles = Style.all.filter(style => options.rounding.is_empty() or options.rounding.has(style))
  match options.command {
    :fit(samples) => {
      recovery = recover_from(samples, styles)
      print(report.formulas_text(recovery))
      if recovery.best() is none { fail Failure.conflict(report.conflict_text(recovery)) }
    }
  }
}

fn main() -> u8 {
  options = cli.read<Options>("unscale") catch e { return cli.report(e) }
  run(options) catch failure {
    return match failure {
      :conflict(message) => {
        io.print_error("unscale: {message}")
        1
      }
      :bad_input(message) => io.report(2, "unscale: {system.unquoted_line(message)}")
      :write_failed(message) => io.report(3, "unscale: {system.unquoted_line(message)}")
    }
  }

  0
}

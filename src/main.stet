// The command: reads a layout of circles, adjusts them and reports the result.
import cli
import io
import system
import ./arrangement { arrange }
import ./geometry { Tolerance }
import ./layout { Layout }
import ./report { report }

// Makes lace from circles that mirror one another.
data Options {
  layout: cli.File,
  tolerance: Tolerance = 0.001,  // the gap or overlap allowed, as a fraction of the smaller radius
}

Options is cli.Cli { layout as "LAYOUT" }

table Cause    | exit_code: u8 {
  bad_input    | 2
  write_failed | 3
}

type Failure { cause: Cause, message: Text }

fn bad_input(message: Str) -> Failure { Failure { cause: :bad_input, message } }

fn write_failed(error: io.Error) -> Failure { Failure { cause: :write_failed, message: "{error}" } }

fn read_layout(path: Path) -> Layout {
  text = io.read_text(path) catch e { fail bad_input("{e}") }
  rough = layout.parse(text) catch mistake {
    fail bad_input("line {mistake.line_number}: {mistake.problem.message()}")
  }

  if rough.sketches.is_empty() { fail bad_input("the layout has no circles") }
  rough
}

fn run(options: Options) {
  rough = read_layout(options.layout.path())
  adjusted = arrange(rough, options.tolerance)
  io.write_stdout(report(rough.sketches, adjusted)) catch e { fail write_failed(e) }
}

fn main() -> u8 {
  options = cli.read<Options>("lace") catch e { return cli.report(e) }
  run(options) catch failure {
    return io.report(failure.cause.exit_code, "lace: {system.unquoted_line(failure.message)}")
  }

  0
}

// The command: reads a layout of circles, and lists them.
import cli
import io
import system
import ./layout { Layout }

// Makes lace from circles that mirror one another.
data Options { layout: cli.File }

Options is cli.Cli { layout as "LAYOUT" }

table Cause | exit_code: u8 {
  bad_input | 2
}

type Failure { cause: Cause, message: Text }

fn bad_input(message: Str) -> Failure { Failure { cause: :bad_input, message } }

fn read_layout(path: Path) -> Layout {
  text = io.read_text(path) catch e { fail bad_input("{e}") }
  rough = layout.parse(text) catch mistake {
    fail bad_input("line {mistake.line_number}: {mistake.problem.message()}")
  }

  if rough.sketches.is_empty() { fail bad_input("the layout has no circles") }
  rough
}

fn run(options: Options) {
  rough = read_layout(options.layout.path())
  for sketch in rough.sketches { Console.print(sketch.name) }
}

fn main() -> u8 {
  options = cli.read<Options>("lace") catch e { return cli.report(e) }
  run(options) catch failure {
    return io.report(failure.cause.exit_code, "lace: {system.unquoted_line(failure.message)}")
  }

  0
}

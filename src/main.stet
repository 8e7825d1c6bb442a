// The command: reads a layout of circles, adjusts them and draws them.
import cli
import io
import system
import ./arrangement { arrange }
import ./diagram { diagram }
import ./geometry { Tolerance }
import ./layout { Layout }
import ./report { report }

// Makes lace from circles that mirror one another.
data Options {
  layout: cli.File,              // the circles, and which of them should touch
  diagram: cli.File?,            // where to save the diagram (default: circles.svg)
  tolerance: Tolerance = 0.001,  // the gap or overlap allowed, as a fraction of the smaller radius
}

Options is cli.Cli { layout as "LAYOUT" }

table Cause    | exit_code: u8 {
  bad_input    | 2
  write_failed | 3
}

type Failure { cause: Cause, message: Text }

fn bad_input(message: Str) -> Failure { Failure { cause: :bad_input, message } }

fn write_failed(error: io.Error) -> Failure { Failure { cause: :write_failed, message: "{error}" } }

fn read_layout(path: Path) -> Layout {
  text = io.read_text(path) catch e { fail bad_input("{e}") }
  rough = layout.parse(text) catch mistake {
    fail bad_input("line {mistake.line_number}: {mistake.problem.message()}")
  }

  if rough.sketches.is_empty() { fail bad_input("the layout has no circles") }
  rough
}

fn refuse_same_file(one: Path, other: Path, roles: Str) {
  is_same = io.is_same_file(one, other) catch e { fail write_failed(e) }
  if is_same { fail bad_input("{roles} can't be the same file") }
}

fn save_diagram(path: Path, svg: Str) {
  io.save(path, svg) catch e { fail write_failed(e) }
}

fn run(options: Options) {
  layout_path = options.layout.path()
  diagram_path: Path = options.diagram?.path() else "circles.svg"
  rough = read_layout(layout_path)
  refuse_same_file(layout_path, diagram_path, "the layout and the diagram")

  adjusted = arrange(rough, options.tolerance)
  io.write_stdout(report(rough.sketches, adjusted)) catch e { fail write_failed(e) }
  save_diagram(diagram_path, diagram(rough, adjusted))
}

fn main() -> u8 {
  options = cli.read<Options>("lace") catch e { return cli.report(e) }
  run(options) catch failure {
    return io.report(failure.cause.exit_code, "lace: {system.unquoted_line(failure.message)}")
  }

  0
}

// The command: reads a layout of circles, adjusts them, and saves a diagram, a print and
// any plates.
part run_files

import cli
import io
import system
import vectors { vec2 }
import ./arrangement { arrange }
import ./diagram { diagram }
import ./frame { Frame, Pixels }
import ./geometry { Circle, Tolerance }
import ./palettes { chosen_palette, in_light }
import ./lace { Finish, Lace, ReflectionLimit }
import ./layout { Coordinate, Ink, Layout }
import ./marks { Marks }
import ./mirrors { Mirrors, are_apart }
import ./plates { is_fully_inked, plate_for }
import ./report { plate_lines, report }

// Makes lace from circles that mirror one another.
data Options {
  layout: cli.File,  // the circles, and which of them should touch
  print: cli.File?,  // where to save the print (default: lace.ppm)
  diagram: cli.File?,  // where to save the diagram (default: circles.svg)
  plates: cli.File?,  // make the print flat, and save PREFIX-NAME.ppm for each ink
  marks: Pixels?,  // with --plates, put a square of each ink in each corner, N pixels on a side
  tolerance: Tolerance = 0.001,  // the gap or overlap allowed, as a fraction of the smaller radius
  size: Pixels = 1600,  // the print's width and height in pixels
  center: (Coordinate, Coordinate)?,  // the point at the middle of the print
  zoom: Zoom = 1.0,  // how many times to enlarge the lace
  max_reflections: ReflectionLimit = 10_000,  // when to give up on a pixel that hasn't escaped
}

Options is cli.Cli {
  layout as "LAYOUT", plates as "--plates PREFIX", center as "--center X Y"
}

type Zoom = F64 where 1e-9 <= it <= 1e9, "must be from 1e-9 to 1e9"

table Cause    | exit_code: u8 {
  overlap      | 1
  bad_input    | 2
  write_failed | 3
}

type Failure { cause: Cause, message: Text }

// Files change only by these two calls, and neither is given a path that leads to the layout.
claim never uses files except [files.read, io.save, io.save_with]
claim before io.save(path, _) { is_not_the_layout(path) }
claim before io.save_with(path, _, _) { is_not_the_layout(path) }

// Nor does the print or a plate replace an earlier picture. That's asked once the picture exists.
claim before io.save_with(path, _, _) {
  after io.save(diagram_path, _) returned _ { io.is_same_file(diagram_path, path) returned false }
}

claim before io.save_with(path, _, _) {
  after io.save_with(earlier, _, _) returned _ { io.is_same_file(earlier, path) returned false }
}

// The path was compared with the layout's. A link can be made at any time, so that was done after
// whatever may have taken a while.
spec fn is_not_the_layout(path: Path) -> Bool {
  last cli.read<Options> returned options and {
    source = options.layout.path()
    io.is_same_file(source, path) returned false
      and (after arrange returned _ { io.is_same_file(source, path) returned false })
      and (after diagram returned _ { io.is_same_file(source, path) returned false })
      and (after chosen_frame returned _ { io.is_same_file(source, path) returned false })
      and (after io.write_stdout returned _ { io.is_same_file(source, path) returned false })
      and (after io.save returned _ { io.is_same_file(source, path) returned false })
      and (after io.save_with returned _ { io.is_same_file(source, path) returned false })
  }
}

fn bad_input(message: Str) -> Failure { Failure { cause: :bad_input, message } }

fn write_failed(error: io.Error) -> Failure { Failure { cause: :write_failed, message: "{error}" } }

fn read_layout(path: Path) -> Layout {
  claim if succeeds {
    any io.read_text(from) returned text { from == path and identical(result, layout.parse(text)) }
  }

  text = io.read_text(path) catch e { fail bad_input("{e}") }
  rough = layout.parse(text) catch mistake {
    fail bad_input("line {mistake.line_number}: {mistake.problem.message()}")
  }

  if rough.sketches.is_empty() { fail bad_input("the layout has no circles") }
  rough
}

fn refuse_uninked(rough: Layout) {
  claim succeeds == is_fully_inked(rough)
  claim never fails Failure { cause: :overlap, .. }

  if rough.sketches.first_where(sketch => sketch.ink is none) is some(sketch) {
    fail bad_input("--plates needs an ink for every circle, and '{sketch.name}' has none")
  }
}

fn refuse_unfit_marks(options: Options, rough: Layout) {
  claim fails == (options.marks is some(side) and 2 * side * rough.inks.size > options.size)
  claim never fails Failure { cause: :overlap | :write_failed, .. }

  if chosen_marks(options, rough) is some(marks) and not marks.fit_in(options.size) {
    fail bad_input("--marks {marks.side} needs a --size of at least {marks.least_size()}")
  }
}

fn write_report(text: Str) {
  io.write_stdout(text) catch e { fail write_failed(e) }
}

fn save_diagram(files: RunFiles, svg: Str) {
  claim if succeeds { io.save returned _ }

  path = files.guarded_path(:diagram)
  io.save(path, svg) catch e { fail write_failed(e) }
}

// Returns the number of black pixels.
fn save_picture(path: Path, picture: Lace) -> Int {
  claim before io.save_with(saved, _, _) { saved == path }

  // The picture that's given is the one that's written, once and to the end.
  claim before Lace.write_ppm(written, _) { identical(written, picture) }
  claim if succeeds {
    io.save_with returned _ and Lace.write_ppm.calls.size == 1 and Lace.write_ppm returned _
  }

  claim if succeeds { last Lace.write_ppm returned written and result == written }

  var black_count = 0
  io.save_with(path, add => { black_count = picture.write_ppm(add) }) catch e {
    fail write_failed(e)
  }

  black_count
}

// The print has a function of its own so that the claims on `run` can tell its save from a plate's.
fn save_print(files: RunFiles, print: Lace) {
  claim before save_picture(path, picture) {
    path == files.print.path and identical(picture, print)
  }

  // Only the check of its name keeps the print from being tried.
  claim RunFiles.guarded_path failed _ or save_picture called

  claim if succeeds { save_picture.calls.size == 1 and save_picture returned _ }
  claim never uses files except [files.read, save_picture]
  claim never fails Failure { cause: :overlap, .. }

  _ = save_picture(files.guarded_path(:print), print)
}

// Each plate is traced afresh, so that memory doesn't grow with the size or the number of inks.
fn save_plates(files: RunFiles, print: Lace, rough: Layout) -> List<Int> {
  // Each ink's plate is saved in turn, and its own black pixels are counted.
  claim before save_picture(path, picture) {
    ink = save_picture.calls.size
    ink < files.plates.size
      and path == files.plates[ink].path
      and identical(picture, plate_for(print, rough, ink))
  }

  claim if succeeds {
    save_picture.calls.size == files.plates.size and save_picture never failed
  }

  claim if succeeds {
    result.size == files.plates.size
      and every ink, black_count in result { save_picture.calls[ink].result == black_count }
  }

  claim never uses files except [files.read, save_picture]
  claim never fails Failure { cause: :overlap, .. }

  // No plate replaces an earlier one.
  claim before io.save_with(path, _, _) {
    after io.save_with(earlier, _, _) returned _ { io.is_same_file(earlier, path) returned false }
  }

  var black_counts = List<Int>()
  for ink in 0..files.plates.size {
    invariant every io.save_with(saved, _, _) returned _ {
      any earlier in files.plates[..ink] { earlier.path == saved }
    }

    plate = plate_for(print, rough, ink)
    black_counts.push(save_picture(files.guarded_path(:plate(ink)), plate))
  }

  black_counts
}

fn chosen_finish(options: Options, rough: Layout) -> Finish {
  // The print is flat just when there are plates, and has the layout's colors either way.
  claim match result {
    :flat(palette) => options.plates is not none and palette == chosen_palette(rough)
    :glossy(palette) =>
      options.plates is none and identical(palette, in_light(chosen_palette(rough)))
  }

  palette = chosen_palette(rough)
  if options.plates is none { :glossy(in_light(palette)) } else { :flat(palette) }
}

fn chosen_marks(options: Options, rough: Layout) -> Marks? {
  // There are marks just when they're asked for, in the layout's inks.
  claim result?.side == options.marks
  claim if result is some(marks) { marks.has_colors_of(rough.inks) }

  Marks.of(rough.inks, try options.marks)
}

fn chosen_frame(options: Options, circles: [Circle]) -> Frame {
  whole = Frame.around_lace(circles)
  center = if options.center is some((x, y)) { vec2(F64(x), F64(y)) } else { whole.center }
  Frame { center, width: whole.width / options.zoom }
}

fn run(options: Options) {
  // What's adjusted is the layout that was read, to the tolerance that was asked for.
  claim arrange.calls.size <= 1
  claim before arrange(rough, tolerance) {
    last read_layout(path) returned found
      and path == options.layout.path()
      and identical(rough, found)
      and identical(tolerance, options.tolerance)
  }

  // The diagram and the report are of that layout as it was adjusted, and nothing else is printed.
  claim before io.save(_, svg) {
    last arrange(rough, _) returned adjusted and svg == diagram(rough, adjusted).bytes
  }

  claim before io.write_stdout(text) {
    if io.write_stdout never called {
      last arrange(rough, _) returned adjusted
        and text == report(rough.sketches, adjusted, options.tolerance).bytes
    } else {
      save_print returned _
        and last save_plates(_, _, rough) returned black_counts
        and text == plate_lines(rough.inks, black_counts, options.size).bytes
    }
  }

  claim io.write_stdout.calls.size <= if options.plates is none { 1 } else { 2 }
  claim never uses Stdout except [io.write_stdout]

  // A print is made only of the adjusted circles, and only if none overlap beyond the tolerance.
  claim before save_print(_, print) { are_apart(print.mirrors.circles, options.tolerance) }
  claim before save_print(_, print) {
    last arrange returned adjusted and identical(print.mirrors.circles, adjusted.circles)
  }

  // A print comes with no listed overlap, and one that's refused comes with at least one, and with
  // the diagram.
  claim before save_print(_, _) {
    last arrange returned adjusted and adjusted.overlaps.is_empty()
  }

  claim if fails Failure { cause: :overlap, .. } {
    save_diagram returned _
      and io.write_stdout returned _
      and last arrange returned adjusted
      and not adjusted.overlaps.is_empty()
  }

  // Each picture is saved where it was asked for, so no other file is replaced.
  claim before io.save(path, _) {
    if options.diagram is some(file) { path == file.path() }
  }

  claim before save_print(files, _) {
    if options.print is some(file) { files.print.path == file.path() }
  }

  // The plates are of the print that was saved, and each ink's goes to its own file.
  claim save_print.calls.size <= 1 and save_plates.calls.size <= 1
  claim before save_plates(files, print, rough) {
    last save_print(_, saved) returned _
      and identical(print, saved)
      and last read_layout returned found
      and identical(rough, found)
      and options.plates is some(prefix)
      and files.plates.size == rough.inks.size
      and every index, file in files.plates {
        file.path == plate_file(prefix.path(), rough.inks[index]).path
      }
  }

  // With plates, nothing is saved or reported unless every circle has an ink.
  claim before save_diagram(_, _) {
    options.plates is none or (last read_layout returned rough and is_fully_inked(rough))
  }

  // Nor is it with marks, unless there are plates and the bars fit.
  claim before save_diagram(_, _) {
    if options.marks is some(side) {
      options.plates is not none
        and last read_layout returned rough
        and 2 * side * rough.inks.size <= options.size
    }
  }

  claim before io.write_stdout(_) { save_diagram returned _ }

  // Once the report is out, only an overlap keeps the run from going on to the print.
  claim before save_print(_, _) { io.write_stdout returned _ }
  claim fails Failure { cause: :overlap, .. }
    or not (io.write_stdout returned _)
    or save_print called

  // A run that succeeds has left nothing out.
  claim if succeeds {
    save_diagram returned _ and io.write_stdout returned _ and save_print returned _
  }

  claim if succeeds and options.plates is not none {
    save_plates returned _ and io.write_stdout.calls.size == 2 and io.write_stdout never failed
  }

  // The print has the size, view, limit and marks that were asked for, and the layout's colors.
  claim before save_print(_, print) {
    print.size == options.size
      and print.max_reflections == options.max_reflections
      and identical(print.frame, chosen_frame(options, print.mirrors.circles))
      and last read_layout returned rough
      and rough.sketches.size == print.mirrors.circles.size
      and identical(print.finish, chosen_finish(options, rough))
      and print.marks == chosen_marks(options, rough)
  }

  claim never uses files except [files.read, save_diagram, save_print, save_plates]

  if options.marks is not none and options.plates is none {
    fail bad_input("--marks needs --plates")
  }

  rough = read_layout(options.layout.path())
  if options.plates is not none {
    refuse_unfit_marks(options, rough)
    refuse_uninked(rough)
  }

  files = RunFiles(options, rough)
  files.refuse_clash_early()

  adjusted = arrange(rough, options.tolerance)
  save_diagram(files, diagram(rough, adjusted))
  files.refuse_clash_early()
  write_report(report(rough.sketches, adjusted, options.tolerance))

  mirrors = Mirrors.of(adjusted.circles, options.tolerance) else {
    // This step keeps the proof that a refused print has a listed overlap quick.
    prove not adjusted.overlaps.is_empty()
    fail Failure { cause: :overlap, message: "circles still overlap, so no print was made" }
  }

  print = Lace {
    mirrors,
    finish: chosen_finish(options, rough),
    frame: chosen_frame(options, adjusted.circles),
    size: options.size,
    max_reflections: options.max_reflections,
    marks: chosen_marks(options, rough),
  }

  save_print(files, print)
  if options.plates is none { return }
  files.refuse_clash_early()
  black_counts = save_plates(files, print, rough)
  write_report(plate_lines(rough.inks, black_counts, options.size))
}

fn main() -> u8 {
  claim cli.read<Options> called and run.calls.size <= 1
  claim before run(options) {
    last cli.read<Options> returned asked and identical(options, asked)
  }

  claim never uses files except [run]
  claim never uses Stdout except [run, cli.read, cli.report]

  // The exit code tells a print that was made from one that an overlap stopped.
  claim if cli.read<Options> returned _ {
    (result == 0) == (run returned _)
      and (result == 1) == (run failed Failure { cause: :overlap, .. })
  }

  options = cli.read<Options>("lace") catch e { return cli.report(e) }
  run(options) catch failure {
    return io.report(failure.cause.exit_code, "lace: {system.unquoted_line(failure.message)}")
  }

  0
}

// These tests run the real main on a simulated machine.
import file_details
import random
import sim
import server/scenarios { CommandResult, read_file, read_file_bytes, run_command, write_file }
import ./packings { Packing }
import ./pictures { Pixel, black_pixel, ivory_pixel, paper_pixel, pixels_in, white_pixel }
import ./samples { exact_gasket, inked_gasket, touching_gasket, trio, twins }
import ./scribbles { Scribbles, layout_text }

// Runs a test's commands on a machine that has this layout in the file "in".
fn with_layout(text: Str, scene: fn()) {
  scenarios.run(main, autostart: false, files: [("in", text)], scene)
}

// A small print keeps the tests quick.
fn run_lace(arguments: Str) -> CommandResult { run_command("--size 8 {arguments}") }

fn refusal(message: Str) -> CommandResult {
  CommandResult { exit_code: 2, stderr: "lace: {message}\n" }
}

test "the adjusted circles are listed" with scenarios {
  with_layout("circle a 0 0 1 pinned\ncircle b 3 0 1\ntouch a b", () => {
    expect run_lace("in") == CommandResult { stdout: "circle a 0 0 1 pinned\ncircle b 2.5 0 1.5\n" }
  })
}

test "the tolerance is 0.001 unless another is asked for" with scenarios {
  (x, is_listed) = each((2.00099, false), (2.00101, true))
  with_layout("circle a 0 0 1 pinned\ncircle b {x} 0 1 pinned\ntouch a b", () => {
    expect run_lace("in").stdout.contains("unmet contact: a and b") == is_listed
  })
}

test "a contact that's off by more than the tolerance is listed by pair" with scenarios {
  circles = "circle a 0 0 1 pinned\ncircle b 2.25 0 1 pinned\n"
  with_layout(circles + "touch a b", () => {
    expect run_lace("in")
      == CommandResult { stdout: circles + "unmet contact: a and b are 0.25 apart\n" }
    expect run_lace("in --tolerance 0.3") == CommandResult { stdout: circles }
  })
}

test "a contact that no circle could meet is listed, and the circle stays as it was drawn"
    with scenarios {
  circles = "circle a -3 0 2 pinned\ncircle b 3 0 2 pinned\ncircle c 9 0 2 pinned\ncircle d 0 4 3\n"
  with_layout(circles + "touch d a b c", () => {
    expect run_lace("in")
      == CommandResult { stdout: circles + "unmet contact: c and d are 4.85 apart\n" }
  })
}

// Each `d` is sketched touching a and b, and only one circle touches c as well.
test "a contact is met only if that resizes a circle no more than tenfold" with scenarios {
  (c, d, outcome) = each(
    ("0 20 10", "0 2.75 0.25", "0 8 2"),
    (
      "0 20 10",
      "0 2.3890625 0.1890625",
      "0 2.3890625 0.1890625\nunmet contact: c and d are 7.42 apart",
    ),
    ("0 2.75 0.25", "0 8 2", "0 3.375 0.375"),
    ("0 2.75 0.25", "0 20 10", "0 20 10\nunmet contact: c and d are 7 apart"),
  )
  pins = twins + "circle c {c} pinned\n"
  with_layout(pins + "circle d {d}\ntouch d a b c", () => {
    expect run_lace("in") == CommandResult { stdout: pins + "circle d {outcome}\n" }
  })
}

test "a layout that's missing, empty or mistaken is refused" with scenarios {
  (arguments, text, message) = each(
    ("other", "", "\"other\": no such file or folder"),
    ("in", "# Nothing yet", "the layout has no circles"),
    ("in", "circle a 0 0 1\ntouch a b", "line 2: there's no circle named 'b' above this line"),
  )
  with_layout(text, () => { expect run_lace(arguments) == refusal(message) })
}

test "the diagram is saved" with scenarios {
  (arguments, path) = each(("in", "circles.svg"), ("in --diagram d.svg", "d.svg"))
  with_layout("circle a 0 0 1", () => {
    expect run_lace(arguments).exit_code == 0
    expect read_file(path) is some(svg) and svg.starts_with("<svg ")
  })
}

test "the diagram shows the circles as adjusted, to the tolerance that was asked for"
    with scenarios {
  (tolerance, dashes) = each((0.001, 1), (0.3, 0))
  circles = "circle a 0 0 1 pinned\ncircle b 3 0 1\ncircle c 0 2.25 1 pinned\n"
  with_layout(circles + "touch a b c", () => {
    expect run_lace("in --tolerance {tolerance}").exit_code == 0
    svg = read_file("circles.svg") else panic("there's no diagram")

    // The picture spans 5.5 units in 800 pixels, and b grows to a radius of 1.5.
    expect svg.contains(`r="218.18"`) and svg.count("<line") == dashes
  })
}

test "the layout is never overwritten" with scenarios {
  with_layout("circle a 0 0 1", () => {
    expect run_lace("in --diagram ./in")
      == refusal("the layout and the diagram can't be the same file")
    expect run_lace("in --print in") == refusal("the layout and the print can't be the same file")
    expect read_file("in") == "circle a 0 0 1"
  })
}

test "a layout that has a picture's default name isn't overwritten" with scenarios {
  (name, picture) = each(("circles.svg", "diagram"), ("lace.ppm", "print"))
  with_layout("", () => {
    write_file(name, "circle a 0 0 1")
    expect run_lace(name) == refusal("the layout and the {picture} can't be the same file")
    expect read_file(name) == "circle a 0 0 1"
  })
}

test "the layout isn't overwritten through a link" with scenarios {
  picture = each("diagram", "print")
  (layout_name, output) = each(
    ("in", "soft"),
    ("soft", "in"),
    ("in", "hard"),
    ("in", "folder/in"),
    ("soft", "folder/hard"),
  )
  with_layout("circle a 0 0 1", () => {
    make_link("in", "soft")
    make_link(".", "folder")
    make_link("in", "hard", is_hard: true)
    expect run_lace("{layout_name} --{picture} {output}")
      == refusal("the layout and the {picture} can't be the same file")
    expect read_file("in") == "circle a 0 0 1"
    expect read_file("circles.svg") is none and read_file("lace.ppm") is none
  })
}

test "nothing is saved if a picture's path can't be compared with the layout's" with scenarios {
  option = each("--print", "--diagram")
  with_layout("circle a 0 0 1", () => {
    scenarios.main_host().edit_disk(disk => { disk.denied = ["out"] })
    expect run_lace("in {option} out")
      == CommandResult { exit_code: 3, stderr: "lace: \"out\": access is denied\n" }
    expect read_file("circles.svg") is none and read_file("lace.ppm") is none
  })
}

test "the print is saved, even if a contact is unmet" with scenarios {
  (arguments, path) = each(("in", "lace.ppm"), ("in --print p.ppm", "p.ppm"))
  with_layout("circle a 0 0 1 pinned\ncircle b 3 0 1 pinned\ntouch a b", () => {
    expect run_lace(arguments).exit_code == 0
    expect pixels_of(path).size == 8 * 8
  })
}

test "an overlap beyond the tolerance stops the print, but not the diagram" with scenarios {
  circles = "circle a 0 0 1 pinned\ncircle b 1.75 0 1 pinned\n"
  with_layout(circles, () => {
    write_file("lace.ppm", "an earlier print")
    expect run_lace("in") == CommandResult {
      exit_code: 1,
      stdout: circles + "overlap: a and b are 0.25 too close\n",
      stderr: "lace: circles still overlap, so no print was made\n",
    }

    expect read_file("lace.ppm") == "an earlier print" and read_file("circles.svg") is not none
    expect run_lace("in --tolerance 0.3") == CommandResult { stdout: circles }
  })
}

test "an overlap of exactly the tolerance is neither listed nor refused" with scenarios {
  circles = "circle a 0 0 1 pinned\ncircle b 1.75 0 1 pinned\n"
  with_layout(circles + "touch a b", () => {
    expect run_lace("in --tolerance 0.25") == CommandResult { stdout: circles }
    expect run_lace("in --tolerance 0.24999999999999997") == CommandResult {
      exit_code: 1,
      stdout: circles
        + "unmet contact: a and b are 0.25 too close\noverlap: a and b are 0.25 too close\n",
      stderr: "lace: circles still overlap, so no print was made\n",
    }
  })
}

test "the print never replaces the diagram" with scenarios {
  with_layout("circle a 0 0 1", () => {
    expect run_lace("in --print out --diagram ./out")
      == refusal("the diagram and the print can't be the same file")
    expect read_file("out") is some(svg) and svg.starts_with("<svg ")
  })
}

test "a picture that can't be saved is reported" with scenarios {
  option = each("--print", "--diagram")
  with_layout("circle a 0 0 1", () => {
    outcome = run_lace("in {option} missing/out")
    expect outcome.exit_code == 3 and outcome.stderr.contains("missing/out")
  })
}

test "an option that's out of range is refused" with scenarios {
  option = each(
    "--size 0",
    "--size 1000001",
    "--tolerance 0",
    "--tolerance 1",
    "--max-reflections 0",
    "--max-reflections 1000001",
    "--zoom 0",
    "--zoom 9e-10",
    "--zoom 1.1e9",
    "--center 0 2e12",
  )
  with_layout("circle a 0 0 1", () => {
    expect run_command("in {option}").exit_code == 2 and read_file("circles.svg") is none
  })
}

test "a tolerance below 1e-12 is refused, with no report and no file" with scenarios {
  with_layout(exact_gasket + "touch d a b c", () => {
    outcome = run_lace("in --tolerance {each("9e-13", "1e-16", "0")}")
    expect outcome.exit_code == 2 and outcome.stdout == "" and outcome.stderr.contains("1e-12")
    expect read_file("circles.svg") is none and read_file_bytes("lace.ppm") is none
  })
}

test "a tolerance of 1e-12 is accepted" with scenarios {
  with_layout(exact_gasket + "touch d a b c", () => {
    expect run_lace("in --tolerance 1e-12") == CommandResult { stdout: exact_gasket }
  })
}

test "an option at the end of its range is accepted" with scenarios {
  option = each(
    "--size 1",
    "--max-reflections 1",
    "--max-reflections 1000000",
    "--zoom 1e-9",
    "--center -1e12 1e12",
  )
  with_layout("circle a 0 0 1", () => { expect run_lace("in {option}").exit_code == 0 })
}

// Makes a print, and returns the different colors in it.
fn colors_printed(arguments: Str) -> List<Pixel> {
  expect run_lace(arguments).exit_code == 0
  Set.of(pixels_of("lace.ppm")).keys()
}

test "the print can look closely at any point" with scenarios {
  with_layout("circle a 0 0 1", () => {
    paper = colors_printed("in --center -5 0")
    inside = colors_printed("in --zoom 2")
    expect paper == [[0x14, 0x1a, 0x33]] and inside.size == 1 and inside != paper
    expect colors_printed("in").size > 1
  })
}

test "the print is framed around the lace, and not around its mirrors" with scenarios {
  // These mirrors span 4 units, and their lace is one pearl that spans 2.
  with_layout("circle a 1 1 1\ncircle b -1 1 1\ncircle c -1 -1 1\ncircle d 1 -1 1", () => {
    expect run_command("in --size 22").exit_code == 0
    reds = pixels_of("lace.ppm", 22).map(color => color[0])
    diagonal = List.filled_by(11, step => reds[step * 22 + step])

    // The rim crosses the diagonal at 11 - 10 / √2, which is nearly four pixels from the corner.
    expect diagonal[..3].all(red => red < 100) and diagonal[4..].all(red => red > 150)
  })
}

test "the center's y runs up the print, and its x across" with scenarios {
  (center, x, y) =
    each(("10 20", 1, 1), ("10 18", 1, 0), ("10 22", 1, 2), ("8 20", 2, 1), ("12 22", 0, 2))
  with_layout("circle a 10 20 1", () => {
    // The view is 6.6 wide, so each of its 3 by 3 pixels could hold the whole circle.
    expect run_command("in --size 3 --zoom 0.333333 --center {center}").exit_code == 0
    for index, color in pixels_of("lace.ppm", 3) {
      expect (color != paper_pixel) == (index == 3 * y + x)
    }
  })
}

// These touch at the origin. On the x axis, the point at 1 / n escapes after n reflections.
const two_mirrors = "circle a -1 0 1\ncircle b 1 0 1"

fn color_at_reciprocal(n: Int, options: Str = "") -> Pixel {
  [color] = colors_printed("in --zoom 1e9 --center {1.0 / F64(n)} 0 {options}")
    else panic("a close-up has one color")
  color
}

test "a pixel is left ivory just when it needs more reflections than the limit" with scenarios {
  with_layout(two_mirrors, () => {
    dyed = color_at_reciprocal(3)
    expect dyed != ivory_pixel and dyed != paper_pixel
    expect color_at_reciprocal(3, "--max-reflections 3") == dyed
    expect color_at_reciprocal(3, "--max-reflections 2") == ivory_pixel
  })
}

test "the limit is 10,000 reflections unless another is asked for" with scenarios {
  with_layout(two_mirrors, () => {
    expect color_at_reciprocal(10_000) != ivory_pixel and color_at_reciprocal(10_001) == ivory_pixel
    expect color_at_reciprocal(10_001, "--max-reflections 10001") != ivory_pixel
  })
}

test "a pixel's color tells which mirrors it passed through, and in what order" with scenarios {
  palette = in_light(chosen_palette(layout.parse(two_mirrors)))
  with_layout(two_mirrors, () => {
    expect color_at_reciprocal(2) == inks.to_bytes(inks.backdrop_color(palette, [1, 0]))
    expect color_at_reciprocal(3) == inks.to_bytes(inks.backdrop_color(palette, [1, 0, 1]))
    expect color_at_reciprocal(-3) == inks.to_bytes(inks.backdrop_color(palette, [0, 1, 0]))
  })
}

test "inks and paper change the print, but not the report or the diagram" with scenarios {
  with_layout(touching_gasket, () => {
    expect run_lace("in") == CommandResult { stdout: exact_gasket }
    (svg, ppm) = (read_file("circles.svg"), read_file_bytes("lace.ppm"))
    write_file("in", touching_gasket + "ink madder #b8323c d\npaper #F6ECDC\n")
    expect run_lace("in") == CommandResult { stdout: exact_gasket }
    expect read_file("circles.svg") == svg and read_file_bytes("lace.ppm") != ppm
  })
}

test "the glossy print has my paper, and the same ivory" with scenarios {
  with_layout(two_mirrors + "\nink night #010203 a b\npaper #A0b1C2", () => {
    expect colors_printed("in --center 0 50") == [[0xa0, 0xb1, 0xc2]]
    expect color_at_reciprocal(3, "--max-reflections 2") == ivory_pixel
  })
}

test "an ink colors the glossy print just as a circle's place would have" with scenarios {
  with_layout(two_mirrors, () => {
    (right, left) = (color_at_reciprocal(3), color_at_reciprocal(-3))
    write_file("in", two_mirrors + "\nink second #f5b841 a\nink first #e8506e b")
    expect color_at_reciprocal(3) == left and color_at_reciprocal(-3) == right and left != right
  })
}

test "a circle that's inked twice is refused, with its line" with scenarios {
  with_layout(touching_gasket + "ink madder #b8323c a d\nink indigo #1f3a5f b c d\n", () => {
    expect run_lace("in") == refusal("line 7: 'd' already has an ink")
  })
}

const gasket_plate_lines = """
  plate madder: 8 of 64 pixels
  plate indigo: 17 of 64 pixels
  plate ochre-2: 9 of 64 pixels

  """

fn pixels_of(path: Str, size: Int = 8) -> List<Pixel> {
  ppm = read_file_bytes(path) else panic("there's no {path}")
  pixels_in(ppm, size)
}

fn black_count_of(path: Str, size: Int = 8) -> Int {
  pixels = pixels_of(path, size)
  expect pixels.all(pixel => pixel == black_pixel or pixel == white_pixel)
  pixels.count(pixel => pixel == black_pixel)
}

test "each ink gets a plate and a line, and together they give the print" with scenarios {
  with_layout(inked_gasket, () => {
    expect run_lace("in --plates out")
      == CommandResult { stdout: exact_gasket + gasket_plate_lines }
    plates: [(Str, Pixel, Int); 3] = [
      ("out-madder.ppm", [0xb8, 0x32, 0x3c], 8),
      ("out-indigo.ppm", [0x1f, 0x3a, 0x5f], 17),
      ("out-ochre-2.ppm", [0xd9, 0xa5, 0x20], 9),
    ]
    var pressed = List.filled(64, ivory_pixel)
    for (path, color, black_count) in plates {
      expect black_count_of(path) == black_count
      for at, pixel in pixels_of(path) {
        if pixel != black_pixel { continue }
        expect pressed[at] == ivory_pixel
        pressed[at] = color
      }
    }

    expect pixels_of("lace.ppm") == pressed
  })
}

test "inks that share a color get their own plates, on the default paper" with scenarios {
  with_layout(trio + "ink top #000000 c\nink sides #000000 a b\n", () => {
    expect run_lace("in --max-reflections 1 --plates out")
      == CommandResult { stdout: trio + "plate top: 4 of 64 pixels\nplate sides: 6 of 64 pixels\n" }

    expect black_count_of("out-top.ppm") == 4 and black_count_of("out-sides.ppm") == 6
    expect pixels_of("lace.ppm").count(pixel => pixel == paper_pixel) == 54
  })
}

test "an unmet contact doesn't stop the plates, and an empty one is saved too" with scenarios {
  circles = exact_gasket + "circle e -15 -20 2 pinned\n"
  rest = "touch d a b c\ntouch a e\nink indigo #1f3a5f a b c e\nink madder #b8323c d\n"
  with_layout(circles + rest, () => {
    expect run_command("in --size 3 --center 0 8 --zoom 1000 --plates out") == CommandResult {
      stdout: circles
        + "unmet contact: a and e are 3 apart\n"
        + "plate indigo: 0 of 9 pixels\nplate madder: 9 of 9 pixels\n",
    }

    expect black_count_of("out-indigo.ppm", 3) == 0 and black_count_of("out-madder.ppm", 3) == 9
  })
}

test "an overlap stops the plates, and leaves earlier ones as they were" with scenarios {
  circles = "circle p 0 0 5 pinned\ncircle q 6 0 5 pinned\n"
  options = each("--plates out", "--plates out --marks 1")
  with_layout(circles + "ink madder #b8323c p q\n", () => {
    write_file("out-madder.ppm", "an earlier plate")
    expect run_lace("in {options}") == CommandResult {
      exit_code: 1,
      stdout: circles + "overlap: p and q are 4 too close\n",
      stderr: "lace: circles still overlap, so no print was made\n",
    }

    expect read_file("out-madder.ppm") == "an earlier plate"
  })
}

test "plates need an ink for every circle, or nothing is written" with scenarios {
  (ink_line, first) = each(("ink madder #b8323c left\n", "middle"), ("", "left"))
  with_layout("circle left -1 0 1\ncircle middle 1 0 1\ncircle right 3 0 1\n" + ink_line, () => {
    expect run_lace("in --plates out")
      == refusal("--plates needs an ink for every circle, and '{first}' has none")
    expect ["circles.svg", "lace.ppm", "out-madder.ppm"].all(path => read_file_bytes(path) is none)
  })
}

test "a layout that has a plate's name isn't overwritten" with scenarios {
  with_layout("", () => {
    write_file("out-indigo.ppm", inked_gasket)
    expect run_lace("out-indigo.ppm --plates out")
      == refusal("the layout and the indigo plate can't be the same file")
    expect read_file("out-indigo.ppm") == inked_gasket
  })
}

fn make_link(target: Str, at: Str, is_hard: Bool = false) {
  (target_path, link_path) = (system.any_path(target), system.any_path(at))
  scenarios.main_host().edit_disk(disk => {
    with Fs, Disk, FileInfo, FileControl = edit disk {
      if is_hard {
        file_details.make_hard_link(target_path, link_path)
      } else {
        file_details.make_symlink(target_path, link_path)
      }
    }
  })
}

test "a plate that's linked to another of the run's files is refused at once" with scenarios {
  (target, role) = each(
    ("in", "layout"),
    ("circles.svg", "diagram"),
    ("lace.ppm", "print"),
    ("press/out-madder.ppm", "madder plate"),
  )
  is_hard = each(false, true)
  earlier = ["circles.svg", "lace.ppm", "press/out-madder.ppm"]
  with_layout(inked_gasket, () => {
    for path in earlier { write_file(path, "earlier") }
    link_text = if is_hard { "{target}" } else { "../{target}" }
    make_link(link_text, "press/out-ochre-2.ppm", is_hard)
    expect run_lace("in --plates press/out")
      == refusal("the {role} and the ochre-2 plate can't be the same file")
    expect read_file("in") == inked_gasket and earlier.all(path => read_file(path) == "earlier")
    expect read_file_bytes("press/out-indigo.ppm") is none
  })
}

test "a plate never replaces a picture that the same run made" with scenarios {
  is_linked = each(false, true)
  name = if is_linked { "new" } else { "out-indigo.ppm" }
  with_layout(inked_gasket, () => {
    if is_linked { make_link("new", "out-indigo.ppm") }
    if each(false, true) {
      expect run_lace("in --plates out --diagram ./{name}")
        == refusal("the diagram and the indigo plate can't be the same file")
      expect read_file(name) is some(svg) and svg.starts_with("<svg ")
    } else {
      expect run_lace("in --plates out --print ./{name}") == CommandResult {
        ..refusal("the print and the indigo plate can't be the same file"),
        stdout: exact_gasket,
      }

      expect pixels_of(name).has(ivory_pixel)
    }
  })
}

test "a plate never replaces another that the same run made" with scenarios {
  (target, link) =
    each(("out-madder.ppm", "out-ochre-2.ppm"), ("out-ochre-2.ppm", "out-madder.ppm"))
  with_layout(inked_gasket, () => {
    make_link(target, link)
    expect run_lace("in --plates out") == CommandResult {
      ..refusal("the madder plate and the ochre-2 plate can't be the same file"),
      stdout: exact_gasket,
    }

    expect black_count_of(target) == 8
  })
}

// Runs the command, and makes a link just before its file operation of this number, if `is_due`
// then says to. Also returns whether it made the link.
fn run_and_link(
  arguments: Str,
  operation: Int,
  target: Str,
  at: Str,
  is_due: concurrent fn() -> Bool,
) -> (CommandResult, Bool) {
  (outcome, is_linked) = sim.pause_at_file_operation(
    operation,
    1m,
    () => run_lace(arguments),
    _ => {
      if not is_due() { return false }
      make_link(target, at)
      true
    },
  )

  if operation == last_operation { expect is_linked is none }  // So none was left out.
  (outcome, is_linked == true)
}

const last_operation = 250

fn is_saved(path: Str) -> Bool { read_file_bytes(path) is not none }

test "a plate that's linked to the layout during the run is refused" with scenarios {
  operation = each(1..=last_operation)
  with_layout(inked_gasket, () => {
    (outcome, is_linked) = run_and_link(
      "in --plates k",
      operation,
      "in",
      "k-ochre-2.ppm",
      () => is_saved("k-madder.ppm") and not is_saved("k-indigo.ppm"),
    )
    if not is_linked { return }
    expect read_file("in") == inked_gasket
    expect outcome == CommandResult {
      ..refusal("the layout and the ochre-2 plate can't be the same file"),
      stdout: exact_gasket,
    }
  })
}

test "no plate replaces an earlier file, if it's linked before the picture ahead of it is saved"
    with scenarios {
  (target, role) = each(("in", "layout"), ("circles.svg", "diagram"), ("lace.ppm", "print"))
  (ahead, ink) = each(("lace.ppm", "madder"), ("k-madder.ppm", "indigo"))
  operation = each(1..=last_operation)
  with_layout(inked_gasket, () => {
    (outcome, is_linked) =
      run_and_link("in --plates k", operation, target, "k-{ink}.ppm", () => not is_saved(ahead))
    expect read_file("in") == inked_gasket
    if not is_linked { return }
    expect outcome.exit_code == 2 and not outcome.stdout.contains("plate")
    expect outcome.stderr == "lace: the {role} and the {ink} plate can't be the same file\n"
  })
}

test "a plate is saved where its link leads" with scenarios {
  with_layout(inked_gasket, () => {
    write_file("press/other", "")
    make_link("../elsewhere", "press/out-indigo.ppm")
    expect run_lace("in --plates press/out").exit_code == 0 and black_count_of("elsewhere") == 17
  })
}

test "a picture that can't be saved leaves no plate lines, and no folder is made" with scenarios {
  (options, path) = each(
    ("--plates missing/out", "missing/out-madder.ppm"),
    ("--plates out --print missing/p", "missing/p"),
  )
  with_layout(inked_gasket, () => {
    outcome = run_lace("in {options}")
    expect outcome.exit_code == 3 and outcome.stdout == exact_gasket
    expect outcome.stderr.contains(path)
    expect read_file_bytes(path) is none and read_file_bytes("out-madder.ppm") is none
  })
}

test "wherever the disk fails, each plate is whole, and there are lines only if all were saved"
    with scenarios {
  plates = [("out-madder.ppm", 8), ("out-indigo.ppm", 17), ("out-ochre-2.ppm", 9)]
  with_layout(inked_gasket, () => {
    var saved_when_stopped = Set<Int>()
    for change in 0..40 {
      for (path, _) in plates { write_file(path, "earlier") }
      scenarios.main_host().edit_disk(disk => { disk.failing_changes = [change] })

      outcome = run_lace("in --plates out")
      saved = plates.filter(((path, _)) => read_file_bytes(path) != "earlier".bytes)
      for (path, black_count) in saved { expect black_count_of(path) == black_count }
      if outcome.exit_code == 0 {
        expect saved.size == 3 and outcome.stdout == exact_gasket + gasket_plate_lines
      } else {
        expect outcome.exit_code == 3 and not outcome.stdout.contains("plate")
        saved_when_stopped.add(saved.size)
      }
    }

    expect saved_when_stopped == Set.of([0, 1, 2, 3])
  })
}

test "the plate lines count the marks' squares, and the bars may just meet" with scenarios {
  (size, options, counts) =
    each((100, "--marks 4", [652, 2494, 1386]), (12, "--zoom 0.5 --marks 2", [18, 26, 24]))
  with_layout(inked_gasket.replace("ochre-2", "ochre"), () => {
    outcome = run_command("in --size {size} --plates out {options}")
    var lines = ""
    for index, ink in ["madder", "indigo", "ochre"] {
      expect black_count_of("out-{ink}.ppm", size) == counts[index]
      lines += "plate {ink}: {counts[index]} of {size * size} pixels\n"
    }

    expect outcome == CommandResult { stdout: exact_gasket + lines }
  })
}

test "an ink that covers nothing else has its own four squares" with scenarios {
  circles = "circle p -2 0 1 pinned\ncircle q 2 0 1 pinned\n"
  with_layout(circles + "ink key #000000 p\nink second #000000 q\n", () => {
    expect run_command("in --size 9 --plates out --marks 1") == CommandResult {
      stdout: circles + "plate key: 4 of 81 pixels\nplate second: 4 of 81 pixels\n",
    }
  })
}

test "a square clears the lace under it from other plates, and isn't in the diagram"
    with scenarios {
  close_up = "in --center 0 8 --zoom 1000 --plates out"
  with_layout(inked_gasket, () => {
    expect run_lace(close_up).exit_code == 0 and black_count_of("out-madder.ppm") == 64
    svg = read_file("circles.svg")
    expect run_lace("{close_up} --marks 1") == CommandResult {
      stdout: exact_gasket
        + "plate madder: 56 of 64 pixels\n"
        + "plate indigo: 4 of 64 pixels\nplate ochre-2: 4 of 64 pixels\n",
    }

    bar: List<Pixel> = [[0xb8, 0x32, 0x3c], [0x1f, 0x3a, 0x5f], [0xd9, 0xa5, 0x20]]
    edge = bar + List.filled(2, bar[0]) + bar
    expect pixels_of("lace.ppm") == edge + List.filled(6 * 8, bar[0]) + edge
    expect read_file("circles.svg") == svg
  })
}

test "marks that are bad, don't fit or have no plates are refused, with no report and no file"
    with scenarios {
  (options, message) = each(
    ("--size 11 --zoom 0.5 --plates out --marks 2", "--marks 2 needs a --size of at least 12"),
    ("--plates out --marks 1000000", "--marks 1000000 needs a --size of at least 6000000"),
    ("--size 100 --marks 4", "--marks needs --plates"),
    ("--size 100 --plates out --marks 0", "--marks"),
    ("--plates out --marks -1", "--marks"),
    ("--plates out --marks 1.5", "--marks"),
    ("--plates out --marks many", "--marks"),
    ("--plates out --marks 4611686018427387904", "--marks"),
    ("--plates out --marks 99999999999999999999", "--marks"),
    ("--plates out --marks", "--marks"),
  )
  with_layout(inked_gasket, () => {
    outcome = run_command("in {options}")
    expect outcome.exit_code == 2 and outcome.stdout == "" and outcome.stderr.contains(message)
    expect ["circles.svg", "lace.ppm", "out-madder.ppm"].all(path => read_file_bytes(path) is none)
  })
}

// The command refuses a layout that has no circles.
type SomeScribbles = Scribbles where it.size >= 1

// Returns the gap between two lines of the report as a fraction of the smaller radius, and how far
// off that can be, since the report rounds to seven digits.
fn reported_gap(line: Str, other_line: Str) -> (F64, F64) {
  [x, y, radius, other_x, other_y, other_radius] = "{line} {other_line}".words()
      .filter_map(word => word.to_float())
    else panic("a circle has three numbers")
  (total, smaller) = (radius + other_radius, min(radius, other_radius))
  (((x - other_x).hypot(y - other_y) - total) / smaller, 2e-6 * total / smaller)
}

test "the report is true of the circles that it lists" (scribbles: SomeScribbles, is_loose: Bool)
    with scenarios {
  tolerance = if is_loose { 0.3 } else { 0.001 }
  with_layout(layout_text(scribbles), () => {
    outcome = run_lace("in --tolerance {tolerance}")
    lines = outcome.stdout.lines()
    var listed_count = 0
    for second, scribble in scribbles {
      expect lines[second].starts_with("circle c{second} ")
      if scribble.is_pinned { expect lines[second] == scribble.line(second) }
      for first in 0..second {
        unmet = outcome.stdout.count("unmet contact: c{first} and c{second} ")
        overlaps = outcome.stdout.count("overlap: c{first} and c{second} ")
        listed_count += unmet + overlaps
        (gap, error) = reported_gap(lines[first], lines[second])
        if (gap.abs() - tolerance).abs() <= error { continue }
        expect unmet == if scribble.touches[first] and gap.abs() > tolerance { 1 } else { 0 }
        expect overlaps == if gap < -tolerance { 1 } else { 0 }
      }
    }

    expect lines.size == scribbles.size + listed_count
    has_overlap = outcome.stdout.contains("overlap: ")
    expect outcome.exit_code == if has_overlap { 1 } else { 0 }
    expect (read_file_bytes("lace.ppm") is none) == has_overlap
  })
}

// Pins every circle as the report gives it, and checks that they still touch and don't overlap.
fn expect_report_can_be_pinned(circles: Str, contacts: Str, tolerance: F64) {
  with_layout(circles + contacts, () => {
    adjusted = run_lace("in --tolerance {tolerance}")
    pinned = adjusted.stdout.lines().map(line => "{line.trim_suffix(" pinned")} pinned\n").join("")
    write_file("in", pinned + contacts)
    again = run_lace("in --tolerance {tolerance}")
    expect again.exit_code == 0 and again.stdout.lines().size == circles.lines().size
  })
}

test "a bead and a huge circle still touch when they're copied from the report" with scenarios {
  expect_report_can_be_pinned("circle a 0 0 1.582\ncircle b 392.4 0 0.025\n", "touch a b", 0.001)
}

test "the listed circles meet the tolerance, whatever it is and whatever their sizes" (seed: u32)
    with scenarios {
  var rng = random.new(seed)
  packing = Packing.draw(edit rng, largest: F64(10).powi(rng.below(5)))
  var circles = ""
  for index, circle in packing.circles {
    circles += "circle c{index} {circle.center.x} {circle.center.y} {circle.radius}\n"
  }

  contacts = packing.contacts.map(pair => "touch c{pair.first} c{pair.second}\n").join("")
  expect_report_can_be_pinned(circles, contacts, F64(10).powi(-1 - rng.below(9)))
}

test "a pearl on a huge floor is on its plate, wherever the floor is declared" with scenarios {
  var circles: List<Text> = ["circle a 0 1 1\n", "circle b 2 1 1\n"]
  circles.insert(each(0..3), "circle floor 0 -100000000 100000000 pinned\n")
  with_layout(circles.join("") + "ring floor a b\nink red #b8323c floor a b\n", () => {
    expect run_command("in --size 100 --plates p")
      == CommandResult { stdout: circles.join("") + "plate red: 3208 of 10000 pixels\n" }
  })
}

test "a gasket on a huge floor has all its pearls, in either order" with scenarios {
  floor = "circle floor 0 -1000000000 1000000000 pinned\n"
  (a, b, c) =
    ("circle a 0 4 4 pinned\n", "circle b 12 9 9 pinned\n", "circle c 4.8 1.44 1.44 pinned\n")
  circles = each([floor, a, b, c], [c, floor, b, a]).join("")
  rest = "ring floor a b\ntouch c floor a b\nink red #b8323c floor a\nink blue #1f3a5f b c\n"
  with_layout(circles + rest, () => {
    expect run_command("in --size 20 --plates p") == CommandResult {
      stdout: circles + "plate red: 90 of 400 pixels\nplate blue: 85 of 400 pixels\n",
    }
  })
}

test "circles that have nothing to do with a contact stay as they were sketched" with scenarios {
  (moon, ring) =
    ("circle moon 200 200 5\n", "circle p 200 0 1\ncircle q 203 0 2\ncircle s 200 4 3\n")
  (text, expected) = each(
    (trio + "circle d -15 -5 2\ntouch d a b c\n" + moon, exact_gasket + moon),
    (trio + "circle d 5 25 10\ntouch d a b c\n" + ring + "ring p q s\n", exact_gasket + ring),
    (moon + trio + "circle d 15 35 10\ntouch d a b c\n", moon + exact_gasket),
  )
  with_layout(text, () => { expect run_lace("in") == CommandResult { stdout: expected } })
}

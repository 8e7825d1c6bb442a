// What the diagram and the glossy print show.
import server/scenarios { CommandResult, read_file, read_file_bytes, run_command, write_file }
import ../palettes { backdrop_color, chosen_palette, in_light, to_bytes }
import ../layout
import ../main { pixels_of, run_lace, with_layout }
import ../pictures { Pixel, ivory_pixel, paper_pixel }
import ../samples { exact_gasket, touching_gasket }

test "the diagram shows the circles as adjusted, to the tolerance that was asked for"
    with scenarios {
  (tolerance, dashes) = each((0.001, 1), (0.3, 0))
  circles = "circle a 0 0 1 pinned\ncircle b 3 0 1\ncircle c 0 2.25 1 pinned\n"
  with_layout(circles + "touch a b c", () => {
    expect run_lace("in --tolerance {tolerance}").exit_code == 0
    svg = read_file("circles.svg") else panic("there's no diagram")

    // The picture spans 5.5 units in 800 pixels, and b grows to a radius of 1.5.
    expect svg.contains(`r="218.18"`) and svg.count("<line") == dashes
  })
}

// Makes a print, and returns the different colors in it.
fn colors_printed(arguments: Str) -> List<Pixel> {
  expect run_lace(arguments).exit_code == 0
  Set.of(pixels_of("lace.ppm")).keys()
}

test "the print can look closely at any point" with scenarios {
  with_layout("circle a 0 0 1", () => {
    paper = colors_printed("in --center -5 0")
    inside = colors_printed("in --zoom 2")
    expect paper == [[0x14, 0x1a, 0x33]] and inside.size == 1 and inside != paper
    expect colors_printed("in").size > 1
  })
}

test "the print is framed around the lace, and not around its mirrors" with scenarios {
  // These mirrors span 4 units, and their lace is one pearl that spans 2.
  with_layout("circle a 1 1 1\ncircle b -1 1 1\ncircle c -1 -1 1\ncircle d 1 -1 1", () => {
    expect run_command("in --size 22").exit_code == 0
    reds = pixels_of("lace.ppm", 22).map(color => color[0])
    diagonal = List.filled_by(11, step => reds[step * 22 + step])

    // The rim crosses the diagonal at 11 - 10 / √2, which is nearly four pixels from the corner.
    expect diagonal[..3].all(red => red < 100) and diagonal[4..].all(red => red > 150)
  })
}

test "the center's y runs up the print, and its x across" with scenarios {
  (center, x, y) =
    each(("10 20", 1, 1), ("10 18", 1, 0), ("10 22", 1, 2), ("8 20", 2, 1), ("12 22", 0, 2))
  with_layout("circle a 10 20 1", () => {
    // The view is 6.6 wide, so each of its 3 by 3 pixels could hold the whole circle.
    expect run_command("in --size 3 --zoom 0.333333 --center {center}").exit_code == 0
    for index, color in pixels_of("lace.ppm", 3) {
      expect (color != paper_pixel) == (index == 3 * y + x)
    }
  })
}

// These touch at the origin. On the x axis, the point at 1 / n escapes after n reflections.
const two_mirrors = "circle a -1 0 1\ncircle b 1 0 1"

fn color_at_reciprocal(n: Int, options: Str = "") -> Pixel {
  [color] = colors_printed("in --zoom 1e9 --center {1.0 / F64(n)} 0 {options}")
    else panic("a close-up has one color")
  color
}

test "a pixel is left ivory just when it needs more reflections than the limit" with scenarios {
  with_layout(two_mirrors, () => {
    dyed = color_at_reciprocal(3)
    expect dyed != ivory_pixel and dyed != paper_pixel
    expect color_at_reciprocal(3, "--max-reflections 3") == dyed
    expect color_at_reciprocal(3, "--max-reflections 2") == ivory_pixel
  })
}

test "the limit is 10,000 reflections unless another is asked for" with scenarios {
  with_layout(two_mirrors, () => {
    expect color_at_reciprocal(10_000) != ivory_pixel and color_at_reciprocal(10_001) == ivory_pixel
    expect color_at_reciprocal(10_001, "--max-reflections 10001") != ivory_pixel
  })
}

test "a pixel's color tells which mirrors it passed through, and in what order" with scenarios {
  palette = in_light(chosen_palette(layout.parse(two_mirrors)))
  with_layout(two_mirrors, () => {
    expect color_at_reciprocal(2) == to_bytes(backdrop_color(palette, [1, 0]))
    expect color_at_reciprocal(3) == to_bytes(backdrop_color(palette, [1, 0, 1]))
    expect color_at_reciprocal(-3) == to_bytes(backdrop_color(palette, [0, 1, 0]))
  })
}

test "inks and paper change the print, but not the report or the diagram" with scenarios {
  with_layout(touching_gasket, () => {
    expect run_lace("in") == CommandResult { stdout: exact_gasket }
    (svg, ppm) = (read_file("circles.svg"), read_file_bytes("lace.ppm"))
    write_file("in", touching_gasket + "ink madder #b8323c d\npaper #F6ECDC\n")
    expect run_lace("in") == CommandResult { stdout: exact_gasket }
    expect read_file("circles.svg") == svg and read_file_bytes("lace.ppm") != ppm
  })
}

test "the glossy print has my paper, and the same ivory" with scenarios {
  with_layout(two_mirrors + "\nink night #010203 a b\npaper #A0b1C2", () => {
    expect colors_printed("in --center 0 50") == [[0xa0, 0xb1, 0xc2]]
    expect color_at_reciprocal(3, "--max-reflections 2") == ivory_pixel
  })
}

test "an ink colors the glossy print just as a circle's place would have" with scenarios {
  with_layout(two_mirrors, () => {
    (right, left) = (color_at_reciprocal(3), color_at_reciprocal(-3))
    write_file("in", two_mirrors + "\nink second #f5b841 a\nink first #e8506e b")
    expect color_at_reciprocal(3) == left and color_at_reciprocal(-3) == right and left != right
  })
}

import random
import ./frame { Frame }
import ./layout { Ink, Sketch }
import ./mirrors { Mirrors }
import ./packings { Packing }
import ./pictures { Pixel, black_pixel, white_pixel, written }

// This doesn't use `exact_bytes`, which the pictures do.
fn pixel_of(color: colors.Color) -> Pixel {
  [red, green, blue, _] = color.rgba.be_bytes()
  [red, green, blue]
}

// Inks may share a color, with one another or with the paper, and it may be black or white.
fn draw_color(edit rng: random.Rng) -> colors.Color {
  other = colors.rgb(u8(rng.below(256)), u8(rng.below(256)), u8(rng.below(256)))
  rng.choice([black, white, other, other]) else panic("there are colors")
}

fn draw_print(edit rng: random.Rng) -> (Lace, Layout) {
  circles = Packing.draw(edit rng, largest: 4.0).circles
  inks = List.filled_by(1 + rng.below(4), n => Ink { name: "{n}", color: draw_color(edit rng) })
  sketches = circles.map(circle => Sketch { name: "c", circle, ink: rng.below(inks.size) })
  paper = draw_color(edit rng)
  layout = Layout { sketches, contacts: [], inks, paper }
  print = Lace {
    mirrors: Mirrors.of(circles, 0.001) else panic("they overlap"),
    finish: :flat(chosen_palette(layout)),
    frame: Frame.around(circles),
    size: rng.choice([1, 7, 20, 65]) else panic("there are sizes"),
    max_reflections: rng.choice([1, 2, 500]) else panic("there are limits"),
  }

  (print, layout)
}

fn expect_plates_give(print: Lace, layout: Layout) {
  paper = layout.paper else panic("a paper was drawn")
  var pressed = List.filled(print.size * print.size, paper), inked = Set<Int>()
  for index, ink in layout.inks {
    plate = written(plate_for(print, layout, index))
    expect plate.black_count == plate.pixels.count(pixel => pixel == black_pixel)
    for at, pixel in plate.pixels {
      if pixel == white_pixel { continue }
      expect pixel == black_pixel and not inked.has(at)
      inked.add(at)
      pressed[at] = ink.color
    }
  }

  expect written(print).pixels == pressed.map(pixel_of)
}

test "the plates give exactly the print, and count their black pixels" (seed: u32) {
  var rng = random.new(seed)
  (print, layout) = draw_print(edit rng)
  expect_plates_give(print, layout)
}

// A plain version of the marks, which paints each square over the finished picture.
fn painted_over(picture: Lace, side: Int, bar: [colors.Color]) -> List<Pixel> {
  var pixels = written(picture).pixels
  (far_left, far_top) = (picture.size - side * bar.size, picture.size - side)
  for (left, top) in [(0, 0), (far_left, 0), (0, far_top), (far_left, far_top)] {
    for index, color in bar {
      for y in top..top + side {
        for x in left + index * side..left + (index + 1) * side {
          pixels[y * picture.size + x] = pixel_of(color)
        }
      }
    }
  }

  pixels
}

test "marks change only their squares, and the plates still give the print" (seed: u32) {
  var rng = random.new(seed)
  (whole, layout) = draw_print(edit rng)
  side = 1 + rng.below(3)

  // A closer view has lace in its corners.
  frame = Frame { ..whole.frame, width: whole.frame.width / F64(1 + rng.below(6)) }
  unmarked = Lace { ..whole, frame, size: 2 * side * layout.inks.size + rng.below(6) }
  print = Lace { ..unmarked, marks: Marks.of(layout.inks, side) }
  expect_plates_give(print, layout)
  expect written(print).pixels == painted_over(unmarked, side, layout.inks.map(ink => ink.color))
  for ink in 0..layout.inks.size {
    var bar = List.filled(layout.inks.size, white)
    bar[ink] = black
    expect written(plate_for(print, layout, ink)).pixels
      == painted_over(plate_for(unmarked, layout, ink), side, bar)
  }
}

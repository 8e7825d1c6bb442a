import random
import ./frame { Frame }
import ./layout { Ink, Sketch }
import ./mirrors { Mirrors }
import ./packings { Packing }

// Returns a picture's pixels, and the number that it says are black.
fn written(picture: Lace) -> (List<List<u8>>, Int) {
  var ppm = List<u8>()
  black_count = picture.write_ppm(bytes => ppm.extend(bytes))
  header = "P6\n{picture.size} {picture.size}\n255\n"
  expect ppm.starts_with(header) and ppm.size == header.size + 3 * picture.size * picture.size
  (ppm[header.size..].chunks(3).map(pixel => copy pixel), black_count)
}

// Inks may share a color, with one another or with the paper, and it may be black or white.
fn draw_color(edit rng: random.Rng) -> colors.Color {
  other = colors.rgb(u8(rng.below(256)), u8(rng.below(256)), u8(rng.below(256)))
  rng.choice([black, white, other, other]) else panic("there are colors")
}

test "the plates give exactly the print, and count their black pixels" (seed: u32) {
  var rng = random.new(seed)
  circles = Packing.draw(edit rng, largest: 4.0).circles
  inks = List.filled_by(1 + rng.below(4), n => Ink { name: "{n}", color: draw_color(edit rng) })
  sketches = circles.map(circle => Sketch { name: "c", circle, ink: rng.below(inks.size) })
  paper = draw_color(edit rng)
  layout = Layout { sketches, contacts: [], inks, paper }
  print = Lace {
    mirrors: Mirrors.of(circles, 0.001) else panic("they overlap"),
    finish: :flat(chosen_palette(layout)),
    frame: Frame.around(circles),
    size: rng.choice([1, 7, 20, 65]) else panic("there are sizes"),
    max_reflections: rng.choice([1, 2, 500]) else panic("there are limits"),
  }

  var pressed = List.filled(print.size * print.size, paper), inked = Set<Int>()
  for index, ink in inks {
    (pixels, black_count) = written(plate_for(print, layout, index))
    expect black_count == pixels.count(pixel => pixel == [0, 0, 0])
    for at, pixel in pixels {
      if pixel == [255, 255, 255] { continue }
      expect pixel == [0, 0, 0] and not inked.has(at)
      inked.add(at)
      pressed[at] = ink.color
    }
  }

  expect written(print).0 == pressed.map(color => copy color.rgba.be_bytes()[..3])
}

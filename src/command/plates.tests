// What the plates and the flat print show, and the lines that count their pixels.
import server/scenarios { CommandResult, read_file, run_command, write_file }
import ../main {
  black_count_of, is_saved, pixels_of, refusal, run_lace, stopped_by_overlap, with_layout,
}
import ../pictures { Pixel, black_pixel, ivory_pixel, paper_pixel }
import ../samples { exact_gasket, gasket_plate_lines, inked_gasket, trio }

test "each ink gets a plate and a line, and together they give the print" with scenarios {
  with_layout(inked_gasket, () => {
    expect run_lace("in --plates out")
      == CommandResult { stdout: exact_gasket + gasket_plate_lines }
    plates: [(Str, Pixel, Int); 3] = [
      ("out-madder.ppm", [0xb8, 0x32, 0x3c], 8),
      ("out-indigo.ppm", [0x1f, 0x3a, 0x5f], 17),
      ("out-ochre-2.ppm", [0xd9, 0xa5, 0x20], 9),
    ]
    var pressed = List.filled(64, ivory_pixel)
    for (path, color, black_count) in plates {
      expect black_count_of(path) == black_count
      for at, pixel in pixels_of(path) {
        if pixel != black_pixel { continue }
        expect pressed[at] == ivory_pixel
        pressed[at] = color
      }
    }

    expect pixels_of("lace.ppm") == pressed
  })
}

test "inks that share a color get their own plates, on the default paper" with scenarios {
  with_layout(trio + "ink top #000000 c\nink sides #000000 a b\n", () => {
    expect run_lace("in --max-reflections 1 --plates out")
      == CommandResult { stdout: trio + "plate top: 4 of 64 pixels\nplate sides: 6 of 64 pixels\n" }

    expect black_count_of("out-top.ppm") == 4 and black_count_of("out-sides.ppm") == 6
    expect pixels_of("lace.ppm").count(pixel => pixel == paper_pixel) == 54
  })
}

test "a pearl on a huge floor is on its plate, wherever the floor is declared" with scenarios {
  var circles: List<Text> = ["circle a 0 1 1\n", "circle b 2 1 1\n"]
  circles.insert(each(0..3), "circle floor 0 -100000000 100000000 pinned\n")
  with_layout(circles.join("") + "ring floor a b\nink red #b8323c floor a b\n", () => {
    expect run_command("in --size 100 --plates p")
      == CommandResult { stdout: circles.join("") + "plate red: 3208 of 10000 pixels\n" }
  })
}

test "a gasket on a huge floor has all its pearls, in either order" with scenarios {
  floor = "circle floor 0 -1000000000 1000000000 pinned\n"
  (a, b, c) =
    ("circle a 0 4 4 pinned\n", "circle b 12 9 9 pinned\n", "circle c 4.8 1.44 1.44 pinned\n")
  circles = each([floor, a, b, c], [c, floor, b, a]).join("")
  rest = "ring floor a b\ntouch c floor a b\nink red #b8323c floor a\nink blue #1f3a5f b c\n"
  with_layout(circles + rest, () => {
    expect run_command("in --size 20 --plates p") == CommandResult {
      stdout: circles + "plate red: 90 of 400 pixels\nplate blue: 85 of 400 pixels\n",
    }
  })
}

test "an unmet contact doesn't stop the plates, and an empty one is saved too" with scenarios {
  circles = exact_gasket + "circle e -15 -20 2 pinned\n"
  rest = "touch d a b c\ntouch a e\nink indigo #1f3a5f a b c e\nink madder #b8323c d\n"
  with_layout(circles + rest, () => {
    expect run_command("in --size 3 --center 0 8 --zoom 1000 --plates out") == CommandResult {
      stdout: circles
        + "unmet contact: a and e are 3 apart\n"
        + "plate indigo: 0 of 9 pixels\nplate madder: 9 of 9 pixels\n",
    }

    expect black_count_of("out-indigo.ppm", 3) == 0 and black_count_of("out-madder.ppm", 3) == 9
  })
}

test "an overlap stops the plates, and leaves earlier ones as they were" with scenarios {
  circles = "circle p 0 0 5 pinned\ncircle q 6 0 5 pinned\n"
  options = each("--plates out", "--plates out --marks 1")
  with_layout(circles + "ink madder #b8323c p q\n", () => {
    write_file("out-madder.ppm", "an earlier plate")
    expect run_lace("in {options}")
      == stopped_by_overlap(circles + "overlap: p and q are 4 too close\n")

    expect read_file("out-madder.ppm") == "an earlier plate"
  })
}

test "plates need an ink for every circle, or nothing is written" with scenarios {
  (ink_line, first) = each(("ink madder #b8323c left\n", "middle"), ("", "left"))
  with_layout("circle left -1 0 1\ncircle middle 1 0 1\ncircle right 3 0 1\n" + ink_line, () => {
    expect run_lace("in --plates out")
      == refusal("--plates needs an ink for every circle, and '{first}' has none")
    expect ["circles.svg", "lace.ppm", "out-madder.ppm"].all(path => not is_saved(path))
  })
}

// The register marks that --marks adds.
import server/scenarios { CommandResult, read_file, run_command }
import ../main { black_count_of, is_saved, pixels_of, run_lace, with_layout }
import ../pictures { Pixel }
import ../samples { exact_gasket, inked_gasket }

test "the plate lines count the marks' squares, and the bars may just meet" with scenarios {
  (size, options, counts) =
    each((100, "--marks 4", [652, 2494, 1386]), (12, "--zoom 0.5 --marks 2", [18, 26, 24]))
  with_layout(inked_gasket.replace("ochre-2", "ochre"), () => {
    outcome = run_command("in --size {size} --plates out {options}")
    var lines = ""
    for index, ink in ["madder", "indigo", "ochre"] {
      expect black_count_of("out-{ink}.ppm", size) == counts[index]
      lines += "plate {ink}: {counts[index]} of {size * size} pixels\n"
    }

    expect outcome == CommandResult { stdout: exact_gasket + lines }
  })
}

test "an ink that covers nothing else has its own four squares" with scenarios {
  circles = "circle p -2 0 1 pinned\ncircle q 2 0 1 pinned\n"
  with_layout(circles + "ink key #000000 p\nink second #000000 q\n", () => {
    expect run_command("in --size 9 --plates out --marks 1") == CommandResult {
      stdout: circles + "plate key: 4 of 81 pixels\nplate second: 4 of 81 pixels\n",
    }
  })
}

test "a square clears the lace under it from other plates, and isn't in the diagram"
    with scenarios {
  close_up = "in --center 0 8 --zoom 1000 --plates out"
  with_layout(inked_gasket, () => {
    expect run_lace(close_up).exit_code == 0 and black_count_of("out-madder.ppm") == 64
    svg = read_file("circles.svg")
    expect run_lace("{close_up} --marks 1") == CommandResult {
      stdout: exact_gasket
        + "plate madder: 56 of 64 pixels\n"
        + "plate indigo: 4 of 64 pixels\nplate ochre-2: 4 of 64 pixels\n",
    }

    bar: List<Pixel> = [[0xb8, 0x32, 0x3c], [0x1f, 0x3a, 0x5f], [0xd9, 0xa5, 0x20]]
    edge = bar + List.filled(2, bar[0]) + bar
    expect pixels_of("lace.ppm") == edge + List.filled(6 * 8, bar[0]) + edge
    expect read_file("circles.svg") == svg
  })
}

test "marks that are bad, don't fit or have no plates are refused, with no report and no file"
    with scenarios {
  (options, message) = each(
    ("--size 11 --zoom 0.5 --plates out --marks 2", "--marks 2 needs a --size of at least 12"),
    ("--plates out --marks 1000000", "--marks 1000000 needs a --size of at least 6000000"),
    ("--size 100 --marks 4", "--marks needs --plates"),
    ("--size 100 --plates out --marks 0", "--marks"),
    ("--plates out --marks -1", "--marks"),
    ("--plates out --marks 1.5", "--marks"),
    ("--plates out --marks many", "--marks"),
    ("--plates out --marks 4611686018427387904", "--marks"),
    ("--plates out --marks 99999999999999999999", "--marks"),
    ("--plates out --marks", "--marks"),
  )
  with_layout(inked_gasket, () => {
    outcome = run_command("in {options}")
    expect outcome.exit_code == 2 and outcome.stdout == "" and outcome.stderr.contains(message)
    expect ["circles.svg", "lace.ppm", "out-madder.ppm"].all(path => not is_saved(path))
  })
}

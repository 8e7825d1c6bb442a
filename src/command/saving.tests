// Where each picture is saved, and what's left when one can't be.
import server/scenarios { read_file, read_file_bytes, write_file }
import ../main { black_count_of, is_saved, make_link, pixels_of, run_lace, with_layout }
import ../samples { exact_gasket, gasket_plate_lines, inked_gasket, trio }

test "the diagram is saved" with scenarios {
  (arguments, path) = each(("in", "circles.svg"), ("in --diagram d.svg", "d.svg"))
  with_layout("circle a 0 0 1", () => {
    expect run_lace(arguments).exit_code == 0
    expect read_file(path) is some(svg) and svg.starts_with("<svg ")
  })
}

test "the print is saved, even if a contact is unmet" with scenarios {
  (arguments, path) = each(("in", "lace.ppm"), ("in --print p.ppm", "p.ppm"))
  with_layout("circle a 0 0 1 pinned\ncircle b 3 0 1 pinned\ntouch a b", () => {
    expect run_lace(arguments).exit_code == 0
    expect pixels_of(path).size == 8 * 8
  })
}

test "a plate is saved where its link leads" with scenarios {
  with_layout(inked_gasket, () => {
    write_file("press/other", "")
    make_link("../elsewhere", "press/out-indigo.ppm")
    expect run_lace("in --plates press/out").exit_code == 0 and black_count_of("elsewhere") == 17
  })
}

test "a picture that can't be saved is reported" with scenarios {
  option = each("--print", "--diagram")
  with_layout("circle a 0 0 1", () => {
    outcome = run_lace("in {option} missing/out")
    expect outcome.exit_code == 3 and outcome.stderr.contains("missing/out")
  })
}

test "a picture that can't be saved leaves no plate lines, and no folder is made" with scenarios {
  (text, circles, options, path) = each(
    (inked_gasket, exact_gasket, "--plates missing/out", "missing/out-madder.ppm"),
    (inked_gasket, exact_gasket, "--plates out --print missing/p", "missing/p"),
    (trio + "ink red #b8323c a b c\n", trio, "--plates missing/out", "missing/out-red.ppm"),
  )
  with_layout(text, () => {
    outcome = run_lace("in {options}")
    expect outcome.exit_code == 3 and outcome.stdout == circles
    expect outcome.stderr.contains(path)
    expect not is_saved(path) and not is_saved("out-madder.ppm")
  })
}

test "wherever the disk fails, each plate is whole, and there are lines only if all were saved"
    with scenarios {
  plates = [("out-madder.ppm", 8), ("out-indigo.ppm", 17), ("out-ochre-2.ppm", 9)]
  with_layout(inked_gasket, () => {
    var saved_when_stopped = Set<Int>()
    for change in 0..40 {
      for (path, _) in plates { write_file(path, "earlier") }
      scenarios.main_host().edit_disk(disk => { disk.failing_changes = [change] })

      outcome = run_lace("in --plates out")
      saved = plates.filter(((path, _)) => read_file_bytes(path) != "earlier".bytes)
      for (path, black_count) in saved { expect black_count_of(path) == black_count }
      if outcome.exit_code == 0 {
        expect saved.size == 3 and outcome.stdout == exact_gasket + gasket_plate_lines
      } else {
        expect outcome.exit_code == 3 and not outcome.stdout.contains("plate")
        saved_when_stopped.add(saved.size)
      }
    }

    expect saved_when_stopped == Set.of([0, 1, 2, 3])
  })
}

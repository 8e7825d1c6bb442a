// No picture is saved over the layout, or over another picture of the same run.
import sim
import server/scenarios { CommandResult, read_file, write_file }
import ../main { black_count_of, is_saved, make_link, pixels_of, refusal, run_lace, with_layout }
import ../pictures { ivory_pixel }
import ../samples { exact_gasket, inked_gasket }

test "the layout is never overwritten" with scenarios {
  with_layout("circle a 0 0 1", () => {
    expect run_lace("in --diagram ./in")
      == refusal("the layout and the diagram can't be the same file")
    expect run_lace("in --print in") == refusal("the layout and the print can't be the same file")
    expect read_file("in") == "circle a 0 0 1"
  })
}

test "a layout that has a picture's default name isn't overwritten" with scenarios {
  (name, picture) = each(("circles.svg", "diagram"), ("lace.ppm", "print"))
  with_layout("", () => {
    write_file(name, "circle a 0 0 1")
    expect run_lace(name) == refusal("the layout and the {picture} can't be the same file")
    expect read_file(name) == "circle a 0 0 1"
  })
}

test "a layout that has a plate's name isn't overwritten" with scenarios {
  with_layout("", () => {
    write_file("out-indigo.ppm", inked_gasket)
    expect run_lace("out-indigo.ppm --plates out")
      == refusal("the layout and the indigo plate can't be the same file")
    expect read_file("out-indigo.ppm") == inked_gasket
  })
}

test "the layout isn't overwritten through a link" with scenarios {
  picture = each("diagram", "print")
  (layout_name, output) = each(
    ("in", "soft"),
    ("soft", "in"),
    ("in", "hard"),
    ("in", "folder/in"),
    ("soft", "folder/hard"),
  )
  with_layout("circle a 0 0 1", () => {
    make_link("in", "soft")
    make_link(".", "folder")
    make_link("in", "hard", is_hard: true)
    expect run_lace("{layout_name} --{picture} {output}")
      == refusal("the layout and the {picture} can't be the same file")
    expect read_file("in") == "circle a 0 0 1"
    expect read_file("circles.svg") is none and read_file("lace.ppm") is none
  })
}

test "nothing is saved if a picture's path can't be compared with the layout's" with scenarios {
  option = each("--print", "--diagram")
  with_layout("circle a 0 0 1", () => {
    scenarios.main_host().edit_disk(disk => { disk.denied = ["out"] })
    expect run_lace("in {option} out")
      == CommandResult { exit_code: 3, stderr: "lace: \"out\": access is denied\n" }
    expect read_file("circles.svg") is none and read_file("lace.ppm") is none
  })
}

test "a plate that's linked to another of the run's files is refused at once" with scenarios {
  (target, role) = each(
    ("in", "layout"),
    ("circles.svg", "diagram"),
    ("lace.ppm", "print"),
    ("press/out-madder.ppm", "madder plate"),
  )
  is_hard = each(false, true)
  earlier = ["circles.svg", "lace.ppm", "press/out-madder.ppm"]
  with_layout(inked_gasket, () => {
    for path in earlier { write_file(path, "earlier") }
    link_text = if is_hard { "{target}" } else { "../{target}" }
    make_link(link_text, "press/out-ochre-2.ppm", is_hard)
    expect run_lace("in --plates press/out")
      == refusal("the {role} and the ochre-2 plate can't be the same file")
    expect read_file("in") == inked_gasket and earlier.all(path => read_file(path) == "earlier")
    expect not is_saved("press/out-indigo.ppm")
  })
}

test "the print never replaces the diagram" with scenarios {
  with_layout("circle a 0 0 1", () => {
    expect run_lace("in --print out --diagram ./out")
      == refusal("the diagram and the print can't be the same file")
    expect read_file("out") is some(svg) and svg.starts_with("<svg ")
  })
}

test "a plate never replaces a picture that the same run made" with scenarios {
  is_linked = each(false, true)
  name = if is_linked { "new" } else { "out-indigo.ppm" }
  with_layout(inked_gasket, () => {
    if is_linked { make_link("new", "out-indigo.ppm") }
    if each(false, true) {
      expect run_lace("in --plates out --diagram ./{name}")
        == refusal("the diagram and the indigo plate can't be the same file")
      expect read_file(name) is some(svg) and svg.starts_with("<svg ")
    } else {
      expect run_lace("in --plates out --print ./{name}") == CommandResult {
        ..refusal("the print and the indigo plate can't be the same file"),
        stdout: exact_gasket,
      }

      expect pixels_of(name).has(ivory_pixel)
    }

    // The run stops as soon as that can be seen, so not even the first plate is saved.
    expect not is_saved("out-madder.ppm")
  })
}

test "a plate never replaces another that the same run made" with scenarios {
  (target, link) =
    each(("out-madder.ppm", "out-ochre-2.ppm"), ("out-ochre-2.ppm", "out-madder.ppm"))
  with_layout(inked_gasket, () => {
    make_link(target, link)
    expect run_lace("in --plates out") == CommandResult {
      ..refusal("the madder plate and the ochre-2 plate can't be the same file"),
      stdout: exact_gasket,
    }

    expect black_count_of(target) == 8
  })
}

const last_operation = 250

// Runs the command, and makes a link just before its file operation of this number, if `is_due`
// then says to. Also returns whether it made the link.
fn run_and_link(
  arguments: Str,
  operation: Int,
  target: Str,
  at: Str,
  is_due: concurrent fn() -> Bool,
) -> (CommandResult, Bool) {
  (outcome, is_linked) = sim.pause_at_file_operation(
    operation,
    1m,
    () => run_lace(arguments),
    _ => {
      if not is_due() { return false }
      make_link(target, at)
      true
    },
  )

  if operation == last_operation { expect is_linked is none }  // So none was left out.
  (outcome, is_linked == true)
}

test "a plate that's linked to the layout during the run is refused" with scenarios {
  operation = each(1..=last_operation)
  with_layout(inked_gasket, () => {
    (outcome, is_linked) = run_and_link(
      "in --plates k",
      operation,
      "in",
      "k-ochre-2.ppm",
      () => is_saved("k-madder.ppm") and not is_saved("k-indigo.ppm"),
    )
    if not is_linked { return }
    expect read_file("in") == inked_gasket
    expect outcome == CommandResult {
      ..refusal("the layout and the ochre-2 plate can't be the same file"),
      stdout: exact_gasket,
    }
  })
}

test "no plate replaces an earlier file, if it's linked before the picture ahead of it is saved"
    with scenarios {
  (target, role) = each(("in", "layout"), ("circles.svg", "diagram"), ("lace.ppm", "print"))
  (ahead, ink) = each(("lace.ppm", "madder"), ("k-madder.ppm", "indigo"))
  operation = each(1..=last_operation)
  with_layout(inked_gasket, () => {
    (outcome, is_linked) =
      run_and_link("in --plates k", operation, target, "k-{ink}.ppm", () => not is_saved(ahead))
    expect read_file("in") == inked_gasket
    if not is_linked { return }
    expect outcome.exit_code == 2 and not outcome.stdout.contains("plate")
    expect outcome.stderr == "lace: the {role} and the {ink} plate can't be the same file\n"
  })
}

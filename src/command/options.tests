// Which layouts and options the command accepts.
import server/scenarios { CommandResult, read_file, run_command }
import ../main { is_saved, refusal, run_lace, with_layout }
import ../samples { exact_gasket, touching_gasket }

test "a layout that's missing, empty or mistaken is refused" with scenarios {
  (arguments, text, message) = each(
    ("other", "", "\"other\": no such file or folder"),
    ("in", "# Nothing yet", "the layout has no circles"),
    ("in", "circle a 0 0 1\ntouch a b", "line 2: there's no circle named 'b' above this line"),
  )
  with_layout(text, () => { expect run_lace(arguments) == refusal(message) })
}

test "a circle that's inked twice is refused, with its line" with scenarios {
  with_layout(touching_gasket + "ink madder #b8323c a d\nink indigo #1f3a5f b c d\n", () => {
    expect run_lace("in") == refusal("line 7: 'd' already has an ink")
  })
}

test "an option that's out of range is refused" with scenarios {
  option = each(
    "--size 0",
    "--size 1000001",
    "--tolerance 0",
    "--tolerance 1",
    "--max-reflections 0",
    "--max-reflections 1000001",
    "--zoom 0",
    "--zoom 9e-10",
    "--zoom 1.1e9",
    "--center 0 2e12",
  )
  with_layout("circle a 0 0 1", () => {
    expect run_command("in {option}").exit_code == 2 and read_file("circles.svg") is none
  })
}

test "an option at the end of its range is accepted" with scenarios {
  option = each(
    "--size 1",
    "--max-reflections 1",
    "--max-reflections 1000000",
    "--zoom 1e-9",
    "--center -1e12 1e12",
  )
  with_layout("circle a 0 0 1", () => { expect run_lace("in {option}").exit_code == 0 })
}

test "a tolerance below 1e-12 is refused, with no report and no file" with scenarios {
  with_layout(exact_gasket + "touch d a b c", () => {
    outcome = run_lace("in --tolerance {each("9e-13", "1e-16", "0")}")
    expect outcome.exit_code == 2 and outcome.stdout == "" and outcome.stderr.contains("1e-12")
    expect read_file("circles.svg") is none and not is_saved("lace.ppm")
  })
}

test "a tolerance of 1e-12 is accepted" with scenarios {
  with_layout(exact_gasket + "touch d a b c", () => {
    expect run_lace("in --tolerance 1e-12") == CommandResult { stdout: exact_gasket }
  })
}

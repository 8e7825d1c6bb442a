// These tests run the real main on a simulated machine.
import server/scenarios { CommandResult, read_file, run_command }

// Runs a test's commands on a machine that has this layout in the file "in".
fn with_layout(text: Str, scene: fn()) {
  scenarios.run(main, autostart: false, files: [("in", text)], scene)
}

fn refusal(message: Str) -> CommandResult {
  CommandResult { exit_code: 2, stderr: "lace: {message}\n" }
}

test "the adjusted circles are listed" with scenarios {
  with_layout("circle a 0 0 1 pinned\ncircle b 3 0 1\ntouch a b", () => {
    expect run_command("in")
      == CommandResult { stdout: "circle a 0 0 1 pinned\ncircle b 2.5 0 1.5\n" }
  })
}

test "a contact that's off by more than the tolerance is listed by pair" with scenarios {
  circles = "circle a 0 0 1 pinned\ncircle b 2.25 0 1 pinned\n"
  with_layout(circles + "touch a b", () => {
    expect run_command("in")
      == CommandResult { stdout: circles + "unmet contact: a and b are 0.25 apart\n" }
    expect run_command("in --tolerance 0.3") == CommandResult { stdout: circles }
  })
}

test "a layout that's missing, empty or mistaken is refused" with scenarios {
  (arguments, text, message) = each(
    ("other", "", "\"other\": no such file or folder"),
    ("in", "# Nothing yet", "the layout has no circles"),
    ("in", "circle a 0 0 1\ntouch a b", "line 2: there's no circle named 'b' above this line"),
  )
  with_layout(text, () => { expect run_command(arguments) == refusal(message) })
}

test "the diagram is saved" with scenarios {
  (arguments, path) = each(("in", "circles.svg"), ("in --diagram d.svg", "d.svg"))
  with_layout("circle a 0 0 1", () => {
    expect run_command(arguments).exit_code == 0
    expect read_file(path) is some(svg) and svg.starts_with("<svg ")
  })
}

test "the layout is never overwritten" with scenarios {
  with_layout("circle a 0 0 1", () => {
    expect run_command("in --diagram ./in")
      == refusal("the layout and the diagram can't be the same file")
    expect read_file("in") == "circle a 0 0 1"
  })
}

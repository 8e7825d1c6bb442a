// The circles that the command reports, and the contacts and overlaps that it lists.
import random
import server/scenarios { CommandResult, read_file, write_file }
import ../main { is_saved, run_lace, stopped_by_overlap, with_layout }
import ../packings { Packing }
import ../samples { exact_gasket, trio, twins, vise }
import ../scribbles { Scribbles, layout_text }

test "the adjusted circles are listed" with scenarios {
  with_layout("circle a 0 0 1 pinned\ncircle b 3 0 1\ntouch a b", () => {
    expect run_lace("in") == CommandResult { stdout: "circle a 0 0 1 pinned\ncircle b 2.5 0 1.5\n" }
  })
}

test "circles that have nothing to do with a contact stay as they were sketched" with scenarios {
  (moon, ring) =
    ("circle moon 200 200 5\n", "circle p 200 0 1\ncircle q 203 0 2\ncircle s 200 4 3\n")
  (text, expected) = each(
    (trio + "circle d -15 -5 2\ntouch d a b c\n" + moon, exact_gasket + moon),
    (trio + "circle d 5 25 10\ntouch d a b c\n" + ring + "ring p q s\n", exact_gasket + ring),
    (moon + trio + "circle d 15 35 10\ntouch d a b c\n", moon + exact_gasket),
  )
  with_layout(text, () => { expect run_lace("in") == CommandResult { stdout: expected } })
}

test "a circle with no contact shrinks to fit its gap, in a layout with a comment and CRLF"
    with scenarios {
  text = "# d has no contact, and is too large for its gap.\n\n" + trio + "circle d 0 8 19\n"
  with_layout(text.replace("\n", "\r\n"), () => {
    expect run_lace("in") == CommandResult { stdout: exact_gasket }
  })
}

test "a necklace closes around its heart from far away" with scenarios {
  necklace = """
    circle heart 0 0 1 pinned
    circle c0 100 0 3
    circle c1 70.71 70.71 3
    circle c2 0 100 3
    circle c3 -70.71 70.71 3
    circle c4 -100 0 3
    circle c5 -70.71 -70.71 3
    circle c6 0 -100 3
    circle c7 70.71 -70.71 3
    ring c0 c1 c2 c3 c4 c5 c6 c7
    touch heart c0 c1 c2 c3 c4 c5 c6 c7
    """

  // No rule fixes these digits. They're just those that the search gives.
  adjusted = """
    circle heart 0 0 1 pinned
    circle c0 1.6199559 0 0.6199559
    circle c1 1.1454232 1.1454232 0.619873
    circle c2 0 1.6199559 0.6199559
    circle c3 -1.1454232 1.1454232 0.619873
    circle c4 -1.6199559 0 0.6199559
    circle c5 -1.1454232 -1.1454232 0.619873
    circle c6 0 -1.6199559 0.6199559
    circle c7 1.1454232 -1.1454232 0.619873

    """
  with_layout(necklace, () => { expect run_lace("in") == CommandResult { stdout: adjusted } })
}

test "the tolerance is 0.001 unless another is asked for" with scenarios {
  (x, is_listed) = each((2.00099, false), (2.00101, true))
  with_layout("circle a 0 0 1 pinned\ncircle b {x} 0 1 pinned\ntouch a b", () => {
    expect run_lace("in").stdout.contains("unmet contact: a and b") == is_listed
  })
}

test "a contact that's off by more than the tolerance is listed by pair" with scenarios {
  circles = "circle a 0 0 1 pinned\ncircle b 2.25 0 1 pinned\n"
  with_layout(circles + "touch a b", () => {
    expect run_lace("in")
      == CommandResult { stdout: circles + "unmet contact: a and b are 0.25 apart\n" }
    expect run_lace("in --tolerance 0.3") == CommandResult { stdout: circles }
  })
}

test "a contact that no circle could meet is listed, and the circle stays as it was drawn"
    with scenarios {
  circles = "circle a -3 0 2 pinned\ncircle b 3 0 2 pinned\ncircle c 9 0 2 pinned\ncircle d 0 4 3\n"
  with_layout(circles + "touch d a b c", () => {
    expect run_lace("in")
      == CommandResult { stdout: circles + "unmet contact: c and d are 4.85 apart\n" }
  })
}

// Each `d` is sketched touching a and b, and only one circle touches c as well.
test "a contact is met only if that resizes a circle no more than tenfold" with scenarios {
  (c, d, outcome) = each(
    ("0 20 10", "0 2.75 0.25", "0 8 2"),
    (
      "0 20 10",
      "0 2.3890625 0.1890625",
      "0 2.3890625 0.1890625\nunmet contact: c and d are 7.42 apart",
    ),
    ("0 2.75 0.25", "0 8 2", "0 3.375 0.375"),
    ("0 2.75 0.25", "0 20 10", "0 20 10\nunmet contact: c and d are 7 apart"),
  )
  pins = twins + "circle c {c} pinned\n"
  with_layout(pins + "circle d {d}\ntouch d a b c", () => {
    expect run_lace("in") == CommandResult { stdout: pins + "circle d {outcome}\n" }
  })
}

test "a contact that would take a circle onto a pin is listed, and the circle stays as it was drawn"
    with scenarios {
  circles = trio + "circle d 0 2.75 0.25\ncircle pin 0 8 0.1 pinned\n"
  with_layout(circles + "touch d a b c\n", () => {
    expect run_lace("in")
      == CommandResult { stdout: circles + "unmet contact: c and d are 7 apart\n" }
  })
}

test "an overlap beyond the tolerance stops the print, but not the diagram" with scenarios {
  circles = "circle a 0 0 1 pinned\ncircle b 1.75 0 1 pinned\n"
  with_layout(circles, () => {
    write_file("lace.ppm", "an earlier print")
    expect run_lace("in") == stopped_by_overlap(circles + "overlap: a and b are 0.25 too close\n")

    expect read_file("lace.ppm") == "an earlier print" and read_file("circles.svg") is not none
    expect run_lace("in --tolerance 0.3") == CommandResult { stdout: circles }
  })
}

test "an overlap of exactly the tolerance is neither listed nor refused" with scenarios {
  circles = "circle a 0 0 1 pinned\ncircle b 1.75 0 1 pinned\n"
  with_layout(circles + "touch a b", () => {
    expect run_lace("in --tolerance 0.25") == CommandResult { stdout: circles }
    expect run_lace("in --tolerance 0.24999999999999997") == stopped_by_overlap(
      circles + "unmet contact: a and b are 0.25 too close\noverlap: a and b are 0.25 too close\n"
    )
  })
}

test "a pair that's asked to touch twice is listed once as unmet, and once as an overlap"
    with scenarios {
  circles = "circle a 0 0 5 pinned\ncircle b 1 0 1 pinned\ncircle c 20 0 2 pinned\n"
  faults = """
    unmet contact: a and b are 5 too close
    unmet contact: a and c are 13 apart
    overlap: a and b are 5 too close

    """
  with_layout(circles + "touch a b c\ntouch b a\n", () => {
    expect run_lace("in") == stopped_by_overlap(circles + faults)
  })
}

test "a wedged circle is listed to the right of all the others, and only the pins overlap"
    with scenarios {
  rest = """
    circle w 205.2 3.9 0.1
    circle moon 200 200 5
    overlap: a and b are 0.5 too close
    overlap: a and c are 0.843 too close
    overlap: b and c are 0.877 too close

    """
  with_layout(vise + "circle w 4.3 3.9 0.1\ncircle moon 200 200 5\n", () => {
    expect run_lace("in") == stopped_by_overlap(vise + rest)
  })
}

// The command refuses a layout that has no circles.
type SomeScribbles = Scribbles where it.size >= 1

// Returns the gap between two lines of the report as a fraction of the smaller radius, and how far
// off that can be, since the report rounds to seven digits.
fn reported_gap(line: Str, other_line: Str) -> (F64, F64) {
  [x, y, radius, other_x, other_y, other_radius] = "{line} {other_line}".words()
      .filter_map(word => word.to_float())
    else panic("a circle has three numbers")
  (total, smaller) = (radius + other_radius, min(radius, other_radius))
  (((x - other_x).hypot(y - other_y) - total) / smaller, 2e-6 * total / smaller)
}

test "the report is true of the circles that it lists" (scribbles: SomeScribbles, is_loose: Bool)
    with scenarios {
  tolerance = if is_loose { 0.3 } else { 0.001 }
  with_layout(layout_text(scribbles), () => {
    outcome = run_lace("in --tolerance {tolerance}")
    lines = outcome.stdout.lines()
    var listed_count = 0
    for second, scribble in scribbles {
      expect lines[second].starts_with("circle c{second} ")
      if scribble.is_pinned { expect lines[second] == scribble.line(second) }
      for first in 0..second {
        unmet = outcome.stdout.count("unmet contact: c{first} and c{second} ")
        overlaps = outcome.stdout.count("overlap: c{first} and c{second} ")
        listed_count += unmet + overlaps
        (gap, error) = reported_gap(lines[first], lines[second])
        if (gap.abs() - tolerance).abs() <= error { continue }
        expect unmet == if scribble.touches[first] and gap.abs() > tolerance { 1 } else { 0 }
        expect overlaps == if gap < -tolerance { 1 } else { 0 }
      }
    }

    expect lines.size == scribbles.size + listed_count
    has_overlap = outcome.stdout.contains("overlap: ")
    expect outcome.exit_code == if has_overlap { 1 } else { 0 }
    expect is_saved("lace.ppm") != has_overlap
  })
}

// Pins every circle as the report gives it, and checks that they still touch and don't overlap.
fn expect_report_can_be_pinned(circles: Str, contacts: Str, tolerance: F64) {
  with_layout(circles + contacts, () => {
    adjusted = run_lace("in --tolerance {tolerance}")
    pinned = adjusted.stdout.lines().map(line => "{line.trim_suffix(" pinned")} pinned\n").join("")
    write_file("in", pinned + contacts)
    again = run_lace("in --tolerance {tolerance}")
    expect again.exit_code == 0 and again.stdout.lines().size == circles.lines().size
  })
}

test "a bead and a huge circle still touch when they're copied from the report" with scenarios {
  expect_report_can_be_pinned("circle a 0 0 1.582\ncircle b 392.4 0 0.025\n", "touch a b", 0.001)
}

test "the listed circles meet the tolerance, whatever it is and whatever their sizes" (seed: u32)
    with scenarios {
  var rng = random.new(seed)
  packing = Packing.draw(edit rng, largest: F64(10).powi(rng.below(5)))
  var circles = ""
  for index, circle in packing.circles {
    circles += "circle c{index} {circle.center.x} {circle.center.y} {circle.radius}\n"
  }

  contacts = packing.contacts.map(pair => "touch c{pair.first} c{pair.second}\n").join("")
  expect_report_can_be_pinned(circles, contacts, F64(10).powi(-1 - rng.below(9)))
}

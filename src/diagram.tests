import random
import ./arrangement { arrange }
import ./layout { Sketch, parse }

fn diagram_of(text: Str) -> Text {
  rough = parse(text)
  diagram(rough, arrange(rough, 0.001)).replace("\"", "'")
}

test "the circles are drawn as adjusted, with a dot where they touch" {
  svg = diagram_of("circle a 0 0 1 pinned\ncircle b 3 0 1\ntouch a b")
  expect svg.contains("fill-opacity='0.12'><circle cx='181.82' cy='400' r='145.45'")
  expect svg.contains("fill-opacity='0'><circle cx='545.45' cy='400' r='218.18'")
  expect svg.contains("<circle cx='327.27' cy='400' r='3.5'")
  expect not svg.contains("red")
}

test "overlaps and unmet contacts are marked in red" {
  svg = diagram_of("circle a 0 0 1 pinned\ncircle b 1 0 1 pinned\ncircle c 5 0 1 pinned\ntouch b c")
  expect svg.count("<g stroke='red'") == 2 and svg.count("<g stroke='black'") == 1
  expect svg.count("<line") == 1
}

test "a name can't add markup" {
  expect diagram_of("circle <b>&é 0 0 1").contains(">&lt;b&gt;&amp;é</text>")
}

test "each circle and each contact gets its own mark, where it was adjusted to" {
  rough =
    parse("circle a 0 0 1 pinned\ncircle b 0 0 1\ncircle c 0 0 1\ncircle d 0 0 1\ntouch b a d")
  adjusted = Arrangement {
    circles: [
      Circle(-4.0, 4.0, 1.0),
      Circle(-1.0, 4.0, 2.0),
      Circle(3.0, -2.0, 2.0),
      Circle(3.0, -3.0, 0.5),
    ],
    unmet: [geometry.Pair { first: 1, second: 3 }],
    overlaps: [geometry.Pair { first: 2, second: 3 }],
  }

  // With its margins, the picture spans 11 units in 800 pixels, around the point (0, 1).
  expect diagram(rough, adjusted).replace("\"", "'").lines()[3..] == [
    "<g stroke='black' fill-opacity='0.12'><circle cx='109.09' cy='181.82' r='72.73'/></g>",
    "<text x='109.09' y='181.82' dy='0.35em' font-size='22'>a</text>",
    "<g stroke='black' fill-opacity='0'><circle cx='327.27' cy='181.82' r='145.45'/></g>",
    "<text x='327.27' y='181.82' dy='0.35em' font-size='22'>b</text>",
    "<g stroke='red' stroke-width='2' fill-opacity='0'><circle cx='618.18' cy='618.18' r='145.45'/></g>",
    "<text x='618.18' y='618.18' dy='0.35em' font-size='22'>c</text>",
    "<g stroke='red' stroke-width='2' fill-opacity='0'><circle cx='618.18' cy='690.91' r='36.36'/></g>",
    "<text x='618.18' y='690.91' dy='0.35em' font-size='22'>d</text>",
    "<circle cx='181.82' cy='181.82' r='3.5'/>",
    "<line x1='327.27' y1='181.82' x2='618.18' y2='690.91' stroke='red' stroke-dasharray='6'/>",
    "</svg>",
  ]
}

// Returns the number in this attribute of each line that starts this way.
fn numbers(svg: Str, start: Str, attribute: Str) -> List<F64> {
  svg.lines().filter(line => line.starts_with(start)).map(line => {
    rest = line.cut_text(" {attribute}='").1 else panic("there's no {attribute} in {line}")
    rest.cut('\'').0.to_float() else panic("{attribute} isn't a number in {line}")
  })
}

test "beside a huge circle, two that overlap are drawn apart, named and outlined in red" {
  svg = diagram_of("circle floor 0 -1e5 1e5 pinned\ncircle a 0 2 1 pinned\ncircle b 1 2 1 pinned")
  unit = 800.0 / (1.1 * 200_003.0)
  [a, b] = numbers(svg, "<g stroke='red'", "cx") else panic("two circles are red")
  expect numbers(svg, "<g stroke='red'", "r").all(radius => radius.is_near(unit, unit / 100.0))
  expect (b - a).is_near(unit, unit / 50.0)
  expect numbers(svg, "<text", "font-size").count(font_size => font_size > 0.0) == 3

  // An outline that grew with the zoom would be hundreds of times as wide as they are.
  expect svg.contains("vector-effect: non-scaling-stroke")
}

// Returns circles with radii up to 1e10 times apart, in a square that's up to 100 times the largest
// radius. Each has a contact with the one before it, and some have very long names.
fn strewn(seed: u32) -> Layout {
  var rng = random.new(seed), rough = Layout { sketches: [], contacts: [] }
  (largest, ratio) = (F64(10).powi(rng.below(13) - 2), F64(10).pow(F64(rng.below(41)) / 4.0))
  spread = 98.0 * largest * rng.float()
  for index in 0..2 + rng.below(6) {
    radius = largest / ratio.pow(if index < 2 { F64(index) } else { rng.float() })
    circle = Circle(spread * (rng.float() - 0.5), spread * (rng.float() - 0.5), radius)
    rough.sketches.push(Sketch { name: "n".repeat(Int(10).pow(rng.below(4))), circle })
    if index > 0 {
      rough.contacts.push(geometry.Pair { first: index - 1, second: index })
    }
  }

  rough
}

test "every circle is drawn to within a hundredth of its radius, and no mark has a size of 0" (
  seed: u32,
) {
  rough = strewn(seed)
  circles = rough.sketches.map(sketch => sketch.circle)
  svg = diagram(rough, Arrangement { circles, unmet: [], overlaps: [] }).replace("\"", "'")
  (xs, ys, radii) = (numbers(svg, "<g", "cx"), numbers(svg, "<g", "cy"), numbers(svg, "<g", "r"))
  view = Frame.around(circles)
  for index, circle in circles {
    offset = (circle.center - view.center).scale(800.0 / view.width)
    expect (xs[index] - 400.0 - offset.x).hypot(ys[index] - 400.0 + offset.y)
      <= radii[index] / 100.0
    expect radii[index].is_near(circle.radius * 800.0 / view.width, radii[index] / 100.0)
  }

  expect numbers(svg, "<text", "font-size").count(font_size => font_size > 0.0) == circles.size
  expect numbers(svg, "<circle", "r").count(radius => radius > 0.0) == rough.contacts.size
}

test "the dot between two huge circles doesn't hide a bead in their slit" {
  svg = diagram_of("circle a -1e6 0 1e6\ncircle b 1e6 0 1e6\ncircle c 0 1500 1\ntouch a b")
  [.., bead_y] = numbers(svg, "<g", "cy") else panic("there are circles")
  expect numbers(svg, "<circle", "cy")[0] - numbers(svg, "<circle", "r")[0] > bead_y
}

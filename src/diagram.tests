import ./arrangement { arrange }
import ./layout { parse }

fn diagram_of(text: Str) -> Text {
  rough = parse(text)
  diagram(rough, arrange(rough, 0.001)).replace("\"", "'")
}

test "the circles are drawn as adjusted, with a dot where they touch" {
  svg = diagram_of("circle a 0 0 1 pinned\ncircle b 3 0 1\ntouch a b")
  expect svg.contains("fill-opacity='0.12'><circle cx='181.82' cy='400' r='145.45'")
  expect svg.contains("fill-opacity='0'><circle cx='545.45' cy='400' r='218.18'")
  expect svg.contains("<circle cx='327.27' cy='400' r='3.5'")
  expect not svg.contains("red")
}

test "overlaps and unmet contacts are marked in red" {
  svg = diagram_of("circle a 0 0 1 pinned\ncircle b 1 0 1 pinned\ncircle c 5 0 1 pinned\ntouch b c")
  expect svg.count("<g stroke='red'") == 2 and svg.count("<g stroke='black'") == 1
  expect svg.count("<line") == 1
}

test "a name can't add markup" {
  expect diagram_of("circle <b>&é 0 0 1").contains(">&lt;b&gt;&amp;é</text>")
}

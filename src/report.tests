import random
import ./samples { doily, flower, gasket }

test "each pair is listed by name, with how far off it is" {
  rough = layout.parse("circle a 0 0 1 pinned\ncircle b 9 9 9\ncircle c 9 9 9")
  adjusted = Arrangement {
    circles: [Circle(0.0, 0.0, 1.0), Circle(1234.5678, 0.0, 2.0), Circle(0.0, -1.0, 0.012345678)],
    unmet: [Pair { first: 0, second: 1 }, Pair { first: 0, second: 2 }],
    overlaps: [Pair { first: 0, second: 2 }],
  }

  expect report(rough.sketches, adjusted, 0.001).lines() == [
    "circle a 0 0 1 pinned",
    "circle b 1234.5678 0 2",
    "circle c 0 -1 0.01234568",
    "unmet contact: a and b are 1232 apart",
    "unmet contact: a and c are 0.0123 too close",
    "overlap: a and c are 0.0123 too close",
  ]
}

test "a pinned circle reads back exactly, and a free one to seven digits" (
  seed: u32,
  is_pinned: Bool,
) {
  var rng = random.new(seed)
  radius = F64(10).pow(23.0 * rng.float() - 11.5)
  reach = min(radius * F64(10).pow(8.0 * rng.float()), 1e12)
  circle = Circle(reach * (rng.float() - 0.5), reach * (rng.float() - 0.5), radius)
  sketch = Sketch { name: "a", circle, is_pinned }
  [again] =
    layout.parse(circle_line(sketch, circle, 0.5 * radius)).sketches else panic("it's one circle")
  error = if is_pinned { 0.0 } else { 1e-6 * radius }
  expect again.name == "a" and again.is_pinned == is_pinned
  expect (again.circle.center - circle.center).max_abs_component() <= error
  expect (again.circle.radius - radius).abs() <= error
}

test "a radius that's at its limit isn't rounded past it" (seed: u32, has_grown: Bool) {
  var rng = random.new(seed)
  drawn = F64(10).pow(20.0 * rng.float() - 10.0)
  sketch = Sketch { name: "a", circle: Circle(0.0, 0.0, drawn) }
  radius = if has_grown { drawn * 10.0 } else { drawn / 10.0 }
  [again] = layout.parse(circle_line(sketch, Circle(0.0, 0.0, radius), 0.5 * radius)).sketches
    else panic("it's one circle")
  expect drawn / 10.0 <= again.circle.radius <= drawn * 10.0
  expect (again.circle.radius - radius).abs() <= 1e-6 * radius
}

fn reported(text: Str) -> Text {
  rough = layout.parse(text)
  report(rough.sketches, arrangement.arrange(rough, 0.001), 0.001)
}

test "the examples keep their reports" {
  expect reported(gasket) == """
    circle top 0 10.053362 8.538635
    circle left -9 -5 9 pinned
    circle right 9 -5 9 pinned
    circle heart 0 0.146941 1.367787

    """

  expect reported(flower) == """
    circle heart 0 0 10 pinned
    circle a -0.070243 17.583024 7.583164
    circle b 14.071568 11.149495 7.95328
    circle c 16.777832 -3.752362 7.19232
    circle d 7.993365 -15.930947 7.823831
    circle e -6.984242 -15.670046 7.156048
    circle f -17.324797 -4.668044 7.942665
    circle g -14.292433 11.051813 8.066993

    """

  expect reported(doily) == """
    circle a 0 9.997596 5.909019
    circle b 9.632367 3.127663 5.922231
    circle c 5.931865 -8.134037 5.931865
    circle d -5.931865 -8.134037 5.931865
    circle e -9.632367 3.127663 5.922231
    circle A 0 22.007751 6.101136
    circle AB 13.84293 19.090759 8.045792
    circle B 20.948932 6.949354 6.022221
    circle BC 22.394329 -7.143956 8.145013
    circle C 13.008386 -17.935275 6.157032
    circle CD 0 -23.930302 8.166322
    circle D -13.008386 -17.935275 6.157032
    circle DE -22.394329 -7.143956 8.145013
    circle E -20.948932 6.949354 6.022221
    circle EA -13.84293 19.090759 8.045792

    """
}

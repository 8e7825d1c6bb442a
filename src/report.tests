import random

test "each pair is listed by name, with how far off it is" {
  rough = layout.parse("circle a 0 0 1 pinned\ncircle b 9 9 9\ncircle c 9 9 9")
  adjusted = Arrangement {
    circles: [Circle(0.0, 0.0, 1.0), Circle(1234.5678, 0.0, 2.0), Circle(0.0, -1.0, 0.012345678)],
    unmet: [Pair { first: 0, second: 1 }, Pair { first: 0, second: 2 }],
    overlaps: [Pair { first: 0, second: 2 }],
  }

  expect report(rough.sketches, adjusted, 0.001).lines() == [
    "circle a 0 0 1 pinned",
    "circle b 1234.5678 0 2",
    "circle c 0 -1 0.01234568",
    "unmet contact: a and b are 1232 apart",
    "unmet contact: a and c are 0.0123 too close",
    "overlap: a and c are 0.0123 too close",
  ]
}

test "a pinned circle reads back exactly, and a free one to seven digits" (
  seed: u32,
  is_pinned: Bool,
) {
  var rng = random.new(seed)
  radius = F64(10).pow(23.0 * rng.float() - 11.5)
  reach = min(radius * F64(10).pow(8.0 * rng.float()), 1e12)
  circle = Circle(reach * (rng.float() - 0.5), reach * (rng.float() - 0.5), radius)
  sketch = Sketch { name: "a", circle, is_pinned }
  [again] =
    layout.parse(circle_line(sketch, circle, 0.5 * radius)).sketches else panic("it's one circle")
  error = if is_pinned { 0.0 } else { 1e-6 * radius }
  expect again.name == "a" and again.is_pinned == is_pinned
  expect (again.circle.center - circle.center).max_abs_component() <= error
  expect (again.circle.radius - radius).abs() <= error
}

test "a radius that's at its limit isn't rounded past it" (seed: u32, has_grown: Bool) {
  var rng = random.new(seed)
  drawn = F64(10).pow(20.0 * rng.float() - 10.0)
  sketch = Sketch { name: "a", circle: Circle(0.0, 0.0, drawn) }
  radius = if has_grown { drawn * 10.0 } else { drawn / 10.0 }
  [again] = layout.parse(circle_line(sketch, Circle(0.0, 0.0, radius), 0.5 * radius)).sketches
    else panic("it's one circle")
  expect drawn / 10.0 <= again.circle.radius <= drawn * 10.0
  expect (again.circle.radius - radius).abs() <= 1e-6 * radius
}

import random
import ./packings { Packing, pearl_between }

fn Frame.shows(self, point: Point) -> Bool { (point - @center).max_abs_component() < @width / 2.0 }

test "the pearls inside a large mirror aren't cut off" {
  mirrors = [
    Circle(0.0, 0.0, 1.0),
    Circle(1.1244, 0.0, 0.1244),
    Circle(1.1621, -0.3304, 0.2081),
    Circle(4.174, -7.812, 7.857),
    Circle(1.481, -0.3124, 0.1113),
  ]
  frame = Frame.around_lace(mirrors)

  // A string of this pearl's copies runs through the large mirror toward its contact with the
  // first.
  var point = pearl_between(mirrors[0], mirrors[1], mirrors[2]).center
  for index in [3, 0, 3, 0, 3, 0, 3, 0, 3] {
    point = mirrors[index].reflect(point)
    expect frame.shows(point)
  }
}

test "every pearl is in view, and so are its reflections" (seed: u32) {
  var rng = random.new(seed)
  packing = Packing.draw(edit rng, largest: F64(10).powi(rng.below(5)))
  mirrors = packing.circles
  frame = Frame.around_lace(mirrors)
  for [a, b, c] in packing.trios() {
    pearl = pearl_between(mirrors[a], mirrors[b], mirrors[c])
    for direction in compass {
      var point = pearl.center + direction.scale(pearl.radius)
      for _ in 0..20 {
        expect frame.shows(point)
        mirror = rng.choice(mirrors) else panic("there are mirrors")
        if not mirror.contains(point) { point = mirror.reflect(point) }
      }
    }
  }
}

test "the one pearl of three mirrors fills the view, whatever their sizes" (seed: u32) {
  var rng = random.new(seed)
  [a, b, c, ..] = Packing.draw(edit rng, largest: F64(10).powi(rng.below(5))).circles
    else panic("a third circle always fits")
  (frame, pearl) = (Frame.around_lace([a, b, c]), pearl_between(a, b, c))
  expect (frame.center - pearl.center).length() < 0.02 * pearl.radius
  expect (frame.width / pearl.radius).is_near(2.2, 0.04)
}

import random
import vectors { vec2 }
import ./packings { Packing, pearl_between }

const square: List<Circle> = [
  Circle(1.0, 1.0, 1.0),
  Circle(-1.0, -1.0, 1.0),
  Circle(-1.0, 1.0, 1.0),
  Circle(1.0, -1.0, 1.0),
]

fn walls_at(circles: [Circle], x: F64, y: F64) -> List<Size> {
  mirrors = Mirrors.of(circles, 0.001) else panic("they overlap")
  gaps = Gaps.between(mirrors)
  gaps.at(vec2(x, y)).walls.sorted()
}

test "a gap's walls leave out the mirrors that are hidden behind them" {
  circles = square + [Circle(0.0, 0.0, 0.4142)]
  expect walls_at(circles, 0.5, 0.0) == [0, 3, 4]
  expect walls_at(circles, 0.0, -0.5) == [1, 3, 4]
  expect walls_at(circles, each(-5.0, 1.5, F64.infinity()), 0.0) == [0, 1, 2, 3]
}

test "an island is a wall only of the gap that it's in" {
  circles = square + [Circle(0.0, 0.0, 0.1), Circle(5.0, 0.0, 1.0)]
  expect walls_at(circles, 0.3, 0.0) == [0, 1, 2, 3, 4]
  expect walls_at(circles, 3.0, 0.0) == [0, 1, 2, 3, 5]
}

test "an open chain has the same gap on both sides" {
  expect walls_at(square[..3], each(0.0, -3.0), each(0.0, 0.1)) == [0, 1, 2]
}

test "a ring inside another ring's gap has a gap of its own" {
  circles = square + square.map(circle => Circle { center: circle.center.scale(0.1), radius: 0.1 })
  expect walls_at(circles, 0.0, 0.0) == [4, 5, 6, 7]
  expect walls_at(circles, 0.3, 0.0) == [0, 1, 2, 3, 4, 5, 6, 7]
  expect walls_at(circles, 3.0, 0.0) == [0, 1, 2, 3]
}

test "mirrors close off a gap if they touch within the tolerance" {
  (tolerance, is_closed) = each((0.001, false), (0.2, true))
  loose = square.map(circle => Circle { ..circle, radius: 0.95 })
  gaps = Gaps.between(Mirrors.of(loose, tolerance) else panic("they overlap"))
  expect gaps.at(vec2(0.0, 0.0)).is_closed == is_closed
}

test "beads between two huge mirrors keep their own gaps, though those are within the tolerance" {
  circles = [
    Circle(-1000.4, 0.0, 1000.0),
    Circle(1000.4, 0.0, 1000.0),
    Circle(0.0, 0.4, 0.4),
    Circle(0.0, -0.4, 0.4),
  ]
  expect walls_at(circles, -0.3, 0.01) == [0, 2, 3] and walls_at(circles, 0.3, 0.01) == [1, 2, 3]
}

test "no tolerance changes a gap that three mirrors close off exactly" (seed: u32) {
  var rng = random.new(seed)
  packing = Packing.draw(edit rng, largest: F64(10).powi(rng.below(4)))
  circles = packing.circles
  exact = Gaps.between(Mirrors.of(circles, 1e-6) else panic("they overlap"))
  tolerance = geometry.Tolerance.of(0.001 + 0.998 * rng.float()) else panic("it's below 1")
  loose = Gaps.between(Mirrors.of(circles, tolerance) else panic("they overlap"))
  for walls in packing.trios() {
    middle = pearl_between(circles[walls[0]], circles[walls[1]], circles[walls[2]]).center
    expect exact.at(middle).is_closed and loose.at(middle).is_closed

    // A later circle may have landed in this gap.
    if exact.at(middle).walls.sorted() == walls { expect loose.at(middle).walls.sorted() == walls }
  }
}

test "beside a huge mirror every gap is closed, in any order and at any angle" (seed: u32) {
  var rng = random.new(seed)
  huge = F64(10).pow(10.0 - F64(rng.below(9)) / 2.0)
  other = rng.choice([1.0, 1.0, huge.sqrt(), huge]) else panic("there are choices")
  largest = rng.choice([10.0, 10.0, huge]) else panic("there are choices")
  packing = Packing.draw_on(edit rng, other, huge, largest)
  turn = tau * rng.float()
  circles = packing.circles.map(circle => Circle {
    ..circle,
    center: circle.center.rotate(vec2(turn.cos(), turn.sin())),
  })

  var order: List<Size> = List.filled_by(circles.size, index => index)
  rng.shuffle(edit order)
  mirrors = Mirrors.of(order.map(index => circles[index]), 0.001) else panic("they overlap")
  gaps = Gaps.between(mirrors)
  for trio in packing.trios() {
    [a, b, c] = trio.map(index => circles[index]) else panic("a trio has three")

    // Now and then, rounding leaves a large circle that was drawn on two small ones short of them.
    if not (c.touches(a, 0.001) and c.touches(b, 0.001) and a.touches(b, 0.001)) { continue }
    pearl = pearl_between(a, b, c)
    gap = gaps.at(pearl.center)
    expect gap.is_closed

    // A later circle may have landed in this gap.
    if circles.count(circle => circle.clearance(pearl) < 0.0) == 3 {
      expect gap.walls.map(wall => order[wall]).sorted() == trio
    }
  }
}

test "a square has one gap, even if its opposite corners are within the tolerance" {
  turn = F64(each(0..20))
  circles = square.map(circle => Circle {
    ..circle,
    center: circle.center.rotate(vec2(turn.cos(), turn.sin())),
  })

  gaps = Gaps.between(Mirrors.of(circles, 0.9) else panic("they overlap"))
  expect gaps.closed.size == 1 and gaps.at(vec2(0.1, 0.2)).walls.sorted() == [0, 1, 2, 3]
}

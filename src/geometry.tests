const unit = Circle(0.0, 0.0, 1.0)

test "a circle contains its center, but not its rim" {
  expect unit.contains(vec2(0.0, 0.0)) and unit.contains(vec2(0.7, -0.7))
  expect not unit.contains(vec2(1.0, 0.0)) and not unit.contains(vec2(0.8, 0.8))
}

test "the tolerance is a fraction of the smaller radius, on either side of a touch" {
  (x, touches, overlaps) =
    each((11.11, false, false), (11.09, true, false), (10.91, true, false), (10.89, false, true))
  large = Circle(x, 0.0, 10.0)
  expect unit.touches(large, 0.1) == touches and large.touches(unit, 0.1) == touches
  expect unit.overlaps(large, 0.1) == overlaps and large.overlaps(unit, 0.1) == overlaps
}

test "a circle inside another overlaps it, even if their rims meet" {
  inner = Circle(each(0.0, 0.5), 0.0, 0.5)
  expect unit.overlaps(inner, 0.001) and not unit.touches(inner, 0.001)
}

test "a circle that's nowhere overlaps the others, so it can't reach a print" {
  lost = Circle(F64.infinity() - F64.infinity(), 0.0, 1.0)
  expect unit.overlaps(lost, 0.001) and lost.overlaps(unit, 0.001) and not unit.touches(lost, 0.001)
}

test "a point halfway to the rim is reflected to twice the radius" {
  mirror = Circle(1.0, 2.0, 4.0)
  expect mirror.reflect(vec2(3.0, 2.0)) == vec2(9.0, 2.0)
  expect mirror.magnification(vec2(3.0, 2.0)) == 4.0
}

test "a reflection swaps inside and outside, and a second one undoes it" (x: i8, y: i8) {
  mirror = Circle(0.5, -3.0, 40.0)
  point = vec2(F64(x), F64(y))
  image = mirror.reflect(point)
  expect mirror.contains(image) != mirror.contains(point)
  expect (mirror.reflect(image) - point).length() < 1e-9
}

import vectors { vec2 }

// These touch at the origin.
fn two_mirrors() -> Mirrors {
  Mirrors.of([Circle(-1.0, 0.0, 1.0), Circle(1.0, 0.0, 1.0)], 0.001) else panic("they overlap")
}

test "circles can be mirrors only if they overlap by no more than the tolerance" {
  circles = [Circle(0.0, 0.0, 1.0), Circle(9.0, 0.0, 1.0), Circle(1.99, 0.0, 1.0)]
  expect Mirrors.of(circles, 0.009) is none
  expect Mirrors.of(circles, 0.011) is not none
}

test "a point outside every mirror has already escaped" {
  var sequence: List<Size> = [1]
  point = vec2(0.0, each(0.0, 0.5))
  expect two_mirrors().follow(point, 10, edit sequence) == Escape { point, magnification: 1.0 }
  expect sequence.is_empty()
}

// On the x axis, each reflection takes 1 from 1 / |x| and changes the side.
test "a point near a contact bounces between the two mirrors" {
  var sequence = List<Size>()
  escape = two_mirrors().follow(vec2(1.0 / 3.25, 0.0), 3, edit sequence) else panic("trapped")
  expect sequence == [1, 0, 1]
  expect escape.point.x.is_near(-4.0, 1e-9) and escape.magnification.is_near(169.0, 1e-9)
}

test "a point that needs more reflections than the limit is trapped" {
  var sequence = List<Size>()
  expect two_mirrors().follow(vec2(1.0 / 3.25, 0.0), 2, edit sequence) is none
  expect sequence == [1, 0]
}

test "a point that rounding leaves inside its mirror isn't reflected back" {
  circle = Circle(1000.3, 700.7, 1.1)  // Far from the origin, points are rounded more coarsely.
  mirrors = Mirrors.of([circle], 0.001) else panic("it overlaps")
  var sequence = List<Size>(), stuck_count = 0
  for step in 0..2000 {
    point = circle.center + vec2(F64(step).cos(), F64(step).sin()).scale(circle.radius)
    if not (circle.contains(point) and circle.contains(circle.reflect(point))) { continue }
    stuck_count += 1
    expect mirrors.follow(point, 10, edit sequence) is not none
    expect sequence == [0]
  }

  expect stuck_count > 0
}

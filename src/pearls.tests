import math { pi, tau }
import vectors { vec2 }

test "an address ends at the last reflection that isn't through a wall" {
  expect address([0, 3, 1, 4, 2, 0], [0, 1, 2]) == [0, 3, 1, 4]
  expect address([0, 1, 2, 0], [0, 1, 2]).is_empty()
}

// Each mirror touches the next on the unit circle, so that circle is the rim of their pearl.
fn even_ring(count: Size) -> List<Circle> {
  half_angle = pi / F64(count)
  List.filled_by(count, index => {
    angle = tau * F64(index) / F64(count)
    Circle(angle.cos() / half_angle.cos(), angle.sin() / half_angle.cos(), half_angle.tan())
  })
}

test "the depth in a round pearl is within 1% of the formula for a disk" (x: i8, y: i8) {
  point = vec2(F64(x), F64(y)).scale(1.0 / 128.0)
  exact = (1.0 - point.length_squared()).abs() / 2.0
  for count in 3..=6 {
    circles = even_ring(count)
    if circles.any(circle => circle.contains(point)) { continue }
    walls: List<Size> = List.filled_by(count, index => index)
    expect depth(circles, walls, point).is_near(exact, 0.01 * exact + 1e-6)
  }
}

test "a pearl is brightest toward the top left" {
  gray = vec3(0.5, 0.5, 0.5)

  // The depth rises toward the middle, so at the top left its slope points down and right.
  expect shine(gray, vec2(0.5, 0.5)).x > 2.0 * shine(gray, vec2(-0.5, -0.5)).x
  expect shine(gray, vec2(3.0, -4.0)).is_finite()
}

// The square of the plane that a picture shows. In the plane y runs up, and in a picture down.
import vectors { vec2 }
import ./geometry { Circle, Point }

const width_with_margins = 1.1

pub data Frame { center: Point, width: F64 }

pub fn Frame.around(circles: [Circle]) -> Frame {
  require not circles.is_empty()

  var low = circles[0].center, high = circles[0].center
  for circle in circles {
    reach = vec2(circle.radius, circle.radius)
    low = low.min(circle.center - reach)
    high = high.max(circle.center + reach)
  }

  Frame { center: low.mix(high, 0.5), width: width_with_margins * (high - low).max_abs_component() }
}

// Returns a point's position from the top left of a picture that's `size` pixels wide.
pub fn Frame.to_picture(self, point: Point, size: F64) -> Point {
  offset = (point - @center).scale(size / @width)
  vec2(size / 2.0 + offset.x, size / 2.0 - offset.y)
}

pub fn Frame.to_plane(self, position: Point, size: F64) -> Point {
  @center + vec2(position.x - size / 2.0, size / 2.0 - position.y).scale(@width / size)
}

test "a frame is centered on its circles, and fits their longer side" {
  expect Frame.around([Circle(0.0, 1.0, 2.0), Circle(7.0, 1.0, 1.0)])
    == Frame { center: vec2(3.0, 1.0), width: 11.0 }
}

test "up in the plane is the top of the picture" {
  frame = Frame { center: vec2(3.0, 1.0), width: 4.0 }
  expect frame.to_picture(vec2(2.0, 3.0), 100.0) == vec2(25.0, 0.0)
  expect frame.to_plane(vec2(25.0, 0.0), 100.0) == vec2(2.0, 3.0)
}

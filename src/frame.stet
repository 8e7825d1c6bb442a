// The square of the plane that a picture shows. In the plane y runs up, and in a picture down.
import vectors { vec2 }
import ./geometry { Circle, Point }

const width_with_margins = 1.1

// This many reflections bring a point close enough to the lace that the margins cover the rest.
const search_rounds = 12
const compass = [vec2(1.0, 0.0), vec2(0.0, 1.0), vec2(-1.0, 0.0), vec2(0.0, -1.0)]

pub data Frame { center: Point, width: F64 }

pub fn Frame.around(circles: [Circle]) -> Frame {
  require not circles.is_empty()

  var low = circles[0].center, high = circles[0].center
  for circle in circles {
    reach = vec2(circle.radius, circle.radius)
    low = low.min(circle.center - reach)
    high = high.max(circle.center + reach)
  }

  Frame { center: low.mix(high, 0.5), width: width_with_margins * (high - low).max_abs_component() }
}

// The lace is often much smaller than its mirrors. Reflecting a point into one mirror after another
// draws it toward the lace, so this does that, and keeps the outermost points in each mirror.
pub fn Frame.around_lace(mirrors: [Circle]) -> Frame {
  // The lace of one or two mirrors is no more than two points.
  if mirrors.size < 3 { return Frame.around(mirrors) }

  var outermost: List<List<Point>> = mirrors.map(mirror => [mirror.center])
  for _ in 0..search_rounds {
    outermost =
      List.filled_by(mirrors.size, index => outermost_images(mirrors[index], index, outermost))
  }

  Frame.around(outermost.flat_map(points => points.map(center => Circle { center, radius: 0.0 })))
}

// Reflects the other mirrors' points into this one, and returns the farthest in each direction.
fn outermost_images(mirror: Circle, index: Size, points_by_mirror: [List<Point>]) -> List<Point> {
  var images = List<Point>()
  for other, points in points_by_mirror {
    if other == index { continue }
    for point in points { images.push(mirror.reflect(point)) }
  }

  compass.map(
    direction => images.max_by(image => image.dot(direction)) else panic("there are other mirrors")
  )
}

// Returns a point's position from the top left of a picture that's `size` pixels wide.
pub fn Frame.to_picture(self, point: Point, size: F64) -> Point {
  offset = (point - @center).scale(size / @width)
  vec2(size / 2.0 + offset.x, size / 2.0 - offset.y)
}

pub fn Frame.to_plane(self, position: Point, size: F64) -> Point {
  @center + vec2(position.x - size / 2.0, size / 2.0 - position.y).scale(@width / size)
}

test "a frame is centered on its circles, and fits their longer side" {
  expect Frame.around([Circle(0.0, 1.0, 2.0), Circle(7.0, 1.0, 1.0)])
    == Frame { center: vec2(3.0, 1.0), width: 11.0 }
}

test "four mirrors in a square are framed by the circle through their contacts" {
  corners = [(1.0, 1.0), (-1.0, 1.0), (-1.0, -1.0), (1.0, -1.0)]
  frame = Frame.around_lace(corners.map(((x, y)) => Circle(x, y, 1.0)))
  expect frame.center.length() < 1e-9 and frame.width.is_near(2.2, 0.02)
}

test "up in the plane is the top of the picture" {
  frame = Frame { center: vec2(3.0, 1.0), width: 4.0 }
  expect frame.to_picture(vec2(2.0, 3.0), 100.0) == vec2(25.0, 0.0)
  expect frame.to_plane(vec2(25.0, 0.0), 100.0) == vec2(2.0, 3.0)
}

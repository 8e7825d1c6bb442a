// The square of the plane that a picture shows. In the plane y runs up, and in a picture down.
import vectors { vec2 }
import ./geometry { Circle, Point }

const width_with_margins = 1.1

// The lace's edges are found to about this share of its width.
const precision = 0.001

// A search that has made this many images stops there, and leaves a wider margin.
const max_images = 200_000

const compass = [vec2(1.0, 0.0), vec2(0.0, 1.0), vec2(-1.0, 0.0), vec2(0.0, -1.0)]

pub type Pixels = Int where 1 <= it <= 1_000_000

pub data Frame { center: Point, width: F64 }

pub fn Frame.around(circles: [Circle]) -> Frame {
  require not circles.is_empty()

  var low = circles[0].center, high = circles[0].center
  for circle in circles {
    reach = vec2(circle.radius, circle.radius)
    low = low.min(circle.center - reach)
    high = high.max(circle.center + reach)
  }

  Frame { center: low.mix(high, 0.5), width: width_with_margins * (high - low).max_abs_component() }
}

// The lace is often much smaller than its mirrors, so this closes in on it from all four sides.
pub fn Frame.around_lace(mirrors: [Circle]) -> Frame {
  var frame = Frame.around(mirrors)

  // The lace of one or two mirrors is no more than two points.
  if mirrors.size < 3 { return frame }

  // How finely to search depends on the width, so it searches again if that was far too large.
  loop {
    fine = precision * frame.width
    closer = Frame.around(compass.map(direction => outermost_image(mirrors, direction, fine)))
    if not (closer.width < frame.width / 2.0) { return closer }
    frame = closer
  }
}

// A mirror, or its image in other mirrors. Reflecting the rest of its family in it makes its
// children.
type Image { circle: Circle, reach: F64, family: Size, index: Size }

// The lace lies within the mirrors, and all of it that's in an image lies within that one's
// children. So this keeps replacing the outermost image by its children, until its radius is down
// to `fine`. None of the lace reaches farther in this direction than the circle that's returned.
fn outermost_image(mirrors: [Circle], direction: Point, fine: F64) -> Circle {
  var families: List<List<Circle>> = [mirrors]
  var images = Heap<Image>()
  for index, circle in mirrors {
    images.push(Image { circle, reach: reach_of(circle, direction), family: 0, index }, is_beyond)
  }

  loop {
    parent = images.pop(is_beyond) else panic("each image leaves children")
    if parent.circle.radius <= fine or images.size > max_images { return parent.circle }
    var family = copy families[parent.family]
    for index, edit circle in family {
      if index == parent.index { continue }
      circle = parent.circle.reflect_circle(circle)

      // Between mirrors that overlap, images shrink only until they're the size of the overlap.
      if not (circle.radius < parent.circle.radius) { return parent.circle }
      reach = reach_of(circle, direction)
      images.push(Image { circle, reach, family: families.size, index }, is_beyond)
    }

    families.push(family)
  }
}

fn reach_of(circle: Circle, direction: Point) -> F64 {
  circle.center.dot(direction) + circle.radius
}

fn is_beyond(one: Image, other: Image) -> Bool { one.reach > other.reach }

// Returns a point's position from the top left of a picture that's `size` pixels wide.
pub fn Frame.to_picture(self, point: Point, size: F64) -> Point {
  offset = (point - @center).scale(size / @width)
  vec2(size / 2.0 + offset.x, size / 2.0 - offset.y)
}

pub fn Frame.to_plane(self, position: Point, size: F64) -> Point {
  @center + vec2(position.x - size / 2.0, size / 2.0 - position.y).scale(@width / size)
}

test "a frame is centered on its circles, and fits their longer side" {
  expect Frame.around([Circle(0.0, 1.0, 2.0), Circle(7.0, 1.0, 1.0)])
    == Frame { center: vec2(3.0, 1.0), width: 11.0 }
}

test "four mirrors in a square are framed by the circle through their contacts" {
  corners = [(1.0, 1.0), (-1.0, 1.0), (-1.0, -1.0), (1.0, -1.0)]
  frame = Frame.around_lace(corners.map(((x, y)) => Circle(x, y, 1.0)))
  expect frame.center.length() < 1e-9 and frame.width.is_near(2.2, 0.02)
}

test "up in the plane is the top of the picture" {
  frame = Frame { center: vec2(3.0, 1.0), width: 4.0 }
  expect frame.to_picture(vec2(2.0, 3.0), 100.0) == vec2(25.0, 0.0)
  expect frame.to_plane(vec2(25.0, 0.0), 100.0) == vec2(2.0, 3.0)
}

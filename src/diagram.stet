// The plain SVG diagram of the adjusted circles.
import markup
import ./arrangement { Arrangement }
import ./frame { Frame }
import ./geometry { Circle, Point }
import ./layout { Layout }

const size = 800.0
const max_font_size = 22.0

// A name's font size is at most this many radii, shared among its letters and one to spare. So
// letters that are up to three quarters as wide as their font size fit across the circle.
const radii_per_name = 2.6

// A contact's dot is just large enough to show on the two outlines, and smaller beside a small
// circle, so that it isn't taken for one.
const max_dot_radius = 3.5
const min_circle_to_dot_ratio = 5.0

// Rounding to hundredths of a pixel could move a smaller circle by over a hundredth of its radius.
const min_rounded_radius = 0.72

// These are measured in pixels.
type Shape =
  | outline(circle: Circle, is_pinned: Bool, overlaps: Bool)
  | label(name: Text, at: Point, font_size: F64)
  | dot(Circle)
  | dashes(from: Point, to: Point)

pub fn diagram(layout: Layout, arrangement: Arrangement) -> Text {
  frame = Frame.around(arrangement.circles)
  circles = arrangement.circles.map(circle => Circle {
    center: frame.to_picture(circle.center, size),
    radius: circle.radius * size / frame.width,
  })

  shapes = shapes_of(layout, arrangement, circles)
  elements = if shapes.any(shape => shape.is_too_small_to_round()) {
    in_fine_detail(shapes, circles)
  } else {
    shapes.map(shape => shape.rounded().element())
  }

  svg: Html = """
    <svg xmlns="http://www.w3.org/2000/svg" width="{size}" height="{size}" viewBox="0 0 {size} {size}"
      font-family="sans-serif" text-anchor="middle">
    <rect width="100%" height="100%" fill="white"/>
    {elements}</svg>
    """
  svg.xml() + "\n"
}

// `circles` are the arrangement's, in pixels.
fn shapes_of(layout: Layout, arrangement: Arrangement, circles: [Circle]) -> List<Shape> {
  var shapes = List<Shape>()
  for index, sketch in layout.sketches {
    circle = circles[index]
    overlaps = arrangement.overlaps.any(pair => pair.has(index))
    shapes.push(:outline(circle, sketch.is_pinned, overlaps))
    shapes.push(:label(sketch.name, circle.center, font_size_to_fit(sketch.name, circle)))
  }

  for pair in layout.contacts {
    (one, other) = (circles[pair.first], circles[pair.second])
    if arrangement.unmet.has(pair) {
      shapes.push(:dashes(one.center, other.center))
    } else {
      shapes.push(:dot(dot_between(one, other)))
    }
  }

  shapes
}

fn font_size_to_fit(name: Str, circle: Circle) -> F64 {
  min(max_font_size, radii_per_name * circle.radius / F64(name.char_count() + 1))
}

fn dot_between(one: Circle, other: Circle) -> Circle {
  Circle {
    center: one.center.mix(other.center, one.radius / (one.radius + other.radius)),
    radius: min(max_dot_radius, min(one.radius, other.radius) / min_circle_to_dot_ratio),
  }
}

fn Shape.element(self) -> Html {
  match self {
    :outline(Circle { center, radius }, is_pinned, overlaps) => {
      rim: Html = """
        <circle cx="{center.x}" cy="{center.y}" r="{radius}"/>
        """
      shade = if is_pinned { 0.12 } else { 0.0 }
      if overlaps {
        return "<g stroke='red' stroke-width='2' fill-opacity='{shade}'>{rim}</g>\n"
      }

      "<g stroke='black' fill-opacity='{shade}'>{rim}</g>\n"
    }
    :label(name, at, font_size) =>
      "<text x='{at.x}' y='{at.y}' dy='0.35em' font-size='{font_size}'>{name}</text>\n"
    :dot(Circle { center, radius }) => "<circle cx='{center.x}' cy='{center.y}' r='{radius}'/>\n"
    :dashes(a, b) =>
      "<line x1='{a.x}' y1='{a.y}' x2='{b.x}' y2='{b.y}' stroke='red' stroke-dasharray='6'/>\n"
  }
}

fn Shape.rounded(self) -> Shape {
  match self {
    :outline(circle, is_pinned, overlaps) => :outline(round_circle(circle), is_pinned, overlaps)
    :label(name, at, font_size) => :label(name, at.map(round), round(font_size))
    :dot(dot) => :dot(round_circle(dot))
    :dashes(from, to) => :dashes(from.map(round), to.map(round))
  }
}

fn round(pixels: F64) -> F64 { pixels.round_to(2) }

fn round_circle(circle: Circle) -> Circle {
  Circle { center: circle.center.map(round), radius: round(circle.radius) }
}

fn Shape.is_too_small_to_round(self) -> Bool {
  match self {
    :outline(circle, _, _) => circle.radius < min_rounded_radius
    :label(_, _, font_size) => round(font_size) == 0.0
    :dot(_) | :dashes(_, _) => false
  }
}

// This is for zooming in. It has every digit, even for a huge circle, whose rim has to meet the
// small ones.
fn in_fine_detail(shapes: [Shape], circles: [Circle]) -> List<Html> {
  // A line that widened with the zoom would blot out any small circle near it.
  thin_lines: Html = "<style>circle, line \{ vector-effect: non-scaling-stroke }</style>\n"
  var elements: List<Html> = [thin_lines]
  for shape in shapes {
    shown = if shape is :dot(dot) { Shape.dot(kept_clear(dot, circles)) } else { shape }
    elements.push(shown.element())
  }

  elements
}

// The dot between two huge circles could hide a bead in their slit. So it shrinks until it's either
// outside each circle, or as small as that circle's own dots.
fn kept_clear(dot: Circle, circles: [Circle]) -> Circle {
  var radius = dot.radius
  for circle in circles {
    to_rim = (circle.center - dot.center).length() - circle.radius
    radius = min(radius, max(circle.radius / min_circle_to_dot_ratio, to_rim))
  }

  Circle { ..dot, radius }
}

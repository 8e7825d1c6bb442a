// The plain SVG diagram of the adjusted circles.
import markup
import ./arrangement { Arrangement }
import ./frame { Frame }
import ./geometry { Circle, Point }
import ./layout { Layout, Sketch }

const size = 800.0
const max_font_size = 22.0

// Rounding to hundredths of a pixel could move a smaller circle by over a hundredth of its radius.
const min_coarse_radius = 0.72

// A coarse diagram's numbers are in hundredths of a pixel. A fine one is for zooming in, and has
// every digit, even for a huge circle, whose rim has to meet the small ones.
type Detail = coarse | fine

pub fn diagram(layout: Layout, arrangement: Arrangement) -> Text {
  frame = Frame.around(arrangement.circles)
  circles = arrangement.circles.map(circle => Circle {
    center: frame.to_picture(circle.center, size),
    radius: circle.radius * size / frame.width,
  })

  detail = needed_detail(layout.sketches, circles)
  var shapes: List<Html> = [line_style(detail)]
  for index, sketch in layout.sketches {
    overlaps = arrangement.overlaps.any(pair => pair.has(index))
    shapes.push(outline(circles[index], sketch, overlaps, detail))
    shapes.push(label(circles[index], sketch.name, detail))
  }

  for pair in layout.contacts {
    (one, other) = (circles[pair.first], circles[pair.second])
    is_unmet = arrangement.unmet.has(pair)
    shapes.push(
      if is_unmet { dashes(one, other, detail) } else { dot(one, other, circles, detail) }
    )
  }

  svg: Html = """
    <svg xmlns="http://www.w3.org/2000/svg" width="{size}" height="{size}" viewBox="0 0 {size} {size}"
      font-family="sans-serif" text-anchor="middle">
    <rect width="100%" height="100%" fill="white"/>
    {shapes}</svg>
    """
  svg.xml() + "\n"
}

fn needed_detail(sketches: [Sketch], circles: [Circle]) -> Detail {
  for index, circle in circles {
    is_name_lost = Detail.coarse.round(font_size(circle, sketches[index].name)) == 0.0
    if circle.radius < min_coarse_radius or is_name_lost { return :fine }
  }

  :coarse
}

fn Detail.round(self, pixels: F64) -> F64 {
  if self is :coarse { pixels.round_to(2) } else { pixels }
}

fn Detail.round_point(self, point: Point) -> Point { point.map(pixels => @round(pixels)) }

// A line that widened with the zoom would blot out any small circle near it.
fn line_style(detail: Detail) -> Html {
  if detail is :coarse { return "" }
  "<style>circle, line \{ vector-effect: non-scaling-stroke }</style>\n"
}

fn outline(circle: Circle, sketch: Sketch, overlaps: Bool, detail: Detail) -> Html {
  (center, radius) = (detail.round_point(circle.center), detail.round(circle.radius))
  shape: Html = """
    <circle cx="{center.x}" cy="{center.y}" r="{radius}"/>
    """
  shade = if sketch.is_pinned { 0.12 } else { 0.0 }
  if overlaps {
    return "<g stroke='red' stroke-width='2' fill-opacity='{shade}'>{shape}</g>\n"
  }

  "<g stroke='black' fill-opacity='{shade}'>{shape}</g>\n"
}

fn label(circle: Circle, name: Str, detail: Detail) -> Html {
  (at, height) = (detail.round_point(circle.center), detail.round(font_size(circle, name)))
  "<text x='{at.x}' y='{at.y}' dy='0.35em' font-size='{height}'>{name}</text>\n"
}

// The letters shrink until the name fits inside its circle.
fn font_size(circle: Circle, name: Str) -> F64 {
  min(max_font_size, 2.6 * circle.radius / F64(name.char_count() + 1))
}

fn dot(one: Circle, other: Circle, circles: [Circle], detail: Detail) -> Html {
  point = one.center.mix(other.center, one.radius / (one.radius + other.radius))
  var radius = min(3.5, min(one.radius, other.radius) / 5.0)

  // The dot between two huge circles could hide a bead in their slit.
  if detail is :fine {
    for circle in circles {
      radius =
        min(radius, max(circle.radius / 5.0, (circle.center - point).length() - circle.radius))
    }
  }

  at = detail.round_point(point)
  "<circle cx='{at.x}' cy='{at.y}' r='{detail.round(radius)}'/>\n"
}

fn dashes(one: Circle, other: Circle, detail: Detail) -> Html {
  (from, to) = (detail.round_point(one.center), detail.round_point(other.center))
  "<line x1='{from.x}' y1='{from.y}' x2='{to.x}' y2='{to.y}' stroke='red' stroke-dasharray='6'/>\n"
}

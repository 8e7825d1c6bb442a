// The plain SVG diagram of the adjusted circles.
import markup
import ./arrangement { Arrangement }
import ./frame { Frame }
import ./geometry { Circle }
import ./layout { Layout, Sketch }

const size = 800.0
const max_font_size = 22.0

pub fn diagram(layout: Layout, arrangement: Arrangement) -> Text {
  frame = Frame.around(arrangement.circles)
  circles = arrangement.circles.map(circle => Circle {
    center: frame.to_picture(circle.center, size),
    radius: circle.radius * size / frame.width,
  })

  var shapes = List<Html>()
  for index, sketch in layout.sketches {
    overlaps = arrangement.overlaps.any(pair => pair.has(index))
    shapes.push(outline(circles[index], sketch, overlaps))
    shapes.push(label(circles[index], sketch.name))
  }

  for pair in layout.contacts {
    (one, other) = (circles[pair.first], circles[pair.second])
    shapes.push(if arrangement.unmet.has(pair) { dashes(one, other) } else { dot(one, other) })
  }

  svg: Html = """
    <svg xmlns="http://www.w3.org/2000/svg" width="{size}" height="{size}" viewBox="0 0 {size} {size}"
      font-family="sans-serif" text-anchor="middle">
    <rect width="100%" height="100%" fill="white"/>
    {shapes}</svg>
    """
  svg.xml() + "\n"
}

fn outline(circle: Circle, sketch: Sketch, overlaps: Bool) -> Html {
  shape: Html = """
    <circle cx="{short(circle.center.x)}" cy="{short(circle.center.y)}" r="{short(circle.radius)}"/>
    """
  shade = if sketch.is_pinned { 0.12 } else { 0.0 }
  if overlaps {
    return "<g stroke='red' stroke-width='2' fill-opacity='{shade}'>{shape}</g>\n"
  }

  "<g stroke='black' fill-opacity='{shade}'>{shape}</g>\n"
}

// The letters shrink until the name fits inside its circle.
fn label(circle: Circle, name: Str) -> Html {
  font_size = short(min(max_font_size, 2.6 * circle.radius / F64(name.char_count() + 1)))
  (x, y) = (short(circle.center.x), short(circle.center.y))
  "<text x='{x}' y='{y}' dy='0.35em' font-size='{font_size}'>{name}</text>\n"
}

fn dot(one: Circle, other: Circle) -> Html {
  point = one.center.mix(other.center, one.radius / (one.radius + other.radius))
  radius = min(3.5, min(one.radius, other.radius) / 5.0)
  "<circle cx='{short(point.x)}' cy='{short(point.y)}' r='{short(radius)}'/>\n"
}

fn dashes(one: Circle, other: Circle) -> Html {
  (from, to) = (one.center.map(short), other.center.map(short))
  "<line x1='{from.x}' y1='{from.y}' x2='{to.x}' y2='{to.y}' stroke='red' stroke-dasharray='6'/>\n"
}

fn short(pixels: F64) -> F64 { pixels.round_to(2) }

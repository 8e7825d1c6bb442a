fn Frame.shows(self, point: Point) -> Bool { (point - @center).max_abs_component() < @width / 2.0 }

// Three mirrors that touch make a round pearl, whose rim passes through their contacts.
fn pearl_between(a: Circle, b: Circle, c: Circle) -> Circle {
  total = a.radius + b.radius + c.radius
  var center = vec2(0.0, 0.0)
  for circle in [a, b, c] {
    center += circle.center.scale((total - circle.radius) / (2.0 * total))
  }

  Circle { center, radius: (a.radius * b.radius * c.radius / total).sqrt() }
}

test "the pearls inside a large mirror aren't cut off" {
  mirrors = [
    Circle(0.0, 0.0, 1.0),
    Circle(1.1244, 0.0, 0.1244),
    Circle(1.1621, -0.3304, 0.2081),
    Circle(4.174, -7.812, 7.857),
    Circle(1.481, -0.3124, 0.1113),
  ]
  frame = Frame.around_lace(mirrors)

  // A string of this pearl's copies runs through the large mirror toward its contact with the
  // first.
  var point = pearl_between(mirrors[0], mirrors[1], mirrors[2]).center
  for index in [3, 0, 3, 0, 3, 0, 3, 0, 3] {
    point = mirrors[index].reflect(point)
    expect frame.shows(point)
  }
}

// Random clusters of circles that really do touch, for other modules' tests.
import random
import vectors { vec2 }
import ./geometry { Circle, Pair }
import ./layout { Layout, Sketch }

pub data Packing { circles: List<Circle>, contacts: List<Pair> }

// Returns up to twelve circles, with radii from 1 to `largest`. Each after the second rests on
// two earlier ones that touch.
pub fn Packing.draw(edit rng: random.Rng, largest: F64) -> Packing {
  (left, right) = (largest.pow(rng.float()), largest.pow(rng.float()))
  Packing.draw_on(edit rng, left, right, largest)
}

// The same, but the first two circles have these radii, and touch at the origin.
pub fn Packing.draw_on(edit rng: random.Rng, left: F64, right: F64, largest: F64) -> Packing {
  var circles: List<Circle> = [Circle(-left, 0.0, left), Circle(right, 0.0, right)]
  var contacts: List<Pair> = [Pair { first: 0, second: 1 }]
  for _ in 0..1 + rng.below(10) {
    Pair { first, second } = rng.choice(contacts) else panic("there are contacts")
    side = if rng.below(2) == 0 { 1.0 } else { -1.0 }
    circle = resting_on(circles[first], circles[second], largest.pow(rng.float()), side)
    if circles.any(other => other.overlaps(circle, 1e-6)) { continue }
    for earlier in [first, second] { contacts.push(Pair { first: earlier, second: circles.size }) }
    circles.push(circle)
  }

  Packing { circles, contacts }
}

fn resting_on(one: Circle, other: Circle, radius: F64, side: F64) -> Circle {
  base = one.radius + other.radius
  (near, far) = ((one.radius + radius) / base, (other.radius + radius) / base)
  along = (near * near - far * far + 1.0) / 2.0
  across =
    side * 2.0 * (one.radius * other.radius * radius * (base + radius)).sqrt() / (base * base)
  step = other.center - one.center
  Circle { center: one.center + step.scale(along) + step.perpendicular().scale(across), radius }
}

// Returns each circle's position after those of the two that it rests on.
pub fn Packing.trios(self) -> List<[Size; 3]> {
  @contacts[1..].chunks(2).map(rests => [rests[0].first, rests[1].first, rests[0].second])
}

// Three mirrors that touch make a round pearl, whose rim passes through their contacts.
pub fn pearl_between(a: Circle, b: Circle, c: Circle) -> Circle {
  total = a.radius + b.radius + c.radius
  var center = vec2(0.0, 0.0)
  for circle in [a, b, c] {
    center += circle.center.scale((total - circle.radius) / (2.0 * total))
  }

  Circle { center, radius: (a.radius * b.radius * c.radius / total).sqrt() }
}

// Pins some circles as they are. The others' numbers are each off by up to a third of the smallest
// radius among that circle and those it touches.
pub fn Packing.sketched(self, edit rng: random.Rng) -> Layout {
  var sketches = List<Sketch>()
  for index, exact in @circles {
    smallest = @contacts
        .filter(pair => pair.has(index))
        .map(pair => min(@circles[pair.first].radius, @circles[pair.second].radius))
        .min()
      else panic("every circle touches another")
    is_pinned = rng.below(3) == 0
    reach = if is_pinned { 0.0 } else { smallest / 3.0 }
    slips = List.filled_by(3, _ => reach * (2.0 * rng.float() - 1.0))
    circle = Circle(exact.center.x + slips[0], exact.center.y + slips[1], exact.radius + slips[2])
    sketches.push(Sketch { name: "c{index}", circle, is_pinned })
  }

  Layout { sketches, contacts: @contacts }
}

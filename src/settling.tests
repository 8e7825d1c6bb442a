import math { pi, tau }
import random

fn settled(text: Str) -> List<Circle> {
  rough = layout.parse(text)
  settle(rough.sketches, rough.contacts)
}

test "circles that need no change get none" {
  expect settled("circle a 0 0 1\ncircle b 3 0 2\ncircle c 0 9 1\ntouch a b")
    == [Circle(0.0, 0.0, 1.0), Circle(3.0, 0.0, 2.0), Circle(0.0, 9.0, 1.0)]
}

test "a free circle reaches a pinned one half by moving and half by growing" {
  circles = settled("circle a 0 0 1 pinned\ncircle b 3 0 1\ntouch a b")
  expect circles[0] == Circle(0.0, 0.0, 1.0)
  expect circles[1].center.x.is_near(2.5, 1e-9) and circles[1].radius.is_near(1.5, 1e-9)
}

test "circles that overlap are pushed apart, even from the same center" {
  circles = settled("circle a 0 0 2 pinned\ncircle b {each(0, 1, 2)} 0 1")
  expect circles[0] == Circle(0.0, 0.0, 2.0)
  expect circles[0].touches(circles[1], 1e-9)
}

test "four circles that all touch obey Descartes' theorem" {
  circles = settled("""
    circle a 0 10 8
    circle b -9 -5 9.5
    circle c 8 -6 7
    circle d 1 0 2
    ring a b c
    touch d a b c
    """)
  bends = circles.map(circle => 1.0 / circle.radius)
  expect bends.sum().powi(2).is_near(2.0 * bends.sum(bend => bend * bend), 1e-9)
}

test "a rough flower closes up, in any units" (seed: u32, extra_petals: u8, exponent: i8) {
  var rng = random.new(seed)
  count = 3 + Int(extra_petals) % 20
  unit = F64(10).powi(Int(exponent) % 10)
  sine = (pi / F64(count)).sin()
  radius = unit * sine / (1.0 - sine)
  var sketches: List<Sketch> = [
    Sketch { name: "", circle: Circle(0.0, 0.0, unit), is_pinned: true },
  ]
  var contacts = List<Pair>()
  for petal in 1..=count {
    angle = tau * (F64(petal) + 0.3 * rng.float()) / F64(count)
    center = vec2(angle.cos(), angle.sin()).scale(unit + radius * (0.7 + 0.6 * rng.float()))
    circle = Circle { center, radius: radius * (0.7 + 0.6 * rng.float()) }
    sketches.push(Sketch { name: "", circle })
    contacts.push(Pair { first: 0, second: petal })
    contacts.push(Pair { first: max(petal - 1, 1), second: if petal == 1 { count } else { petal } })
  }

  circles = settle(sketches, contacts)
  for pair in contacts {
    expect circles[pair.first].touches(circles[pair.second], 1e-9)
  }
}

import math { pi, tau }
import random
import vectors { vec2 }
import ./layout { Sketch, parse }
import ./packings { Packing }
import ./samples { doily, flower, gasket, posy, trio, twins, vise }
import ./scribbles { Scribbles, layout_of }

const tolerance: Tolerance = 0.001

const four_touching = """
  circle a 0 10 8
  circle b -9 -5 9.5
  circle c 8 -6 7
  circle d 1 0 2
  ring a b c
  touch d a b c
  """

fn arranged(text: Str) -> Arrangement { arrange(parse(text), tolerance) }

test "five circles can't all touch, so only the farthest contact is given up" {
  adjusted = arranged(four_touching + "\ncircle e 3 1 1\ntouch e b a c d")
  expect adjusted.unmet == [Pair { first: 1, second: 4 }] and adjusted.overlaps.is_empty()
}

test "a contact that's given up leaves no trace on the circles" {
  possible = four_touching + "\ncircle e 3 1 1\ntouch e a c d"
  expect arranged(possible + " b").circles == arranged(possible).circles
}

test "a sketch that's within the tolerance stays as it is, if no search can meet its contacts" {
  rough = parse("""
    circle heart 0 0 1
    circle a 1.23 0 0.25 pinned
    circle b 0 1.83 1 pinned
    circle c -1.2 0 0.25 pinned
    circle d 0 -1.81 1 pinned
    touch heart a b c d
    """)
  adjusted = arrange(rough, 0.25)
  expect adjusted.circles[0] == Circle(0.0, 0.0, 1.0)
  expect adjusted.unmet.is_empty() and adjusted.overlaps.is_empty()
}

test "three circles sketched in a straight line still close into a ring" {
  adjusted = arranged("circle a 0 0 1\ncircle b 2 0 1\ncircle c 4 0 1\nring a b c")
  expect adjusted.unmet.is_empty() and adjusted.overlaps.is_empty()
  expect adjusted.circles.all(circle => circle.radius > 0.1)
}

test "pinned circles that overlap are listed, and the others are still adjusted" {
  adjusted = arranged("circle a 0 0 1 pinned\ncircle b 1 0 1 pinned\ncircle c 0 3 1\ntouch c a b")
  expect adjusted.overlaps == [Pair { first: 0, second: 1 }] and adjusted.unmet.is_empty()
}

test "a speck gets out from the middle of a huge circle" {
  adjusted = arranged("circle a 0 0 1e6 pinned\ncircle b 0 0 1")
  expect adjusted.overlaps.is_empty() and adjusted.circles[1].radius > 0.1
}

test "a circle that's wedged among pinned ones gets out, and contacts are still met" {
  adjusted = arranged("""
    circle a 1 5 3.5 pinned
    circle b 6 5 2 pinned
    circle c 5 1 3 pinned
    circle wedged 4.3 3.9 0.1
    circle far -5 5 1
    touch far a
    """)
  expect adjusted.unmet.is_empty() and not adjusted.overlaps.any(pair => pair.has(3))
  wedged = adjusted.circles[3]
  expect wedged.center.x - wedged.radius > 8.0  // That's the right edge of b and c.
}

test "whatever is sketched, pins hold and the lists tell the truth" (scribbles: Scribbles) {
  rough = layout_of(scribbles)
  adjusted = arrange(rough, tolerance)
  for second, b in adjusted.circles {
    expect b.radius > 0.0 and b.radius.is_finite() and b.center.is_finite()
    if scribbles[second].is_pinned { expect b == rough.sketches[second].circle }
    for first, a in adjusted.circles[..second] {
      pair = Pair { first, second }
      distance = (a.center.x - b.center.x).hypot(a.center.y - b.center.y)
      gap = (distance - a.radius - b.radius) / min(a.radius, b.radius)
      expect adjusted.unmet.has(pair) == (rough.contacts.has(pair) and gap.abs() > 0.001)
      expect adjusted.overlaps.has(pair) == (gap < -0.001)

      // There's always room for a free circle somewhere.
      if gap < -0.001 {
        expect scribbles[first].is_pinned and scribbles[second].is_pinned
      }
    }
  }
}

fn expect_sizes_kept(rough: Layout, circles: [Circle]) {
  for index, sketch in rough.sketches {
    expect sketch.circle.radius / 10.0 <= circles[index].radius <= sketch.circle.radius * 10.0
  }
}

test "whatever is sketched, no circle is resized more than tenfold" (scribbles: Scribbles) {
  rough = layout_of(scribbles)
  expect_sizes_kept(rough, arrange(rough, tolerance).circles)
}

// These are pinned, and each gap between them has room for a radius of 0.16.
fn honeycomb(side: Size = 4) -> List<Sketch> {
  List.filled_by(side * side, index => {
    (row, column) = (index / side, index % side)
    circle = Circle(F64(2 * column + row % 2), 1.732 * F64(row), 0.99)
    Sketch { name: "", circle, is_pinned: true }
  })
}

// Returns circles of many sizes, strewn over a honeycomb that has a few loose cells.
fn crowd(seed: u32) -> Layout {
  var rng = random.new(seed), sketches = honeycomb()
  for edit sketch in sketches { sketch.is_pinned = rng.below(7) > 0 }
  for _ in 0..1 + rng.below(14) {
    circle = Circle(7.0 * rng.float(), 5.0 * rng.float(), 4.0 / F64(300).pow(rng.float()))
    sketches.push(Sketch { name: "", circle })
  }

  Layout { sketches, contacts: [] }
}

fn expect_pushed_clear(rough: Layout) {
  adjusted = arrange(rough, tolerance)
  expect adjusted.overlaps.is_empty()
  expect_sizes_kept(rough, adjusted.circles)
}

test "crowded circles all get clear, and none is resized more than tenfold" (seed: u32) {
  expect_pushed_clear(crowd(seed))
}

test "a circle that's too large for its gap is lifted out, and a bead in its way isn't" {
  sketches = honeycomb(8) + parse("circle large 8 5.774 2\ncircle bead 8 5.564 0.04").sketches
  [.., large, bead] =
    arrange(Layout { sketches, contacts: [] }, tolerance).circles else panic("there are 66 circles")
  expect large.radius == 2.0 and large.center.x - large.radius > 16.0
  expect bead == Circle(8.0, 5.564, 0.04)
}

test "a circle that's wedged only once another is lifted out is lifted out too" {
  expect_pushed_clear(parse("""
    circle a 2 0 0.9742 pinned
    circle b 4 0 0.9742 pinned
    circle c 6 0 0.9742 pinned
    circle d 1 1.732051 0.9742 pinned
    circle e 3 1.732051 0.9742 pinned
    circle f 5 1.732051 0.9742 pinned
    circle g 0 3.464102 0.9742
    circle h 2 3.464102 0.9742 pinned
    circle i 4 3.464102 0.9742 pinned
    circle j 6.638 4.359 0.764
    circle k 5.235 3.447 0.0175
    circle l 2.605 2.111 2.21
    circle m 2.694 1.69 1.86
    circle n 0.419 2.599 0.0239
    circle o 5.276 0.166 0.181
    circle p 3.2 3.947 0.0297
    """))
}

// Returns true if these circles are what comes of leaving out `count` of the layout's contacts.
fn comes_without(rough: Layout, count: Int, circles: [Circle]) -> Bool {
  if count == 0 { return arrange(rough, tolerance).circles == circles }
  rough.contacts.any(left_out => {
    contacts = rough.contacts.filter(pair => pair != left_out)
    comes_without(Layout { ..rough, contacts }, count - 1, circles)
  })
}

test "whatever is sketched, the unmet contacts leave no trace" (scribbles: Scribbles) {
  var rough = layout_of(scribbles)
  adjusted = arrange(rough, tolerance)
  rough.contacts.retain(pair => not adjusted.unmet.has(pair))

  // A few more may have been given up, and not be listed, as the next test shows.
  counts = List.filled_by(rough.contacts.size + 1, count => count)
  expect counts.any(count => comes_without(rough, count, adjusted.circles))
}

test "a contact that's given up isn't listed if its circles come to touch anyway" {
  heap = ["a", "b", "c", "d", "e", "f"].map(name => "circle {name} 0 0 0.5\n").join("")
  kept = heap + "touch b a c\ntouch d c\ntouch e a c\n"
  adjusted = arranged(kept + "touch f a b d")
  expect adjusted.unmet == [Pair { first: 3, second: 5 }]
  expect adjusted.circles == arranged(kept + "touch f b").circles
}

test "the examples meet all their contacts, close to where they were sketched" {
  rough = parse(each(gasket, flower, doily))
  adjusted = arrange(rough, tolerance)
  expect adjusted.unmet.is_empty() and adjusted.overlaps.is_empty()
  for index, sketch in rough.sketches {
    expect sketch.circle.contains(adjusted.circles[index].center)
  }
}

test "the examples meet all their contacts at any tolerance that's accepted" (accepted: Tolerance) {
  adjusted = arrange(parse(each(gasket, flower, doily)), accepted)
  expect adjusted.unmet.is_empty() and adjusted.overlaps.is_empty()
}

test "a mistaken contact across the doily is listed, and doesn't shrink a circle to a speck" {
  adjusted = arranged(doily + "touch CD EA")
  expect adjusted.unmet == [Pair { first: 10, second: 14 }]
  expect adjusted.circles == arranged(doily).circles
}

test "no contact that's added to an example resizes a circle more than tenfold" {
  set_time_limit(120s)
  var rough = parse(each(gasket, flower, doily))
  second = each(1..rough.sketches.size)
  rough.contacts.push_unique(Pair { first: each(0..second), second })
  adjusted = arrange(rough, tolerance)
  expect adjusted.overlaps.is_empty()
  expect_sizes_kept(rough, adjusted.circles)
}

test "a circle can come out exactly ten times larger or smaller, but no more" {
  (c, drawn, is_met) = each(
    ("0 20 10", 0.2, true),  // This needs a radius of 2.
    ("0 20 10", 0.1999999, false),
    ("0 2.75 0.25", 3.75, true),  // This needs a radius of 0.375.
    ("0 2.75 0.25", 3.7500001, false),
  )
  y = (drawn * (drawn + 30.0)).sqrt()
  rough = parse(twins + "circle c {c} pinned\ncircle d 0 {y} {drawn}\ntouch d a b c")
  adjusted = arrange(rough, 1e-12)
  expect adjusted.unmet.is_empty() == is_met
  expect_sizes_kept(rough, adjusted.circles)
}

test "a circle that would have to grow too much to reach another moves to it" {
  rough = parse("circle a 0 0 1 pinned\ncircle b {each(30, 300, 1_000_000)} 0 1\ntouch a b")
  adjusted = arrange(rough, tolerance)
  expect adjusted.unmet.is_empty()
  expect_sizes_kept(rough, adjusted.circles)
}

test "a stray bead moves to the flower, whose petals still resize to fit" {
  rough = parse(flower + "circle bead 0 100 0.2\ntouch bead a")
  adjusted = arrange(rough, tolerance)
  expect adjusted.unmet.is_empty()
  expect_sizes_kept(rough, adjusted.circles)
}

test "a circle shrinks to fit a gap within the limit, and otherwise has to leave it" {
  (drawn, stays) = each((19, true), (21, false))
  rough = parse(trio + "circle d 0 8 {drawn}")
  expect_pushed_clear(rough)
  expect arrange(rough, tolerance).circles[3].contains(vec2(0.0, 8.0)) == stays
}

test "a bead between a small circle and a huge one doesn't keep them from touching" {
  adjusted = arranged("""
    circle small 0 0 1 pinned
    circle bead 1.0076 0 0.0076
    circle huge 495.146 80.262 500.609
    ring small bead huge
    """)
  expect adjusted.unmet.is_empty() and adjusted.overlaps.is_empty()
}

// The seeds are fixed, since no search can promise this. Ours misses about one sketch in 20,000.
test "a close sketch of circles that can touch meets every contact, whatever their sizes" {
  var rng = random.new(u32(each(0..500)))
  packing = Packing.draw(edit rng, largest: F64(10).powi(rng.below(7)))
  adjusted = arrange(packing.sketched(edit rng), tolerance)
  expect adjusted.unmet.is_empty() and adjusted.overlaps.is_empty()
}

test "a wedged circle keeps the contact that it was sketched closest to" {
  adjusted = arranged(vise + "circle wedged 4.3 3.9 0.1\ntouch wedged a b c")
  expect not adjusted.unmet.has(Pair { first: 0, second: 3 })
}

fn expect_closest_contact_wins(rough: Layout) {
  closest = rough.contacts.min_by(pair => {
    (a, b) = (rough.sketches[pair.first].circle, rough.sketches[pair.second].circle)
    a.clearance(b).abs() / (a.radius + b.radius)
  }) else return

  if arrange(Layout { ..rough, contacts: [closest] }, tolerance).unmet.is_empty() {
    expect not arrange(rough, tolerance).unmet.has(closest)
  }
}

test "the closest contact is met if it could be alone, whatever is sketched" (
  scribbles: Scribbles,
) {
  expect_closest_contact_wins(layout_of(scribbles))
}

test "the closest contact is met if it could be alone, wherever a circle is wedged" (seed: u32) {
  var rng = random.new(seed)
  (x, y, radius) = (3.3 + 2.0 * rng.float(), 2.9 + 2.0 * rng.float(), 0.01 + rng.float())
  expect_closest_contact_wins(parse(vise + "circle d {x} {y} {radius}\ntouch d a b c"))
}

// The free circle is balanced between the others, so it has to be shaken.
const balanced = "circle p 99 0 1 pinned\ncircle q 101 0 1 pinned\ncircle s 100 0 1\ntouch s p q\n"

test "a contact far away changes neither a lone circle nor the posy" {
  other = each("circle moon 20 20 5\n", posy)
  expect arranged(balanced + other).circles == arranged(balanced).circles + arranged(other).circles
}

// Shuffles two layouts together, keeping the order within each. Also returns the positions that
// each one's circles get.
fn interleaved(layouts: [Layout; 2], seed: u32) -> (Layout, List<List<Size>>) {
  var sides = List.filled(layouts[0].sketches.size, 0) + List.filled(layouts[1].sketches.size, 1)
  var rng = random.new(seed)
  rng.shuffle(edit sides)
  var whole = Layout { sketches: [], contacts: [] }, positions = List.filled(2, List<Size>())
  for position, side in sides {
    whole.sketches.push(layouts[side].sketches[positions[side].size])
    positions[side].push(position)
  }

  for side, part in layouts {
    for pair in part.contacts {
      (first, second) = (positions[side][pair.first], positions[side][pair.second])
      whole.contacts.push(Pair { first, second })
    }
  }

  (whole, positions)
}

test "whatever is sketched, parts that are far apart come out as they would alone" (
  near: Scribbles,
  far: Scribbles,
  seed: u32,
) {
  var layouts = [layout_of(near), layout_of(far)]
  for edit sketch in layouts[1].sketches { sketch.circle.center.y += 10_000.0 }
  (whole, positions) = interleaved(layouts, seed)
  circles = arrange(whole, tolerance).circles
  for side, part in layouts {
    // Where a wedged circle starts again depends on all the others.
    if lift_out_wedged(part.sketches, tolerance) != part.sketches { continue }
    expect positions[side].map(position => circles[position]) == arrange(part, tolerance).circles
  }
}

test "a contact that's given up doesn't join two parts" {
  adjusted = arranged(gasket + balanced + "touch {each("left", "heart")} p")
  expect adjusted.unmet.size == 1
  expect adjusted.circles == arranged(gasket).circles + arranged(balanced).circles
}

test "a wedged circle starts again to the right of every part, and moves no other" {
  rough = parse(vise + "circle wedged 4.3 3.9 0.1\ncircle moon 200 200 5\n")
  [.., wedged, moon] = arrange(rough, tolerance).circles else panic("there are five circles")
  expect wedged.center.x - wedged.radius > 205.0 and moon == Circle(200.0, 200.0, 5.0)
}

test "a part that runs into another pushes it aside, and leaves a third alone" {
  pair = "circle a 0 0 1 pinned\ncircle b 5 0 1\ntouch a b\ncircle bystander 3 2 0.5\n"
  adjusted = arranged(pair + balanced)
  expect adjusted.unmet.is_empty() and adjusted.overlaps.is_empty()
  expect adjusted.circles[2] != Circle(3.0, 2.0, 0.5)
  expect adjusted.circles == arranged(pair).circles + arranged(balanced).circles
}

test "a contact is given up if it would take a circle onto another part's pin" {
  adjusted = arranged(trio + "circle d 0 -5 0.5\ncircle pin 0 8 0.1 pinned\ntouch d a b c")
  expect adjusted.unmet == [Pair { first: 2, second: 3 }] and adjusted.overlaps.is_empty()
}

// Spaces equal beads at a distance of 100, to two decimals, around a heart that touches them all.
fn necklace(count: Size, radius: F64, heart: F64) -> Layout {
  var text = "circle heart 0 0 {heart} pinned\n", beads = ""
  for index in 0..count {
    angle = tau * F64(index) / F64(count)
    (x, y) = (100.0 * angle.cos(), 100.0 * angle.sin())
    text += "circle c{index} {x.to_fixed(2)} {y.to_fixed(2)} {radius}\n"
    beads += " c{index}"
  }

  parse(text + "ring{beads}\ntouch heart{beads}")
}

test "a necklace meets every contact if equal beads would, within the size limit" (seed: u32) {
  set_time_limit(120s)
  var rng = random.new(seed)
  (count, heart) = (3 + rng.below(38), 5.0 + 145.0 * rng.float())
  sine = (pi / F64(count)).sin()
  radius = heart * sine / (1.0 - sine) * F64(9).pow(2.0 * rng.float() - 1.0)
  adjusted = arrange(necklace(count, radius, heart), tolerance)
  expect adjusted.unmet.is_empty() and adjusted.overlaps.is_empty()
}

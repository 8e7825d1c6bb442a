// The gaps between touching mirrors, which is where every escaped point lands.
//
// Joining the centers of touching mirrors draws a graph in the plane. Each of its faces holds one
// gap, and the mirrors at the face's corners are that gap's walls.
import math { pi, tau }
import ./geometry { Circle, Pair, Point, pairs_where }
import ./mirrors { Mirrors }

// Powers that differ by less than this share are equal, so that rounding can't keep both of a
// square's diagonals.
const tie = 0.001

// The walls include those of any islands in the gap. Only the space around everything isn't closed.
pub data Gap { walls: [Size], is_closed: Bool }

// `bounds` covers the outline, and rules out most points quickly.
type ClosedGap { outline: List<Point>, bounds: Circle, walls: List<Size> }

// The closed gaps are in order of size, so the first that encloses a point is the innermost.
pub type Gaps { closed: List<ClosedGap> = [], outer_walls: List<Size> = [] }

pub fn Gaps.between(mirrors: Mirrors) -> Gaps {
  var gaps = Gaps {}, islands = List<List<Size>>()
  for corners in faces(counterclockwise_neighbors(mirrors)) {
    outline = corners.map(corner => mirrors.circles[corner].center)
    walls = Set.of(corners).keys()
    if is_outer(outline) {
      islands.push(walls)
    } else {
      gaps.closed.push(ClosedGap { bounds: bounds_of(outline), outline, walls })
    }
  }

  gaps.closed.sort_by(gap => gap.bounds.radius)
  for shore in islands { gaps.add_island(shore, mirrors.circles[shore[0]].center) }
  gaps
}

pub inline fn Gaps.at(self, point: Point) -> Gap {
  for gap in @closed {
    if gap.encloses(point) { return Gap { walls: gap.walls, is_closed: true } }
  }

  Gap { walls: @outer_walls, is_closed: false }
}

// An island is a cluster of touching mirrors. `center` is that of the first one on its shore.
fn Gaps.add_island(edit self, shore: [Size], center: Point) {
  host = @closed.find_where(gap => not gap.walls.has(shore[0]) and gap.encloses(center))
  if host is some(index) { @closed[index].walls.extend(shore) } else { @outer_walls.extend(shore) }
}

// A ray from inside a polygon crosses its sides an odd number of times.
fn ClosedGap.encloses(self, point: Point) -> Bool {
  if not @bounds.contains(point) { return false }
  var is_inside = false, from = @outline[@outline.size - 1] - point
  for corner in @outline {
    to = corner - point
    if (from.y > 0.0) != (to.y > 0.0) and from.cross(to) * (to.y - from.y) > 0.0 {
      is_inside = not is_inside
    }

    from = to
  }

  is_inside
}

fn bounds_of(outline: [Point]) -> Circle {
  var low = outline[0], high = outline[0]
  for corner in outline {
    low = low.min(corner)
    high = high.max(corner)
  }

  Circle { center: low.mix(high, 0.5), radius: (high - low).length() / 2.0 }
}

fn counterclockwise_neighbors(mirrors: Mirrors) -> List<List<Size>> {
  circles = mirrors.circles
  var neighbors = List.filled(circles.size, List<Size>())
  for pair in pairs_where(circles, (one, other) => one.touches(other, mirrors.tolerance)) {
    if is_parted(circles, pair) { continue }
    neighbors[pair.first].push(pair.second)
    neighbors[pair.second].push(pair.first)
  }

  for index, edit around in neighbors {
    around.sort_by(other => bearing(circles[index].center, circles[other].center))
  }

  neighbors
}

// Two mirrors can be within the tolerance and still have another in the slit between them. The line
// that joined them could then cross others, and the graph would have no faces. So they're joined
// only if no other mirror is as near the slit as they are, which makes this a Gabriel graph.
fn is_parted(circles: [Circle], pair: Pair) -> Bool {
  // The slit's power is the same from both, but from a huge one, rounding would swamp it.
  var small = circles[pair.first], large = circles[pair.second]
  if large.radius < small.radius { swap(edit small, edit large) }
  lead =
    (small.radius.powi(2) - large.radius.powi(2)) / (large.center - small.center).length_squared()
  slit = small.center.mix(large.center, (1.0 + lead) / 2.0)
  own = power(small, slit)
  for index, circle in circles {
    if not pair.has(index) and power(circle, slit) <= own + tie * own.abs() { return true }
  }

  false
}

// Measures how near a point is, by the squared length of its tangent to the circle.
fn power(circle: Circle, point: Point) -> F64 {
  (point - circle.center).length_squared() - circle.radius.powi(2)
}

// Returns each face's corners in order, with the face on their left.
fn faces(neighbors: [List<Size>]) -> List<List<Size>> {
  var found = List<List<Size>>(), walked = Set<(Size, Size)>()
  for from, around in neighbors {
    if around.is_empty() { found.push([from]) }
    for to in around {
      if not walked.has((from, to)) { found.push(walk_face(neighbors, (from, to), edit walked)) }
    }
  }

  found
}

// Takes the sharpest left turn at each corner until it's back where it began.
fn walk_face(
  neighbors: [List<Size>],
  start: (Size, Size),
  edit walked: Set<(Size, Size)>,
) -> List<Size> {
  var corners = List<Size>(), side = start
  while not walked.has(side) {
    walked.add(side)
    (from, to) = side
    corners.push(from)
    around = neighbors[to]
    back = around.find(from) else panic("touching is mutual")
    side = (to, around[(back - 1).floor_mod(around.size)])
  }

  corners
}

// The angles inside a polygon average less than a straight line, and those outside it more.
fn is_outer(corners: [Point]) -> Bool {
  var total = 0.0
  for index, corner in corners {
    before = corners[(index - 1).floor_mod(corners.size)]
    after = corners[(index + 1) % corners.size]
    angle = bearing(corner, before) - bearing(corner, after)
    total += if angle > 0.0 { angle } else { angle + tau }
  }

  total > pi * F64(corners.size)
}

fn bearing(from: Point, to: Point) -> F64 { (to.y - from.y).atan2(to.x - from.x) }

// Circles that are fit to be mirrors, and the path of a point that's reflected through them.
import ./geometry { Circle, Point, Tolerance }

pub spec fn are_apart(circles: [Circle], tolerance: Tolerance) -> Bool {
  every second in 0..circles.size {
    every first in 0..second { not circles[first].overlaps(circles[second], tolerance) }
  }
}

// A print can only be made from one of these.
pub type Mirrors { pub readonly circles: List<Circle>, pub readonly tolerance: Tolerance }
  claim are_apart(@circles, @tolerance)

// Returns none if any two circles overlap by more than the tolerance.
pub fn Mirrors.of(circles: [Circle], tolerance: Tolerance) -> Mirrors? {
  claim (result is not none) == are_apart(circles, tolerance)
  claim if result is some(mirrors) {
    identical(mirrors.circles[..], circles) and identical(mirrors.tolerance, tolerance)
  }

  for second in 0..circles.size {
    for first in 0..second {
      if circles[first].overlaps(circles[second], tolerance) { return none }
    }
  }

  Mirrors { circles, tolerance }
}

// Where a point ends up, and how much its surroundings were enlarged on the way. A point that hits
// a mirror's exact center escapes to infinity, and then neither field is finite.
pub data Escape { point: Point, magnification: F64 }

// Reflects a point until it's outside the mirrors, and records them in `sequence`. Returns none if
// it's still inside one after `limit` reflections.
pub fn Mirrors.follow(self, start: Point, limit: Size, edit sequence: List<Size>) -> Escape? {
  // No point is reflected through the same circle twice in a row.
  claim every step in 1..sequence.size { sequence[step - 1] != sequence[step] }

  // Each reflection is through a circle that contains the point at that moment.
  claim is_path(@circles, start, sequence)

  // It stops only at the limit, or where no other circle contains the point.
  claim sequence.size <= limit and (result is not none or sequence.size == limit)
  claim if result is some(escape) {
    identical(escape.point, image(@circles, start, sequence)) and every index in 0..@circles.size {
      sequence.last() == index or not @circles[index].contains(escape.point)
    }
  }

  // The outcome depends on the point alone, and not on what was in `sequence` before.
  claim sequence == reflections(@circles, start, limit)
  claim identical(result, escape_after(@circles, start, sequence))

  sequence.clear()
  var point = start, magnification = 1.0
  while @next_mirror(point, sequence.last()) is some(index) {
    invariant every step in 1..sequence.size { sequence[step - 1] != sequence[step] }
    invariant sequence.size <= limit and is_path(@circles, start, sequence)
    invariant identical(point, image(@circles, start, sequence))
    invariant identical(magnification, enlargement(@circles, start, sequence))
    invariant sequence == reflections(@circles, start, sequence.size)

    if sequence.size == limit { return none }
    magnification *= @circles[index].magnification(point)
    point = @circles[index].reflect(point)
    sequence.push(index)
  }

  proof escaped_points_stay_out(@circles, start, sequence.size, limit)
  Escape { point, magnification }
}

// Rounding can leave a point just inside the mirror that it came out of, so that one is skipped.
fn Mirrors.next_mirror(self, point: Point, previous: Size?) -> Size? {
  claim result == first_mirror(@circles, point, previous)

  for index, circle in @circles {
    if circle.contains(point) and previous != index { return index }
  }

  none
}

// Where a point is after these reflections.
spec fn image(circles: [Circle], start: Point, sequence: [Size]) -> Point {
  last = sequence.last() else return start
  circle = circles.get(last) else return start
  circle.reflect(image(circles, start, sequence[..sequence.size - 1]))
}

spec fn is_path(circles: [Circle], start: Point, sequence: [Size]) -> Bool {
  last = sequence.last() else return true
  circle = circles.get(last) else return false
  earlier = sequence[..sequence.size - 1]
  is_path(circles, start, earlier) and circle.contains(image(circles, start, earlier))
}

// The first `limit` mirrors that a point is reflected through, or all of them if it escapes sooner.
pub spec fn reflections(circles: [Circle], start: Point, limit: Int) -> [Size] {
  claim result.size <= max(limit, 0)

  if limit <= 0 { return [] }
  earlier = reflections(circles, start, limit - 1)
  next = first_mirror(circles, image(circles, start, earlier), earlier.last()) else return earlier
  earlier + [next]
}

// Where these reflections let a point out, or none if it's due another.
pub spec fn escape_after(circles: [Circle], start: Point, sequence: [Size]) -> Escape? {
  point = image(circles, start, sequence)
  if first_mirror(circles, point, sequence.last()) is not none { return none }
  Escape { point, magnification: enlargement(circles, start, sequence) }
}

spec fn first_mirror(circles: [Circle], point: Point, previous: Size?) -> Size? {
  for index, circle in circles {
    if previous != index and circle.contains(point) { return Size.of(index) }
  }

  none
}

spec fn enlargement(circles: [Circle], start: Point, sequence: [Size]) -> F64 {
  last = sequence.last() else return 1.0
  circle = circles.get(last) else return 1.0
  earlier = sequence[..sequence.size - 1]
  enlargement(circles, start, earlier) * circle.magnification(image(circles, start, earlier))
}

proof fn escaped_points_stay_out(circles: [Circle], start: Point, count: Int, limit: Int) {
  require 0 <= count <= limit
  require escape_after(circles, start, reflections(circles, start, count)) is not none
  decreases limit
  claim reflections(circles, start, limit) == reflections(circles, start, count)

  if count < limit { escaped_points_stay_out(circles, start, count, limit - 1) }
}

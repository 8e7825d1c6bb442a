// Circles in the plane: when they touch or overlap, and how they reflect.
import vectors { Vec2, vec2 }

pub type Point = Vec2<F64>

// How far two circles may be from an exact touch, as a fraction of the smaller one's radius. Any
// finer, and rounding alone would make good contacts look unmet.
pub type Tolerance = F64 where 1e-12 <= it < 1.0, "must be at least 1e-12 and below 1"

pub data Circle { center: Point, radius: F64 }

// The positions of two circles in a list.
pub data Pair { first: Size, second: Size }

pub fn Circle.new(x: F64, y: F64, radius: F64) -> Circle { Circle { center: vec2(x, y), radius } }

// A point on the rim is its own reflection, so it counts as outside.
pub fn Circle.contains(self, point: Point) -> Bool {
  (point - @center).length_squared() < @radius * @radius
}

// Returns the distance between the two rims, which is negative if the disks overlap.
pub fn Circle.clearance(self, other: Circle) -> F64 {
  (other.center - @center).length() - (@radius + other.radius)
}

fn Circle.allowance(self, other: Circle, tolerance: Tolerance) -> F64 {
  tolerance * min(@radius, other.radius)
}

pub fn Circle.touches(self, other: Circle, tolerance: Tolerance) -> Bool {
  @clearance(other).abs() <= @allowance(other, tolerance)
}

// The test is negated so that a clearance that isn't a number counts as an overlap.
pub fn Circle.overlaps(self, other: Circle, tolerance: Tolerance) -> Bool {
  // Two circles that count as touching never stop the print, and any others that cross always do.
  claim not (result and @touches(other, tolerance))
  claim result or @touches(other, tolerance) or @clearance(other) > 0.0

  not (@clearance(other) >= -@allowance(other, tolerance))
}

// Returns how many times larger a tiny shape at `point` becomes when it's reflected.
pub fn Circle.magnification(self, point: Point) -> F64 {
  @radius * @radius / (point - @center).length_squared()
}

// Turns a point inside out. It stays on its ray from the center, and its distances before and
// after multiply to the radius squared.
pub fn Circle.reflect(self, point: Point) -> Point {
  @center + (point - @center).scale(@magnification(point))
}

// Returns the circle that the other one's rim is reflected onto.
pub fn Circle.reflect_circle(self, other: Circle) -> Circle {
  offset = other.center - @center
  ratio = @radius * @radius / (offset.length_squared() - other.radius * other.radius)
  Circle { center: @center + offset.scale(ratio), radius: ratio.abs() * other.radius }
}

pub fn Pair.has(self, index: Size) -> Bool { @first == index or @second == index }

pub fn Pair.touches(self, circles: [Circle], tolerance: Tolerance) -> Bool {
  circles[@first].touches(circles[@second], tolerance)
}

// Returns each pair that passes the test once, with the earlier circle first.
pub fn pairs_where(circles: [Circle], is_wanted: fn(Circle, Circle) -> Bool) -> List<Pair> {
  claim every pair in result {
    pair.first < pair.second < circles.size and is_wanted(circles[pair.first], circles[pair.second])
  }

  claim every second in 0..circles.size {
    every first in 0..second {
      if is_wanted(circles[first], circles[second]) { result.has(Pair { first, second }) }
    }
  }

  claim is_in_order(result)

  var pairs = List<Pair>()
  for first, circle in circles {
    invariant is_in_order(pairs) and every pair in pairs { pair.first < first }
    invariant every pair in pairs {
      pair.first < pair.second < circles.size
        and is_wanted(circles[pair.first], circles[pair.second])
    }

    invariant every j in 0..circles.size {
      every i in 0..min(j, first) {
        if is_wanted(circles[i], circles[j]) { pairs.has(Pair { first: i, second: j }) }
      }
    }

    for second in first + 1..circles.size {
      invariant is_in_order(pairs)
      invariant every pair in pairs {
        pair.first < pair.second < circles.size
          and is_wanted(circles[pair.first], circles[pair.second])
      }

      invariant every j in 0..circles.size {
        every i in 0..j {
          if (i < first or (i == first and j < second)) and is_wanted(circles[i], circles[j]) {
            pairs.has(Pair { first: i, second: j })
          }
        }
      }

      if is_wanted(circle, circles[second]) { pairs.push(Pair { first, second }) }
    }
  }

  pairs
}

pub fn overlapping_pairs(circles: [Circle], tolerance: Tolerance) -> List<Pair> {
  pairs_where(circles, (one, other) => one.overlaps(other, tolerance))
}

// Returns the pairs that have run into one another, however slightly.
pub fn collisions(circles: [Circle]) -> List<Pair> {
  pairs_where(circles, (one, other) => one.clearance(other) < 0.0)
}

// This leaves no room for a pair to appear twice.
pub spec fn is_in_order(pairs: [Pair]) -> Bool {
  every j in 0..pairs.size {
    every i in 0..j {
      (pairs[i].first, pairs[i].second) < (pairs[j].first, pairs[j].second)
    }
  }
}

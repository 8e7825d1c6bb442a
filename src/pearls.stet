// The pearls. A gap's reflections in its own walls, and theirs in turn, fit together into one
// pearl. A reflection in any other mirror makes a smaller copy of the whole of it.
import vectors { vec3 }
import ./geometry { Circle, Point }
import ./palettes { Light }

// A fixed count keeps the depth smooth from one sample to the next, which shading needs.
const depth_refinements = 5

// This points to the top left of the picture, and out of it.
const lamp = vec3(-0.48, -0.6, 0.64)

// Returns the part of a sequence that says which pearl a point is in. The rest of it says which
// facet of that pearl.
pub fn address(sequence: [Size], walls: [Size]) -> [Size] {
  last = sequence.find_last_where(index => not walls.has(index)) else return []
  sequence[..last + 1]
}

// Returns how deep an escaped point lies in its pearl. Near the rim that's the distance to the rim,
// and it levels off at the middle. With fewer than three walls there is no rim.
//
// In a round pearl, a wall fills an angle of 2 atan(depth / standoff) in the point's view, as
// hyperbolic geometry measures it, and the walls together fill a whole turn. This solves that for
// the depth, which also serves as an estimate in a pearl that isn't round.
pub fn depth(circles: [Circle], walls: [Size], point: Point) -> F64 {
  if walls.size < 3 { return F64.infinity() }

  // The two nearest walls can fill almost all of the view, so they're balanced against the rest.
  (nearest, next) = two_nearest(circles, walls, point)
  (near, next_near) = (standoff(circles[nearest], point), standoff(circles[next], point))
  var closeness = 0.0
  for wall in walls {
    if wall != nearest and wall != next { closeness += 1.0 / standoff(circles[wall], point) }
  }

  // For three walls this is Descartes' circle theorem, and is already exact.
  var estimate = (near * next_near + (near + next_near) / closeness).sqrt()
  if walls.size == 3 or estimate == 0.0 { return estimate }
  for _ in 0..depth_refinements {
    open = (near / estimate).atan() + (next_near / estimate).atan()
    var filled = 0.0
    for wall in walls {
      if wall != nearest and wall != next {
        filled += (estimate / standoff(circles[wall], point)).atan()
      }
    }

    estimate *= (open / filled).sqrt()
  }

  estimate
}

// Close to a mirror this is the distance to it, and a reflection scales it just as it does the
// depth.
fn standoff(mirror: Circle, point: Point) -> F64 {
  ((point - mirror.center).length_squared() / mirror.radius - mirror.radius).abs() / 2.0
}

fn two_nearest(circles: [Circle], walls: [Size], point: Point) -> (Size, Size) {
  var nearest = (F64.infinity(), walls[0]), next = (F64.infinity(), walls[1])
  for wall in walls {
    distance = standoff(circles[wall], point)
    if distance < next.0 { next = (distance, wall) }
    if next.0 < nearest.0 { swap(edit nearest, edit next) }
  }

  (nearest.1, next.1)
}

// Lights a pearl as a glossy ball. In a round pearl, the depth's slope grows evenly from 0 at the
// middle to 1 at the rim, so it gives the direction that the ball's surface faces.
pub fn shine(color: Light, slope: Point) -> Light {
  tilt = slope.scale(-1.0 / max(slope.length(), 1.0))
  normal = vec3(tilt.x, tilt.y, max(1.0 - tilt.length_squared(), 0.0).sqrt())
  facing = normal.dot(lamp)
  glint = max(2.0 * facing * normal.z - lamp.z, 0.0)
  gloss = 0.6 * glint.powi(40) + 0.1 * glint.powi(4)
  color.scale(0.1 + 0.95 * (0.5 + 0.5 * facing).powi(3)) + vec3(gloss, gloss, gloss)
}

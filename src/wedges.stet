// Finds the free circles that can't get clear where they were sketched, and lifts them out.
import ./adjusting_rules { keeps_pins_and_radii }
import ./geometry { Tolerance, overlapping_pairs }
import ./layout { Sketch }
import ./parts { adjust_parts }
import ./searching { limit_sizes }
import ./settling { settle }

// A free circle can be pushed from every side, with no way out. That would spoil every attempt at
// the contacts, so such a circle starts again to the right of all the others.
pub fn lift_out_wedged(sketches: [Sketch], tolerance: Tolerance) -> List<Sketch> {
  claim keeps_pins_and_radii(sketches, result)

  // The others settle differently once a circle is out, and that can wedge one of them in turn.
  var lifted = copy sketches
  for _ in sketches {
    stuck = adjust_parts(lifted, [], tolerance).stuck
    if stuck.is_empty() { break }
    wedged = stuck.flat_map(
      part => wedged_circles(part.sketches(lifted), tolerance).map(place => part.members[place])
    )
    var right_edge = lifted.map(sketch => sketch.circle.center.x + sketch.circle.radius).max()
      else panic("an overlap takes two circles")
    for index, sketch in sketches {
      if sketch.is_pinned or not wedged.has(index) { continue }
      lifted[index].circle.center.x = right_edge + 2.0 * sketch.circle.radius
      right_edge += 3.0 * sketch.circle.radius
    }
  }

  lifted
}

// Returns the positions of the circles that can't be pushed clear. If the size limit stops some of
// them, the rest may only be in their way.
fn wedged_circles(sketches: [Sketch], tolerance: Tolerance) -> List<Size> {
  settled = settle(sketches, [])
  stuck = overlapping_pairs(limit_sizes(sketches, settled), tolerance)
    .flat_map(pair => [pair.first, pair.second])
  too_small = stuck.filter(
    index => sketches[index].nearest_allowed(settled[index].radius) > settled[index].radius
  )
  if too_small.is_empty() { stuck } else { too_small }
}

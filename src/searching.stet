// Tries one way of settling a part's circles after another, until they fit.
import ./adjusting_rules { keeps_pins, keeps_pins_and_radii, keeps_sizes, keeps_the_rules }
import ./geometry { Circle, Pair, Tolerance, overlapping_pairs }
import ./layout { Sketch }
import ./settling { Approach, approaches, cautious_pliancies, direct_pliancy, settle }

// A search does this much work in about a third of a second.
const brief_work = 20_000_000

// Returns circles that meet all these contacts without overlapping, if it can find any. The
// cautious searches are preferred, but where they tangle they can take minutes, so they get only a
// little time if the direct one has an answer.
pub fn search(sketches: [Sketch], contacts: [Pair], tolerance: Tolerance) -> List<Circle>? {
  claim if result is some(circles) { keeps_the_rules(sketches, circles, tolerance) }

  answer = search_directly(sketches, contacts, tolerance)
  max_work = if answer is none { Int.max_value() } else { brief_work }
  search_cautiously(sketches, contacts, tolerance, max_work) else answer
}

fn search_directly(sketches: [Sketch], contacts: [Pair], tolerance: Tolerance) -> List<Circle>? {
  claim if result is some(circles) { keeps_the_rules(sketches, circles, tolerance) }

  if not contacts.any(pair => is_far_off(sketches, pair)) { return none }
  direct = Approach { manner: :direct, pliancy: direct_pliancy }
  circles = limit_sizes(sketches, settle(sketches, contacts, direct))
  if fits(sketches, contacts, circles, tolerance) { circles } else { none }
}

fn search_cautiously(
  sketches: [Sketch],
  contacts: [Pair],
  tolerance: Tolerance,
  max_work: Int,
) -> List<Circle>? {
  claim if result is some(circles) { keeps_the_rules(sketches, circles, tolerance) }

  // If only the size limit is in the way, the circles may get there by moving rather than resizing.
  var starts = copy sketches
  for pliancy in cautious_pliancies {
    invariant keeps_pins_and_radii(sketches, starts)

    var beyond_limit: List<Circle>? = none
    for approach in approaches(starts) {
      settled = settle(starts, contacts, Approach { ..approach, pliancy, max_work })
      circles = limit_sizes(starts, settled)
      if fits(sketches, contacts, circles, tolerance) { return circles }
      if beyond_limit is none and fits(sketches, contacts, settled, tolerance) {
        beyond_limit = settled
      }
    }

    starts = move_overgrown(starts, try beyond_limit)
  }

  none
}

// A circle that grew too large may have had to reach around others. Its center then has a clear way
// to its contacts, so it starts again from there.
fn move_overgrown(sketches: [Sketch], settled: [Circle]) -> List<Sketch> {
  claim keeps_pins_and_radii(sketches, result)

  var moved = copy sketches
  for index, sketch in sketches {
    circle = settled[index]
    if not sketch.is_pinned and circle.radius > sketch.nearest_allowed(circle.radius) {
      moved[index].circle.center = circle.center
    }
  }

  moved
}

fn fits(sketches: [Sketch], contacts: [Pair], circles: [Circle], tolerance: Tolerance) -> Bool {
  all_touch(contacts, circles, tolerance) and are_clear(sketches, circles, tolerance)
}

pub fn all_touch(contacts: [Pair], circles: [Circle], tolerance: Tolerance) -> Bool {
  contacts.all(pair => pair.touches(circles, tolerance))
}

// Two pinned circles may overlap, since no search could part them.
pub fn are_clear(sketches: [Sketch], circles: [Circle], tolerance: Tolerance) -> Bool {
  not overlapping_pairs(circles, tolerance).any(pair => is_adjustable(sketches, pair))
}

// This comes after the search, so that a contact that took too much resizing comes apart. A search
// that slid along the limit would meet more mistaken ones, with the design distorted to that limit.
pub fn limit_sizes(sketches: [Sketch], circles: [Circle]) -> List<Circle> {
  claim keeps_sizes(sketches, result)
  claim if keeps_pins(sketches, circles) { keeps_pins(sketches, result) }

  List.filled_by(sketches.size, index => {
    (sketch, circle) = (sketches[index], circles[index])
    if sketch.is_pinned { return sketch.circle }
    Circle { ..circle, radius: sketch.nearest_allowed(circle.radius) }
  })
}

pub fn is_adjustable(sketches: [Sketch], pair: Pair) -> Bool {
  not (sketches[pair.first].is_pinned and sketches[pair.second].is_pinned)
}

fn is_far_off(sketches: [Sketch], pair: Pair) -> Bool {
  (one, other) = (sketches[pair.first].circle, sketches[pair.second].circle)
  one.clearance(other).abs() > min(one.radius, other.radius)
}

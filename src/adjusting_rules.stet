// What the claims say of adjusted circles, at every level from one search to the whole layout.
import ./geometry { Circle, Pair, Tolerance }
import ./layout { Sketch }
import ./parts { adjust_parts }
import ./searching { limit_sizes }
import ./settling { settle }

pub spec fn keeps_the_rules(sketches: [Sketch], circles: [Circle], tolerance: Tolerance) -> Bool {
  keeps_pins(sketches, circles)
    and keeps_sizes(sketches, circles)
    and was_adjusted_for_met_contacts(circles, tolerance)
}

pub spec fn keeps_pins(sketches: [Sketch], circles: [Circle]) -> Bool {
  circles.size == sketches.size and every i in 0..sketches.size {
    if sketches[i].is_pinned { identical(circles[i], sketches[i].circle) }
  }
}

pub spec fn keeps_sizes(sketches: [Sketch], circles: [Circle]) -> Bool {
  circles.size == sketches.size and every i in 0..sketches.size {
    drawn = sketches[i].circle.radius
    if drawn > 0.0 { drawn / 10.0 <= circles[i].radius <= drawn * 10.0 }
  }
}

// The circles come from a call that was given only contacts that they meet. That's `settle` if they
// were found all together, and `adjust_parts` if they were pieced together from parts.
pub spec fn was_adjusted_for_met_contacts(circles: [Circle], tolerance: Tolerance) -> Bool {
  (any settle(sketches, wanted, _) returned settled {
    identical(limit_sizes(sketches, settled)[..], circles) and are_met(wanted, circles, tolerance)
  })
    or (any adjust_parts(_, wanted, _) returned attempt {
      attempt.circles is some(pieced)
        and identical(pieced[..], circles)
        and are_met(wanted, circles, tolerance)
    })
}

pub spec fn are_met(contacts: [Pair], circles: [Circle], tolerance: Tolerance) -> Bool {
  every pair in contacts { pair.touches(circles, tolerance) }
}

// A search may start from such sketches instead, since they have the same pins and size limits.
pub spec fn keeps_pins_and_radii(before: [Sketch], after: [Sketch]) -> Bool {
  after.size == before.size and every i in 0..before.size {
    identical(after[i].circle.radius, before[i].circle.radius)
      and if before[i].is_pinned {
        after[i].is_pinned and identical(after[i].circle, before[i].circle)
      }
  }
}

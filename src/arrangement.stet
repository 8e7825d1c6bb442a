// The adjusted circles, and what's still wrong with them.
import ./adjusting_rules { keeps_pins, keeps_sizes, keeps_the_rules, was_adjusted_for_met_contacts }
import ./choosing { choose_contacts, ranked_contacts }
import ./geometry { Circle, Pair, Tolerance, is_in_order, overlapping_pairs }
import ./layout { Layout }
import ./mirrors { are_apart }
import ./parts { adjust_parts }
import ./searching { limit_sizes }
import ./settling { settle }
import ./wedges { lift_out_wedged }

pub data Arrangement {
  circles: List<Circle>,  // These are in the same order as the layout's sketches.
  unmet: List<Pair>,
  overlaps: List<Pair>,
}

pub fn arrange(layout: Layout, tolerance: Tolerance) -> Arrangement {
  // A pinned circle keeps exactly its center and its size.
  claim keeps_pins(layout.sketches, result.circles)

  // No circle comes out more than ten times larger or smaller than it was sketched.
  claim keeps_sizes(layout.sketches, result.circles)

  // Every contact either touches or is listed, and nothing else is listed.
  claim every pair in layout.contacts {
    pair.touches(result.circles, tolerance) or result.unmet.has(pair)
  }

  claim every pair in result.unmet {
    layout.contacts.has(pair) and not pair.touches(result.circles, tolerance)
  }

  // The circles are settled only for contacts that they meet, so an unmet one doesn't pull on them.
  claim was_adjusted_for_met_contacts(result.circles, tolerance)

  // Every two circles that overlap are listed once, and nothing else is.
  claim is_in_order(result.overlaps)
  claim every second in 0..result.circles.size {
    every first in 0..second {
      if result.circles[first].overlaps(result.circles[second], tolerance) {
        result.overlaps.has(Pair { first, second })
      }
    }
  }

  claim every pair in result.overlaps {
    pair.first < pair.second < result.circles.size
      and result.circles[pair.first].overlaps(result.circles[pair.second], tolerance)
  }

  // So a pair is listed just when the circles aren't fit to be mirrors.
  claim result.overlaps.is_empty() == are_apart(result.circles, tolerance)

  circles = adjust_layout(layout, tolerance)
  unmet = layout.contacts.filter(pair => not pair.touches(circles, tolerance))
  overlaps = overlapping_pairs(circles, tolerance)

  // This step names the pair that shows the circles aren't apart, which keeps that proof quick.
  prove if overlaps.first() is some(pair) {
    circles[pair.first].overlaps(circles[pair.second], tolerance)
      and not are_apart(circles, tolerance)
  }

  Arrangement { circles, unmet, overlaps }
}

// Meets all the contacts, or else those that it chooses, or else just pushes the circles apart.
fn adjust_layout(layout: Layout, tolerance: Tolerance) -> List<Circle> {
  claim keeps_the_rules(layout.sketches, result, tolerance)

  sketches = lift_out_wedged(layout.sketches, tolerance)
  contacts = ranked_contacts(layout, sketches, tolerance)
  circles = adjust_parts(sketches, contacts, tolerance).circles
    else adjust_parts(sketches, choose_contacts(sketches, contacts, tolerance), tolerance).circles
    else limit_sizes(sketches, settle(sketches, []))

  // These steps take the rules one at a time, which keeps the proof quick.
  prove keeps_pins(sketches, circles) and keeps_sizes(sketches, circles)
  prove keeps_pins(layout.sketches, circles) and keeps_sizes(layout.sketches, circles)
  prove was_adjusted_for_met_contacts(circles, tolerance)
  circles
}

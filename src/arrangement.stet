// The adjusted circles, and what's still wrong with them.
import ./adjusting_rules {
  keeps_pins, keeps_pins_and_radii, keeps_sizes, keeps_the_rules, was_adjusted_for_met_contacts,
}
import ./geometry { Circle, Pair, Tolerance, is_in_order, overlapping_pairs }
import ./layout { Layout, Sketch }
import ./mirrors { are_apart }
import ./parts { Partition, adjust_parts }
import ./searching { is_adjustable, limit_sizes }
import ./settling { settle }

pub data Arrangement {
  circles: List<Circle>,  // These are in the same order as the layout's sketches.
  unmet: List<Pair>,
  overlaps: List<Pair>,
}

pub fn arrange(layout: Layout, tolerance: Tolerance) -> Arrangement {
  // A pinned circle keeps exactly its center and its size.
  claim keeps_pins(layout.sketches, result.circles)

  // No circle comes out more than ten times larger or smaller than it was sketched.
  claim keeps_sizes(layout.sketches, result.circles)

  // Every contact either touches or is listed, and nothing else is listed.
  claim every pair in layout.contacts {
    pair.touches(result.circles, tolerance) or result.unmet.has(pair)
  }

  claim every pair in result.unmet {
    layout.contacts.has(pair) and not pair.touches(result.circles, tolerance)
  }

  // The circles are settled only for contacts that they meet, so an unmet one doesn't pull on them.
  claim was_adjusted_for_met_contacts(result.circles, tolerance)

  // Every two circles that overlap are listed once, and nothing else is.
  claim is_in_order(result.overlaps)
  claim every second in 0..result.circles.size {
    every first in 0..second {
      if result.circles[first].overlaps(result.circles[second], tolerance) {
        result.overlaps.has(Pair { first, second })
      }
    }
  }

  claim every pair in result.overlaps {
    pair.first < pair.second < result.circles.size
      and result.circles[pair.first].overlaps(result.circles[pair.second], tolerance)
  }

  // So a pair is listed just when the circles aren't fit to be mirrors.
  claim result.overlaps.is_empty() == are_apart(result.circles, tolerance)

  circles = meet_most_contacts(layout, tolerance)
  unmet = layout.contacts.filter(pair => not pair.touches(circles, tolerance))
  overlaps = overlapping_pairs(circles, tolerance)

  // This step names the pair that shows the circles aren't apart, which keeps that proof quick.
  prove if overlaps.first() is some(pair) {
    circles[pair.first].overlaps(circles[pair.second], tolerance)
      and not are_apart(circles, tolerance)
  }

  Arrangement { circles, unmet, overlaps }
}

// When contacts conflict, this favors those that were sketched closest to touching.
fn meet_most_contacts(layout: Layout, tolerance: Tolerance) -> List<Circle> {
  claim keeps_the_rules(layout.sketches, result, tolerance)

  sketches = lift_out_wedged(layout.sketches, tolerance)
  drawn = sketches.map(sketch => sketch.circle)
  contacts = layout.contacts
    .filter(pair => is_adjustable(sketches, pair) or pair.touches(drawn, tolerance))
    .sorted_by(pair => roughness(layout, pair))
  adjust_parts(sketches, contacts, tolerance).circles
    else adjust_parts(sketches, choose_in_parts(sketches, contacts, tolerance), tolerance).circles
    else limit_sizes(sketches, settle(sketches, []))
}

// Each part chooses among its own contacts. Parts that then run into one another choose again as
// one.
fn choose_in_parts(sketches: [Sketch], contacts: [Pair], tolerance: Tolerance) -> List<Pair> {
  var partition = Partition(sketches, contacts), choices = Map<List<Size>, List<Pair>>()
  loop {
    var kept = List<Pair>()
    for part in partition.parts(contacts) {
      kept.extend(choices.get_or_insert_by(part.members, () => {
        choose_contacts(part.sketches(sketches), part.contacts, tolerance)
          .map(pair => part.pair_in_whole(pair))
      }))
    }

    if not partition.join(adjust_parts(sketches, kept, tolerance).collisions) { return kept }
  }
}

// An impossible contact would pull every circle near it out of true. So this keeps only contacts
// that can all be met together, and favors those that come first.
fn choose_contacts(sketches: [Sketch], contacts: [Pair], tolerance: Tolerance) -> List<Pair> {
  var kept = contacts.filter(pair => not is_adjustable(sketches, pair))

  // A batch that fails is halved, so a few bad contacts are found without trying each in turn.
  var batches: List<List<Pair>> = [contacts.filter(pair => is_adjustable(sketches, pair))]
  while batches.pop() is some(batch) and not batch.is_empty() {
    wanted = (copy kept) + batch
    if adjust_parts(sketches, wanted, tolerance).stuck.is_empty() {
      kept = wanted
    } else if batch.size > 1 {
      half = batch.size / 2
      batches.push(batch[half..])
      batches.push(batch[..half])
    }
  }

  kept
}

// A free circle can be pushed from every side, with no way out. That would spoil every attempt at
// the contacts, so such a circle starts again to the right of all the others.
fn lift_out_wedged(sketches: [Sketch], tolerance: Tolerance) -> List<Sketch> {
  claim keeps_pins_and_radii(sketches, result)

  // The others settle differently once a circle is out, and that can wedge one of them in turn.
  var lifted = copy sketches
  for _ in sketches {
    stuck = adjust_parts(lifted, [], tolerance).stuck
    if stuck.is_empty() { break }
    wedged = stuck.flat_map(
      part => wedged_circles(part.sketches(lifted), tolerance).map(place => part.members[place])
    )
    var right_edge = lifted.map(sketch => sketch.circle.center.x + sketch.circle.radius).max()
      else panic("an overlap takes two circles")
    for index, sketch in sketches {
      if sketch.is_pinned or not wedged.has(index) { continue }
      lifted[index].circle.center.x = right_edge + 2.0 * sketch.circle.radius
      right_edge += 3.0 * sketch.circle.radius
    }
  }

  lifted
}

// Returns the positions of the circles that can't be pushed clear. If the size limit stops some of
// them, the rest may only be in their way.
fn wedged_circles(sketches: [Sketch], tolerance: Tolerance) -> List<Size> {
  settled = settle(sketches, [])
  stuck = overlapping_pairs(limit_sizes(sketches, settled), tolerance)
    .flat_map(pair => [pair.first, pair.second])
  too_small = stuck.filter(
    index => sketches[index].nearest_allowed(settled[index].radius) > settled[index].radius
  )
  if too_small.is_empty() { stuck } else { too_small }
}

fn roughness(layout: Layout, pair: Pair) -> F64 {
  (one, other) = (layout.sketches[pair.first].circle, layout.sketches[pair.second].circle)
  one.clearance(other).abs() / (one.radius + other.radius)
}

// Chooses which contacts to keep, when they can't all be met.
import ./geometry { Pair, Tolerance }
import ./layout { Layout, Sketch }
import ./parts { Partition, adjust_parts }
import ./searching { is_adjustable }

// Returns the contacts that a search from `starts` could meet. Those that were sketched closest to
// touching come first, even if a circle has since been lifted out.
pub fn ranked_contacts(layout: Layout, starts: [Sketch], tolerance: Tolerance) -> List<Pair> {
  circles = starts.map(sketch => sketch.circle)
  layout.contacts
    .filter(pair => is_adjustable(starts, pair) or pair.touches(circles, tolerance))
    .sorted_by(pair => roughness(layout, pair))
}

fn roughness(layout: Layout, pair: Pair) -> F64 {
  (one, other) = (layout.sketches[pair.first].circle, layout.sketches[pair.second].circle)
  one.clearance(other).abs() / (one.radius + other.radius)
}

// Each part chooses among its own contacts. Parts that then run into one another choose again as
// one.
pub fn choose_contacts(sketches: [Sketch], contacts: [Pair], tolerance: Tolerance) -> List<Pair> {
  var partition = Partition(sketches, contacts), choices = Map<List<Size>, List<Pair>>()
  loop {
    var kept = List<Pair>()
    for part in partition.parts(contacts) {
      kept.extend(choices.get_or_insert_by(part.members, () => {
        choose_for_one_part(part.sketches(sketches), part.contacts, tolerance)
          .map(pair => part.pair_in_whole(pair))
      }))
    }

    if not partition.join(adjust_parts(sketches, kept, tolerance).collisions) { return kept }
  }
}

// An impossible contact would pull every circle near it out of true. So this keeps only contacts
// that can all be met together, and favors those that come first.
fn choose_for_one_part(sketches: [Sketch], contacts: [Pair], tolerance: Tolerance) -> List<Pair> {
  var kept = contacts.filter(pair => not is_adjustable(sketches, pair))

  // A batch that fails is halved, so a few bad contacts are found without trying each in turn.
  var batches: List<List<Pair>> = [contacts.filter(pair => is_adjustable(sketches, pair))]
  while batches.pop() is some(batch) and not batch.is_empty() {
    wanted = (copy kept) + batch
    if adjust_parts(sketches, wanted, tolerance).stuck.is_empty() {
      kept = wanted
    } else if batch.size > 1 {
      half = batch.size / 2
      batches.push(batch[half..])
      batches.push(batch[..half])
    }
  }

  kept
}

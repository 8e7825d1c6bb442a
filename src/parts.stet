// Adjusts the parts of a layout that have nothing to do with one another, each by itself.
import graph { UnionFind }
import ./adjusting_rules { are_met, keeps_pins, keeps_sizes }
import ./geometry { Circle, Pair, Tolerance, collisions }
import ./layout { Sketch }
import ./searching { all_touch, are_clear, search }

pub data Attempt {
  circles: List<Circle>?,  // There are none unless they meet every contact and get clear.
  collisions: List<Pair>,  // These pairs ran into one another on the way.
  stuck: List<Part>,       // The search failed for these parts.
}

// A search shakes, slows and stops for all of its circles at once, so each part gets its own. Parts
// that then run into one another start again from their sketches, as one.
pub fn adjust_parts(sketches: [Sketch], contacts: [Pair], tolerance: Tolerance) -> Attempt {
  claim if result.circles is some(circles) {
    keeps_pins(sketches, circles)
      and keeps_sizes(sketches, circles)
      and are_met(contacts, circles, tolerance)
  }

  var partition = Partition(sketches, contacts), finished = Set<List<Size>>()
  var circles = sketches.map(sketch => sketch.circle), collided = List<Pair>(), stuck = List<Part>()
  loop {
    invariant keeps_sizes(sketches, circles)

    for part in partition.parts(contacts) {
      invariant keeps_sizes(sketches, circles)

      if finished.has(part.members) { continue }
      finished.add(part.members)
      if search(part.sketches(sketches), part.contacts, tolerance) is some(found) {
        for place, index in part.members {
          invariant keeps_sizes(sketches, circles)

          circles[index] = found[place]
        }
      } else {
        stuck.push(part)
      }
    }

    if not stuck.is_empty() { break }
    latest = collisions(circles)
    if not partition.join(latest) { break }
    collided.extend(latest)
  }

  // A search aims at exact contacts, so it can fail for a part that's already within the tolerance.
  // That part is kept as it is. If no part is stuck, the loop has ruled out overlaps.
  is_fit = all_touch(contacts, circles, tolerance)
    and (stuck.is_empty() or are_clear(sketches, circles, tolerance))
  Attempt { circles: if is_fit { circles } else { none }, collisions: collided, stuck }
}

// `members` are positions in the whole layout, in order. `contacts` are between positions in
// `members`, so that the part can be adjusted just as a layout of its own would be.
pub data Part { members: List<Size>, contacts: List<Pair> }

pub fn Part.sketches(self, whole: [Sketch]) -> List<Sketch> { @members.map(index => whole[index]) }

pub fn Part.pair_in_whole(self, pair: Pair) -> Pair {
  Pair { first: @members[pair.first], second: @members[pair.second] }
}

// Which circles are in the same part. Parts only ever merge.
pub type Partition { size: Size, sets: UnionFind }

// Circles start in the same part if they have a contact, or were sketched overlapping.
pub fn Partition.new(sketches: [Sketch], contacts: [Pair]) -> Partition {
  var partition = Partition { size: sketches.size, sets: UnionFind() }
  _ = partition.join(contacts)
  _ = partition.join(collisions(sketches.map(sketch => sketch.circle)))
  partition
}

// Puts each pair's circles in the same part. Returns true if that merged any parts.
pub fn Partition.join(edit self, pairs: [Pair]) -> Bool {
  var has_merged = false
  for pair in pairs {
    if @sets.union(pair.first, pair.second) { has_merged = true }
  }

  has_merged
}

// Shares out the contacts among the parts, and keeps their order.
pub fn Partition.parts(self, contacts: [Pair]) -> List<Part> {
  labels = @sets.labels(@size)
  var parts = Map<Size, Part>(), places = List<Size>()
  for index, label in labels {
    edit part = parts.get_or_insert(label, Part { members: [], contacts: [] })
    places.push(part.members.size)
    part.members.push(index)
  }

  for pair in contacts {
    edit part = parts.get(labels[pair.first]) else panic("every circle is in a part")
    part.contacts.push(Pair { first: places[pair.first], second: places[pair.second] })
  }

  parts.values()
}

test "a part has the circles that touch or overlap, and its own positions for them" {
  rough = layout.parse("circle a 0 0 1\ncircle b 9 0 1\ncircle c 1 0 1\ncircle d 0 9 1\ntouch d b")
  var partition = Partition(rough.sketches, rough.contacts)
  expect partition.parts(rough.contacts) == [
    Part { members: [0, 2], contacts: [] },
    Part { members: [1, 3], contacts: [Pair { first: 0, second: 1 }] },
  ]
  expect not partition.join([Pair { first: 0, second: 2 }])
  expect partition.join([Pair { first: 2, second: 3 }])
  expect partition.parts(rough.contacts)
    == [Part { members: [0, 1, 2, 3], contacts: rough.contacts }]
}

// The adjusted circles, and what's still wrong with them.
import ./geometry { Circle, Pair, Tolerance, pairs_where }
import ./layout { Layout }
import ./settling { keeps_pins, settle }

pub data Arrangement {
  circles: List<Circle>,  // These are in the same order as the layout's sketches.
  unmet: List<Pair>,
  overlaps: List<Pair>,
}

pub fn arrange(layout: Layout, tolerance: Tolerance) -> Arrangement {
  // A pinned circle keeps exactly its center and its size.
  claim keeps_pins(layout.sketches, result.circles)

  // Every contact either touches or is listed, and nothing else is listed.
  claim every pair in layout.contacts {
    pair.touches(result.circles, tolerance) or result.unmet.has(pair)
  }

  claim every pair in result.unmet {
    layout.contacts.has(pair) and not pair.touches(result.circles, tolerance)
  }

  circles = settle(layout.sketches, layout.contacts)
  unmet = layout.contacts.filter(pair => not pair.touches(circles, tolerance))
  overlaps = pairs_where(circles, (one, other) => one.overlaps(other, tolerance))
  Arrangement { circles, unmet, overlaps }
}

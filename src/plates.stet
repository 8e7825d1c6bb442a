// A plate is a flat print in which one ink is black, and everything else is white.
import colors
import ./gaps { Gaps }
import ./geometry { Point }
import ./inks { Palette, chosen_palette, exact_bytes }
import ./lace { Lace }
import ./layout { Layout }

const black = colors.rgb(0, 0, 0)
const white = colors.rgb(255, 255, 255)

// `ink` is a position among the layout's inks.
pub fn plate_for(print: Lace, layout: Layout, ink: Int) -> Lace {
  inks = layout.sketches.map(sketch => if sketch.ink == ink { black } else { white })
  Lace { ..print, finish: :flat(Palette { inks, paper: white }) }
}

pub spec fn is_fully_inked(layout: Layout) -> Bool {
  every sketch in layout.sketches { sketch.ink is not none }
}

pub proof fn plates_give_the_print(print: Lace, layout: Layout, gaps: Gaps, pixel: Point) {
  require is_fully_inked(layout) and print.mirrors.circles.size == layout.sketches.size
  require every sketch in layout.sketches { sketch.ink is some(ink) and ink < layout.inks.size }
  require print.finish is :flat(palette) and palette == chosen_palette(layout)

  // A plate is pure black or pure white, and no pixel is black on two of them.
  claim every ink in 0..layout.inks.size {
    plate_for(print, layout, ink).own_color(gaps, pixel) is [0, 0, 0] | [255, 255, 255]
  }

  claim every second in 0..layout.inks.size {
    every first in 0..second {
      not (plate_for(print, layout, first).is_black(gaps, pixel)
        and plate_for(print, layout, second).is_black(gaps, pixel))
    }
  }

  // The print has an ink's color wherever its plate is black, and is bare wherever none is.
  claim every ink in 0..layout.inks.size {
    if plate_for(print, layout, ink).is_black(gaps, pixel) {
      print.own_color(gaps, pixel) == exact_bytes(layout.inks[ink].color)
    }
  }

  claim if every ink in 0..layout.inks.size {
    not plate_for(print, layout, ink).is_black(gaps, pixel)
  } {
    print.own_color(gaps, pixel) == exact_bytes(chosen_palette(layout).paper)
  }
}

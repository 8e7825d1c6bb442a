// A plate is a flat print in which one ink is black, and everything else is white.
import colors
import ./gaps { Gaps }
import ./geometry { Point }
import ./inks { Palette, chosen_palette, exact_bytes }
import ./lace { Lace }
import ./layout { Layout }

const black = colors.rgb(0, 0, 0)
const white = colors.rgb(255, 255, 255)

// `ink` is a position among the layout's inks.
pub fn plate_for(print: Lace, layout: Layout, ink: Int) -> Lace {
  inks = layout.sketches.map(sketch => if sketch.ink == ink { black } else { white })
  Lace { ..print, finish: :flat(Palette { inks, paper: white }) }
}

pub spec fn is_fully_inked(layout: Layout) -> Bool {
  every sketch in layout.sketches { sketch.ink is not none }
}

pub proof fn plates_give_the_print(print: Lace, layout: Layout, gaps: Gaps, pixel: Point) {
  require is_fully_inked(layout) and print.mirrors.circles.size == layout.sketches.size
  require print.finish is :flat(palette) and palette == chosen_palette(layout)

  // A plate is pure black or pure white, and no pixel is black on two of them.
  claim every ink in 0..layout.inks.size {
    plate_for(print, layout, ink).own_color(gaps, pixel) is [0, 0, 0] | [255, 255, 255]
  }

  claim every second in 0..layout.inks.size {
    every first in 0..second {
      not (plate_for(print, layout, first).own_color(gaps, pixel) == [0, 0, 0]
        and plate_for(print, layout, second).own_color(gaps, pixel) == [0, 0, 0])
    }
  }

  // The print has an ink's color wherever its plate is black, and is bare wherever none is.
  claim every ink in 0..layout.inks.size {
    if plate_for(print, layout, ink).own_color(gaps, pixel) == [0, 0, 0] {
      print.own_color(gaps, pixel) == exact_bytes(layout.inks[ink].color)
    }
  }

  claim if every ink in 0..layout.inks.size {
    plate_for(print, layout, ink).own_color(gaps, pixel) != [0, 0, 0]
  } {
    print.own_color(gaps, pixel) == exact_bytes(chosen_palette(layout).paper)
  }

  // If any circle inks the pixel, it's black on the plate of that circle's ink.
  if print.own_circle(gaps, pixel) is some(circle)
      and layout.sketches.get(circle)?.ink is some(ink) {
    prove ink < layout.inks.size
    prove plate_for(print, layout, ink).own_color(gaps, pixel) == [0, 0, 0]
  }
}

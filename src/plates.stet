// A plate is a flat print in which one ink is black, and everything else is white.
import colors
import ./gaps { Gaps }
import ./palettes { Palette, chosen_palette, exact_bytes }
import ./lace { Lace, pixel_center }
import ./layout { Layout }
import ./marks { Marks }

const black = colors.rgb(0, 0, 0)
const white = colors.rgb(255, 255, 255)

// `ink` is a position among the layout's inks.
pub fn plate_for(print: Lace, layout: Layout, ink: Int) -> Lace {
  circle_colors = layout.sketches.map(sketch => if sketch.ink == ink { black } else { white })
  marks = print.marks.map(bars => marks_on_plate(bars, ink))
  Lace { ..print, finish: :flat(Palette { circle_colors, paper: white }), marks }
}

// The other inks' squares are white, so that this ink's lace isn't printed over them.
fn marks_on_plate(marks: Marks, ink: Int) -> Marks {
  squares = List.filled_by(marks.colors.size, square => if square == ink { black } else { white })
  Marks { ..marks, colors: squares }
}

pub spec fn is_fully_inked(layout: Layout) -> Bool {
  every sketch in layout.sketches { sketch.ink is not none }
}

pub proof fn plates_give_the_print(print: Lace, layout: Layout, gaps: Gaps, x: Size, y: Size) {
  require is_fully_inked(layout) and print.mirrors.circles.size == layout.sketches.size
  require print.finish is :flat(palette) and palette == chosen_palette(layout)
  require if print.marks is some(marks) { marks.has_colors_of(layout.inks) }

  // A plate is pure black or pure white, and no pixel is black on two of them.
  claim every ink in 0..layout.inks.size {
    plate_for(print, layout, ink).own_color(gaps, x, y) is [0, 0, 0] | [255, 255, 255]
  }

  claim every second in 0..layout.inks.size {
    every first in 0..second {
      not (plate_for(print, layout, first).own_color(gaps, x, y) == [0, 0, 0]
        and plate_for(print, layout, second).own_color(gaps, x, y) == [0, 0, 0])
    }
  }

  // The print has an ink's color wherever its plate is black, and is bare wherever none is.
  claim every ink in 0..layout.inks.size {
    if plate_for(print, layout, ink).own_color(gaps, x, y) == [0, 0, 0] {
      print.own_color(gaps, x, y) == exact_bytes(layout.inks[ink].color)
    }
  }

  claim if every ink in 0..layout.inks.size {
    plate_for(print, layout, ink).own_color(gaps, x, y) != [0, 0, 0]
  } {
    print.own_color(gaps, x, y) == exact_bytes(chosen_palette(layout).paper)
  }

  // If a square or a circle inks the pixel, it's black on the plate of that ink.
  if print.marks is some(marks) and marks.ink_at(print.size, x, y) is some(ink) {
    prove plate_for(print, layout, ink).own_color(gaps, x, y) == [0, 0, 0]
  } else if print.own_circle(gaps, pixel_center(x, y)) is some(circle)
      and layout.sketches.get(circle)?.ink is some(ink) {
    prove ink < layout.inks.size
    prove plate_for(print, layout, ink).own_color(gaps, x, y) == [0, 0, 0]
  }
}

pub proof fn squares_are_whole(
  print: Lace,
  layout: Layout,
  gaps: Gaps,
  ink: Size,
  x: Size,
  y: Size,
) {
  require ink < layout.inks.size
  require print.marks is some(marks)
    and marks.has_colors_of(layout.inks)
    and marks.fit_in(print.size)
    and marks.is_in_square(ink, print.size, x, y)

  // All of an ink's square is in the picture. It has that ink's color in the print, and is black
  // on that ink's plate alone.
  claim x < print.size and y < print.size
  claim print.own_color(gaps, x, y) == exact_bytes(layout.inks[ink].color)
  claim every plate in 0..layout.inks.size {
    plate_for(print, layout, plate).own_color(gaps, x, y)
      == if plate == ink { [0, 0, 0] } else { [255, 255, 255] }
  }
}

pub proof fn marks_change_nothing_else(print: Lace, layout: Layout, gaps: Gaps, x: Size, y: Size) {
  require x < print.size and y < print.size
  require print.marks is some(marks)
    and marks.fit_in(print.size)
    and every ink in 0..marks.colors.size { not marks.is_in_square(ink, print.size, x, y) }

  claim print.own_color(gaps, x, y) == Lace { ..print, marks: none }.own_color(gaps, x, y)
  claim every ink in 0..layout.inks.size {
    plate_for(print, layout, ink).own_color(gaps, x, y)
      == plate_for(Lace { ..print, marks: none }, layout, ink).own_color(gaps, x, y)
  }
}

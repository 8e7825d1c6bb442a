// Register marks: a bar in each corner of a picture, with a square for each ink.
import colors { Color }
import ./frame { Pixels }
import ./layout { Ink }

// Every bar has these colors from left to right, in the order of the layout's inks.
pub data Marks { side: Pixels, colors: List<Color> }

pub fn Marks.of(inks: [Ink], side: Pixels) -> Marks {
  claim result.side == side and result.has_colors_of(inks)

  Marks { side, colors: inks.map(ink => ink.color) }
}

pub spec fn Marks.has_colors_of(self, inks: [Ink]) -> Bool {
  @colors.size == inks.size and every index, ink in inks { @colors[index] == ink.color }
}

pub fn Marks.fit_in(self, size: Pixels) -> Bool {
  claim result == (2 * @side * @colors.size <= size)

  @least_size() <= size
}

// In a picture of this size, the left and right bars just meet.
pub fn Marks.least_size(self) -> Int { 2 * @bar_width() }

fn Marks.bar_width(self) -> Int { @side * @colors.size }

// Returns the ink whose square covers this pixel, or none if it's outside the bars.
pub fn Marks.ink_at(self, size: Pixels, x: Size, y: Size) -> Size? {
  claim if result is some(ink) { ink < @colors.size }
  claim if @fit_in(size) and x < size and y < size {
    every ink in 0..@colors.size { (result == ink) == @is_in_square(ink, size, x, y) }
  }

  if @side <= y < size - @side { return none }
  width = @bar_width()
  along = if x < width { x } else { x - (size - width) }
  if 0 <= along < width { along / @side } else { none }
}

// An ink has a square in the left and right bars, along both the top edge and the bottom.
pub spec fn Marks.is_in_square(self, ink: Int, size: Int, x: Int, y: Int) -> Bool {
  left = ink * @side
  right = size - (@colors.size - ink) * @side
  (left <= x < left + @side or right <= x < right + @side)
    and (0 <= y < @side or size - @side <= y < size)
}

// The lace print, as a binary PPM.
import colors { Color }
import parallel
import vectors { Vec3, vec2 }
import ./frame { Frame, Pixels }
import ./gaps { Gap, Gaps }
import ./geometry { Point }
import ./palettes { Light, Palette, backdrop_color, exact_bytes, ivory, pearl_color, to_bytes }
import ./marks { Marks }
import ./mirrors { Escape, Mirrors, escape_after, reflections }
import ./pearls

// A thread runs along every pearl's rim, and reaches this many pixels to each side of it.
const thread_depth = 0.3

const sidestep = vec2(0.001, 0.002)  // In pixels.

// Only one band is in memory at a time, however large the print is.
const rows_per_band = 64

// A glossy pixel is sampled at the corners of a tilted square, which smooths edges at any angle.
const sample_offsets = [
  vec2(0.125, 0.375),
  vec2(0.375, -0.125),
  vec2(-0.125, -0.375),
  vec2(-0.375, 0.125),
]

pub type ReflectionLimit = Int where 1 <= it <= 1_000_000

// A flat print has only its palette's exact colors, with no shine, thread or blending.
pub type Finish = glossy(Palette<Light>) | flat(Palette<Color>)

pub data Lace {
  mirrors: Mirrors,
  finish: Finish,
  frame: Frame,
  size: Pixels,
  max_reflections: ReflectionLimit,
  marks: Marks? = none,  // These hide the lace that's under them.
}

// Depths are in pixels.
type Sample = trapped | backdrop(color: Light, depth: F64) | pearl(color: Light, depth: F64)

// Returns how many of the pixels are pure black, which on a plate is where the ink goes.
pub fn Lace.write_ppm<E>(self, add: fn([u8]) fails E) -> Int {
  // Every row is written once, from the top down, and each of its pixels has its own color.
  claim if succeeds { write_row.calls.size == @size }
  claim before write_row(row, _) { @is_row(Gaps.between(@mirrors), row, write_row.calls.size) }
  claim if succeeds { result == black_written() }

  gaps = Gaps.between(@mirrors)
  var black_count = 0
  add("P6\n{@size} {@size}\n255\n")
  for top in 0..Int(@size) by rows_per_band {
    invariant write_row.calls.size == top and black_count == black_written()

    rows = parallel.filled_by(min(rows_per_band, @size - top), offset => @row(gaps, top + offset))
    for offset, row in rows {
      invariant write_row.calls.size == top + offset and black_count == black_written()

      black_count += write_row(row, add)
    }
  }

  black_count
}

// A claim can't name the calls of `add` itself. Returns the row's number of black pixels.
fn write_row<E>(row: [u8], add: fn([u8]) fails E) -> Int {
  claim if succeeds {
    result == range_list(0, row.size / 3).count(x => is_black(row, x))
  }

  add(row)
  var black_count = 0
  for x in 0..row.size / 3 {
    if row[3 * x] == 0 and row[3 * x + 1] == 0 and row[3 * x + 2] == 0 { black_count += 1 }
  }

  black_count
}

spec fn is_black(row: [u8], x: Int) -> Bool {
  row.get(3 * x) == 0 and row.get(3 * x + 1) == 0 and row.get(3 * x + 2) == 0
}

spec fn black_written() -> Int { write_row.calls.sum(call => call.result else 0) }

fn Lace.row(self, gaps: Gaps, y: Int) -> List<u8> {
  proved require 0 <= y < @size
  claim @is_row(gaps, result, y)

  var bytes = List<u8>(), sequence = List<Size>()
  for x in 0..Int(@size) {
    invariant bytes.size == 3 * x and every done in 0..x { @has_own_color(gaps, bytes, done, y) }

    bytes.extend(@pixel(gaps, x, y, edit sequence))
  }

  bytes
}

// `sequence` is only scratch space, which saves allocating a list for each sample.
fn Lace.pixel(self, gaps: Gaps, x: Size, y: Size, edit sequence: List<Size>) -> [u8; 3] {
  claim result == @own_color(gaps, x, y)

  if @marks is some(marks) and marks.ink_at(@size, x, y) is some(ink) {
    return exact_bytes(marks.colors[ink])
  }

  center = vec2(F64(x) + 0.5, F64(y) + 0.5)
  match @finish {
    :glossy(palette) => {
      var samples = [Sample.trapped; 4]
      for index, offset in sample_offsets {
        samples[index] = @sample(palette, gaps, center + offset, edit sequence)
      }

      to_bytes(blend(samples))
    }
    :flat(palette) => {
      escape = @land(center, edit sequence) else return exact_bytes(palette.paper)
      circle = inking_circle(sequence, gaps.at(escape.point))
      exact_bytes(if circle is some(index) { palette.circle_colors[index] } else { palette.paper })
    }
  }
}

// Returns the circle whose ink a point takes in a flat print, or none if it's left bare. So a dyed
// pearl is solid, and an ivory one is striped.
fn inking_circle(sequence: [Size], gap: Gap) -> Size? {
  // The last circle that isn't a wall gives the ink.
  claim every step, circle in sequence {
    if not gap.walls.has(circle) and every later in sequence[step + 1..] { gap.walls.has(later) } {
      result == circle
    }
  }

  // If they're all walls, the last does, but only in a closed gap and after an odd number.
  claim if every circle in sequence { gap.walls.has(circle) } {
    result == if gap.is_closed and sequence.size % 2 == 1 { sequence.last() } else { none }
  }

  if pearls.address(sequence, gap.walls).last() is some(circle) { return circle }
  if gap.is_closed and sequence.size % 2 == 1 { sequence.last() } else { none }
}

fn blend(samples: [Sample; 4]) -> Light {
  slope = depth_slope(samples)
  var total = Vec3<F64>.zero()
  for sample in samples {
    total += match sample {
      :trapped => ivory
      :backdrop(_, depth) | :pearl(_, depth) if depth < thread_depth => ivory
      :backdrop(color, _) => color
      :pearl(color, _) => pearls.shine(color, slope)
    }
  }

  total.scale(1.0 / F64(samples.size))
}

fn Lace.sample(
  self,
  palette: Palette<Light>,
  gaps: Gaps,
  position: Point,
  edit sequence: List<Size>,
) -> Sample {
  claim identical(result, @own_sample(palette, gaps, position))

  escape = @land(position, edit sequence) else return :trapped
  @shade(palette, gaps, escape, sequence)
}

fn Lace.shade(
  self,
  palette: Palette<Light>,
  gaps: Gaps,
  escape: Escape,
  sequence: [Size],
) -> Sample {
  gap = gaps.at(escape.point)
  address = pearls.address(sequence, gap.walls)
  facet = sequence[address.size..]
  pixel_width = escape.magnification * @frame.width / F64(@size)
  depth = pearls.depth(@mirrors.circles, gap.walls, escape.point) / pixel_width
  if address.is_empty() and not gap.is_closed {
    return :backdrop(backdrop_color(palette, facet), depth)
  }

  :pearl(pearl_color(palette.circle_colors, address, facet), depth)
}

// A mirror's exact center goes to infinity, where there's no depth to measure, so look beside it.
inline fn Lace.land(self, position: Point, edit sequence: List<Size>) -> Escape? {
  claim identical(result, @own_landing(position).0) and sequence == @own_landing(position).1

  var escape = try @escape_from(position, edit sequence)
  if not escape.point.is_finite() {
    escape = try @escape_from(position + sidestep, edit sequence)
  }

  escape
}

inline fn Lace.escape_from(self, position: Point, edit sequence: List<Size>) -> Escape? {
  @mirrors.follow(@frame.to_plane(position, F64(@size)), @max_reflections, edit sequence)
}

// Returns the slope of the plane that best fits the depths of a pixel's samples.
fn depth_slope(samples: [Sample; 4]) -> Point {
  var slope = vec2(0.0, 0.0)
  for index, offset in sample_offsets {
    :pearl(_, depth) = samples[index] else continue
    slope += offset.scale(depth / (2.0 * offset.length_squared()))
  }

  slope
}

// The rest says what the print should hold. It works out each pixel from its position alone, with
// no list that's shared between samples.
spec fn Lace.is_row(self, gaps: Gaps, row: [u8], y: Int) -> Bool {
  row.size == 3 * @size and every x in 0..Int(@size) { @has_own_color(gaps, row, x, y) }
}

spec fn Lace.has_own_color(self, gaps: Gaps, row: [u8], x: Int, y: Int) -> Bool {
  0 <= x < @size and 0 <= y < @size and 3 * x + 3 <= row.size and {
    [red, green, blue] = @own_color(gaps, x, y)
    row[3 * x] == red and row[3 * x + 1] == green and row[3 * x + 2] == blue
  }
}

pub spec fn Lace.own_color(self, gaps: Gaps, x: Size, y: Size) -> [u8; 3] {
  if @marks is some(marks) and marks.ink_at(@size, x, y) is some(ink) {
    return exact_bytes(marks.colors[ink])
  }

  center = pixel_center(x, y)
  match @finish {
    :glossy(palette) => to_bytes(blend([
      @own_sample(palette, gaps, center + sample_offsets[0]),
      @own_sample(palette, gaps, center + sample_offsets[1]),
      @own_sample(palette, gaps, center + sample_offsets[2]),
      @own_sample(palette, gaps, center + sample_offsets[3]),
    ]))
    :flat(palette) => {
      circle = @own_circle(gaps, center) else return exact_bytes(palette.paper)
      exact_bytes(palette.circle_colors.get(circle) else palette.paper)
    }
  }
}

pub spec fn pixel_center(x: Size, y: Size) -> Point { vec2(F64(x) + 0.5, F64(y) + 0.5) }

pub spec fn Lace.own_circle(self, gaps: Gaps, center: Point) -> Size? {
  (found, sequence) = @own_landing(center)
  escape = try found
  inking_circle(sequence, gaps.at(escape.point))
}

spec fn Lace.own_sample(self, palette: Palette<Light>, gaps: Gaps, position: Point) -> Sample {
  (found, sequence) = @own_landing(position)
  escape = found else return :trapped
  @shade(palette, gaps, escape, sequence)
}

spec fn Lace.own_landing(self, position: Point) -> (Escape?, [Size]) {
  is_at_infinity = @own_path(position).0 is some(escape) and not escape.point.is_finite()
  @own_path(if is_at_infinity { position + sidestep } else { position })
}

spec fn Lace.own_path(self, position: Point) -> (Escape?, [Size]) {
  start = @frame.to_plane(position, F64(@size))
  sequence = reflections(@mirrors.circles, start, @max_reflections)
  (escape_after(@mirrors.circles, start, sequence), sequence)
}

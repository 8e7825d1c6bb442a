// The lace print, as a binary PPM.
import parallel
import vectors { Vec3, vec2 }
import ./frame { Frame }
import ./gaps { Gaps }
import ./geometry { Point }
import ./inks { Light, Palette, backdrop_color, ivory, pearl_color, to_bytes }
import ./mirrors { Escape, Mirrors, escape_after, reflections }
import ./pearls

// A thread runs along every pearl's rim, and reaches this many pixels to each side of it.
const thread_depth = 0.3

const sidestep = vec2(0.001, 0.002)  // In pixels.

// Only one band is in memory at a time, however large the print is.
const rows_per_band = 64

// Each pixel is sampled at the corners of a tilted square, which smooths edges at any angle.
const sample_offsets = [
  vec2(0.125, 0.375),
  vec2(0.375, -0.125),
  vec2(-0.125, -0.375),
  vec2(-0.375, 0.125),
]

pub type Pixels = Int where 1 <= it <= 1_000_000
pub type ReflectionLimit = Int where 1 <= it <= 1_000_000

pub data Lace {
  mirrors: Mirrors,
  palette: Palette<Light>,
  frame: Frame,
  size: Pixels,
  max_reflections: ReflectionLimit,
}

// Depths are in pixels.
type Sample = trapped | backdrop(color: Light, depth: F64) | pearl(color: Light, depth: F64)

pub fn Lace.write_ppm<E>(self, add: fn([u8]) fails E) {
  // Every row is written once, from the top down, and each of its pixels has its own color.
  claim if succeeds { write_row.calls.size == @size }
  claim before write_row(row, _) { @is_row(Gaps.between(@mirrors), row, write_row.calls.size) }

  gaps = Gaps.between(@mirrors)
  add("P6\n{@size} {@size}\n255\n")
  for top in 0..Int(@size) by rows_per_band {
    invariant write_row.calls.size == top

    rows = parallel.filled_by(min(rows_per_band, @size - top), offset => @row(gaps, top + offset))
    for offset, row in rows {
      invariant write_row.calls.size == top + offset

      write_row(row, add)
    }
  }
}

// A claim can't name the calls of `add` itself.
fn write_row<E>(row: [u8], add: fn([u8]) fails E) { add(row) }

fn Lace.row(self, gaps: Gaps, y: Int) -> List<u8> {
  proved require 0 <= y < @size
  claim @is_row(gaps, result, y)

  var bytes = List<u8>(), sequence = List<Size>()
  for x in 0..Int(@size) {
    invariant bytes.size == 3 * x and every done in 0..x { @has_own_color(gaps, bytes, done, y) }

    bytes.extend(to_bytes(@pixel(gaps, vec2(F64(x) + 0.5, F64(y) + 0.5), edit sequence)))
  }

  bytes
}

// `sequence` is only scratch space, which saves allocating a list for each sample.
fn Lace.pixel(self, gaps: Gaps, center: Point, edit sequence: List<Size>) -> Light {
  claim identical(result, @own_color(gaps, center))

  var samples = [Sample.trapped; 4]
  for index, offset in sample_offsets {
    samples[index] = @sample(gaps, center + offset, edit sequence)
  }

  blend(samples)
}

fn blend(samples: [Sample; 4]) -> Light {
  slope = depth_slope(samples)
  var total = Vec3<F64>.zero()
  for sample in samples {
    total += match sample {
      :trapped => ivory
      :backdrop(_, depth) | :pearl(_, depth) if depth < thread_depth => ivory
      :backdrop(color, _) => color
      :pearl(color, _) => pearls.shine(color, slope)
    }
  }

  total.scale(1.0 / F64(samples.size))
}

fn Lace.sample(self, gaps: Gaps, position: Point, edit sequence: List<Size>) -> Sample {
  claim identical(result, @own_sample(gaps, position))

  var escape = @escape_from(position, edit sequence) else return :trapped

  // A mirror's exact center goes to infinity, where there's no depth to measure, so look beside it.
  if not escape.point.is_finite() {
    escape = @escape_from(position + sidestep, edit sequence) else return :trapped
  }

  @shade(gaps, escape, sequence)
}

fn Lace.shade(self, gaps: Gaps, escape: Escape, sequence: [Size]) -> Sample {
  gap = gaps.at(escape.point)
  address = pearls.address(sequence, gap.walls)
  facet = sequence[address.size..]
  pixel_width = escape.magnification * @frame.width / F64(@size)
  depth = pearls.depth(@mirrors.circles, gap.walls, escape.point) / pixel_width
  if address.is_empty() and not gap.is_closed {
    return :backdrop(backdrop_color(@palette, facet), depth)
  }

  :pearl(pearl_color(@palette.inks, address, facet), depth)
}

fn Lace.escape_from(self, position: Point, edit sequence: List<Size>) -> Escape? {
  @mirrors.follow(@frame.to_plane(position, F64(@size)), @max_reflections, edit sequence)
}

// Returns the slope of the plane that best fits the depths of a pixel's samples.
fn depth_slope(samples: [Sample; 4]) -> Point {
  var slope = vec2(0.0, 0.0)
  for index, offset in sample_offsets {
    :pearl(_, depth) = samples[index] else continue
    slope += offset.scale(depth / (2.0 * offset.length_squared()))
  }

  slope
}

// The rest says what the print should hold. It works out each pixel from its position alone, with
// no list that's shared between samples.
spec fn Lace.is_row(self, gaps: Gaps, row: [u8], y: Int) -> Bool {
  row.size == 3 * @size and every x in 0..Int(@size) { @has_own_color(gaps, row, x, y) }
}

spec fn Lace.has_own_color(self, gaps: Gaps, row: [u8], x: Int, y: Int) -> Bool {
  0 <= x < @size and 0 <= y < @size and 3 * x + 3 <= row.size and {
    [red, green, blue] = to_bytes(@own_color(gaps, vec2(F64(x) + 0.5, F64(y) + 0.5)))
    row[3 * x] == red and row[3 * x + 1] == green and row[3 * x + 2] == blue
  }
}

spec fn Lace.own_color(self, gaps: Gaps, center: Point) -> Light {
  blend([
    @own_sample(gaps, center + sample_offsets[0]),
    @own_sample(gaps, center + sample_offsets[1]),
    @own_sample(gaps, center + sample_offsets[2]),
    @own_sample(gaps, center + sample_offsets[3]),
  ])
}

spec fn Lace.own_sample(self, gaps: Gaps, position: Point) -> Sample {
  (found, sequence) = @own_path(position)
  escape = found else return :trapped
  if escape.point.is_finite() { return @shade(gaps, escape, sequence) }
  (found_beside, sequence_beside) = @own_path(position + sidestep)
  escape_beside = found_beside else return :trapped
  @shade(gaps, escape_beside, sequence_beside)
}

spec fn Lace.own_path(self, position: Point) -> (Escape?, [Size]) {
  start = @frame.to_plane(position, F64(@size))
  sequence = reflections(@mirrors.circles, start, @max_reflections)
  (escape_after(@mirrors.circles, start, sequence), sequence)
}

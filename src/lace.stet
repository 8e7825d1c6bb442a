// The lace print, as a binary PPM.
import parallel
import vectors { Vec3, vec2 }
import ./frame { Frame }
import ./geometry { Point }
import ./inks { Light, dye, ivory, paper, to_bytes }
import ./mirrors { Mirrors }

// Only one band is in memory at a time, however large the print is.
const rows_per_band = 64

// Each pixel is sampled at the corners of a tilted square, which smooths edges at any angle.
const sample_offsets = [
  vec2(0.125, 0.375),
  vec2(0.375, -0.125),
  vec2(-0.125, -0.375),
  vec2(-0.375, 0.125),
]

pub type Pixels = Int where 1 <= it <= 1_000_000
pub type ReflectionLimit = Int where 1 <= it <= 1_000_000

pub data Lace {
  mirrors: Mirrors,
  inks: List<Light>,  // There's one for each mirror.
  frame: Frame,
  size: Pixels,
  max_reflections: ReflectionLimit,
}

pub fn Lace.write_ppm<E>(self, add: fn([u8]) fails E) {
  add("P6\n{@size} {@size}\n255\n")
  for top in 0..Int(@size) by rows_per_band {
    rows = parallel.filled_by(min(rows_per_band, @size - top), offset => @row(top + offset))
    for row in rows { add(row) }
  }
}

fn Lace.row(self, y: Int) -> List<u8> {
  var bytes = List<u8>(), sequence = List<Size>()
  for x in 0..Int(@size) {
    bytes.extend(to_bytes(@pixel(vec2(F64(x) + 0.5, F64(y) + 0.5), edit sequence)))
  }

  bytes
}

// `sequence` is only scratch space, which saves allocating a list for each sample.
fn Lace.pixel(self, center: Point, edit sequence: List<Size>) -> Light {
  var total = Vec3<F64>.zero()
  for offset in sample_offsets {
    total += @sample(@frame.to_plane(center + offset, F64(@size)), edit sequence)
  }

  total.scale(1.0 / F64(sample_offsets.size))
}

fn Lace.sample(self, point: Point, edit sequence: List<Size>) -> Light {
  if @mirrors.follow(point, @max_reflections, edit sequence) is none { return ivory }
  if sequence.is_empty() { paper } else { dye(@inks, sequence) }
}

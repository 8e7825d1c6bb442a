import random
import ./geometry { Circle }
import ./palettes { default_color, default_paper, in_light }
import ./pictures { Pixel, paper_pixel, written }

const size = 100

fn palette_for(circles: [Circle]) -> Palette<Color> {
  Palette { circle_colors: List.filled_by(circles.size, default_color), paper: default_paper }
}

fn lace_of(circles: [Circle], frame: Frame) -> Lace {
  mirrors = Mirrors.of(circles, 0.001) else panic("they overlap")
  finish = Finish.glossy(in_light(palette_for(circles)))
  Lace { mirrors, finish, frame, size, max_reflections: 500 }
}

fn flat_lace_of(circles: [Circle], frame: Frame) -> Lace {
  Lace { ..lace_of(circles, frame), finish: :flat(palette_for(circles)) }
}

fn print_of(circles: [Circle], frame: Frame) -> List<Pixel> {
  written(lace_of(circles, frame)).pixels
}

fn color_at(print: [Pixel], x: Int, y: Int) -> Pixel { print[y * size + x] }

test "a lone mirror shows where it was placed, on bare paper" {
  print = print_of([Circle(1.0, 1.0, 0.5)], Frame { center: vec2(0.0, 0.0), width: 4.0 })
  expect color_at(print, 75, 25) != paper_pixel
  for (x, y) in [(25, 25), (25, 75), (75, 75)] { expect color_at(print, x, y) == paper_pixel }
}

// Four mirrors around a fifth. The lace fills the unit circle.
const flower = [
  Circle(0.0, 0.0, 0.41421356),
  Circle(1.0, 1.0, 1.0),
  Circle(-1.0, 1.0, 1.0),
  Circle(-1.0, -1.0, 1.0),
  Circle(1.0, -1.0, 1.0),
]

test "a gap holds an ivory pearl, and a mirror holds one in its own ink" {
  print = print_of(flower, Frame { center: vec2(0.0, 0.0), width: 2.0 })
  expect color_at(print, 79, 50).all(channel => channel > 170)
  [red, green, blue] = color_at(print, 50, 50)
  expect red > 170 and green < 100 and blue < 120
  expect color_at(print, 0, 0).all(channel => channel < 70)
}

test "a sample on a mirror's exact center leaves no blemish" {
  // Each pixel is 1/64 wide, which puts the first sample of pixel (50, 50) on the origin.
  frame = Frame { center: vec2(-0.625 / 64.0, 0.875 / 64.0), width: 100.0 / 64.0 }
  expect frame.to_plane(vec2(50.5, 50.5) + sample_offsets[0], 100.0) == flower[0].center
  print = print_of(flower, frame)
  expect color_at(print, 49, 49)[0] > color_at(print, 50, 50)[0] > color_at(print, 51, 51)[0]
}

const close_up = 1e-6

// Returns the flat print's color at one point of the plane.
fn flat_color_at(circles: [Circle], point: Point, max_reflections: ReflectionLimit = 500) -> Pixel {
  lace = flat_lace_of(circles, Frame { center: point, width: close_up })
  written(Lace { ..lace, size: 1, max_reflections }).pixels[0]
}

// This is in the gap between the flower's heart and its petals 1 and 4.
const in_gap = vec2(0.55, 0.01)

test "in a flat print, dyed pearls are solid and ivory ones are striped" {
  (reflected_through, inked_by) = each<(List<Size>, Size?)>(
    ([], none),
    ([1], 1),
    ([4, 1], none),
    ([0, 4, 1], 1),
    ([2], 2),
    ([2, 1], 2),
    ([2, 4, 1], 2),
    ([1, 3, 0, 2, 4], 2),
  )
  var point = in_gap
  for _, index in reverse reflected_through { point = flower[index].reflect(point) }
  expected = if inked_by is some(index) { exact_bytes(default_color(index)) } else { paper_pixel }

  expect flat_color_at(flower, point) == expected
}

test "around the lace, only a circle that isn't a wall inks a flat print" {
  outside = vec2(5.0, 0.1)
  expect flat_color_at(flower, flower[1].reflect(outside)) == paper_pixel
  expect flat_color_at(flower, flower[0].reflect(outside)) == exact_bytes(default_color(0))
}

test "a flat pixel that's given up is bare paper" {
  point = flower[2].reflect(flower[1].reflect(in_gap))
  expect flat_color_at(flower, point, 2) == exact_bytes(default_color(2))
  expect flat_color_at(flower, point, 1) == paper_pixel
}

test "a flat pixel on a mirror's exact center is followed from just beside it" {
  expect flat_color_at(flower, flower[0].center) == exact_bytes(default_color(0))
  expect flat_color_at(flower, flower[1].center) == paper_pixel
}

// A plain version of the print, which follows each sample from scratch by arithmetic of its own.
// It shares the gaps, the colors and the pearls' shape and shine, which have their own tests.
fn plain_follow(lace: Lace, across: F64, down: F64) -> (Point, F64, List<Size>)? {
  circles = lace.mirrors.circles
  pixel_width = lace.frame.width / F64(lace.size)
  var x = lace.frame.center.x - lace.frame.width / 2.0 + across * pixel_width
  var y = lace.frame.center.y + lace.frame.width / 2.0 - down * pixel_width
  var sequence = List<Size>(), magnification = 1.0
  while circles.find_where(c => (x - c.center.x).hypot(y - c.center.y) < c.radius) is some(index) {
    (center, radius) = (circles[index].center, circles[index].radius)
    stretch = (radius / (x - center.x).hypot(y - center.y)).powi(2)
    (x, y) = (center.x + stretch * (x - center.x), center.y + stretch * (y - center.y))
    magnification *= stretch
    sequence.push(index)
    if sequence.size > lace.max_reflections { return none }
  }

  (vec2(x, y), magnification, sequence)
}

fn plain_sample(lace: Lace, palette: Palette<Light>, gaps: Gaps, across: F64, down: F64) -> Sample {
  (point, magnification, sequence) = plain_follow(lace, across, down) else return :trapped
  gap = gaps.at(point)
  var address = copy sequence, facet = List<Size>()
  while address.last() is some(last) and gap.walls.has(last) {
    facet.insert(0, last)
    address.truncate(address.size - 1)
  }

  pixel_width = lace.frame.width / F64(lace.size)
  depth = pearls.depth(lace.mirrors.circles, gap.walls, point) / magnification / pixel_width
  if gap.is_closed or not address.is_empty() {
    return :pearl(pearl_color(palette.circle_colors, address, facet), depth)
  }

  :backdrop(backdrop_color(palette, sequence), depth)
}

fn plain_flat_color(lace: Lace, palette: Palette<Color>, gaps: Gaps, x: Int, y: Int) -> Color {
  (point, _, sequence) = plain_follow(lace, F64(x) + 0.5, F64(y) + 0.5) else return palette.paper
  gap = gaps.at(point)
  for _, circle in reverse sequence {
    if not gap.walls.has(circle) { return palette.circle_colors[circle] }
  }

  if not gap.is_closed or sequence.size % 2 == 0 { return palette.paper }
  palette.circle_colors[sequence[sequence.size - 1]]
}

fn plain_glossy_pixel(lace: Lace, palette: Palette<Light>, gaps: Gaps, x: Int, y: Int) -> [u8; 3] {
  spots = [vec2(0.625, 0.875), vec2(0.875, 0.375), vec2(0.375, 0.125), vec2(0.125, 0.625)]
  samples = spots.map(spot => plain_sample(lace, palette, gaps, F64(x) + spot.x, F64(y) + spot.y))
  depths = samples.map(sample => if sample is :pearl(_, depth) { depth } else { 0.0 })

  // The spots are the corners of a square, so its diagonals give the slope in two directions.
  (diagonal, other) = (spots[0] - spots[2], spots[1] - spots[3])
  slope = diagonal.scale((depths[0] - depths[2]) / diagonal.length_squared())
    + other.scale((depths[1] - depths[3]) / other.length_squared())
  var light = Vec3<F64>.zero()
  for sample in samples {
    light += match sample {
      :backdrop(color, depth) if depth >= 0.3 => color
      :pearl(color, depth) if depth >= 0.3 => pearls.shine(color, slope)
      else => ivory
    }
  }

  to_bytes(light.scale(0.25))
}

fn expect_plain(lace: Lace) {
  gaps = Gaps.between(lace.mirrors)
  var expected = List<Pixel>()
  for y in 0..Int(lace.size) {
    for x in 0..Int(lace.size) {
      expected.push(match lace.finish {
        :glossy(palette) => plain_glossy_pixel(lace, palette, gaps, x, y)
        :flat(palette) => exact_bytes(plain_flat_color(lace, palette, gaps, x, y))
      })
    }
  }

  for at, pixel in written(lace).pixels { expect (at, pixel) == (at, expected[at]) }
}

// One mirror, a pair, an open chain, a ring of four, the flower, and a ring around an island.
fn scenes() -> List<List<Circle>> {
  [
    copy flower[1..2],
    copy flower[1..3],
    copy flower[1..4],
    [Circle(0.0, 1.2, 0.7), Circle(0.9, 0.0, 0.8), Circle(0.0, -1.2, 0.7), Circle(-0.9, 0.0, 0.8)],
    copy flower[..],
    (copy flower[1..]) + [Circle(0.1, 0.05, 0.2)],
  ]
}

test "every pixel matches the plain version, however the rows fall into bands" {
  frame = Frame { center: vec2(0.013, -0.027), width: 2.3 }
  lace = each(lace_of(flower, frame), flat_lace_of(flower, frame))
  expect_plain(Lace { ..lace, size: each(1, 64, 65, 129) })
}

test "every pixel matches the plain version, in any view and at any limit" (seed: u32) {
  var rng = random.new(seed)
  circles = rng.choice(scenes()) else panic("there are scenes")
  center = vec2(2.0 * rng.float() - 1.0, 2.0 * rng.float() - 1.0)
  frame = Frame { center, width: F64(10).pow(0.6 - 2.5 * rng.float()) }
  limit = rng.choice([1, 2, 3, 5, 500]) else panic("there are limits")
  for lace in [lace_of(circles, frame), flat_lace_of(circles, frame)] {
    expect_plain(Lace { ..lace, size: 1 + rng.below(12), max_reflections: limit })
  }
}

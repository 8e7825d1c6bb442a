import ./geometry { Circle }
import ./inks { ink_for, paper }

const size = 100
const header = "P6\n100 100\n255\n"

fn print_of(circles: [Circle], frame: Frame) -> List<u8> {
  mirrors = Mirrors.of(circles, 0.001) else panic("they overlap")
  lace = Lace {
    mirrors,
    inks: List.filled_by(circles.size, ink_for),
    frame,
    size,
    max_reflections: 500,
  }

  var ppm = List<u8>()
  lace.write_ppm(bytes => ppm.extend(bytes))
  ppm
}

fn color_at(ppm: [u8], x: Int, y: Int) -> [u8; 3] {
  at = header.size + 3 * (y * size + x)
  [ppm[at], ppm[at + 1], ppm[at + 2]]
}

test "a lone mirror shows where it was placed, on bare paper" {
  ppm = print_of([Circle(1.0, 1.0, 0.5)], Frame { center: vec2(0.0, 0.0), width: 4.0 })
  expect ppm.starts_with(header) and ppm.size == header.size + 3 * size * size
  expect color_at(ppm, 75, 25) != to_bytes(paper)
  for (x, y) in [(25, 25), (25, 75), (75, 75)] { expect color_at(ppm, x, y) == to_bytes(paper) }
}

// Four mirrors around a fifth. The lace fills the unit circle.
const flower = [
  Circle(0.0, 0.0, 0.41421356),
  Circle(1.0, 1.0, 1.0),
  Circle(-1.0, 1.0, 1.0),
  Circle(-1.0, -1.0, 1.0),
  Circle(1.0, -1.0, 1.0),
]

test "a gap holds an ivory pearl, and a mirror holds one in its own ink" {
  ppm = print_of(flower, Frame { center: vec2(0.0, 0.0), width: 2.0 })
  expect color_at(ppm, 79, 50).all(channel => channel > 170)
  [red, green, blue] = color_at(ppm, 50, 50)
  expect red > 170 and green < 100 and blue < 120
  expect color_at(ppm, 0, 0).all(channel => channel < 70)
}

test "a sample on a mirror's exact center leaves no blemish" {
  // Each pixel is 1/64 wide, which puts the first sample of pixel (50, 50) on the origin.
  frame = Frame { center: vec2(-0.625 / 64.0, 0.875 / 64.0), width: 100.0 / 64.0 }
  expect frame.to_plane(vec2(50.5, 50.5) + sample_offsets[0], 100.0) == flower[0].center
  ppm = print_of(flower, frame)
  expect color_at(ppm, 49, 49)[0] > color_at(ppm, 50, 50)[0] > color_at(ppm, 51, 51)[0]
}

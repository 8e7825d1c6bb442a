import ./geometry { Circle }
import ./inks { ink_for }

const size = 100
const header = "P6\n100 100\n255\n"

fn print_of(circles: [Circle], frame: Frame) -> List<u8> {
  mirrors = Mirrors.of(circles, 0.001) else panic("they overlap")
  lace = Lace {
    mirrors,
    inks: List.filled_by(circles.size, ink_for),
    frame,
    size,
    max_reflections: 500,
  }

  var ppm = List<u8>()
  lace.write_ppm(bytes => ppm.extend(bytes))
  ppm
}

fn color_at(ppm: [u8], x: Int, y: Int) -> [u8; 3] {
  at = header.size + 3 * (y * size + x)
  [ppm[at], ppm[at + 1], ppm[at + 2]]
}

test "a lone mirror shows where it was placed, on bare paper" {
  ppm = print_of([Circle(1.0, 1.0, 0.5)], Frame { center: vec2(0.0, 0.0), width: 4.0 })
  expect ppm.starts_with(header) and ppm.size == header.size + 3 * size * size
  expect color_at(ppm, 75, 25) != to_bytes(paper)
  for (x, y) in [(25, 25), (25, 75), (75, 75)] { expect color_at(ppm, x, y) == to_bytes(paper) }
}

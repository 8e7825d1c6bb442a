// Takes pictures apart, for other modules' tests.
import ./lace { Lace }

pub type Pixel = [u8; 3]

pub const black_pixel: Pixel = [0, 0, 0]
pub const white_pixel: Pixel = [255, 255, 255]
pub const paper_pixel: Pixel = [0x14, 0x1a, 0x33]  // This is the default paper.
pub const ivory_pixel: Pixel = [0xf6, 0xec, 0xdc]

// Expects a whole PPM of this width and height, and returns its pixels row by row.
pub fn pixels_in(ppm: [u8], size: Int) -> List<Pixel> {
  header = "P6\n{size} {size}\n255\n"
  expect ppm.starts_with(header) and ppm.size == header.size + 3 * size * size
  ppm[header.size..].chunks(3).map(pixel => [pixel[0], pixel[1], pixel[2]])
}

// `black_count` is the number that the picture gave as it was written.
pub data Written { pixels: List<Pixel>, black_count: Int }

pub fn written(picture: Lace) -> Written {
  var ppm = List<u8>()
  black_count = picture.write_ppm(bytes => ppm.extend(bytes))
  Written { pixels: pixels_in(ppm, picture.size), black_count }
}

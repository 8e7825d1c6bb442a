// The print's colors, and how a sequence of reflections chooses among them.
import colors { Color }
import vectors { Vec3, vec3 }
import ./layout { Layout }

// Red, green and blue in linear light, where colors mix properly.
pub type Light = Vec3<F64>

// A picture's colors. Each circle has its own entry, even if it shares an ink or has none.
pub data Palette<T> { circle_colors: List<T>, paper: T }

const default_colors = ["#e8506e", "#f5b841", "#2fb8ac", "#5b7fe8", "#f2824a", "#a86fdb", "#8cc765"]

// The share of a color that comes from the latest reflection. The rest is from the earlier ones.
const latest_share = 0.7

// It takes more ink to show on a pale pearl than on a dyed one.
const tint_on_ivory = 0.55
const tint_on_ink = 0.14

// After this many reflections, the backdrop is half paper and half ink.
const half_soaked_after = 24.0

pub const default_paper = named("#141a33")
pub const ivory = to_light(named("#f6ecdc"))

fn named(name: Str) -> Color { colors.parse(name) else panic("{name} isn't a color") }

pub fn chosen_palette(layout: Layout) -> Palette<Color> {
  // Each circle has the color of the ink that it was given, or else the one for its place.
  claim result.circle_colors.size == layout.sketches.size
  claim every circle, sketch in layout.sketches {
    result.circle_colors[circle]
      == if sketch.ink is some(ink) { layout.inks[ink].color } else { default_color(circle) }
  }

  claim result.paper == (layout.paper else default_paper)

  circle_colors = List.filled_by(layout.sketches.size, circle => {
    ink = layout.sketches[circle].ink else return default_color(circle)
    layout.inks[ink].color
  })

  Palette { circle_colors, paper: layout.paper else default_paper }
}

pub fn in_light(palette: Palette<Color>) -> Palette<Light> {
  Palette { circle_colors: palette.circle_colors.map(to_light), paper: to_light(palette.paper) }
}

fn to_light(color: Color) -> Light {
  channels = vec3(F64(color.red()), F64(color.green()), F64(color.blue()))
  channels.map(channel => colors.srgb_to_linear(channel / 255.0))
}

pub fn exact_bytes(color: Color) -> [u8; 3] { [color.red(), color.green(), color.blue()] }

pub fn to_bytes(light: Light) -> [u8; 3] { [to_byte(light.x), to_byte(light.y), to_byte(light.z)] }

fn to_byte(channel: F64) -> u8 {
  u8((255.0 * colors.linear_to_srgb(channel)).round().to_int_clamped(0, 255))
}

// Returns the color of the circle at this position in the layout, if it's given no ink.
pub fn default_color(circle: Size) -> Color { named(default_colors[circle % default_colors.size]) }

// A pearl is dyed by its address, and every other facet is tinted by the reflections that follow.
pub fn pearl_color(circle_colors: [Light], address: [Size], facet: [Size]) -> Light {
  body = dye(circle_colors, address)
  if facet.size % 2 == 0 { return body }
  body.mix(dye(circle_colors, facet), if address.is_empty() { tint_on_ivory } else { tint_on_ink })
}

// Around the lace, the paper takes up more ink with each reflection.
pub fn backdrop_color(palette: Palette<Light>, sequence: [Size]) -> Light {
  soaked = F64(sequence.size) / (F64(sequence.size) + half_soaked_after)
  share = if sequence.size % 2 == 0 { soaked / 4.0 } else { soaked }
  palette.paper.mix(dye(palette.circle_colors, sequence), share)
}

// Mixes in the color of each mirror in turn. With no reflections, the result is undyed ivory.
fn dye(circle_colors: [Light], sequence: [Size]) -> Light {
  [first, ..] = sequence else return ivory
  var light = circle_colors[first]
  for circle in sequence[1..] { light = light.mix(circle_colors[circle], latest_share) }
  light
}

test "every color survives the trip through linear light" (red: u8, green: u8, blue: u8) {
  expect to_bytes(to_light(colors.rgb(red, green, blue))) == [red, green, blue]
}

test "the order of the reflections matters, and the latest counts most" {
  circle_colors = [vec3(1.0, 0.0, 0.0), vec3(0.0, 1.0, 0.0)]
  expect dye(circle_colors, []) == ivory and dye(circle_colors, [1]) == circle_colors[1]
  expect (dye(circle_colors, [0, 1]) - vec3(0.3, 0.7, 0.0)).length() < 1e-9
  expect (dye(circle_colors, [1, 0]) - vec3(0.7, 0.3, 0.0)).length() < 1e-9
}

test "seven colors go to the circles in turn" (index: u16) {
  expect default_color(0) == colors.rgb(0xe8, 0x50, 0x6e)
  expect default_color(Int(index) + 7) == default_color(index)
  for step in 1..7 {
    expect default_color(Int(index) + step) != default_color(index)
  }
}

test "a circle with no ink keeps the color of its place, whichever others are inked" {
  circles = "circle a 0 0 1\ncircle b 3 0 1\ncircle c 6 0 1\n"
  expect chosen_palette(layout.parse(circles + "ink night #010203 b")) == Palette {
    circle_colors: [
      colors.rgb(0xe8, 0x50, 0x6e),
      colors.rgb(1, 2, 3),
      colors.rgb(0x2f, 0xb8, 0xac),
    ],
    paper: colors.rgb(0x14, 0x1a, 0x33),
  }
}

test "a pearl takes its address's dye, tinted in every other facet" {
  circle_colors = [vec3(1.0, 0.0, 0.0), vec3(0.0, 1.0, 0.0), vec3(0.0, 0.0, 1.0)]
  expect pearl_color(circle_colors, [], []) == ivory
    and pearl_color(circle_colors, [0], [1, 2]) == circle_colors[0]
  expect (pearl_color(circle_colors, [0, 1, 2], []) - vec3(0.09, 0.21, 0.7)).length() < 1e-9
  expect (pearl_color(circle_colors, [0], [1]) - vec3(0.86, 0.14, 0.0)).length() < 1e-9
  expect (pearl_color(circle_colors, [], [2]) - (ivory.scale(0.45) + vec3(0.0, 0.0, 0.55))).length()
    < 1e-9
}

test "the paper takes up more ink with each reflection, in stripes" {
  (red, green, paper) = (vec3(1.0, 0.0, 0.0), vec3(0.0, 1.0, 0.0), vec3(0.1, 0.2, 0.3))
  palette = Palette { circle_colors: [red, green], paper }
  expect backdrop_color(palette, []) == paper
  expect (backdrop_color(palette, [1]) - paper.mix(green, 1.0 / 25.0)).length() < 1e-9
  expect (backdrop_color(palette, [1, 0]) - paper.mix(vec3(0.7, 0.3, 0.0), 1.0 / 52.0)).length()
    < 1e-9
}

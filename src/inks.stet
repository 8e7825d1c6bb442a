// The print's colors, and how a sequence of reflections chooses among them.
import colors { Color }
import vectors { Vec3, vec3 }
import ./layout { Layout }

// Red, green and blue in linear light, where colors mix properly.
pub type Light = Vec3<F64>

// A picture's colors. There's an ink for each circle.
pub data Palette<T> { inks: List<T>, paper: T }

const default_inks = ["#e8506e", "#f5b841", "#2fb8ac", "#5b7fe8", "#f2824a", "#a86fdb", "#8cc765"]

// The share of a color that comes from the latest reflection. The rest is from the earlier ones.
const latest_share = 0.7

// It takes more ink to show on a pale pearl than on a dyed one.
const tint_on_ivory = 0.55
const tint_on_ink = 0.14

// After this many reflections, the backdrop is half paper and half ink.
const half_soaked_after = 24.0

pub const default_paper = named("#141a33")
pub const ivory = to_light(named("#f6ecdc"))

fn named(name: Str) -> Color { colors.parse(name) else panic("{name} isn't a color") }

pub fn chosen_palette(layout: Layout) -> Palette<Color> {
  // Each circle has the ink that it was given, or else the one for its place in the layout.
  claim result.inks.size == layout.sketches.size and every index, sketch in layout.sketches {
    result.inks[index]
      == if sketch.ink is some(ink) { layout.inks[ink].color } else { default_ink(index) }
  }

  claim result.paper == (layout.paper else default_paper)

  inks = List.filled_by(layout.sketches.size, index => {
    ink = layout.sketches[index].ink else return default_ink(index)
    layout.inks[ink].color
  })

  Palette { inks, paper: layout.paper else default_paper }
}

pub fn in_light(palette: Palette<Color>) -> Palette<Light> {
  Palette { inks: palette.inks.map(to_light), paper: to_light(palette.paper) }
}

fn to_light(color: Color) -> Light {
  channels = vec3(F64(color.red()), F64(color.green()), F64(color.blue()))
  channels.map(channel => colors.srgb_to_linear(channel / 255.0))
}

pub fn exact_bytes(color: Color) -> [u8; 3] { [color.red(), color.green(), color.blue()] }

pub fn to_bytes(light: Light) -> [u8; 3] { [to_byte(light.x), to_byte(light.y), to_byte(light.z)] }

fn to_byte(channel: F64) -> u8 {
  u8((255.0 * colors.linear_to_srgb(channel)).round().to_int_clamped(0, 255))
}

// Returns the color of the circle at this position in the layout, if it's given no ink.
pub fn default_ink(index: Size) -> Color { named(default_inks[index % default_inks.size]) }

// A pearl is dyed by its address, and every other facet is tinted by the reflections that follow.
pub fn pearl_color(inks: [Light], address: [Size], facet: [Size]) -> Light {
  body = dye(inks, address)
  if facet.size % 2 == 0 { return body }
  body.mix(dye(inks, facet), if address.is_empty() { tint_on_ivory } else { tint_on_ink })
}

// Around the lace, the paper takes up more ink with each reflection.
pub fn backdrop_color(palette: Palette<Light>, sequence: [Size]) -> Light {
  soaked = F64(sequence.size) / (F64(sequence.size) + half_soaked_after)
  share = if sequence.size % 2 == 0 { soaked / 4.0 } else { soaked }
  palette.paper.mix(dye(palette.inks, sequence), share)
}

// Mixes in the ink of each mirror in turn. With no reflections, the result is undyed ivory.
fn dye(inks: [Light], sequence: [Size]) -> Light {
  [first, ..] = sequence else return ivory
  var light = inks[first]
  for index in sequence[1..] { light = light.mix(inks[index], latest_share) }
  light
}

test "every color survives the trip through linear light" (red: u8, green: u8, blue: u8) {
  expect to_bytes(to_light(colors.rgb(red, green, blue))) == [red, green, blue]
}

test "the order of the reflections matters, and the latest counts most" {
  inks = [vec3(1.0, 0.0, 0.0), vec3(0.0, 1.0, 0.0)]
  expect dye(inks, []) == ivory and dye(inks, [1]) == inks[1]
  expect (dye(inks, [0, 1]) - vec3(0.3, 0.7, 0.0)).length() < 1e-9
  expect (dye(inks, [1, 0]) - vec3(0.7, 0.3, 0.0)).length() < 1e-9
}

test "seven inks go to the circles in turn" (index: u16) {
  expect default_ink(0) == colors.rgb(0xe8, 0x50, 0x6e)
  expect default_ink(Int(index) + 7) == default_ink(index)
  for step in 1..7 { expect default_ink(Int(index) + step) != default_ink(index) }
}

test "a circle with no ink keeps the color of its place, whichever others are inked" {
  circles = "circle a 0 0 1\ncircle b 3 0 1\ncircle c 6 0 1\n"
  expect chosen_palette(layout.parse(circles + "ink night #010203 b")) == Palette {
    inks: [colors.rgb(0xe8, 0x50, 0x6e), colors.rgb(1, 2, 3), colors.rgb(0x2f, 0xb8, 0xac)],
    paper: colors.rgb(0x14, 0x1a, 0x33),
  }
}

test "a pearl takes its address's dye, tinted in every other facet" {
  inks = [vec3(1.0, 0.0, 0.0), vec3(0.0, 1.0, 0.0), vec3(0.0, 0.0, 1.0)]
  expect pearl_color(inks, [], []) == ivory and pearl_color(inks, [0], [1, 2]) == inks[0]
  expect (pearl_color(inks, [0, 1, 2], []) - vec3(0.09, 0.21, 0.7)).length() < 1e-9
  expect (pearl_color(inks, [0], [1]) - vec3(0.86, 0.14, 0.0)).length() < 1e-9
  expect (pearl_color(inks, [], [2]) - (ivory.scale(0.45) + vec3(0.0, 0.0, 0.55))).length() < 1e-9
}

test "the paper takes up more ink with each reflection, in stripes" {
  (red, green, paper) = (vec3(1.0, 0.0, 0.0), vec3(0.0, 1.0, 0.0), vec3(0.1, 0.2, 0.3))
  palette = Palette { inks: [red, green], paper }
  expect backdrop_color(palette, []) == paper
  expect (backdrop_color(palette, [1]) - paper.mix(green, 1.0 / 25.0)).length() < 1e-9
  expect (backdrop_color(palette, [1, 0]) - paper.mix(vec3(0.7, 0.3, 0.0), 1.0 / 52.0)).length()
    < 1e-9
}

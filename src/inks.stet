// The print's colors, and how a sequence of reflections chooses among them.
import colors { Color }
import vectors { Vec3, vec3 }

// Red, green and blue in linear light, where colors mix properly.
pub type Light = Vec3<F64>

const palette = ["#e8506e", "#f5b841", "#2fb8ac", "#5b7fe8", "#f2824a", "#a86fdb", "#8cc765"]

// The share of a color that comes from the latest reflection. The rest is from the earlier ones.
const latest_share = 0.7

// It takes more ink to show on a pale pearl than on a dyed one.
const tint_on_ivory = 0.55
const tint_on_ink = 0.14

// After this many reflections, the backdrop is half paper and half ink.
const half_soaked_after = 24.0

pub const paper = named("#141a33")
pub const ivory = named("#f6ecdc")

fn named(name: Str) -> Light {
  to_light(colors.parse(name) else panic("{name} isn't a color"))
}

fn to_light(color: Color) -> Light {
  channels = vec3(F64(color.red()), F64(color.green()), F64(color.blue()))
  channels.map(channel => colors.srgb_to_linear(channel / 255.0))
}

pub fn to_bytes(light: Light) -> [u8; 3] { [to_byte(light.x), to_byte(light.y), to_byte(light.z)] }

fn to_byte(channel: F64) -> u8 {
  u8((255.0 * colors.linear_to_srgb(channel)).round().to_int_clamped(0, 255))
}

// Returns the ink of the circle at this position in the layout.
pub fn ink_for(index: Size) -> Light { named(palette[index % palette.size]) }

// A pearl is dyed by its address, and every other facet is tinted by the reflections that follow.
pub fn pearl_color(inks: [Light], address: [Size], facet: [Size]) -> Light {
  body = dye(inks, address)
  if facet.size % 2 == 0 { return body }
  body.mix(dye(inks, facet), if address.is_empty() { tint_on_ivory } else { tint_on_ink })
}

// Around the lace, the paper takes up more ink with each reflection.
pub fn backdrop_color(inks: [Light], sequence: [Size]) -> Light {
  soaked = F64(sequence.size) / (F64(sequence.size) + half_soaked_after)
  paper.mix(dye(inks, sequence), if sequence.size % 2 == 0 { soaked / 4.0 } else { soaked })
}

// Mixes in the ink of each mirror in turn. With no reflections, the result is undyed ivory.
fn dye(inks: [Light], sequence: [Size]) -> Light {
  [first, ..] = sequence else return ivory
  var light = inks[first]
  for index in sequence[1..] { light = light.mix(inks[index], latest_share) }
  light
}

test "every color survives the trip through linear light" (red: u8, green: u8, blue: u8) {
  expect to_bytes(to_light(colors.rgb(red, green, blue))) == [red, green, blue]
}

test "the order of the reflections matters, and the latest counts most" {
  inks = [vec3(1.0, 0.0, 0.0), vec3(0.0, 1.0, 0.0)]
  expect dye(inks, []) == ivory and dye(inks, [1]) == inks[1]
  expect (dye(inks, [0, 1]) - vec3(0.3, 0.7, 0.0)).length() < 1e-9
  expect (dye(inks, [1, 0]) - vec3(0.7, 0.3, 0.0)).length() < 1e-9
}

test "seven inks go to the circles in turn" (index: u16) {
  expect to_bytes(ink_for(0)) == [0xe8, 0x50, 0x6e] and ink_for(Int(index) + 7) == ink_for(index)
  for step in 1..7 { expect ink_for(Int(index) + step) != ink_for(index) }
}

test "a pearl takes its address's dye, tinted in every other facet" {
  inks = [vec3(1.0, 0.0, 0.0), vec3(0.0, 1.0, 0.0), vec3(0.0, 0.0, 1.0)]
  expect pearl_color(inks, [], []) == ivory and pearl_color(inks, [0], [1, 2]) == inks[0]
  expect (pearl_color(inks, [0, 1, 2], []) - vec3(0.09, 0.21, 0.7)).length() < 1e-9
  expect (pearl_color(inks, [0], [1]) - vec3(0.86, 0.14, 0.0)).length() < 1e-9
  expect (pearl_color(inks, [], [2]) - (ivory.scale(0.45) + vec3(0.0, 0.0, 0.55))).length() < 1e-9
}

test "the paper takes up more ink with each reflection, in stripes" {
  inks = [vec3(1.0, 0.0, 0.0), vec3(0.0, 1.0, 0.0)]
  expect backdrop_color(inks, []) == paper
  expect (backdrop_color(inks, [1]) - paper.mix(inks[1], 1.0 / 25.0)).length() < 1e-9
  expect (backdrop_color(inks, [1, 0]) - paper.mix(vec3(0.7, 0.3, 0.0), 1.0 / 52.0)).length() < 1e-9
}

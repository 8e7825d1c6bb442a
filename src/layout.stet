// The printmaker's layout: her rough circles, which of them should touch, and her inks and paper.
import colors { Color }
import ./geometry { Circle, Pair }

// Lengths get squared and divided by one another, which these bounds keep far from overflowing.
const max_length = 1e12
const min_radius = 1e-12

// Much farther from the origin than this, rounding couldn't tell a circle's rim from its center.
const max_radii_from_origin = 1e9

// A circle may come out this many times larger or smaller than it was sketched.
const max_resize = 10.0

pub type Coordinate = F64 where it.abs() <= max_length, "must be from -1e12 to 1e12"

pub data Sketch {
  name: Text,
  circle: Circle,
  is_pinned: Bool = false,
  ink: Size? = none,  // This is a position among the layout's inks.
}

// Returns the nearest radius to this one that the circle may come out with.
pub fn Sketch.nearest_allowed(self, radius: F64) -> F64 {
  radius.max_ignoring_nan(@circle.radius / max_resize).min_ignoring_nan(@circle.radius * max_resize)
}

pub fn Sketch.allows(self, radius: F64) -> Bool { @nearest_allowed(radius) == radius }

pub data Ink { name: Text, color: Color }

pub data Layout {
  sketches: List<Sketch>,
  contacts: List<Pair>,  // Each appears once, with the earlier circle first.
  inks: List<Ink> = [],
  paper: Color? = none,
}

pub data Mistake { line_number: Int, problem: Problem }

pub type Problem =
  | unknown_statement(Text)
  | incomplete_circle
  | bad_name(Text)
  | bad_coordinate(Text)
  | bad_radius(Text)
  | too_remote
  | unexpected_word(Text)
  | repeated_name(Text)
  | unknown_circle(Text)
  | too_few_names(needed: Int)
  | touches_itself(Text)
  | incomplete_ink
  | bad_ink_name(Text)
  | bad_color(Text)
  | repeated_ink(Text)
  | inked_twice(Text)
  | not_one_color
  | repeated_paper

pub fn Problem.message(self) -> Text {
  match self {
    :unknown_statement(word) => "expected circle, touch, ring, ink or paper, but found '{word}'"
    :incomplete_circle => "a circle needs a name, an x, a y and a radius"
    :bad_name(word) => "the name '{word}' has a character that can't be printed"
    :bad_coordinate(word) => "'{word}' isn't a coordinate from -1e12 to 1e12"
    :bad_radius(word) => "'{word}' isn't a radius from 1e-12 to 1e12"
    :too_remote => "a coordinate can't be more than 1e9 times the radius"
    :unexpected_word(word) => "unexpected '{word}' after the radius"
    :repeated_name(name) => "there's already a circle named '{name}'"
    :unknown_circle(name) => "there's no circle named '{name}' above this line"
    :too_few_names(needed) => "expected the names of at least {needed} circles"
    :touches_itself(name) => "'{name}' can't touch itself"
    :incomplete_ink => "an ink needs a name, a color and at least one circle"
    :bad_ink_name(word) => "the ink's name '{word}' may have only a to z, 0 to 9 and hyphens"
    :bad_color(word) => "'{word}' isn't a color, which is # and six hex digits"
    :repeated_ink(name) => "there's already an ink named '{name}'"
    :inked_twice(name) => "'{name}' already has an ink"
    :not_one_color => "the paper needs one color, and nothing after it"
    :repeated_paper => "the paper already has a color"
  }
}

pub fn parse(text: Str) -> Layout {
  var layout = Layout { sketches: [], contacts: [] }
  for index, line in text.trim_prefix("\u{feff}").lines() {
    words = line.words().list()
    if words.is_empty() or words[0].starts_with("#") { continue }
    layout.add_statement(words[0], words[1..]) catch problem {
      fail Mistake { line_number: index + 1, problem }
    }
  }

  layout
}

fn Layout.add_statement(edit self, keyword: Str, words: [Str]) {
  match keyword {
    "circle" => @add_sketch(parse_sketch(words))
    "touch" => {
      if words.size < 2 { fail Problem.too_few_names(2) }
      for other in words[1..] { @add_contact(words[0], other) }
    }
    "ring" => {
      if words.size < 3 { fail Problem.too_few_names(3) }
      for index, name in words { @add_contact(name, words[(index + 1) % words.size]) }
    }
    "ink" => {
      [name, color, _, ..] = words else fail Problem.incomplete_ink
      @add_ink(Ink { name: parse_ink_name(name), color: parse_color(color) }, words[2..])
    }
    "paper" => {
      [color] = words else fail Problem.not_one_color
      if @paper is not none { fail Problem.repeated_paper }
      @paper = parse_color(color)
    }
    else => fail Problem.unknown_statement(keyword)
  }
}

fn Layout.add_sketch(edit self, take sketch: Sketch) {
  if @position_of(sketch.name) is not none { fail Problem.repeated_name(sketch.name) }
  @sketches.push(sketch)
}

fn Layout.add_contact(edit self, name: Str, other_name: Str) {
  one = @position_of(name) else fail Problem.unknown_circle(name)
  other = @position_of(other_name) else fail Problem.unknown_circle(other_name)
  if one == other { fail Problem.touches_itself(name) }
  @contacts.push_unique(Pair { first: min(one, other), second: max(one, other) })
}

fn Layout.add_ink(edit self, take ink: Ink, circle_names: [Str]) {
  if @inks.any(other => other.name == ink.name) { fail Problem.repeated_ink(ink.name) }
  for name in circle_names {
    position = @position_of(name) else fail Problem.unknown_circle(name)
    if @sketches[position].ink is not none { fail Problem.inked_twice(name) }
    @sketches[position].ink = @inks.size
  }

  @inks.push(ink)
}

fn Layout.position_of(self, name: Str) -> Size? {
  @sketches.find_where(sketch => sketch.name == name)
}

fn parse_sketch(words: [Str]) -> Sketch {
  [name, x, y, radius, ..] = words else fail Problem.incomplete_circle
  if name.chars.any(char => char.is_unsafe_to_print()) { fail Problem.bad_name(name) }
  circle = Circle(parse_coordinate(x), parse_coordinate(y), parse_radius(radius))
  if circle.center.max_abs_component() > max_radii_from_origin * circle.radius {
    fail Problem.too_remote
  }

  var sketch = Sketch { name, circle }
  for word in words[4..] {
    if word != "pinned" { fail Problem.unexpected_word(word) }
    sketch.is_pinned = true
  }

  sketch
}

fn parse_coordinate(word: Str) -> Coordinate {
  number = word.to_float() else fail Problem.bad_coordinate(word)
  Coordinate.of(number) else fail Problem.bad_coordinate(word)
}

fn parse_radius(word: Str) -> F64 {
  if word.to_float() is some(number) and min_radius <= number <= max_length { return number }
  fail Problem.bad_radius(word)
}

fn parse_ink_name(word: Str) -> Text {
  if word.bytes.all(byte => byte is 'a'..='z' | '0'..='9' | '-') { return word }
  fail Problem.bad_ink_name(word)
}

// `colors.parse` alone would also take other forms, such as #fff.
fn parse_color(word: Str) -> Color {
  if word.size == 7 and word.starts_with("#") and colors.parse(word) is some(color) { return color }
  fail Problem.bad_color(word)
}

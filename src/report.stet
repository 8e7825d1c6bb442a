// The text that tells the printmaker how her circles were adjusted.
import ./arrangement { Arrangement }
import ./frame { Pixels }
import ./geometry { Circle, Pair, Tolerance }
import ./layout { Ink, Sketch }

pub fn report(sketches: [Sketch], arrangement: Arrangement, tolerance: Tolerance) -> Text {
  // There's a line for each circle, each unmet contact and each overlap, and nothing else.
  claim {
    adjusted = arrangement.circles
    circle_lines = range_list(0, sketches.size).flat_map(
      i => circle_line(sketches[i], adjusted[i], least_allowance(adjusted, tolerance)).bytes
    )
    unmet_lines = arrangement.unmet.flat_map(
      pair => "unmet contact: {names(sketches, pair)} {fault(adjusted, pair)}\n".bytes
    )
    overlap_lines = arrangement.overlaps.flat_map(
      pair => "overlap: {names(sketches, pair)} {fault(adjusted, pair)}\n".bytes
    )
    result == circle_lines + unmet_lines + overlap_lines
  }

  circles = arrangement.circles
  allowance = least_allowance(circles, tolerance)
  var text = ""
  for index, sketch in sketches { text += circle_line(sketch, circles[index], allowance) }
  prove text == range_list(0, sketches.size)
    .flat_map(i => circle_line(sketches[i], circles[i], allowance).bytes)

  spec after_circles = text
  for pair in arrangement.unmet {
    text += "unmet contact: {names(sketches, pair)} {fault(circles, pair)}\n"
  }

  prove text
    == after_circles.bytes + arrangement.unmet.flat_map(
      pair => "unmet contact: {names(sketches, pair)} {fault(circles, pair)}\n".bytes
    )

  spec after_unmet = text
  for pair in arrangement.overlaps {
    text += "overlap: {names(sketches, pair)} {fault(circles, pair)}\n"
  }

  prove text
    == after_unmet.bytes + arrangement.overlaps.flat_map(
      pair => "overlap: {names(sketches, pair)} {fault(circles, pair)}\n".bytes
    )

  text
}

// These end the report. There's a count for each ink.
pub fn plate_lines(inks: [Ink], black_counts: [Int], size: Pixels) -> Text {
  claim result == range_list(0, inks.size)
    .flat_map(i => "plate {inks[i].name}: {black_counts[i]} of {size * size} pixels\n".bytes)

  var text = ""
  for index, ink in inks {
    text += "plate {ink.name}: {black_counts[index]} of {size * size} pixels\n"
  }

  text
}

// Returns a gap or an overlap that any two of these circles are allowed.
fn least_allowance(circles: [Circle], tolerance: Tolerance) -> F64 {
  circles.map(circle => tolerance * circle.radius).min() else F64.infinity()
}

// This has the layout's own form, so that it can be pasted back in. Rounding uses up only a sliver
// of the allowance, so circles that touched still do.
fn circle_line(sketch: Sketch, circle: Circle, allowance: F64) -> Text {
  if sketch.is_pinned {
    numbers = [circle.center.x, circle.center.y, circle.radius]
    return "circle {sketch.name} {numbers.map(number => number.without_exponent()).join(" ")} pinned\n"
  }

  places = max(decimal_places(circle.radius, digits: 7), decimal_places(allowance, digits: 4))
  (x, y) = (rounded(circle.center.x, places), rounded(circle.center.y, places))
  "circle {sketch.name} {x} {y} {shown_radius(sketch, circle.radius, places)}\n"
}

// A radius is given exactly if rounding would take it past the limit on resizing.
fn shown_radius(sketch: Sketch, radius: F64, places: Int) -> Text {
  short = rounded(radius, places)
  shown = short.to_float() else panic("a radius is a number")
  if sketch.allows(radius) and not sketch.allows(shown) { radius.without_exponent() } else { short }
}

fn names(sketches: [Sketch], pair: Pair) -> Text {
  "{sketches[pair.first].name} and {sketches[pair.second].name}"
}

fn fault(circles: [Circle], pair: Pair) -> Text {
  clearance = circles[pair.first].clearance(circles[pair.second])
  amount = rounded(clearance.abs(), decimal_places(clearance.abs(), digits: 3))
  if clearance < 0.0 { "are {amount} too close" } else { "are {amount} apart" }
}

// Returns how many decimal places show this many digits of a length. Whole digits are never
// dropped.
fn decimal_places(length: F64, digits: Int) -> Int {
  (F64(digits - 1) - length.log10().floor()).to_int_clamped(0, 100)
}

fn rounded(number: F64, places: Int) -> Text {
  (digits, exact) = (number.to_fixed(places), number.without_exponent())
  short = if exact.size < digits.size { exact[..] } else { digits.without_trailing_zeros() }
  if short == "-0" { "0" } else { short }
}

expect rounded(2.50004, 3) == "2.5" and rounded(-0.00001, 3) == "0" and rounded(100.0, 0) == "100"
expect rounded(0.1, 100) == "0.1"
expect decimal_places(0.0123, digits: 3) == 4 and decimal_places(12345.0, digits: 3) == 0

const three_circles = "circle a 0 0 1\ncircle b 2.5 -1 2 pinned\ncircle c 0 3 1\n"

fn contacts_of(statements: Str) -> List<(Int, Int)> {
  parse(three_circles + statements).contacts.map(pair => (Int(pair.first), Int(pair.second)))
}

test "circles are read in order, past a byte-order mark, comments and blank lines" {
  expect parse("\u{feff}# A sketch\r\n\r\n" + three_circles).sketches == [
    Sketch { name: "a", circle: Circle(0.0, 0.0, 1.0) },
    Sketch { name: "b", circle: Circle(2.5, -1.0, 2.0), is_pinned: true },
    Sketch { name: "c", circle: Circle(0.0, 3.0, 1.0) },
  ]
}

test "touch joins the first circle to each of the others" {
  expect contacts_of("touch c a b") == [(0, 2), (1, 2)]
}

test "ring joins each circle to the next, and the last to the first" {
  expect contacts_of("ring a b c") == [(0, 1), (1, 2), (0, 2)]
}

test "a contact that's asked for twice counts once" {
  expect contacts_of("touch a b\ntouch b a") == [(0, 1)]
}

test "a mistake is reported with its line" {
  (line, problem) = each(
    ("square d", Problem.unknown_statement("square")),
    ("circle d 1 2", Problem.incomplete_circle),
    ("circle d\u{1b} 1 2 3", Problem.bad_name("d\u{1b}")),
    ("circle d nan 2 3", Problem.bad_coordinate("nan")),
    ("circle d 1 -2e12 3", Problem.bad_coordinate("-2e12")),
    ("circle d 1 2 0", Problem.bad_radius("0")),
    ("circle d 1 2 -3", Problem.bad_radius("-3")),
    ("circle d 1 2 2e12", Problem.bad_radius("2e12")),
    ("circle d 1 -1e12 1e-9", Problem.too_remote),
    ("circle d 1000000000001 0 1e12", Problem.bad_coordinate("1000000000001")),
    ("circle d 0 0 1000000000001", Problem.bad_radius("1000000000001")),
    ("circle d 0 0 0.99e-12", Problem.bad_radius("0.99e-12")),
    ("circle d 0 0 nan", Problem.bad_radius("nan")),
    ("circle d 1000000001 0 1", Problem.too_remote),
    ("circle d 1 2 3 pined", Problem.unexpected_word("pined")),
    ("circle a 1 2 3", Problem.repeated_name("a")),
    ("touch a d", Problem.unknown_circle("d")),
    ("touch a", Problem.too_few_names(2)),
    ("ring a b", Problem.too_few_names(3)),
    ("touch a a", Problem.touches_itself("a")),
    ("ink", Problem.incomplete_ink),
    ("ink red #ff0000", Problem.incomplete_ink),
    ("ink red a", Problem.incomplete_ink),
    ("ink red a b", Problem.bad_color("a")),
    ("ink Red #ff0000 a", Problem.bad_ink_name("Red")),
    ("ink ../red #ff0000 a", Problem.bad_ink_name("../red")),
    ("ink red #ff0000 a d", Problem.unknown_circle("d")),
    ("ink red #ff0000 a b a", Problem.inked_twice("a")),
    ("paper", Problem.not_one_color),
    ("paper #ffffff a", Problem.not_one_color),
  )
  _ = parse(three_circles + line) catch mistake {
    expect mistake == Mistake { line_number: 4, problem }
    return
  }

  panic("the line was accepted")
}

test "a damaged layout is refused, or else makes sense" (position: u8, new_byte: u8) {
  var bytes = concat([three_circles, "ring a b c"])
  bytes[Int(position) % bytes.size] = new_byte
  layout = parse(bytes.utf8_lossy()) catch _ { return }
  expect layout.sketches.all(sketch => sketch.circle.radius > 0.0)
  expect layout.contacts.all(pair => pair.first < pair.second < layout.sketches.size)
}

type Position = Int where 0 <= it <= 4
type Statement = touch(List<Position>) | ring(List<Position>)

test "the contacts that are read are just those that were written" (statements: List<Statement>) {
  // Names that differ only slightly, or that are keywords, still name their own circles.
  names = ["a", "A", "aa", "pinned", "ring"]
  var text = names.map(name => "circle {name} 0 0 1\n").join(""), asked = Set<(Int, Int)>()
  for statement in statements {
    (keyword, wanted, fewest) = match statement {
      :touch(positions) => ("touch", positions, 2)
      :ring(positions) => ("ring", positions, 3)
    }

    // A statement that's too short, or has a circle touch itself, is a mistake.
    positions = Set.of(wanted).keys()
    if positions.size < fewest { continue }
    text += "{keyword} {positions.map(position => "{names[position]}").join(" ")}\n"
    for index in 1..positions.size {
      asked.add((positions[if statement is :ring(_) { index - 1 } else { 0 }], positions[index]))
    }

    if statement is :ring(_) { asked.add((positions[positions.size - 1], positions[0])) }
  }

  contacts = parse(text).contacts
  for first in 0..names.size {
    for second in 0..names.size {
      is_asked = first < second and (asked.has((first, second)) or asked.has((second, first)))
      expect contacts.count(pair => pair == Pair { first, second }) == if is_asked { 1 } else { 0 }
    }
  }
}

test "numbers are accepted right up to their limits" {
  (x, y, radius) = each((1e12, -1e12, 1e12), (0.0, 0.0, 1e-12), (-1e9, 1e9, 1.0))
  expect parse("circle a {x} {y} {radius}").sketches[0].circle == Circle(x, y, radius)
}

test "inks are read in order, with their circles, and may share a color" {
  layout = parse(three_circles + "ink ochre-2 #D9a520 c a\npaper #f6ECdc\nink - #d9a520 b")
  ochre = colors.rgb(0xd9, 0xa5, 0x20)
  expect layout.inks == [Ink { name: "ochre-2", color: ochre }, Ink { name: "-", color: ochre }]
  expect layout.sketches.map(sketch => sketch.ink) == [some(0), some(1), some(0)]
  expect layout.paper == colors.rgb(0xf6, 0xec, 0xdc)
}

test "a line that clashes with an earlier one, or inks a later circle, is a mistake" {
  (line, problem) = each(
    ("ink red #00ff00 b", Problem.repeated_ink("red")),
    ("ink blue #0000ff b a", Problem.inked_twice("a")),
    ("ink blue #0000ff d\ncircle d 9 9 1", Problem.unknown_circle("d")),
    ("paper #ffffff", Problem.repeated_paper),
  )
  _ = parse(three_circles + "ink red #ff0000 a\npaper #ffffff\n" + line) catch mistake {
    expect mistake == Mistake { line_number: 6, problem }
    return
  }

  panic("the line was accepted")
}

test "an ink's name has only a to z, 0 to 9 and hyphens" {
  for code in 0..256 {
    name = "a{Char(u8(code))}"
    is_accepted = (parse_ink_name(name) == name) catch _ { false }
    expect is_accepted == "abcdefghijklmnopqrstuvwxyz0123456789-".bytes.has(u8(code))
  }
}

test "a color is # and six hex digits, and nothing else" {
  word = each("#fff", "#ffff", "#fffff", "#fffffff", "#ffffff80", "ffffff", "magenta", "#fffffé")
  expect parse_color(word) fails :bad_color(_)
}

test "each of a color's digits may be any hex digit, in either case" {
  position = each(0..6)
  for code in 0..256 {
    word = "#{"0".repeat(position)}{Char(u8(code))}{"0".repeat(5 - position)}"
    is_accepted = (parse_color(word).alpha() == 255) catch _ { false }
    expect is_accepted == "0123456789abcdefABCDEF".bytes.has(u8(code))
  }
}

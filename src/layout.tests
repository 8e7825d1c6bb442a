const three_circles = "circle a 0 0 1\ncircle b 2.5 -1 2 pinned\ncircle c 0 3 1\n"

fn contacts_of(statements: Str) -> List<(Int, Int)> {
  parse(three_circles + statements).contacts.map(pair => (Int(pair.first), Int(pair.second)))
}

test "circles are read in order, past a byte-order mark, comments and blank lines" {
  expect parse("\u{feff}# A sketch\r\n\r\n" + three_circles).sketches == [
    Sketch { name: "a", circle: Circle(0.0, 0.0, 1.0) },
    Sketch { name: "b", circle: Circle(2.5, -1.0, 2.0), is_pinned: true },
    Sketch { name: "c", circle: Circle(0.0, 3.0, 1.0) },
  ]
}

test "touch joins the first circle to each of the others" {
  expect contacts_of("touch c a b") == [(0, 2), (1, 2)]
}

test "ring joins each circle to the next, and the last to the first" {
  expect contacts_of("ring a b c") == [(0, 1), (1, 2), (0, 2)]
}

test "a contact that's asked for twice counts once" {
  expect contacts_of("touch a b\ntouch b a") == [(0, 1)]
}

test "a mistake is reported with its line" {
  (line, problem) = each(
    ("square d", Problem.unknown_statement("square")),
    ("circle d 1 2", Problem.incomplete_circle),
    ("circle d\u{1b} 1 2 3", Problem.bad_name("d\u{1b}")),
    ("circle d nan 2 3", Problem.bad_coordinate("nan")),
    ("circle d 1 -2e12 3", Problem.bad_coordinate("-2e12")),
    ("circle d 1 2 0", Problem.bad_radius("0")),
    ("circle d 1 2 -3", Problem.bad_radius("-3")),
    ("circle d 1 2 2e12", Problem.bad_radius("2e12")),
    ("circle d 1 -1e12 1e-9", Problem.too_remote),
    ("circle d 1000000000001 0 1e12", Problem.bad_coordinate("1000000000001")),
    ("circle d 0 0 1000000000001", Problem.bad_radius("1000000000001")),
    ("circle d 0 0 0.99e-12", Problem.bad_radius("0.99e-12")),
    ("circle d 0 0 nan", Problem.bad_radius("nan")),
    ("circle d 1000000001 0 1", Problem.too_remote),
    ("circle d 1 2 3 pined", Problem.unexpected_word("pined")),
    ("circle a 1 2 3", Problem.repeated_name("a")),
    ("touch a d", Problem.unknown_circle("d")),
    ("touch a", Problem.too_few_names(2)),
    ("ring a b", Problem.too_few_names(3)),
    ("touch a a", Problem.touches_itself("a")),
  )
  _ = parse(three_circles + line) catch mistake {
    expect mistake == Mistake { line_number: 4, problem }
    return
  }

  panic("the line was accepted")
}

test "a damaged layout is refused, or else makes sense" (position: u8, new_byte: u8) {
  var bytes = concat([three_circles, "ring a b c"])
  bytes[Int(position) % bytes.size] = new_byte
  layout = parse(bytes.utf8_lossy()) catch _ { return }
  expect layout.sketches.all(sketch => sketch.circle.radius > 0.0)
  expect layout.contacts.all(pair => pair.first < pair.second < layout.sketches.size)
}

type Position = Int where 0 <= it <= 4
type Statement = touch(List<Position>) | ring(List<Position>)

test "the contacts that are read are just those that were written" (statements: List<Statement>) {
  // Names that differ only slightly, or that are keywords, still name their own circles.
  names = ["a", "A", "aa", "pinned", "ring"]
  var text = names.map(name => "circle {name} 0 0 1\n").join(""), asked = Set<(Int, Int)>()
  for statement in statements {
    (keyword, wanted, fewest) = match statement {
      :touch(positions) => ("touch", positions, 2)
      :ring(positions) => ("ring", positions, 3)
    }

    // A statement that's too short, or has a circle touch itself, is a mistake.
    positions = Set.of(wanted).keys()
    if positions.size < fewest { continue }
    text += "{keyword} {positions.map(position => "{names[position]}").join(" ")}\n"
    for index in 1..positions.size {
      asked.add((positions[if statement is :ring(_) { index - 1 } else { 0 }], positions[index]))
    }

    if statement is :ring(_) { asked.add((positions[positions.size - 1], positions[0])) }
  }

  contacts = parse(text).contacts
  for first in 0..names.size {
    for second in 0..names.size {
      is_asked = first < second and (asked.has((first, second)) or asked.has((second, first)))
      expect contacts.count(pair => pair == Pair { first, second }) == if is_asked { 1 } else { 0 }
    }
  }
}

test "numbers are accepted right up to their limits" {
  (x, y, radius) = each((1e12, -1e12, 1e12), (0.0, 0.0, 1e-12), (-1e9, 1e9, 1.0))
  expect parse("circle a {x} {y} {radius}").sketches[0].circle == Circle(x, y, radius)
}

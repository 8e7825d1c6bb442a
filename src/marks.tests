fn marks_of(side: Pixels, ink_count: Size) -> Marks {
  Marks { side, colors: List.filled(ink_count, colors.rgb(0, 0, 0)) }
}

// Shows each square by its ink's number.
fn drawn(marks: Marks, size: Pixels) -> List<Text> {
  List.filled_by(size, y => {
    var row = ""
    for x in 0..Int(size) {
      row += if marks.ink_at(size, x, y) is some(ink) { "{ink}" } else { "." }
    }

    row
  })
}

test "the inks run from left to right in all four bars" {
  expect drawn(marks_of(1, 3), 7)
    == ["012.012", ".......", ".......", ".......", ".......", ".......", "012.012"]
}

test "the bars may just meet, and one ink's then fill the picture" {
  expect drawn(marks_of(1, 2), 4) == ["0101", "....", "....", "0101"]
  expect drawn(marks_of(2, 1), 4) == ["0000", "0000", "0000", "0000"]
  expect marks_of(2, 3).fit_in(12) and not marks_of(2, 3).fit_in(11)
  expect marks_of(500_000, 1).fit_in(1_000_000) and not marks_of(1, 1).fit_in(1)
}

test "the first of three inks has columns 0 to 3 and 88 to 91, in rows 0 to 3 and 96 to 99" {
  marks = marks_of(4, 3)
  for y in 0..100 {
    for x in 0..100 {
      expect (marks.ink_at(100, x, y) == 0) == (x is 0..=3 | 88..=91 and y is 0..=3 | 96..=99)
    }
  }
}

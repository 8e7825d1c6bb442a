fn equation(coefficients: [F64], target: F64) -> Equation {
  terms = List.filled_by(coefficients.size, i => Term { unknown: i, coefficient: coefficients[i] })
  Equation { terms, target }
}

fn solved(equations: [Equation], unknown_count: Size, damping: F64) -> List<F64> {
  var work_left = 1000
  solve(equations, unknown_count, damping, edit work_left)
}

fn expect_near(values: [F64], expected: [F64]) {
  expect values.size == expected.size
  for i, value in values { expect value.is_near(expected[i], 1e-6) }
}

test "equations with one answer get it" {
  equations = [equation([1.0, 1.0], 5.0), equation([1.0, -2.0], -1.0)]
  expect_near(solved(equations, 2, 1e-9), [3.0, 2.0])
}

test "equations with many answers get the smallest" {
  expect_near(solved([equation([1.0, 2.0, 0.0], 5.0)], 3, 1e-9), [1.0, 2.0, 0.0])
  expect_near(solved([], 2, 1e-9), [0.0, 0.0])
}

test "equations that disagree split the difference" {
  expect_near(solved([equation([1.0], 2.0), equation([1.0], 4.0)], 1, 1e-9), [3.0])
}

test "damping shortens the answer" { expect_near(solved([equation([1.0], 6.0)], 1, 2.0), [2.0]) }

test "the search stops when its work runs out" {
  var work_left = 2
  values = solve([equation([1.0, 1.0], 5.0), equation([1.0, -2.0], -1.0)], 2, 1e-9, edit work_left)
  expect work_left == 0 and not values[0].is_near(3.0, 0.1)
}

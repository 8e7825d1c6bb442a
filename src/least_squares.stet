// Solves sparse linear equations as nearly as they can be solved.
import math

// The search ends once the squared gradient has shrunk by this factor.
const convergence = 1e-12

pub data Term { unknown: Size, coefficient: F64 }

// Asks that the terms add up to the target.
pub data Equation { terms: List<Term>, target: F64 }

// Returns the values that minimize the sum of the equations' squared errors, plus `damping` times
// the sum of their own squares. So where many answers fit, it prefers the smallest. This is the
// conjugate gradient method, applied to the normal equations. Each round takes the number of
// equations from `work_left`, and if that runs out, the answer is only a rough one.
pub fn solve(
  equations: [Equation],
  unknown_count: Size,
  damping: F64,
  edit work_left: Int,
) -> List<F64> {
  require damping > 0.0

  var values = List.filled(unknown_count, 0.0), downhill = List.filled(unknown_count, 0.0)
  for equation in equations { equation.spread(equation.target, edit downhill) }

  var direction = copy downhill, steepness = math.dot(downhill, downhill)
  flat_enough = steepness * convergence

  // Exact arithmetic would need one round for each unknown. The rest make up for rounding.
  for _ in 0..2 * unknown_count {
    if steepness <= flat_enough or work_left <= 0 { break }
    work_left -= equations.size
    response = normal_product(equations, direction, damping)
    distance = steepness / math.dot(direction, response)
    for i in 0..unknown_count {
      values[i] += distance * direction[i]
      downhill[i] -= distance * response[i]
    }

    previous = replace(edit steepness, math.dot(downhill, downhill))
    for i in 0..unknown_count {
      direction[i] = downhill[i] + steepness / previous * direction[i]
    }
  }

  values
}

// Returns (AᵀA + damping) × values, where each equation is a row of A.
fn normal_product(equations: [Equation], values: [F64], damping: F64) -> List<F64> {
  var product = values.map(value => damping * value)
  for equation in equations { equation.spread(equation.total(values), edit product) }
  product
}

fn Equation.total(self, values: [F64]) -> F64 {
  @terms.sum(term => term.coefficient * values[term.unknown])
}

// Adds `amount` to each of the equation's unknowns, in proportion to its coefficient.
fn Equation.spread(self, amount: F64, edit totals: [F64]) {
  for term in @terms { totals[term.unknown] += term.coefficient * amount }
}

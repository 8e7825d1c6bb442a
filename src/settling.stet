// Moves and resizes circles until chosen pairs touch and no pair overlaps.
//
// This is the Levenberg-Marquardt method. Each step treats every clearance as linear in the
// circles' centers and radii, and makes the smallest change that would bring them all to zero.
// Changes are measured in each circle's own radius, so the result stays close to the sketch.
import random
import vectors { vec2 }
import ./adjusting_rules { keeps_pins }
import ./geometry { Circle, Pair, Point, collisions }
import ./layout { Sketch }
import ./least_squares { Equation, Term }

const max_steps = 200
const min_damping = 1e-9
const max_damping = 1e9

// Clearances this small, relative to the circles' sizes, are down to rounding.
const negligible_strain = 1e-28

// A step that leaves more of the strain than this shows that the circles are stuck.
const stalled = 0.9999

// A direct step leaves at least this much of a radius.
const min_factor = 0.1

// Each circle has three unknowns: its shift in x, its shift in y and its growth.
const unknowns_per_circle = 3

// Cautious steps close a long gap partly by growing, so a necklace swells and buckles before it
// gets there. A direct search heeds only the contacts, and takes full steps until one fails, which
// brings all the beads there together. This table has all that `settle` does differently for it.
// A search that `retries` takes a failed step again with more damping.
pub table Manner | heeds_overlaps: Bool | first_damping: F64 | retries: Bool | shrink: Shrink {
  cautious       | true                 | 1.0                | true          | shrink_gently
  direct         | false                | min_damping        | false         | shrink_fully
}

// A cautious search tries each in turn, for as long as only the size limit is in its way.
pub const cautious_pliancies = [1.0, 0.1, 0.0]

// With more, the long way would turn slight errors in a necklace's sketch into very unequal beads.
pub const direct_pliancy = 0.01

// Turns a step's negative growth into a factor for the radius, which has to stay above 0.
pub type Shrink = fn(F64) -> F64

fn shrink_gently(growth: F64) -> F64 { 1.0 / (1.0 - growth) }

fn shrink_fully(growth: F64) -> F64 { max(1.0 + growth, min_factor) }

// A way to search. Each free circle starts by being disturbed by up to `shake` radii, the same way
// on every run. No change is measured in a length of more than `max_stride` smallest radii.
// `pliancy` is how readily circles resize: as readily as they move at 1, and not at all at 0.
// The search stops once it has done `max_work`, as the solver counts it.
pub data Approach {
  manner: Manner = :cautious,
  shake: F64 = 0.0,
  max_stride: F64 = F64.infinity(),
  pliancy: F64 = 1.0,
  max_work: Int = Int.max_value(),
}

// Returns the cautious approaches that are worth trying on these circles, best first.
pub fn approaches(sketches: [Sketch]) -> List<Approach> {
  // Circles that are placed symmetrically, as in a straight line, can balance with no way to tip.
  var worth_trying: List<Approach> = [Approach {}, Approach { shake: 0.5 }]

  // A step that's slight for a huge circle sweeps right over a tiny one beside it, and the search
  // then only crawls.
  for max_stride in [10.0, 100.0, 1000.0] {
    gentle = Approach { max_stride }
    limit = gentle.stride_limit(sketches)
    if sketches.any(sketch => free_radius(sketch) > limit) { worth_trying.push(gentle) }
  }

  worth_trying
}

fn Approach.stride_limit(self, sketches: [Sketch]) -> F64 {
  sketches.map(sketch => @max_stride * sketch.circle.radius).min() else F64.infinity()
}

// Returns the best arrangement that it finds. The caller has to check whether that's good enough.
pub fn settle(
  sketches: [Sketch],
  contacts: [Pair],
  approach: Approach = Approach {},
) -> List<Circle> {
  claim keeps_pins(sketches, result)

  goal = Goal {
    sketches,
    contacts: Set.of(contacts),
    approach,
    stride_limit: approach.stride_limit(sketches),
  }

  var circles = goal.shaken(approach.shake), work_left = approach.max_work
  var damping = approach.manner.first_damping
  var equations = goal.equations(circles)
  for _ in 0..max_steps {
    strain = total_strain(equations)
    if strain <= negligible_strain or damping > max_damping or work_left <= 0 { break }
    changes =
      least_squares.solve(equations, unknowns_per_circle * circles.size, damping, edit work_left)
    trial = goal.apply_changes(circles, changes)
    trial_equations = goal.equations(trial)
    trial_strain = total_strain(trial_equations)
    if trial_strain < strain {
      circles = trial
      if trial_strain > stalled * strain { break }
      equations = trial_equations
      damping = max(damping / 3.0, min_damping)
    } else if approach.manner.retries {
      damping *= 4.0
    } else {
      break
    }
  }

  circles
}

type Goal { sketches: [Sketch], contacts: Set<Pair>, approach: Approach, stride_limit: F64 }

fn Goal.shaken(self, shake: F64) -> List<Circle> {
  claim keeps_pins(@sketches, result)

  var rng = random.new(1)
  changes =
    List.filled_by(unknowns_per_circle * @sketches.size, _ => shake * (2.0 * rng.float() - 1.0))
  @apply_changes(@sketches.map(sketch => sketch.circle), changes)
}

// Returns an equation for each contact, and for each other pair that has to be pushed apart.
fn Goal.equations(self, circles: [Circle]) -> List<Equation> {
  var pairs = copy @contacts
  if @approach.manner.heeds_overlaps { pairs.extend(collisions(circles)) }
  pairs.filter_map(pair => @equation(circles, pair))
}

// Returns the equation that closes a pair's clearance, or none if neither circle can change.
fn Goal.equation(self, circles: [Circle], pair: Pair) -> Equation? {
  // Dividing by the sketched sizes makes small circles count as much as large ones.
  scale = @first_stride(pair.first).hypot(@first_stride(pair.second))
  if scale == 0.0 { return none }

  // Circles with the same center can part in any direction.
  (first, second) = (circles[pair.first], circles[pair.second])
  direction = (second.center - first.center).normalize() else vec2(1.0, 0.0)
  var terms =
    @terms(pair.first, first, second, -direction) + @terms(pair.second, second, first, direction)
  for edit term in terms { term.coefficient /= scale }
  Equation { terms, target: -first.clearance(second) / scale }
}

fn Goal.first_stride(self, index: Size) -> F64 { min(free_radius(@sketches[index]), @stride_limit) }

fn free_radius(sketch: Sketch) -> F64 {
  if sketch.is_pinned { 0.0 } else { sketch.circle.radius }
}

// A clearance widens as a circle shifts `away` from the other one, and narrows as it grows.
fn Goal.terms(self, index: Size, circle: Circle, other: Circle, away: Point) -> List<Term> {
  if @sketches[index].is_pinned { return [] }
  at = unknowns_per_circle * index
  shift = away.scale(@shift_stride(index, circle))

  // No amount of shrinking frees a circle whose center is buried, so it has to move out first.
  is_buried = @approach.manner.heeds_overlaps and other.contains(circle.center)
  growth = if is_buried { 0.0 } else { -@growth_stride(circle) }
  [
    Term { unknown: at, coefficient: shift.x },
    Term { unknown: at + 1, coefficient: shift.y },
    Term { unknown: at + 2, coefficient: growth },
  ]
}

// Returns the length that a circle's shift is measured in. If that shrank along with the circle,
// one that's being squeezed could dwindle to nothing before it got clear.
fn Goal.shift_stride(self, index: Size, circle: Circle) -> F64 {
  min(max(@sketches[index].circle.radius, circle.radius), @stride_limit)
}

fn Goal.growth_stride(self, circle: Circle) -> F64 {
  @approach.pliancy * min(circle.radius, @stride_limit)
}

fn total_strain(equations: [Equation]) -> F64 {
  equations.sum(equation => equation.target * equation.target)
}

fn Goal.apply_changes(self, circles: [Circle], changes: [F64]) -> List<Circle> {
  claim if keeps_pins(@sketches, circles) { keeps_pins(@sketches, result) }

  List.filled_by(circles.size, index => {
    circle = circles[index]
    if @sketches[index].is_pinned { return circle }
    at = unknowns_per_circle * index
    shift = vec2(changes[at], changes[at + 1]).scale(@shift_stride(index, circle))
    @changed(circle, shift, changes[at + 2] * (@growth_stride(circle) / circle.radius))
  })
}

fn Goal.changed(self, circle: Circle, shift: Point, growth: F64) -> Circle {
  factor = if growth >= 0.0 { 1.0 + growth } else { @approach.manner.shrink(growth) }
  Circle { center: circle.center + shift, radius: circle.radius * factor }
}

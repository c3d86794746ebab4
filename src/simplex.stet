// Solves the linear programs that trims and charges need, by the dual simplex method. No variable
// or cost may be negative, so all zeros is a starting point that needs no search.

// Requires that the variables, each times its coefficient, add up to at least this much.
pub data Constraint { coefficients: List<F64>, at_least: F64 }

const shortfall_tolerance = 1e-7
const smallest_pivot = 1e-9
const max_pivots = 1_000  // By then it has almost surely stalled on ties.

type Quantity = Int where it >= 0

// One quantity that mustn't be negative, in terms of those that are being held at zero. Quantities
// are numbered with the variables first, and then each constraint's surplus.
data Row { quantity: Quantity, value: F64, slopes: List<F64> }

// Returns the variables with the least cost that meet every constraint, or none if none do. If
// the problem is ill-conditioned, rounding errors can make it give up, or give a wrong answer.
pub fn least_cost(unit_costs: [F64], constraints: [Constraint]) -> List<F64>? {
  require constraints.all(constraint => constraint.coefficients.size == unit_costs.size)
  claim if result is some(values) { values.size == unit_costs.size }

  var pivots_left: Size = max_pivots
  least_cost_within(edit pivots_left, unit_costs, constraints)
}

// The same, but it gives up when it has used these pivots. Setting out counts as one.
pub fn least_cost_within(
  edit pivots_left: Size,
  unit_costs: [F64],
  constraints: [Constraint],
) -> List<F64>? {
  require constraints.all(constraint => constraint.coefficients.size == unit_costs.size)
  claim if result is some(values) { values.size == unit_costs.size }

  variable_count = unit_costs.size
  var rows = List.filled_by(constraints.size, i => Row {
    quantity: variable_count + i,
    value: -constraints[i].at_least,
    slopes: constraints[i].coefficients,
  })

  var held: List<Quantity> = List.filled_by(variable_count, i => i)
  var costs = copy unit_costs
  while pivots_left > 0 {
    invariant costs.size == variable_count and rows.all(row => row.slopes.size == variable_count)

    pivots_left -= 1
    some(worst) = rows.find_min_by(row => row.value) else return List.filled(variable_count, 0.0)
    if rows[worst].value >= -shortfall_tolerance { return solution(variable_count, rows) }

    column = try cheapest_way_up(rows[worst], costs)
    pivot(edit rows, edit costs, worst, column)
    swap(edit rows[worst].quantity, edit held[column])
  }

  none  // It's going in circles.
}

// Of equally cheap columns, the steepest adds the least rounding error.
fn cheapest_way_up(row: Row, costs: [F64]) -> Int? {
  require row.slopes.size == costs.size
  claim if result is some(column) { 0 <= column < costs.size }

  rising = List.filled_by(costs.size, i => i).filter(i => row.slopes[i] > smallest_pivot)
  rising.min_by(i => (costs[i] / row.slopes[i], -row.slopes[i]))
}

// Solves a row for a column's quantity, and substitutes that everywhere else.
fn pivot(edit rows: List<Row>, edit costs: List<F64>, at: Int, column: Int) {
  require 0 <= at < rows.size and 0 <= column < costs.size
  require rows.all(row => row.slopes.size == costs.size)
  claim rows.size == old rows.size and costs.size == old costs.size
  claim rows.all(row => row.slopes.size == costs.size)

  slope = rows[at].slopes[column]
  value = -rows[at].value / slope
  var slopes = rows[at].slopes.map(each => -each / slope)
  slopes[column] = 1 / slope

  substitute(edit costs, column, slopes)
  for edit row in rows {
    row.value += row.slopes[column] * value
    substitute(edit row.slopes, column, slopes)
  }

  rows[at].value = value
  rows[at].slopes = slopes
}

fn substitute(edit slopes: List<F64>, column: Int, replacement: [F64]) {
  require 0 <= column < slopes.size == replacement.size

  factor = replace(edit slopes[column], 0)
  for i, slope in replacement { slopes[i] += factor * slope }
}

fn solution(variable_count: Size, rows: [Row]) -> List<F64> {
  var values = List.filled(variable_count, 0.0)
  for row in rows {
    // A value within the tolerance of zero may be on either side of it.
    if row.quantity < variable_count and row.value > 0 { values[row.quantity] = row.value }
  }

  values
}

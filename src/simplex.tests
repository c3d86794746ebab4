fn at_least(coefficients: List<F64>, bound: F64) -> Constraint {
  Constraint { coefficients, at_least: bound }
}

expect least_cost([1, 1], []) == [0.0, 0.0]
expect least_cost([1, 1], [at_least([1, 2], 4), at_least([0, -1], -1)]) == [2.0, 1.0]
expect least_cost([1, 3], [at_least([1, 2], 4), at_least([0, -1], -1)]) == [4.0, 0.0]
expect least_cost([1], [at_least([1], 2), at_least([-1], -1)]) is none
expect least_cost([], [at_least([], 1)]) is none

fn Constraint.is_met_by(self, x: F64, y: F64) -> Bool {
  @coefficients[0] * x + @coefficients[1] * y >= @at_least - 1e-6
}

// With two variables, the best point is where two of the boundaries cross.
fn best_corner(costs: [F64; 2], constraints: List<Constraint>) -> F64? {
  boundaries = constraints + [at_least([1, 0], 0), at_least([0, 1], 0)]
  var totals = List<F64>()
  for first in boundaries {
    for second in boundaries {
      ([a, b], [c, d]) = (first.coefficients, second.coefficients) else panic("there are two")
      determinant = a * d - b * c
      if determinant == 0 { continue }
      x = (first.at_least * d - b * second.at_least) / determinant
      y = (a * second.at_least - first.at_least * c) / determinant
      if boundaries.all(boundary => boundary.is_met_by(x, y)) {
        totals.push(costs[0] * x + costs[1] * y)
      }
    }
  }

  totals.min_by(total => total)
}

type Small = Int where -4 <= it <= 6
type Cost = Int where 0 <= it <= 3

test "it finds the best of all the corners" (rows: [(Small, Small, Small); 4], prices: [Cost; 2]) {
  costs = [F64(prices[0]), F64(prices[1])]
  constraints = rows.map(((a, b, bound)) => at_least([F64(a), F64(b)], F64(bound)))
  match (least_cost(costs, constraints), best_corner(costs, constraints)) {
    (some([x, y]), some(best)) => {
      expect (costs[0] * x + costs[1] * y - best).abs() < 1e-6
      expect constraints.all(constraint => constraint.is_met_by(x, y))
    }
    (found, best) => expect found is none and best is none
  }
}

// A linear model of what additions leave in the crucible, and the constraints that limits put on
// it.
import ./amounts { as_float, Composition, Masses, Weight }
import ./elements { element_count, ElementIndex, per_element }
import ./simplex { Constraint }
import ./stock { masses_of, Material }
import ./target { Target }

// A probe is one of this many parts of the melt. A fine one gives the best model, but can't see
// past a threshold, and carbon takes no oxygen until there's enough of it.
pub const fine_probe_parts = 100_000
pub const coarse_probe_parts = [2_000, 50]

pub type Amounts = [F64; element_count]

// The grams of each element at the end are `start`, plus each material's weight times its yield.
pub data Model { start: Amounts, yields: List<Amounts> }

// The model with these yields that's exactly right about the outcome of these weights.
pub fn Model.through(weights: [Weight], outcome: Masses, take yields: List<Amounts>) -> Model {
  var start = per_element(i => as_float(outcome[i]))
  for at, yield in yields {
    for i in 0..element_count { start[i] -= as_float(weights[at]) * yield[i] }
  }

  Model { start, yields }
}

// The model that's exactly right about the outcome of these weights, and close for weights near
// them. It finds how a gram more of each element would change that, by trying a little of it.
pub fn around(
  weights: [Weight],
  materials: [Material],
  outcome: Masses,
  probe_parts: Int,
  forecast: fn(Masses) -> Masses,
) -> Model {
  added = masses_of(weights, materials)
  probe = outcome.sum().div(probe_parts, :ceiling)
  effects = per_element(element => {
    // No yield depends on an element that none of the materials has.
    if materials.all(it => it.composition[element] == 0) { return [0.0; element_count] }
    var more = copy added
    more[element] += probe
    changed = forecast(more)
    per_element(i => as_float(changed[i] - outcome[i]) / as_float(probe))
  })

  Model.through(weights, outcome, materials.map(it => yield_of(it.composition, effects)))
}

fn yield_of(composition: Composition, effects: [Amounts]) -> Amounts {
  var yield: Amounts = [0.0; element_count]
  for element, percent in composition {
    for i in 0..element_count { yield[i] += as_float(percent) / 100 * effects[element][i] }
  }

  yield
}

// ## Constraints

// One end of an element's limits. `inward` is 1 for a lower end and -1 for an upper one.
pub data Edge { element: ElementIndex, share: F64, inward: F64, margin: F64 }

// Requires an element's share to be inside an edge by `distance`, with `spare` grams left over.
pub fn Model.inside(self, edge: Edge, distance: F64, spare: F64, count: Size) -> Constraint {
  share = edge.share + edge.inward * distance
  var coefficients = @yields.map(yield => edge.inward * excess(yield, edge.element, share))
  coefficients.grow_to(count, 0)
  Constraint { coefficients, at_least: spare - edge.inward * excess(@start, edge.element, share) }
}

// How many grams more of an element there are than would make up this share.
fn excess(grams: Amounts, element: ElementIndex, share: F64) -> F64 {
  grams[element] - share * grams.sum()
}

pub fn dot(factors: [F64], values: [F64]) -> F64 {
  var total = 0.0
  for at, factor in factors { total += factor * values[at] }

  total
}

pub fn at_most(limit: F64, count: Size, is_included: fn(Int) -> Bool) -> Constraint {
  coefficients = List.filled_by(count, i => if is_included(i) { -1.0 } else { 0.0 })
  Constraint { coefficients, at_least: -limit }
}

pub fn at_least(limit: F64, count: Size, variable: Int) -> Constraint {
  coefficients = List.filled_by(count, i => if i == variable { 1.0 } else { 0.0 })
  Constraint { coefficients, at_least: limit }
}

pub fn edges_of(target: Target) -> List<Edge> {
  var edges = List<Edge>()
  for element, limits in target.limits {
    margin = as_float(limits.margin()) / 100
    if limits.low > 0 {
      edges.push(Edge { element, share: as_float(limits.low) / 100, inward: 1, margin })
    }

    if limits.high < 100 {
      edges.push(Edge { element, share: as_float(limits.high) / 100, inward: -1, margin })
    }
  }

  edges
}

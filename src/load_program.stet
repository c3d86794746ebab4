// The linear program that picks each step of a descent, from a model of what each material leaves.
// src/load_problem.stet has what it shares with the trim's program.
import ./amounts { as_float, Weight }
import ./elements { element_count }
import ./linear { dot, edges_of, Model }
import ./load_problem { descent_slack, Problem, rounding_reach }
import ./simplex { Constraint }
import ./stock { can_load }
import ./target { Target }

// An answer keeps to the limits as they're written, unless the slack saves this share of its cost.
const slack_saving = 0.0003

// Each material counts as this much dearer than the one before it, as ties can stall the solver.
const tie_breaker = 1e-7

const max_roundings = 8
const max_pivots = 20_000

// The least and the most grams of an element that the additions may have.
pub data Bounds { least: F64 = 0, most: F64 = F64.infinity() }

pub type Program {
  problem: read Problem,
  target: Target,
  bounds: [Bounds; element_count],

  // For each demand, the grams by which to overshoot it, since earlier answers fell short. They
  // grow with the shortfall, because a charge's weight and margins leave no room to overshoot.
  spares: List<F64>,
  pivots_left: Size = max_pivots,
}

pub fn Program.new(problem: Problem, target: Target, bounds: [Bounds; element_count]) -> Program {
  Program {
    problem,
    target,
    bounds,
    spares: List.filled(weight_demands + edges_of(target).size, 0.0),
  }
}

// Roughly how many numbers the solver has had to work out.
pub fn Program.effort(self) -> Int {
  size = @problem.materials.size + @spares.size
  (max_pivots - @pivots_left) * size * (size + 2 * element_count)
}

// The cheapest weights that meet the demands in this model, or else the closest to them. They can
// be loaded. Returns none if rounding errors defeat the solver.
pub fn Program.answer(edit self, model: Model) -> List<Weight>? {
  var weights: List<Weight>? = none
  for _ in 0..max_roundings {
    rounded = try @to_milligrams(@cheapest(model) else break)
    if not @widen_spares(model, rounded, 1) { return rounded }
    weights = rounded
  }

  weights else @to_milligrams(try @closest(model))
}

// Carries each rounding over to the next weight, since the total may have to be exact. What's
// carried can take a weight just past what's on the shelf, and then the excess is carried on.
fn Program.to_milligrams(self, grams: [F64]) -> List<Weight>? {
  var weights = List<Weight>(), carried = 0.0
  for at, material in @problem.materials {
    wanted = if grams[at] > 0 { grams[at] + carried } else { 0.0 }
    weight = (try Weight.from_float(wanted, :half_even)).clamp(0, material.on_shelf)
    carried += grams[at] - as_float(weight)
    weights.push(weight)
  }

  if can_load(weights, @problem.materials, @problem.room) { weights } else { none }
}

// ## Costs

// In proportion to the problem's costs, but for the tie breaker.
pub fn rough_cost(problem: Problem, grams: [F64]) -> F64 { dot(untied_costs(problem), grams) }

fn untied_costs(problem: Problem) -> List<F64> {
  List.filled_by(problem.unit_costs.size, at => problem.unit_costs[at] + tie_breaker * F64(at + 1))
}

// ## The demands, which are the least weight, the most, and then each end of each limit

const weight_demands = 2

// A spare grows by at least so many grams, or that share of the melt, and at most by the last.
const least_weight_widening = 0.0003
const least_share_widening = 0.005e-6
const most_widening = 0.05

fn Program.demands(self, model: Model, slack: F64) -> List<Constraint> {
  least = as_float(@problem.least_left) - model.start.sum()
  most = least + as_float(@problem.most_left - @problem.least_left)
  var demands: List<Constraint> = [
    Constraint { coefficients: model.yields.map(yield => yield.sum()), at_least: least },
    Constraint { coefficients: model.yields.map(yield => -yield.sum()), at_least: -most },
  ]
  for edge in edges_of(@target) {
    demands.push(model.inside(edge, -slack, 0, model.yields.size))
  }

  demands
}

// Adds this share of each demand's shortfall to its spare. Returns whether any fell short.
pub fn Program.widen_spares(edit self, model: Model, weights: [Weight], share: F64) -> Bool {
  grams = weights.map(weight => as_float(weight))
  var is_short = false
  for at, demand in @demands(model, rounding_reach) {
    shortfall = demand.at_least - dot(demand.coefficients, grams)
    if shortfall < 1e-10 { continue }  // That's under a nanogram, so it's only the floats' error.

    least = if at < weight_demands {
      least_weight_widening
    } else {
      least_share_widening * @problem.scale
    }

    @spares[at] = 1.5 * @spares[at] + min(max(share * shortfall, least), most_widening)
    is_short = true
  }

  is_short
}

// ## Solving

fn Program.cheapest(edit self, model: Model) -> List<F64>? {
  costs = untied_costs(@problem)
  with_slack = try @solve(costs, @demands(model, descent_slack))
  exact = @solve(costs, @demands(model, 0)) else return with_slack
  if dot(costs, with_slack) < (1 - slack_saving) * dot(costs, exact) { with_slack } else { exact }
}

// To miss the weight by a gram is as bad as missing a limit by this many.
const missed_weight_worth = 10.0

// After the materials, there's a variable for the grams by which each demand is missed. A descent
// goes on from here, so nothing counts but coming closer, and the costs only break ties.
fn Program.closest(edit self, model: Model) -> List<F64>? {
  untied = untied_costs(@problem)
  var costs = untied.map(cost => tie_breaker * cost / untied.sum())
  var demands = @demands(model, descent_slack)
  count = untied.size + demands.size
  for at, edit demand in demands {
    demand.coefficients.grow_to(count, 0)
    demand.coefficients[untied.size + at] = 1
    costs.push(if at < weight_demands { missed_weight_worth } else { 1 })
  }

  @solve(costs, demands)
}

// Adds the spares to the demands, and keeps to the crucible, the shelf and the bounds.
fn Program.solve(edit self, costs: [F64], take constraints: List<Constraint>) -> List<F64>? {
  for at, spare in @spares { constraints[at].at_least += spare }

  @problem.add_stock_constraints(edit constraints, costs.size)
  for element, bounds in @bounds {
    var shares = @problem.materials.map(material => as_float(material.composition[element]) / 100)
    shares.grow_to(costs.size, 0)
    constraints.push(Constraint { coefficients: shares.map(it => -it), at_least: -bounds.most })
    constraints.push(Constraint { coefficients: shares, at_least: bounds.least })
  }

  simplex.least_cost_within(edit @pivots_left, costs, constraints)
}

// The linear program that picks a load's weights, from a model of what each material leaves.
import ./amounts { as_float, Grams, Masses, plus, Weight }
import ./elements { element_count }
import ./forecast { Outlook, Step }
import ./linear { at_most, dot, edges_of, Model }
import ./simplex { Constraint }
import ./stock { can_load, Material }
import ./target { Target }

// What a load is chosen from, and what happens to it. It goes through the lock with what's already
// there, and then the steps are worked.
pub data Problem {
  outlook: Outlook,
  steps: List<Step>,
  in_lock: Masses,
  materials: [Material],
  prices: List<F64>,  // There's one for each material, in any unit.
  room: Grams,
  scale: F64,  // Roughly how many grams the melt will have.
  least_left: Grams,
  most_left: Grams,
}

pub fn Problem.forecast(self, added: Masses) -> Masses {
  @outlook.forecast_melt_down(plus(@in_lock, added), @steps).in_crucible()
}

// How far this is from the weights that may be left.
pub fn Problem.weight_missed(self, left: Grams) -> Grams {
  max(max(@least_left - left, left - @most_left), 0)
}

// A composition is rounded, so a share that's up to this far outside a limit still meets it.
const rounding_reach = 0.4999e-6

// An answer keeps to the limits as they're written, unless this slack saves that share of its cost.
const rounding_slack = 0.495e-6
const slack_saving = 0.0003

// Each material counts as this much dearer than the one before it, as ties can stall the solver.
const tie_breaker = 1e-7

const max_roundings = 8
const max_pivots = 20_000

// The least and the most grams of an element that the additions may have.
pub data Bounds { least: F64 = 0, most: F64 = F64.infinity() }

pub type Program {
  problem: read Problem,
  target: Target,
  bounds: [Bounds; element_count],

  // For each demand, the grams by which to overshoot it, since earlier answers fell short.
  spares: List<F64>,
  pivots_left: Size = max_pivots,
}

pub fn Program.new(problem: Problem, target: Target, bounds: [Bounds; element_count]) -> Program {
  Program {
    problem,
    target,
    bounds,
    spares: List.filled(weight_demands + edges_of(target).size, 0.0),
  }
}

// Roughly how many numbers the solver has had to work out.
pub fn Program.effort(self) -> Int {
  size = @problem.materials.size + @spares.size
  (max_pivots - @pivots_left) * size * (size + 2 * element_count)
}

// The cheapest weights that meet the demands in this model, or else the closest to them. They can
// be loaded. Returns none if rounding errors defeat the solver.
pub fn Program.answer(edit self, model: Model) -> List<Weight>? {
  var weights: List<Weight>? = none
  for _ in 0..max_roundings {
    rounded = try @to_milligrams(@cheapest(model) else break)
    if not @widen_spares(model, rounded, 1) { return rounded }
    weights = rounded
  }

  weights else @to_milligrams(try @closest(model))
}

// Carries each rounding over to the next weight, since the total may have to be exact. What's
// carried can take a weight just past what's on the shelf, and then the excess is carried on.
fn Program.to_milligrams(self, grams: [F64]) -> List<Weight>? {
  var weights = List<Weight>(), carried = 0.0
  for at, material in @problem.materials {
    wanted = if grams[at] > 0 { grams[at] + carried } else { 0.0 }
    weight = (try Weight.from_float(wanted, :half_even)).clamp(0, material.on_shelf)
    carried += grams[at] - as_float(weight)
    weights.push(weight)
  }

  if can_load(weights, @problem.materials, @problem.room) { weights } else { none }
}

// ## Costs

// In proportion to the prices, but for the tie breaker.
pub fn Problem.rough_cost(self, grams: [F64]) -> F64 { dot(@unit_costs(), grams) }

fn Problem.unit_costs(self) -> List<F64> {
  List.filled_by(@prices.size, at => @prices[at] + tie_breaker * F64(at + 1))
}

// ## The demands, which are the least weight, the most, and then each end of each limit

const weight_demands = 2

// A spare grows by at least so many grams, or that share of the melt, and at most by the last.
const least_weight_widening = 0.0003
const least_share_widening = 0.005e-6
const most_widening = 0.05

fn Program.demands(self, model: Model, slack: F64) -> List<Constraint> {
  least = as_float(@problem.least_left) - model.start.sum()
  most = least + as_float(@problem.most_left - @problem.least_left)
  var demands: List<Constraint> = [
    Constraint { coefficients: model.yields.map(yield => yield.sum()), at_least: least },
    Constraint { coefficients: model.yields.map(yield => -yield.sum()), at_least: -most },
  ]
  for edge in edges_of(@target) {
    demands.push(model.inside(edge, -slack, 0, model.yields.size))
  }

  demands
}

// Adds this share of each demand's shortfall to its spare. Returns whether any fell short.
pub fn Program.widen_spares(edit self, model: Model, weights: [Weight], share: F64) -> Bool {
  grams = weights.map(weight => as_float(weight))
  var is_short = false
  for at, demand in @demands(model, rounding_reach) {
    shortfall = demand.at_least - dot(demand.coefficients, grams)
    if shortfall < 1e-10 { continue }  // That's under a nanogram, so it's only the floats' error.

    least = if at < weight_demands {
      least_weight_widening
    } else {
      least_share_widening * @problem.scale
    }

    @spares[at] = 1.5 * @spares[at] + min(max(share * shortfall, least), most_widening)
    is_short = true
  }

  is_short
}

// ## Solving

fn Program.cheapest(edit self, model: Model) -> List<F64>? {
  costs = @problem.unit_costs()
  with_slack = try @solve(costs, @demands(model, rounding_slack))
  exact = @solve(costs, @demands(model, 0)) else return with_slack
  if dot(costs, with_slack) < (1 - slack_saving) * dot(costs, exact) { with_slack } else { exact }
}

// To miss the weight by a gram is as bad as missing a limit by this many.
const missed_weight_worth = 10.0

// After the materials, there's a variable for the grams by which each demand is missed. The prices
// only break ties.
fn Program.closest(edit self, model: Model) -> List<F64>? {
  prices = @problem.unit_costs()
  var costs = prices.map(price => tie_breaker * price / prices.sum())
  var demands = @demands(model, rounding_slack)
  count = prices.size + demands.size
  for at, edit demand in demands {
    demand.coefficients.grow_to(count, 0)
    demand.coefficients[prices.size + at] = 1
    costs.push(if at < weight_demands { missed_weight_worth } else { 1 })
  }

  @solve(costs, demands)
}

// Adds the spares to the demands, and keeps to the crucible, the shelf and the bounds.
fn Program.solve(edit self, costs: [F64], take constraints: List<Constraint>) -> List<F64>? {
  for at, spare in @spares { constraints[at].at_least += spare }

  materials = @problem.materials
  constraints.push(at_most(as_float(@problem.room), costs.size, i => i < materials.size))
  for at, material in materials {
    constraints.push(at_most(as_float(material.on_shelf), costs.size, i => i == at))
  }

  for element, bounds in @bounds {
    var shares = materials.map(material => as_float(material.composition[element]) / 100)
    shares.grow_to(costs.size, 0)
    constraints.push(Constraint { coefficients: shares.map(it => -it), at_least: -bounds.most })
    constraints.push(Constraint { coefficients: shares, at_least: bounds.least })
  }

  simplex.least_cost_within(edit @pivots_left, costs, constraints)
}

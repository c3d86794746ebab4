// The linear program that picks a trim's weights and margins, from a model of what each material
// leaves. src/load_problem.stet has what it shares with the descent's program.
import ./amounts { as_float, Grams, Weight }
import ./elements { Element, element_count }
import ./linear { Amounts, at_least, dot, Edge, Model }
import ./load_problem { Problem, trim_slack }
import ./simplex { Constraint }
import ./stock { max_materials }
import ./trim_weight { margin_worth }

// How much a margin is wanted, as a multiple of its usual worth.
pub table Interest | factor: F64 {
  ignored          | 0.0
  if_free          | 1e-6  // It only settles ties.
  usual            | 1.0
  at_any_weight    | 2_000.0
}

pub data Wish { edge: Edge, interest: Interest }

// The margins to aim for, the least weight of each material, and the most that they may count as.
pub data Aims { wishes: List<Wish>, least: List<Weight>, most: Grams }

// Weights are rounded to the milligram, which could keep an answer just outside a limit or the
// crucible. So after a miss, the next answer has some grams to spare. A trim has no exact weight
// to keep to, so unlike a descent's, these grow by a fixed step.
pub data Spares {
  weight: F64 = 0,
  above_low: Amounts = [0.0; element_count],
  below_high: Amounts = [0.0; element_count],
}

const spare_per_miss = 0.0002

// It can take grams of metal to spare that much of a trace, so only what was missed gets more.
pub fn Spares.widen(edit self, too_low: [Element], too_high: [Element]) {
  @weight += spare_per_miss
  for element in too_low { @above_low[Int(element)] += spare_per_miss }
  for element in too_high { @below_high[Int(element)] += spare_per_miss }
}

fn Spares.at(self, edge: Edge) -> F64 {
  if edge.inward > 0 { @above_low[edge.element] } else { @below_high[edge.element] }
}

// The weights that the model gives for these aims, or else the closest to the limits. Returns none
// if rounding errors defeat the solver.
pub fn answer(problem: Problem, model: Model, aims: Aims, spares: Spares) -> List<Weight>? {
  require model.yields.size == problem.materials.size <= max_materials
  require problem.unit_costs.size == problem.materials.size

  // The solver works in floats, so nothing may rest on its being right.
  claim never panics
  claim if result is some(weights) {
    weights.size == problem.materials.size
      and every at, weight in weights { 0 <= weight <= problem.materials[at].on_shelf }
  }

  grams = try (within_limits(problem, model, aims, spares) else closest(problem, model, aims))
  var weights = List<Weight>()
  for at, material in problem.materials {
    weight = try Weight.from_float(grams[at], :half_even)
    if not (0 <= weight <= material.on_shelf) { return none }
    weights.push(weight)
  }

  weights
}

// Nothing is added for a margin that alone would add over `budget` grams to the lightest weights.
// If only part of a margin can be had, the rest counts as being as dear as that part.
pub fn wishes_within(problem: Problem, model: Model, bare: Aims, budget: F64) -> List<Wish> {
  require bare.wishes.all(wish => wish.interest is :ignored)

  count = model.yields.size
  lightest = within_limits(problem, model, bare) else return bare.wishes
  List.filled_by(bare.wishes.size, at => {
    edge = bare.wishes[at].edge
    margin = model.inside(edge, edge.margin, 0, count)
    lacking = margin.at_least - dot(margin.coefficients, lightest)
    if lacking <= 0 { return Wish { edge, interest: :usual } }

    var alone = copy bare
    alone.wishes[at].interest = :at_any_weight
    grams = within_limits(problem, model, alone) else return Wish { edge, interest: :if_free }
    extra = dot(problem.unit_costs, grams) - dot(problem.unit_costs, lightest) - least_weighable
    gained = dot(margin.coefficients, grams) - dot(margin.coefficients, lightest)
    Wish { edge, interest: if extra * lacking <= budget * gained { :usual } else { :if_free } }
  })
}

const least_weighable = 0.001

// ## The two programs
//
// In each, the variables are the materials' weights, and then how far each edge falls short of
// what's aimed for, in grams of additions that the shortfall is as bad as.

// The least counted grams that meet every limit, with the margins that are worth their weight.
fn within_limits(
  problem: Problem,
  model: Model,
  aims: Aims,
  spares: Spares = Spares {},
) -> List<F64>? {
  require model.yields.size == problem.materials.size <= max_materials
  require problem.unit_costs.size == problem.materials.size
  claim if result is some(values) { values.size >= model.yields.size }

  material_count = model.yields.size
  costs = problem.unit_costs + aims.wishes.map(wish => wish.interest.factor)
  count = costs.size
  var constraints = List<Constraint>()
  for at, wish in aims.wishes {
    invariant constraints.all(constraint => constraint.coefficients.size == count)

    edge = wish.edge
    constraints.push(model.inside(edge, -trim_slack, spares.at(edge), count))
    if edge.margin == 0 or wish.interest is :ignored { continue }

    var margin = model.inside(edge, edge.margin, 0, count)
    margin.coefficients[material_count + at] = edge.margin / margin_worth
    constraints.push(margin)
  }

  // Together they count as no more than the most, and a spare gram may count as two.
  coefficients = List.filled_by(count, i => if i < material_count { -costs[i] } else { 0 })
  constraints.push(Constraint { coefficients, at_least: 2 * spares.weight - as_float(aims.most) })
  solve(problem, aims, costs, constraints, spare_room: spares.weight)
}

const missed_gram_worth = 10_000.0  // To miss a limit by a gram is as bad as adding this many.

// When the model says that the limits can't be met, it may only be too far from the answer. So the
// next round starts from as close as it can get. Unlike a descent's closest miss, this one decides
// what `blocked_by` names, so it goes by real grams, and strays make no difference to it.
fn closest(problem: Problem, model: Model, aims: Aims) -> List<F64>? {
  require model.yields.size == problem.materials.size <= max_materials
  claim if result is some(values) { values.size >= model.yields.size }

  material_count = model.yields.size
  count = material_count + aims.wishes.size
  var constraints = List<Constraint>()
  for at, wish in aims.wishes {
    var limit = model.inside(wish.edge, 0, 0, count)
    limit.coefficients[material_count + at] = 1 / missed_gram_worth
    constraints.push(limit)
  }

  solve(problem, aims, List.filled(count, 1.0), constraints)
}

// Keeps to the crucible, the shelf and the least weights as well.
fn solve(
  problem: Problem,
  aims: Aims,
  costs: [F64],
  take constraints: List<Constraint>,
  spare_room: F64 = 0,
) -> List<F64>? {
  require constraints.all(constraint => constraint.coefficients.size == costs.size)
  claim if result is some(values) { values.size == costs.size }

  problem.add_stock_constraints(edit constraints, costs.size, spare_room)
  for at, least in aims.least {
    if least > 0 { constraints.push(at_least(as_float(least), costs.size, at)) }
  }

  simplex.least_cost(costs, constraints)
}

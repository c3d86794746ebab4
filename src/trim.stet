// Proposes the additions that would bring the estimated composition within its limits.
//
// A linear program picks them, from what a gram of each material would leave in the melt. That's
// only approximate, so each answer is tried on the full forecast, and the next starts from there.
// Reactions are far from linear, so if that finds no trim, or a heavy one, other searches follow.
import ./amounts {
  as_float, Composition, composition_of, Grams, in_grams, Masses, plus, split, Weight,
}
import ./elements { Element, element_count, ElementIndex, per_element }
import ./forecast { Outlook, SecondsToPour }
import ./linear { at_most, coarse_probe_parts, edges_of, fine_probe_parts, Model }
import ./simplex { Constraint }
import ./stock { Material, max_materials }
import ./target { Limits, Target }

// All that a trim may be based on. The true accounts aren't part of it.
pub data Situation {
  outlook: Outlook,
  seconds_to_pour: SecondsToPour,
  in_lock: Masses,  // This is dropped with the additions.
  materials: [Material],
  room: Grams,
  target: Target,
}

// There's a weight for each material, which is 0 for those that aren't needed.
pub data Trim { weights: List<Weight>, expected: Composition }

const max_rounds = 20

// These elements are outside their limits after the closest attempt. There are none if the whole
// melt would have boiled away.
pub data NoTrim { blocked_by: List<Element> }

pub fn propose(situation: Situation) -> Trim {
  // It's in stock, and it fits.
  claim if succeeds {
    result.weights.size == situation.materials.size
      and result.weights.sum(weight => weight.units) * 1_000_000 <= situation.room.units
      and every at, weight in result.weights { 0 <= weight <= situation.materials[at].on_shelf }
  }

  // What's expected is the forecast for just those weights, and is within the limits.
  claim if succeeds {
    result.expected == composition_of(
      situation.outlook.forecast(
        plus(situation.in_lock, situation.masses_of(result.weights)),
        situation.seconds_to_pour,
      )
    )
  }

  claim if succeeds {
    every i, limits in situation.target.limits { limits.low <= result.expected[i] <= limits.high }
  }

  var best = situation.search(:direct)
  for probe_parts in coarse_probe_parts {
    invariant if best is :found(trim) { situation.is_sound(trim) }

    // Another answer has to save more weight than a margin is worth.
    to_beat = best.weight() - margin_worth * as_float(situation.outlook.believed.weight())
    if to_beat <= 0 { break }
    other = situation.search(:cautious(probe_parts))
    if other.weight() < to_beat { best = other }
  }

  match take best {
    :found(trim) => trim
    :missed(blocked_by) => fail NoTrim { blocked_by }
  }
}

// ## The search

type Finding = found(Trim) | missed(blocked_by: List<Element>)

fn Finding.weight(self) -> F64 {
  if self is :found(trim) { as_float(trim.weights.sum()) } else { F64.infinity() }
}

// A cautious search begins with coarse probes, and may go just part of the way to each answer. It
// finds trims that the direct one misses, but misses some that the direct one finds.
type Search = direct | cautious(first_probe_parts: Int)

fn Situation.search(self, search: Search) -> Finding {
  claim if result is :found(trim) { @is_sound(trim) }

  var weights = List.filled(@materials.size, Weight.units(0)), blocked_by = List<Element>()
  var probe_parts = if search is :cautious(parts) { parts } else { fine_probe_parts }
  for round in 0..max_rounds {
    expected = composition_of(@forecast(@masses_of(weights))) else break
    if @can_load(weights) and @target.allows(expected) { return :found(Trim { weights, expected }) }

    blocked_by = @target.too_low(expected) + @target.too_high(expected)
    model = @model_around(weights, probe_parts)
    answer = @best_weights(model, allowance_per_round * F64(round)) else break
    weights = if search is :direct { answer } else { @step_toward(answer, weights) }
    probe_parts = min(2 * probe_parts, fine_probe_parts)
  }

  :missed(blocked_by)
}

spec fn Situation.is_sound(self, trim: Trim) -> Bool {
  @can_load(trim.weights)
    and trim.expected == composition_of(@forecast(@masses_of(trim.weights)))
    and @target.allows(trim.expected)
}

// Goes all of the way to the model's answer, unless part of the way is closer to the limits. Each
// deoxidizer does less the more there is of it, so whole steps can go back and forth between two.
fn Situation.step_toward(self, answer: [Weight], from: [Weight]) -> List<Weight> {
  steps = [1, 2, 4, 8].map(
    parts => List.filled_by(from.size, at => from[at] + (answer[at] - from[at]).div(parts, :down))
  )
  steps.min_by(weights => @distance_outside(weights)) else panic("there are four")
}

fn Situation.distance_outside(self, weights: [Weight]) -> F64 {
  expected = composition_of(@forecast(@masses_of(weights))) else return F64.infinity()
  @target.distance_outside(expected)
}

fn Situation.can_load(self, weights: [Weight]) -> Bool {
  stock.can_load(weights, @materials, @room)
}

fn Situation.masses_of(self, weights: [Weight]) -> Masses { stock.masses_of(weights, @materials) }

fn Situation.forecast(self, added: Masses) -> Masses {
  @outlook.forecast(plus(@in_lock, added), @seconds_to_pour)
}

fn Situation.forecast_with_drop(self, added: Masses) -> Masses {
  @outlook.forecast_with_drop(plus(@in_lock, added), @seconds_to_pour)
}

// ## The linear program

// It uses the lock even for no weights, or the lock's air would count as a probe's effect.
fn Situation.model_around(self, weights: [Weight], probe_parts: Int) -> Model {
  outcome = @forecast_with_drop(@masses_of(weights))
  linear.around(weights, @materials, outcome, probe_parts, added => @forecast_with_drop(added))
}

// Weights are rounded to the milligram, which could keep an answer just outside a limit or the
// crucible. So each round asks for this many more grams to spare.
const allowance_per_round = 0.0002

// A composition is rounded too, so a share that's this far outside a limit still meets it.
const rounding_slack = 0.3e-6

// To be a whole margin inside one limit is worth adding this share of the melt's weight.
const margin_worth = 0.05

// When the model says that the limits can't be met, it may only be too far from the answer. So the
// next round starts from as close as it can get.
type Demand = must_meet(allowance: F64) | may_miss

const missed_gram_worth = 10_000.0  // To miss a limit by a gram is as bad as adding this many.

// Returns none if rounding errors defeat the solver.
fn Situation.best_weights(self, model: Model, allowance: F64) -> List<Weight>? {
  require model.yields.size == @materials.size <= max_materials

  // The solver works in floats, so nothing may rest on its being right.
  claim never panics
  claim if result is some(weights) {
    weights.size == @materials.size
      and every at, weight in weights { 0 <= weight <= @materials[at].on_shelf }
  }

  grams = try (@solve(model, :must_meet(allowance)) else @solve(model, :may_miss))
  var weights = List<Weight>()
  for at, material in @materials {
    weight = try Weight.from_float(grams[at], :half_even)
    if not (0 <= weight <= material.on_shelf) { return none }
    weights.push(weight)
  }

  weights
}

// The variables are the materials' weights, and then how far each edge falls short of what's aimed
// for, in grams of additions that the shortfall is as bad as.
fn Situation.solve(self, model: Model, demand: Demand) -> List<F64>? {
  require model.yields.size == @materials.size <= max_materials
  claim if result is some(values) { values.size >= model.yields.size }

  edges = edges_of(@target)
  material_count = model.yields.size
  count = material_count + edges.size
  var constraints = List<Constraint>(), room = as_float(@room)
  for at, edge in edges {
    var aim = model.inside(edge, if demand is :may_miss { 0 } else { edge.margin }, 0, count)
    match demand {
      :may_miss => aim.coefficients[material_count + at] = 1 / missed_gram_worth
      :must_meet(allowance) => {
        constraints.push(model.inside(edge, -rounding_slack, allowance, count))
        if edge.margin == 0 { continue }
        aim.coefficients[material_count + at] = edge.margin / margin_worth
      }
    }

    constraints.push(aim)
  }

  if demand is :must_meet(allowance) { room -= allowance }
  constraints.push(at_most(room, count, i => i < material_count))
  for at, material in @materials {
    constraints.push(at_most(as_float(material.on_shelf), count, i => i == at))
  }

  simplex.least_cost(List.filled(count, 1.0), constraints)
}

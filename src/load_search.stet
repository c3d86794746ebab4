// Searches for the cheapest load that ends within some limits.
//
// Each round makes a linear model of the forecast, and a linear program picks the next weights from
// it. Rounds go on while they do better. Melting and reactions are far from linear, so a caller has
// it descend in that way from several starts.
import random
import ./amounts { as_float, Composition, composition_of, Masses, Weight }
import ./elements { element_count, per_element }
import ./linear { fine_probe_parts, Model }
import ./load_problem { Problem }
import ./load_program { Bounds, Program, rough_cost }
import ./stock { masses_of }
import ./target { Target }

// ## Attempts

// Work is counted, and not timed, so that a request always gets the same reply. A unit is about
// what it takes to simulate a second.
const work_per_forecast = 100
const solver_effort_per_work = 2_000

// Weights that are on the shelf, and their forecast. To overfill the crucible is to miss the
// weight.
pub data Attempt {
  weights: List<Weight>,
  added: Masses,
  cost: F64,
  outcome: Masses,
  expected: Composition?,
  weight_missed: F64,
}

pub type Search {
  pub readonly problem: read Problem,
  attempts: List<Attempt> = [],
  pub readonly work: Int = 0,
}

pub fn Search.new(problem: Problem) -> Search { Search { problem } }

// How far the work may go before the target has been met, and how far afterward.
pub data Goal { target: Target, work_to_meet: Int, work_to_save: Int }

fn Search.is_spent(self, goal: Goal) -> Bool {
  @work >= if @has_met(goal.target) { goal.work_to_save } else { goal.work_to_meet }
}

fn Search.forecast(edit self, added: Masses) -> Masses {
  @work += work_per_forecast + @problem.steps.sum(step => step.seconds)
  @problem.forecast(added)
}

pub fn Search.attempt(edit self, take weights: List<Weight>) -> Attempt {
  if @attempts.first_where(attempt => attempt.weights == weights) is some(known) { return known }
  added = masses_of(weights, @problem.materials)
  outcome = @forecast(added)
  overfill = max(added.sum() - @problem.room, 0)
  attempt = Attempt {
    cost: rough_cost(@problem, weights.map(weight => as_float(weight))),
    weights,
    added,
    outcome,
    expected: composition_of(outcome),
    weight_missed: as_float(@problem.weight_missed(outcome.sum()) + overfill),
  }

  @attempts.push(attempt)
  attempt
}

pub fn Search.model_around(edit self, here: Attempt, probe_parts: Int = fine_probe_parts) -> Model {
  problem = @problem
  linear.around(
    here.weights,
    problem.materials,
    here.outcome,
    probe_parts,
    added => @forecast(added),
  )
}

fn Search.attempt_answer(edit self, edit program: Program, model: Model) -> Attempt? {
  from constants

  effort_before = program.effort()
  weights = program.answer(model)
  @work += (program.effort() - effort_before) / solver_effort_per_work
  @attempt(try weights)
}

// The grams by which an attempt misses the weight and the limits.
fn Search.miss(self, attempt: Attempt, target: Target) -> F64 {
  percent = target.distance_outside(attempt.expected else return F64.infinity())
  attempt.weight_missed + percent / 100 * @problem.scale
}

pub fn Search.has_met(self, target: Target) -> Bool {
  @attempts.any(attempt => @miss(attempt, target) == 0)
}

// The weight comes first, then the limits, and then the cost.
pub fn Search.best(self, target: Target) -> Attempt {
  @attempts.min_by(attempt => (attempt.weight_missed, @miss(attempt, target), attempt.cost))
    else panic("every goal gets an attempt")
}

// ## Where to start

const mixtures = 12

pub fn Search.descend_from_mixtures(edit self, goal: Goal) {
  var rng = random.new(1)  // This has nothing to do with the heat's seed.
  for number in 0..mixtures {
    if @is_spent(goal) { return }

    // Some fill the crucible, in case a lighter load would all boil away.
    room = as_float(@problem.room)
    lacking = @problem.scale - as_float(@problem.in_lock.sum())
    grams = if number % 3 == 1 { room } else { min(lacking, room) }
    mixture = @attempt(@mixture(grams, unevenness: [12, 4, 1, 4][number % 4], edit rng))
    @descend(mixture, goal)
  }
}

// Tries what would be best if the melt-down lost nothing.
pub fn Search.attempt_without_losses(edit self, target: Target) -> Attempt {
  problem = @problem
  nothing = problem.materials.map(_ => Weight.units(0))
  yields = problem.materials.map(it => per_element(i => as_float(it.composition[i]) / 100))
  var program = Program(problem, target, [Bounds {}; element_count])
  @attempt_answer(edit program, Model.through(nothing, problem.in_lock, yields))
    else @attempt(nothing)
}

// Up to so many grams, in drawn shares. What a material can't supply is shared out again.
fn Search.mixture(self, grams: F64, unevenness: Int, edit rng: random.Rng) -> List<Weight> {
  var weights = @problem.materials.map(_ => Weight.units(0))
  for _ in 0..3 {
    left = List.filled_by(weights.size, at => @problem.materials[at].on_shelf - weights[at])
    shares = left.map(weight => if weight > 0 { rng.float().powi(unevenness) } else { 0.0 })
    lacking = grams - as_float(weights.sum())
    if lacking <= 0 or shares.sum() == 0 { break }
    for at, share in shares {
      more = Weight.from_float(lacking * share / shares.sum(), :down) else panic("it's a part")
      weights[at] += min(more, left[at])
    }
  }

  weights
}

// ## A descent

const max_rounds = 30
const max_retreats = 5
const max_corrections = 4

// A round has to save this share of the cost, or until the target is met, that share of the miss.
const least_saving = 0.0001
const least_approach = 0.02

// A step's size is its largest change in any element, as a share of that element's grams. A trace
// counts as this share of the melt.
const trace_share = 0.0002
const least_step_size = 0.0002
const least_stride = 0.002  // In grams, since weights are rounded to the milligram.

// How far an element's grams may move in a round. A model holds for only a short way, and without
// this, a slight effect would be bought with kilograms.
data Stride { limit: F64, last_move: F64 = 0 }

type Strides = [Stride; element_count]

// It shrinks if the element turns back, and grows fastest if it's holding the element up.
fn Stride.note(edit self, move: F64) {
  @limit *= if move * @last_move < 0 { 0.6 } else if move.abs() > 0.6 * @limit { 2.5 } else { 1.5 }
  if move != 0 { @last_move = move }
}

pub fn Search.descend(
  edit self,
  take here: Attempt,
  goal: Goal,
  first_probe_parts: Int = fine_probe_parts,
) {
  if here.expected is none { return }  // There's nothing left to probe.

  // At first an element may double, or go as far as a probe does, or make up some of the miss.
  problem = @problem
  leeway =
    problem.scale * max(10 * trace_share, 1 / F64(first_probe_parts)) + @miss(here, goal.target) / 4
  var strides = per_element(i => Stride { limit: as_float(here.added[i]) + leeway })
  var probe_parts = first_probe_parts
  for _ in 0..max_rounds {
    if @is_spent(goal) { return }
    model = @model_around(here, probe_parts)
    next = @improve(here, model, goal, edit strides) else return
    for i, edit stride in strides { stride.note(as_float(next.added[i] - here.added[i])) }

    here = next
    probe_parts = min(8 * probe_parts, fine_probe_parts)
  }
}

// Takes shorter and shorter steps by this model, until one of them does better.
fn Search.improve(
  edit self,
  here: Attempt,
  model: Model,
  goal: Goal,
  edit strides: Strides,
) -> Attempt? {
  problem = @problem
  miss = @miss(here, goal.target)
  grams = per_element(i => as_float(here.added[i]))
  scales = per_element(i => grams[i] + trace_share * problem.scale)
  for _ in 0..max_retreats {
    bounds = per_element(i => Bounds {
      least: grams[i] - strides[i].limit,
      most: grams[i] + strides[i].limit,
    })

    var program = Program(problem, goal.target, bounds)
    step = try @attempt_answer(edit program, model)
    if miss == 0 and step.cost >= (1 - least_saving) * here.cost { return none }

    next = @correct(step, edit program, model, goal.target)
    next_miss = @miss(next, goal.target)
    if next_miss < (1 - least_approach) * miss or next_miss == 0 and next.cost < here.cost {
      return next
    }

    size = per_element(i => (as_float(step.added[i]) - grams[i]).abs() / scales[i]).max_by(it => it)
      else panic("there are elements")
    if size < least_step_size or @is_spent(goal) { return none }
    for i, edit stride in strides {
      stride.limit = min(stride.limit, size / 3 * scales[i] + least_stride)
    }
  }

  none
}

// A step seldom lands just where the model said. So this moves the model to where it did land and
// asks again, which takes one forecast where a new model takes one for each element.
fn Search.correct(
  edit self,
  take step: Attempt,
  edit program: Program,
  model: Model,
  target: Target,
) -> Attempt {
  from constants

  for _ in 0..max_corrections {
    if @miss(step, target) == 0 { break }
    moved = Model.through(step.weights, step.outcome, copy model.yields)
    _ = program.widen_spares(moved, step.weights, 0.3)
    next = @attempt_answer(edit program, moved) else break
    if @miss(next, target) > @miss(step, target) + least_stride { break }
    step = next
  }

  step
}

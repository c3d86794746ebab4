// Proposes the additions that would bring the estimated composition within its limits.
//
// A linear program picks them, from what a gram of each material would leave in the melt. That's
// only approximate, so each answer is tried on the full forecast, and the next starts from there.
// Reactions and boiling are far from linear, so src/load_search.stet first finds the lightest trim,
// from several starts. The margins come after that.
import ./amounts { as_float, Composition, composition_of, Grams, Masses, plus, Weight }
import ./elements { Element }
import ./forecast { Outlook, seconds_in_lock, SecondsToPour, Step }
import ./furnace { Seconds }
import ./linear { coarse_probe_parts, edges_of, Model }
import ./load_problem { Problem }
import ./load_search { Goal, Search }
import ./stock { Material }
import ./target { Target }
import ./trim_program { Aims, Spares, Wish, wishes_within }
import ./trim_weight { counted_grams, margin_budget }

// All that a trim may be based on. The true accounts aren't part of it.
pub data Situation {
  outlook: Outlook,
  seconds_to_pour: SecondsToPour,
  in_lock: Masses,  // This is dropped with the additions.
  materials: [Material],
  room: Grams,
  target: Target,
}

// There's a weight for each material, which is 0 for those that aren't needed.
pub data Trim { weights: List<Weight>, expected: Composition }

// These elements are outside their limits after the closest attempt. There are none if the whole
// melt would have boiled away.
pub data NoTrim { blocked_by: List<Element> }

pub fn propose(situation: Situation) -> Trim {
  // It's in stock, and it fits.
  claim if succeeds {
    result.weights.size == situation.materials.size
      and result.weights.sum(weight => weight.units) * 1_000_000 <= situation.room.units
      and every at, weight in result.weights { 0 <= weight <= situation.materials[at].on_shelf }
  }

  // What's expected is the forecast for just those weights, and is within the limits.
  claim if succeeds {
    result.expected == composition_of(
      situation.outlook.forecast(
        plus(situation.in_lock, situation.masses_of(result.weights)),
        situation.seconds_to_pour,
      )
    )
  }

  claim if succeeds {
    every i, limits in situation.target.limits { limits.low <= result.expected[i] <= limits.high }
  }

  if situation.trim_of(situation.nothing()) is some(trim) { return trim }

  problem = situation.problem()
  var search = Search(problem)
  lightest = situation.lightest(edit search)
  situation.with_margins(edit search, lightest)
}

spec fn Situation.is_sound(self, trim: Trim) -> Bool {
  @can_load(trim.weights)
    and trim.expected == @expected_of(trim.weights)
    and @target.allows(trim.expected)
}

// The trim with these weights, if they can be loaded and their forecast is within the limits.
fn Situation.trim_of(self, weights: [Weight]) -> Trim? {
  claim if result is some(trim) { trim.weights == weights and @is_sound(trim) }

  if not @can_load(weights) { return none }
  expected = try @expected_of(weights)
  if @target.allows(expected) { Trim { weights, expected } } else { none }
}

fn Situation.expected_of(self, weights: [Weight]) -> Composition? {
  composition_of(@outlook.forecast(plus(@in_lock, @masses_of(weights)), @seconds_to_pour))
}

fn Situation.can_load(self, weights: [Weight]) -> Bool {
  stock.can_load(weights, @materials, @room)
}

fn Situation.masses_of(self, weights: [Weight]) -> Masses { stock.masses_of(weights, @materials) }

fn Situation.nothing(self) -> List<Weight> { @materials.map(_ => Weight.units(0)) }

// This weight of one material, and none of the others.
fn Situation.only(self, material: Int, weight: Weight) -> List<Weight> {
  var weights = @nothing()
  weights[material] = weight
  weights
}

// ## The search

// A trim has a descent and up to three aims, so all of its work takes about three seconds.
const work_to_descend = 2_000_000
const work_to_aim = 700_000
const max_rounds = 20

// To the search, a trim is a load that costs its counted grams, and may leave any weight. It
// uses the lock even for no weights, or the lock's air would count as a probe's effect.
fn Situation.problem(self) -> Problem {
  seconds = Seconds.of(@seconds_to_pour - seconds_in_lock)
  melt = @outlook.believed.weight() + @in_lock.sum()
  Problem {
    outlook: @outlook,
    steps: if seconds is some(left) { [Step { power: @outlook.power, seconds: left }] } else { [] },
    in_lock: @in_lock,
    materials: @materials,
    unit_costs: List.filled_by(@materials.size, at => as_float(counted_grams(self, @only(at, 1)))),
    room: @room,
    scale: as_float(melt),
    least_left: 0,
    most_left: 10 * (melt + @room),  // Not even a poor model comes near this.
  }
}

fn Situation.bare_aims(self) -> Aims {
  wishes = edges_of(@target).map(edge => Wish { edge, interest: :ignored })
  Aims { wishes, least: @nothing(), most: 2 * @room }
}

// The lightest trim that can be found, with no margins.
fn Situation.lightest(self, edit search: Search) -> Trim {
  claim if succeeds { @is_sound(result) }

  first = @aim(edit search, @bare_aims())
  work = search.work + work_to_descend
  goal = Goal { target: @target, work_to_meet: work, work_to_save: work }
  search.descend(search.best(@target), goal)
  for probe_parts in coarse_probe_parts {
    search.descend(search.attempt(@nothing()), goal, probe_parts)
  }

  // A little more of a metal may all boil away, and so may the melt, where a lot wouldn't.
  if not search.has_met(@target) or search.best(@target).cost > as_float(margin_budget(self)) {
    search.descend_from_mixtures(goal)
  }

  if search.has_met(@target) {
    weights = search.best(@target).weights
    if (@trim_of(weights) else @speck()) is some(trim) { return trim }
  }

  match take first {
    :found(trim) => trim
    :missed(blocked_by) => fail NoTrim { blocked_by }
  }
}

// The air that comes in from the lock slows evaporation. If that's all that a melt needs, it takes
// a milligram of something to get it.
fn Situation.speck(self) -> Trim? {
  claim if result is some(trim) { @is_sound(trim) }

  for at in 0..@materials.size {
    if @trim_of(@only(at, 0.001)) is some(trim) { return trim }
  }

  none
}

// It first aims at the margins afresh, so that it's free to use other materials than the lightest
// trim does. That can be misled by starting so far from the answer, and then it tries adding to the
// lightest trim.
fn Situation.with_margins(self, edit search: Search, lightest: Trim) -> Trim {
  require @outlook.weight >= 0
  proved require @is_sound(lightest)
  claim @is_sound(result)

  // Margins add no more than 5% of the melt's weight.
  claim 20
      * (counted_grams(self, result.weights).units - counted_grams(self, lightest.weights).units)
    <= @outlook.weight.units

  model = search.model_around(search.attempt(lightest.weights))
  aims = @aims_with_margins(search.problem, model, lightest)
  afresh = @aim(edit search, aims).trim()
  if afresh is some(trim) {
    modeled = trim_program.answer(search.problem, model, aims, Spares {}) else lightest.weights
    if not @overshoots(trim.weights, modeled) { return trim }
  }

  on_top = @aim(edit search, Aims { ..aims, least: lightest.weights }).trim()
  @lighter_of(afresh, on_top) else lightest
}

// The margins that aren't too dear, by a model around the lightest trim, and the budget for them.
fn Situation.aims_with_margins(self, problem: Problem, model: Model, lightest: Trim) -> Aims {
  claim result.most == counted_grams(self, lightest.weights) + margin_budget(self)

  budget = margin_budget(self)
  Aims {
    wishes: wishes_within(problem, model, @bare_aims(), as_float(budget)),
    least: @nothing(),
    most: counted_grams(self, lightest.weights) + budget,
  }
}

// Of two that count the same, it's the first.
fn Situation.lighter_of(self, first: Trim?, second: Trim?) -> Trim? {
  claim result == first or result == second

  (some(a), some(b)) = (first, second) else return first else second
  if counted_grams(self, b.weights) < counted_grams(self, a.weights) { b } else { a }
}

// A trim may be this share of the melt heavier than a closer model says that it need be.
const max_overshoot = 0.005

fn Situation.overshoots(self, weights: [Weight], modeled: [Weight]) -> Bool {
  as_float(counted_grams(self, weights))
    > as_float(counted_grams(self, modeled)) + max_overshoot * as_float(@outlook.weight)
}

type Finding = found(Trim) | missed(blocked_by: List<Element>)

fn Finding.trim(take self) -> Trim? {
  match take self {
    :found(trim) => trim
    :missed(_) => none
  }
}

// From the least weights, it goes straight to each model's answer, and stops at the first
// that's within the limits.
fn Situation.aim(self, edit search: Search, aims: Aims) -> Finding {
  claim if result is :found(trim) {
    @is_sound(trim) and counted_grams(self, trim.weights) <= aims.most
  }

  var weights = copy aims.least, blocked_by = List<Element>(), spares = Spares {}
  last_work = search.work + work_to_aim
  for round in 0..max_rounds {
    here = search.attempt(weights)
    expected = @expected_of(weights) else break
    if round > 0
        and @can_load(weights)
        and counted_grams(self, weights) <= aims.most
        and @target.allows(expected) {
      return :found(Trim { weights, expected })
    }

    (too_low, too_high) = (@target.too_low(expected), @target.too_high(expected))
    blocked_by = too_low + too_high
    if search.work >= last_work { break }
    if round > 0 { spares.widen(too_low, too_high) }
    model = search.model_around(here)
    weights = trim_program.answer(search.problem, model, aims, spares) else break
  }

  :missed(blocked_by)
}

// Proposes the additions that would bring the estimated composition within its limits.
//
// A linear program picks them, from what a gram of each material would leave in the melt. That's
// only approximate, so each answer is tried on the full forecast, and the next starts from there.
// Reactions and boiling are far from linear, so src/load_search.stet first finds the lightest trim,
// from several starts. The margins come after that.
import ./amounts { as_float, Composition, composition_of, Grams, Masses, plus, split, Weight }
import ./elements { Element, ElementIndex, per_element }
import ./forecast { Outlook, seconds_in_lock, SecondsToPour, Step }
import ./furnace { Seconds }
import ./linear { coarse_probe_parts, edges_of }
import ./load_problem { Problem }
import ./load_search { Goal, Search }
import ./stock { Material }
import ./target { Limits, Target }
import ./trim_program { Aims, Spares, Wish, wishes_within }

// All that a trim may be based on. The true accounts aren't part of it.
pub data Situation {
  outlook: Outlook,
  seconds_to_pour: SecondsToPour,
  in_lock: Masses,  // This is dropped with the additions.
  materials: [Material],
  room: Grams,
  target: Target,
}

// There's a weight for each material, which is 0 for those that aren't needed.
pub data Trim { weights: List<Weight>, expected: Composition }

// These elements are outside their limits after the closest attempt. There are none if the whole
// melt would have boiled away.
pub data NoTrim { blocked_by: List<Element> }

pub fn propose(situation: Situation) -> Trim {
  // It's in stock, and it fits.
  claim if succeeds {
    result.weights.size == situation.materials.size
      and result.weights.sum(weight => weight.units) * 1_000_000 <= situation.room.units
      and every at, weight in result.weights { 0 <= weight <= situation.materials[at].on_shelf }
  }

  // What's expected is the forecast for just those weights, and is within the limits.
  claim if succeeds {
    result.expected == composition_of(
      situation.outlook.forecast(
        plus(situation.in_lock, situation.masses_of(result.weights)),
        situation.seconds_to_pour,
      )
    )
  }

  claim if succeeds {
    every i, limits in situation.target.limits { limits.low <= result.expected[i] <= limits.high }
  }

  if situation.trim_of(situation.nothing()) is some(trim) { return trim }

  problem = situation.problem()
  var search = Search(problem)
  lightest = situation.lightest(edit search)
  situation.with_margins(edit search, lightest)
}

spec fn Situation.is_sound(self, trim: Trim) -> Bool {
  @can_load(trim.weights)
    and trim.expected == @expected_of(trim.weights)
    and @target.allows(trim.expected)
}

// The trim with these weights, if they can be loaded and their forecast is within the limits.
fn Situation.trim_of(self, weights: [Weight]) -> Trim? {
  claim if result is some(trim) { trim.weights == weights and @is_sound(trim) }

  if not @can_load(weights) { return none }
  expected = try @expected_of(weights)
  if @target.allows(expected) { Trim { weights, expected } } else { none }
}

fn Situation.expected_of(self, weights: [Weight]) -> Composition? {
  composition_of(@outlook.forecast(plus(@in_lock, @masses_of(weights)), @seconds_to_pour))
}

fn Situation.can_load(self, weights: [Weight]) -> Bool {
  stock.can_load(weights, @materials, @room)
}

fn Situation.masses_of(self, weights: [Weight]) -> Masses { stock.masses_of(weights, @materials) }

fn Situation.nothing(self) -> List<Weight> { @materials.map(_ => Weight.units(0)) }

// ## What a trim counts as

// Whether an element has no limit, and is under 1% of the present estimate.
fn Situation.is_stray(self, element: ElementIndex) -> Bool {
  estimate = composition_of(@outlook.believed.in_crucible()) else panic("a trim needs an estimate")
  @target.limits[element] == Limits {} and estimate[element] < 1
}

// The weight that a trim is chosen by, in which each gram of a stray counts as two.
fn Situation.counted(self, added: Masses) -> Grams {
  per_element(i => if @is_stray(i) { 2 * added[i] } else { added[i] }).sum()
}

fn Situation.counted_weight(self, weights: [Weight]) -> Grams { @counted(@masses_of(weights)) }

// What all of a trim's margins together may add to that, which is 5% of the melt.
fn Situation.margin_budget(self) -> Grams { @outlook.weight.div(20, :floor) }

// ## The search

// A trim has a descent and up to three aims, so all of its work takes about three seconds.
const work_to_descend = 2_000_000
const work_to_aim = 700_000
const max_rounds = 20

// To the search, a trim is a load that costs its counted grams, and may leave any weight. It
// uses the lock even for no weights, or the lock's air would count as a probe's effect.
fn Situation.problem(self) -> Problem {
  seconds = Seconds.of(@seconds_to_pour - seconds_in_lock)
  melt = @outlook.believed.weight() + @in_lock.sum()
  Problem {
    outlook: @outlook,
    steps: if seconds is some(left) { [Step { power: @outlook.power, seconds: left }] } else { [] },
    in_lock: @in_lock,
    materials: @materials,
    unit_costs: @materials.map(it => as_float(@counted(split(1, it.composition)))),
    room: @room,
    scale: as_float(melt),
    least_left: 0,
    most_left: 10 * (melt + @room),  // Not even a poor model comes near this.
  }
}

fn Situation.bare_aims(self) -> Aims {
  wishes = edges_of(@target).map(edge => Wish { edge, interest: :ignored })
  Aims { wishes, least: @nothing(), most: 2 * @room }
}

// The lightest trim that can be found, with no margins.
fn Situation.lightest(self, edit search: Search) -> Trim {
  claim if succeeds { @is_sound(result) }

  first = @aim(edit search, @bare_aims())
  work = search.work + work_to_descend
  goal = Goal { target: @target, work_to_meet: work, work_to_save: work }
  search.descend(search.best(@target), goal)
  for probe_parts in coarse_probe_parts {
    search.descend(search.attempt(@nothing()), goal, probe_parts)
  }

  // A little more of a metal may all boil away, and so may the melt, where a lot wouldn't.
  if not search.has_met(@target) or search.best(@target).cost > as_float(@margin_budget()) {
    search.descend_from_mixtures(goal)
  }

  if search.has_met(@target) {
    weights = search.best(@target).weights
    if (@trim_of(weights) else @speck()) is some(trim) { return trim }
  }

  match take first {
    :found(trim) => trim
    :missed(blocked_by) => fail NoTrim { blocked_by }
  }
}

// The air that comes in from the lock slows evaporation. If that's all that a melt needs, it takes
// a milligram of something to get it.
fn Situation.speck(self) -> Trim? {
  claim if result is some(trim) { @is_sound(trim) }

  for at in 0..@materials.size {
    var weights = @nothing()
    weights[at] = 0.001
    if @trim_of(weights) is some(trim) { return trim }
  }

  none
}

// It first aims at the margins afresh, so that it's free to use other materials than the lightest
// trim does. That can be misled by starting so far from the answer, and then it tries adding to the
// lightest trim.
fn Situation.with_margins(self, edit search: Search, lightest: Trim) -> Trim {
  require @outlook.weight >= 0
  proved require @is_sound(lightest)
  claim @is_sound(result)

  // Margins add no more than 5% of the melt's weight.
  claim 20 * (@counted_weight(result.weights).units - @counted_weight(lightest.weights).units)
    <= @outlook.weight.units

  model = search.model_around(search.attempt(lightest.weights))
  most = @counted_weight(lightest.weights) + @margin_budget()
  wishes = wishes_within(search.problem, model, @bare_aims(), as_float(@margin_budget()))
  aims = Aims { wishes, least: @nothing(), most }
  afresh = @aim(edit search, aims)
  needed = trim_program.answer(search.problem, model, aims, Spares {}) else lightest.weights
  close_enough = as_float(@counted_weight(needed)) + overshoot * as_float(@outlook.weight)
  if afresh is :found(trim) and @weight_of(afresh) <= close_enough { return trim }

  on_top = @aim(edit search, Aims { ..aims, least: lightest.weights })
  best = if @weight_of(on_top) < @weight_of(afresh) { on_top } else { afresh }
  if best is :found(trim) { trim } else { lightest }
}

// A trim may be this share of the melt heavier than a closer model says that it need be.
const overshoot = 0.005

type Finding = found(Trim) | missed(blocked_by: List<Element>)

fn Situation.weight_of(self, finding: Finding) -> F64 {
  if finding is :found(trim) { as_float(@counted_weight(trim.weights)) } else { F64.infinity() }
}

// From the least weights, it goes straight to each model's answer, and stops at the first
// that's within the limits.
fn Situation.aim(self, edit search: Search, aims: Aims) -> Finding {
  claim if result is :found(trim) {
    @is_sound(trim) and @counted_weight(trim.weights) <= aims.most
  }

  var weights = copy aims.least, blocked_by = List<Element>(), spares = Spares {}
  last_work = search.work + work_to_aim
  for round in 0..max_rounds {
    here = search.attempt(weights)
    expected = @expected_of(weights) else break
    if round > 0
        and @can_load(weights)
        and @counted_weight(weights) <= aims.most
        and @target.allows(expected) {
      return :found(Trim { weights, expected })
    }

    (too_low, too_high) = (@target.too_low(expected), @target.too_high(expected))
    blocked_by = too_low + too_high
    if search.work >= last_work { break }
    if round > 0 { spares.widen(too_low, too_high) }
    model = search.model_around(here)
    weights = trim_program.answer(search.problem, model, aims, spares) else break
  }

  :missed(blocked_by)
}

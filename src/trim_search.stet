// Searches for the lightest trim, and then adds its margins. It can't make a Trim by itself: each
// one comes from the check in src/trim.stet.
//
// It moves in two ways, and all of their attempts are kept in one Search.
// - An aim goes straight to each answer of src/trim_program.stet. It's quick, and it can weigh
//   margins, but reactions and boiling are far from linear and may mislead it.
// - A descent, in src/load_search.stet, takes only steps that do better. It knows no margins.
import ./amounts { as_float, no_masses, plus, Weight }
import ./elements { Element }
import ./forecast { seconds_in_lock, Step }
import ./furnace { Seconds }
import ./linear { coarse_probe_parts, edges_of, Model }
import ./load_problem { Problem }
import ./load_search { Attempt, Goal, Search }
import ./stock { can_load }
import ./trim { NoTrim, Situation, Trim }
import ./trim_program { Aims, Spares, Wish, wishes_within }
import ./trim_weight { counted_grams, margin_budget }

// A trim has its descents and up to three aims, so all of its work takes about three seconds.
const work_to_descend = 2_000_000
const work_to_aim = 700_000

pub fn best_trim(situation: Situation) -> Trim {
  claim if succeeds { situation.is_sound(result) }

  problem = problem_of(situation)
  var search = Search(problem)
  lightest = lightest_trim(situation, edit search)
  with_margins(situation, edit search, lightest)
}

// To the search, a trim is a load that costs its counted grams, and may leave any weight. It uses
// the lock even for no weights, or the lock's air would count as a probe's effect.
fn problem_of(situation: Situation) -> Problem {
  outlook = situation.outlook
  seconds = Seconds.of(situation.seconds_to_pour - seconds_in_lock)
  melt = outlook.believed.weight() + situation.in_lock.sum()
  Problem {
    outlook,
    steps: if seconds is some(left) { [Step { power: outlook.power, seconds: left }] } else { [] },
    in_lock: situation.in_lock,
    materials: situation.materials,
    unit_costs: each_alone(situation, 1).map(gram => as_float(counted_grams(situation, gram))),
    room: situation.room,
    scale: as_float(melt),
    least_left: 0,
    most_left: 10 * (melt + situation.room),  // Not even a poor model comes near this.
  }
}

// For each material, the weights that have this much of it and none of the others.
fn each_alone(situation: Situation, weight: Weight) -> List<List<Weight>> {
  List.filled_by(situation.materials.size, at => {
    var weights = situation.nothing()
    weights[at] = weight
    weights
  })
}

// ## The lightest trim, with no margins

fn lightest_trim(situation: Situation, edit search: Search) -> Trim {
  claim if succeeds { situation.is_sound(result) }

  // This aim has to come first, because the descents set out from the best of its attempts.
  aimed = aim(situation, edit search, bare_aims(situation))
  descend(situation, edit search, start: search.best(situation.target))

  if search.has_met(situation.target) {
    for weights in ways_to_make(situation, search.best(situation.target)) {
      if situation.trim_of(weights) is some(trim) { return trim }
    }
  }

  // No attempt met the limits, or there's no way to make the best one, so the aim's finding stands.
  match take aimed {
    :found(trim) => trim
    :missed(blocked_by) => fail NoTrim { blocked_by }
  }
}

fn bare_aims(situation: Situation) -> Aims {
  wishes = edges_of(situation.target).map(edge => Wish { edge, interest: :ignored })
  Aims { wishes, least: situation.nothing(), most: 2 * situation.room }
}

// It descends from this start, then from no additions, and then if need be from heavy mixtures.
fn descend(situation: Situation, edit search: Search, take start: Attempt) {
  target = situation.target
  work = search.work + work_to_descend
  goal = Goal { target, work_to_meet: work, work_to_save: work }
  search.descend(start, goal)
  for probe_parts in coarse_probe_parts {
    search.descend(search.attempt(situation.nothing()), goal, probe_parts)
  }

  // A little more of a metal may all boil away, and so may the melt, where a lot wouldn't.
  if not search.has_met(target) or search.best(target).cost > as_float(margin_budget(situation)) {
    search.descend_from_mixtures(goal)
  }
}

// The weights by which a caller could do as an attempt did. Every attempt lets in the lock's air,
// which slows evaporation, but a caller does so only by a drop. So where an attempt drops nothing,
// a caller needs a milligram of something.
fn ways_to_make(situation: Situation, attempt: Attempt) -> List<List<Weight>> {
  if plus(situation.in_lock, attempt.added) != no_masses { return [attempt.weights] }
  each_alone(situation, 0.001).filter(it => can_load(it, situation.materials, situation.room))
}

// ## Margins

// It first aims at the margins afresh, so that it's free to use other materials than the lightest
// trim does. That can be misled by starting so far from the answer, and then it tries adding to the
// lightest trim.
fn with_margins(situation: Situation, edit search: Search, lightest: Trim) -> Trim {
  require situation.outlook.weight >= 0
  proved require situation.is_sound(lightest)
  claim situation.is_sound(result)

  // Margins add no more than 5% of the melt's weight.
  claim 20 * (
    counted_grams(situation, result.weights).units
      - counted_grams(situation, lightest.weights).units
  ) <= situation.outlook.weight.units

  model = search.model_around(search.attempt(lightest.weights))
  aims = aims_with_margins(situation, search.problem, model, lightest)
  afresh = aim(situation, edit search, aims).trim()
  if afresh is some(trim) {
    modeled = trim_program.answer(search.problem, model, aims, Spares {}) else lightest.weights
    if not overshoots(situation, trim.weights, modeled) { return trim }
  }

  on_top = aim(situation, edit search, Aims { ..aims, least: lightest.weights }).trim()
  lighter_of(situation, afresh, on_top) else lightest
}

// The margins that aren't too dear, by a model around the lightest trim, and the budget for them.
fn aims_with_margins(situation: Situation, problem: Problem, model: Model, lightest: Trim) -> Aims {
  claim result.most == counted_grams(situation, lightest.weights) + margin_budget(situation)

  budget = margin_budget(situation)
  Aims {
    wishes: wishes_within(problem, model, bare_aims(situation), as_float(budget)),
    least: situation.nothing(),
    most: counted_grams(situation, lightest.weights) + budget,
  }
}

// A trim may be this share of the melt heavier than a closer model says that it need be.
const max_overshoot = 0.005

fn overshoots(situation: Situation, weights: [Weight], modeled: [Weight]) -> Bool {
  allowance = max_overshoot * as_float(situation.outlook.weight)
  as_float(counted_grams(situation, weights))
    > as_float(counted_grams(situation, modeled)) + allowance
}

// Of two that count the same, it's the first.
fn lighter_of(situation: Situation, first: Trim?, second: Trim?) -> Trim? {
  claim result == first or result == second

  (some(a), some(b)) = (first, second) else return first else second
  if counted_grams(situation, b.weights) < counted_grams(situation, a.weights) { b } else { a }
}

// ## An aim

const max_rounds = 20

type Finding = found(Trim) | missed(blocked_by: List<Element>)

fn Finding.trim(take self) -> Trim? {
  match take self {
    :found(trim) => trim
    :missed(_) => none
  }
}

// It goes straight to each model's answer, and stops at the first that passes the check and isn't
// too heavy. It starts from the least weights, which aren't an answer, as they aim at no margin.
fn aim(situation: Situation, edit search: Search, aims: Aims) -> Finding {
  claim if result is :found(trim) {
    situation.is_sound(trim) and counted_grams(situation, trim.weights) <= aims.most
  }

  target = situation.target
  var weights = copy aims.least, blocked_by = List<Element>(), spares = Spares {}
  last_work = search.work + work_to_aim
  for round in 0..max_rounds {
    here = search.attempt(weights)
    trial = situation.trial_of(weights) else break
    if round > 0 and trial.trim is some(trim) and counted_grams(situation, weights) <= aims.most {
      return :found(trim)
    }

    (too_low, too_high) = (target.too_low(trial.expected), target.too_high(trial.expected))
    blocked_by = too_low + too_high
    if search.work >= last_work { break }
    if round > 0 { spares.widen(too_low, too_high) }
    model = search.model_around(here)
    weights = trim_program.answer(search.problem, model, aims, spares) else break
  }

  :missed(blocked_by)
}

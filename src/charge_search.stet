// Searches for the cheapest weights that a melt-down leaves within some limits.
import ./amounts { as_float, in_grams, Weight }
import ./charge { Brief, weight_tolerance }
import ./linear { coarse_probe_parts }
import ./load_problem { Problem }
import ./load_search { Goal, Search }
import ./target { no_limits, Target }

const max_work = 4_000_000  // This takes about three seconds.

// The cheapest weights with the margin, or else within the limits, or else the closest to them.
pub fn cheapest_weights(brief: Brief, limits: Target) -> List<Weight> {
  problem = problem_of(brief)
  var search = Search(problem)
  if limits.inside_margins() is some(inner) {
    aim_for(edit search, Goal { target: inner, work_to_meet: max_work / 2, work_to_save: max_work })
    if search.has_met(inner) { return search.best(inner).weights }
  }

  if not search.has_met(no_limits) {
    aim_for(edit search, Goal {
      target: no_limits,
      work_to_meet: max_work * 3 / 4,
      work_to_save: 0,
    })
  }

  if search.has_met(no_limits) {
    aim_for(edit search, Goal { target: limits, work_to_meet: max_work, work_to_save: max_work })
  }

  search.best(limits).weights
}

fn problem_of(brief: Brief) -> Problem {
  weight = in_grams(brief.order.weight)
  Problem {
    outlook: brief.outlook,
    steps: brief.order.steps,
    in_lock: brief.in_lock,
    materials: brief.materials,
    unit_costs: brief.materials.map(
      it => as_float(brief.prices.get(it.name) else panic("a brief's materials are priced"))
    ),
    room: brief.room,
    scale: as_float(weight),
    least_left: weight,
    most_left: weight + weight_tolerance,
  }
}

fn aim_for(edit search: Search, goal: Goal) {
  lossless = search.attempt_without_losses(goal.target)
  closest = search.best(goal.target)  // An earlier goal may have led somewhere better.
  if closest.weights != lossless.weights { search.descend(closest, goal) }
  search.descend(lossless, goal)
  for probe_parts in coarse_probe_parts {
    search.descend(search.best(goal.target), goal, probe_parts)
  }

  search.descend_from_mixtures(goal)
}

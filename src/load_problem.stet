// The choice of a load's weights, as a charge and a trim both pose it, and what its two linear
// programs share.
//
// src/load_program.stet takes one short step toward the cheapest load, in any descent.
// src/trim_program.stet goes straight to a whole trim, and weighs its margins against its grams.
// Each says why its spares and its closest miss are its own. Both round to the milligram, so to
// change a tolerance, a scale or even the order of the constraints can change a reply.
import ./amounts { as_float, Grams, Masses, plus }
import ./forecast { Outlook, Step }
import ./linear { at_most }
import ./simplex { Constraint }
import ./stock { Material }

// What a load is chosen from, and what happens to it. It goes through the lock with what's already
// there, and then the steps are worked.
pub data Problem {
  outlook: Outlook,
  steps: List<Step>,
  in_lock: Masses,
  materials: [Material],

  // What's to be kept low, for each material. It's the price for a charge, and for a trim it's what
  // a gram counts as.
  unit_costs: List<F64>,
  room: Grams,
  scale: F64,  // Roughly how many grams the melt will have.
  least_left: Grams,
  most_left: Grams,
}

pub fn Problem.forecast(self, added: Masses) -> Masses {
  @outlook.forecast_melt_down(plus(@in_lock, added), @steps).in_crucible()
}

// How far this is from the weights that may be left.
pub fn Problem.weight_missed(self, left: Grams) -> Grams {
  max(max(@least_left - left, left - @most_left), 0)
}

// Keeps the weights, which are the first of `count` variables, within the crucible and the shelf.
pub fn Problem.add_stock_constraints(
  self,
  edit constraints: List<Constraint>,
  count: Size,
  spare_room: F64 = 0,
) {
  require constraints.all(constraint => constraint.coefficients.size == count)
  claim constraints.all(constraint => constraint.coefficients.size == count)

  constraints.push(at_most(as_float(@room) - spare_room, count, i => i < @materials.size))
  for at, material in @materials {
    constraints.push(at_most(as_float(material.on_shelf), count, i => i == at))
  }
}

// A composition is rounded, so a share that's up to this far outside a limit still meets it.
pub const rounding_reach = 0.4999e-6

// How much of that reach each program may aim to use. A descent mends its rounded weights on the
// model, which is cheap, so it takes nearly all. A trim's program learns of a miss only from a full
// forecast, so it leaves more room for rounding.
pub const descent_slack = 0.495e-6
pub const trim_slack = 0.3e-6

// Proposes the cheapest first charge. src/charge_search.stet does the searching, and what it finds
// is checked here.
import ./amounts { Composition, composition_of, Grams, in_grams, Masses, plus, Weight }
import ./charge_search { cheapest_weights }
import ./elements { Element }
import ./forecast { MeltDown, Outlook }
import ./ledger { Ledger }
import ./prices { cost_of, Money, Prices }
import ./stock { can_load, masses_of, Material }
import ./target { is_a_margin_inside, Target }

pub type ChargeWeight = Weight where 100 <= it <= 25_000

// A charge may leave this much more than was asked for.
pub const weight_tolerance: Grams = 1

// What a caller asks for. A trim will add the late elements.
pub data Order { weight: ChargeWeight, steps: MeltDown, late: List<Element> }

// All that a charge may be based on. The seed's true rates aren't part of it.
pub data Brief {
  order: Order,
  outlook: Outlook,
  in_lock: Masses,            // This is dropped with the additions.
  materials: List<Material>,  // Just those that have a price.
  prices: Prices,
  room: Grams,
  target: Target,
}

// There's a weight for each of the brief's materials, which is 0 for those that aren't needed.
pub data Charge {
  weights: List<Weight>,
  cost: Money,
  has_margin: Bool,
  solid: Grams,
  expected: Composition,
}

// The elements are those outside their limits in the closest attempt that had the right weight.
pub type NoCharge = blocked_by_weight | blocked_by(List<Element>)

pub fn propose(brief: Brief) -> Charge {
  // It's on the shelf, and it fits.
  claim if succeeds {
    result.weights.size == brief.materials.size
      and result.weights.sum(weight => weight.units) * 1_000_000 <= brief.room.units
      and every at, weight in result.weights { 0 <= weight <= brief.materials[at].on_shelf }
  }

  // What's expected is the forecast for just those weights, which has the weight that was asked.
  claim if succeeds {
    ledger = brief.outlook.forecast_melt_down(
      plus(brief.in_lock, masses_of(result.weights, brief.materials)),
      brief.order.steps,
    )
    result.expected == composition_of(ledger.in_crucible())
      and result.solid.units == ledger.nanograms_at(:solid)
      and 0
        <= ledger.nanograms_in_crucible() - brief.order.weight.units * 1_000_000
        <= 1_000_000_000
  }

  // It's within the limits, but for the lower limits of late elements.
  claim if succeeds {
    every i, limits in brief.target.limits {
      result.expected[i] <= limits.high
        and (limits.low <= result.expected[i] or brief.order.late.has(Element.all[i]))
    }
  }

  claim if succeeds {
    result.has_margin == every i, limits in brief.target.limits {
      low = if brief.order.late.has(Element.all[i]) { 0 } else { limits.low.units }
      is_a_margin_inside(result.expected[i].units, low, limits.high.units)
    }
  }

  claim if succeeds {
    result.cost == cost_of(result.weights, brief.materials, brief.prices)
  }

  limits = brief.target.without_lower_limits(brief.order.late)
  weights = cheapest_weights(brief, limits)
  if not can_load(weights, brief.materials, brief.room) { panic("every attempt can be loaded") }

  ledger = brief.forecast(masses_of(weights, brief.materials))
  if brief.order.weight_missed(ledger.weight()) > 0 { fail NoCharge.blocked_by_weight }
  expected = composition_of(ledger.in_crucible()) else panic("it has the weight")
  if not limits.allows(expected) {
    fail NoCharge.blocked_by(limits.too_low(expected) + limits.too_high(expected))
  }

  Charge {
    weights,
    cost: cost_of(weights, brief.materials, brief.prices),
    has_margin: limits.allows_with_margin(expected),
    solid: ledger.at(:solid).sum(),
    expected,
  }
}

fn Brief.forecast(self, added: Masses) -> Ledger {
  @outlook.forecast_melt_down(plus(@in_lock, added), @order.steps)
}

// How far this is from the weights that would do.
fn Order.weight_missed(self, left: Grams) -> Grams {
  least = in_grams(@weight)
  max(max(least - left, left - least - weight_tolerance), 0)
}

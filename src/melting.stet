// How solid metal melts, and how the melt freezes again.
import ./amounts { as_float, Grams, Masses, masses_by, part_of }
import ./elements { Element }
import ./ledger { Ledger }

const degrees_per_percent = 2.5  // How far the other elements lower the main one's melting point.

// An element rivals the main one if there's over this much of it for each gram of that.
const least_rival_share = 2.0 / 3

// How fast a surface moves, in cube roots of a gram per second, for each degree from the liquidus.
const speed_per_degree = 0.005

// The temperature in °C above which this mixture is liquid, or none if there's nothing in it.
pub fn liquidus(masses: Masses) -> F64? {
  total = masses.sum()
  if total == 0 { return none }
  main = masses.max() else panic("there are elements")
  percent_of_others = 100 * as_float(total - main) / as_float(total)
  solvent_melting_point(masses, main) - degrees_per_percent * percent_of_others
}

// The main element's melting point, blended with those of its rivals. Without the blend, the
// liquidus would jump when one overtook another.
fn solvent_melting_point(masses: Masses, main: Grams) -> F64 {
  var degrees = 0.0, weights = 0.0
  for element in Element.all {
    weight = as_float(masses[Int(element)]) / as_float(main) - least_rival_share
    if weight <= 0 { continue }

    // No real alloy is mostly gas, but a caller can stock one. It melts as a metal does.
    degrees += weight * if element.is_gas() { Element.nickel.melts_at } else { element.melts_at }
    weights += weight
  }

  degrees / weights
}

pub fn pass_second(edit ledger: Ledger, temperature: F64) {
  claim ledger.is_left_of(old ledger)

  superheat = temperature - (liquidus(ledger.in_crucible()) else return)
  if superheat >= 0 {
    solid = ledger.at(:solid)
    share = share_changing(solid, superheat) else return
    ledger.move(:solid, :melt, masses_by(it => part_of(solid[Int(it)], share * it.melting_speed)))
  } else {
    melt = ledger.at(:melt)
    share = share_changing(melt, -superheat) else return
    ledger.move(:melt, :solid, masses_by(it => part_of(melt[Int(it)], share)))
  }
}

// A lump changes at its surface, so a smaller one changes faster, and the last of it goes at once.
fn share_changing(lump: Masses, degrees: F64) -> F64? {
  if lump.sum() == 0 { return none }
  speed_per_degree * degrees / as_float(lump.sum()).cbrt()
}

// How solid metal melts, and how the melt freezes again.
import ./amounts { as_float, Masses, masses_by, part_of }
import ./elements { Element }
import ./ledger { Ledger }

const degrees_per_percent = 2.5  // How far the other elements lower the main one's melting point.

// How fast a surface moves, in cube roots of a gram per second, for each degree from the liquidus.
const speed_per_degree = 0.005

// The temperature in °C above which this mixture is liquid, or none if there's nothing in it.
pub fn liquidus(masses: Masses) -> F64? {
  total = masses.sum()
  if total == 0 { return none }
  solvents = Element.all.filter(element => not element.is_gas())
  main = solvents.max_by(element => masses[Int(element)]) else panic("some elements aren't gases")
  percent_of_others = 100 * as_float(total - masses[Int(main)]) / as_float(total)
  main.melts_at - degrees_per_percent * percent_of_others
}

pub fn pass_second(edit ledger: Ledger, temperature: F64) {
  claim ledger.is_left_of(old ledger)

  superheat = temperature - (liquidus(ledger.in_crucible()) else return)
  if superheat >= 0 {
    solid = ledger.at(:solid)
    share = share_changing(solid, superheat) else return
    ledger.move(:solid, :melt, masses_by(it => part_of(solid[Int(it)], share * it.melting_speed)))
  } else {
    melt = ledger.at(:melt)
    share = share_changing(melt, -superheat) else return
    ledger.move(:melt, :solid, masses_by(it => part_of(melt[Int(it)], share)))
  }
}

// A lump changes at its surface, so a smaller one changes faster, and the last of it goes at once.
fn share_changing(lump: Masses, degrees: F64) -> F64? {
  if lump.sum() == 0 { return none }
  speed_per_degree * degrees / as_float(lump.sum()).cbrt()
}

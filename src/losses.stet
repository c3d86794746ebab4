// How the melt loses its elements, by evaporating and by reacting. Solid metal loses nothing.
import math { pi }
import random
import ./amounts { as_float, Grams, Masses, masses_by, no_masses, part_of }
import ./chamber { Chamber }
import ./elements { Element, element_count, per_element }
import ./heat { in_kelvin }
import ./ledger { Ledger }

// What the furnace's gauges show, in °C and millibars.
pub data Conditions { temperature: F64, pressure: F64, air: F64 }

pub fn Conditions.new(temperature: F64, chamber: Chamber) -> Conditions {
  Conditions { temperature, pressure: as_float(chamber.pressure()), air: as_float(chamber.air) }
}

// How fast each element is lost, relative to the handbook's rates.
pub type Quirks = [F64; element_count]

pub const no_quirks: Quirks = [1.0; element_count]

// Each seed but 0 gives a heat whose rates are up to 30% away from the handbook's.
pub fn quirks_for(seed: u32) -> Quirks {
  if seed == 0 { return no_quirks }
  var rng = random.new(seed)
  per_element(_ => 0.7 + 0.6 * rng.float())
}

pub fn pass_second(edit ledger: Ledger, conditions: Conditions, quirks: Quirks) {
  claim ledger.is_left_of(old ledger)

  ledger.move(:melt, :vapor, Surface(ledger, conditions, quirks).evaporation())
  ledger.move(:melt, :gas, Surface(ledger, conditions, quirks).degassing())
  ledger.move(:melt, :slag, Surface(ledger, conditions, quirks).oxidation())
}

// ## The melt's surface, where all of this happens

// A rate here is the grams of melt that are stripped of an element each second. None can outrun the
// stirring that brings fresh metal to the surface.
const stirring_rate = 30.0

data Surface { melt: Masses, grams: F64, conditions: Conditions, quirks: Quirks }

fn Surface.new(ledger: Ledger, conditions: Conditions, quirks: Quirks) -> Surface {
  melt = ledger.at(:melt)
  Surface { melt, grams: as_float(melt.sum()), conditions, quirks }
}

fn Surface.has(self, element: Element) -> Bool { @melt[Int(element)] > 0 }

fn Surface.percent(self, element: Element) -> F64 { 100 * as_float(@melt[Int(element)]) / @grams }

// What an element loses in a second, as it heads for the percentage at which it would settle.
fn Surface.stripped(self, element: Element, rate: F64, settles_at: F64 = 0) -> Grams {
  if not @has(element) or @percent(element) <= settles_at { return 0 }
  stirred = @quirks[Int(element)] * rate * stirring_rate / (rate + stirring_rate)
  excess = 1 - settles_at / @percent(element)
  part_of(@melt[Int(element)], excess * -(-stirred / @grams).expm1())
}

// ## Evaporation

const gas_constant = 8.314
const pascals_in_atmosphere = 101_325.0
const surface_square_meters = 0.02
const typical_molar_mass = 58.0
const halving_pressure = 0.5  // Gas at this pressure turns half of the vapor back.

fn Surface.evaporation(self) -> Masses {
  masses_by(element => if @has(element) {
    @stripped(element, evaporation_rate(element, @conditions))
  } else {
    0
  })
}

// Langmuir's equation, with the vapor pressure from the Clausius-Clapeyron relation.
fn evaporation_rate(element: Element, conditions: Conditions) -> F64 {
  kelvin = in_kelvin(conditions.temperature)
  coldness = 1 / kelvin - 1 / in_kelvin(element.boils_at)
  pascals = pascals_in_atmosphere * (-1_000 * element.boiling_heat / gas_constant * coldness).exp()
  kilograms_per_pascal =
    surface_square_meters * (element.molar_mass / 1_000 / (2 * pi * gas_constant * kelvin)).sqrt()
  in_vacuum = 1_000 * kilograms_per_pascal * pascals * element.activity * typical_molar_mass
    / element.molar_mass
  in_vacuum / (1 + conditions.pressure / halving_pressure)
}

// ## Reactions

const bubbling_rate = 40.0
const bubble_millibars = 20.0  // What it takes to form a bubble in the melt, even under vacuum.
const carbon_times_oxygen = 2e-6  // The product of their percentages in balance with a millibar.
const nitrogen_per_root_millibar = 0.001  // Sieverts' law, in percent.
const least_nitrogen = 0.001
const least_oxygen = 0.0004
const burning_rate_per_millibar = 0.02
const deoxidizing_rate_per_percent = 10.0
const least_deoxidizing_affinity = 0.2

// Carbon leaves as carbon monoxide, with the melt's oxygen or the air's, and nitrogen bubbles out.
fn Surface.degassing(self) -> Masses {
  var lost = no_masses
  nitrogen_floor = least_nitrogen + nitrogen_per_root_millibar * @conditions.air.sqrt()
  lost[Int(Element.nitrogen)] = @stripped(:nitrogen, bubbling_rate, settles_at: nitrogen_floor)
  if not @has(:carbon) { return lost }

  lost[Int(Element.carbon)] = @burned(:carbon)
  oxygen_floor = carbon_times_oxygen * (@conditions.pressure + bubble_millibars) / @percent(:carbon)
  @bind_oxygen(edit lost, :carbon, @stripped(:oxygen, bubbling_rate, settles_at: oxygen_floor))
  lost
}

// The reactive metals burn in whatever air there is, and take up the melt's oxygen.
fn Surface.oxidation(self) -> Masses {
  var lost = no_masses
  for element in Element.all {
    if element is :carbon or element.is_gas() or not @has(element) { continue }
    lost[Int(element)] = @burned(element)
    if element.affinity < least_deoxidizing_affinity { continue }
    rate = deoxidizing_rate_per_percent * element.affinity * @percent(element)
    @bind_oxygen(edit lost, element, @stripped(:oxygen, rate, settles_at: least_oxygen))
  }

  lost
}

// The air's own oxygen was never charged, so the accounts leave it out.
fn Surface.burned(self, element: Element) -> Grams {
  @stripped(element, burning_rate_per_millibar * element.affinity * @conditions.air)
}

// Adds an element's oxide to `lost`. It takes this much oxygen, unless either of them runs out.
fn Surface.bind_oxygen(self, edit lost: Masses, element: Element, oxygen: Grams) {
  oxygen_at = Int(Element.oxygen)
  element_left = @melt[Int(element)] - lost[Int(element)]
  wanted = min(oxygen, @melt[oxygen_at] - lost[oxygen_at])
  if wanted == 0 or element_left == 0 { return }

  element_per_oxygen = element.molar_mass / (element.oxygen_atoms * Element.oxygen.molar_mass)
  supply = as_float(element_left) / (as_float(wanted) * element_per_oxygen)
  lost[oxygen_at] += part_of(wanted, supply)
  lost[Int(element)] += part_of(element_left, 1 / supply)
}

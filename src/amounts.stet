// Weights and compositions. They're exact decimals, so that the accounts balance to the last digit.
import ./elements { Element, element_count, per_element }

// What a caller weighs out, in grams, to the milligram.
pub type Weight = Decimal(3)

// A share by weight, to the part per million.
pub type Share = Decimal(4)
pub type Percent = Share where 0 <= it <= 100

// Each element's share of a material.
pub type Composition = [Percent; element_count]

// A milligram times a part per million is a nanogram, so a Weight splits into its elements exactly.
pub type Grams = Decimal(9)

// The grams of each element.
pub type Masses = [Grams; element_count]

pub const no_masses: Masses = [0; element_count]

pub fn in_grams(weight: Weight) -> Grams { Grams.units(weight.units * 1_000_000) }

pub fn weighed(grams: Grams) -> Weight {
  Weight.from_decimal(grams, :half_even) else panic("a Weight has the wider range")
}

pub fn split(weight: Weight, composition: Composition) -> Masses {
  claim every i in 0..element_count { result[i].units == weight.units * composition[i].units }
  claim result.sum().units == weight.units * composition.sum(share => share.units)

  per_element(i => Grams.units(weight.units * composition[i].units))
}

pub fn plus(a: Masses, b: Masses) -> Masses {
  claim every i in 0..element_count { result[i] == a[i] + b[i] }
  claim result.sum() == a.sum() + b.sum()

  per_element(i => a[i] + b[i])
}

pub fn masses_by(grams_of: fn(Element) -> Grams) -> Masses {
  per_element(i => grams_of(Element.all[i]))
}

// Exactly this weight of a mixture, or all of it if there's less.
pub fn portion_of(masses: Masses, weight: Grams) -> Masses {
  require weight >= 0 and masses.all(grams => grams >= 0)
  spec whole = masses.sum().units
  spec taken = min(weight.units, whole)

  claim result.sum().units == taken

  // Each element is within a nanogram of its share.
  claim whole == 0 or every i in 0..element_count {
    (result[i].units * whole - taken * masses[i].units).abs() < whole
  }

  if masses.sum() <= weight { return masses }
  shares = weight.split_by_weights(per_element(i => masses[i].units))
    else panic("there's more than that weight")
  per_element(i => shares[i])
}

// Each share is rounded to the nearest part per million. Returns none if there's nothing there.
pub fn composition_of(masses: Masses) -> Composition? {
  spec whole = masses.sum().units

  claim (result is none) == (whole == 0)
  claim if result is some(shares) {
    every i in 0..element_count {
      2 * (shares[i].units * whole - 1_000_000 * masses[i].units).abs() <= whole
    }
  }

  total = masses.sum()
  if total == 0 { return none }
  per_element(i => percent_of(masses[i], total))
}

fn percent_of(grams: Grams, total: Grams) -> Percent {
  require 0 <= grams <= total and total > 0
  claim 2 * (result.units * total.units - 1_000_000 * grams.units).abs() <= total.units

  whole: Share = 100
  whole.mul_div(grams.units, total.units, :half_even) else panic("a part is within its whole")
}

// ## For the physics, which works out its rates in floats

pub fn as_float<D: Decimal>(value: D) -> F64 { F64(value.units) / F64(10.pow(D.places)) }

// Rounds down. A share of 1 or more is all of it.
pub fn part_of(grams: Grams, share: F64) -> Grams {
  if share >= 1 { return grams }
  Grams.units(
    (F64(grams.units) * share).to_int(0, grams.units) else panic("a share is a number from 0 up")
  )
}

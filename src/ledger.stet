// Where each element's grams are. Nothing else can write these accounts, and once a gram has been
// charged, it can only be moved from one place to another.
import ./amounts { as_float, Grams, Masses, part_of }
import ./elements { element_count, per_element }

pub table Place | is_in_crucible: Bool {
  solid         | true  // not yet melted, or frozen again
  melt          | true
  samples       | false
  vapor         | false  // evaporated
  gas           | false  // pumped away as carbon monoxide or nitrogen
  slag          | false  // oxidized
  ingot         | false
}

const place_count = 7

// One element's account.
pub type Account {
  pub readonly charged: Grams = 0,
  pub readonly places: [Grams; place_count] = [0; place_count],
}
  claim @places.sum() == @charged
  claim every grams in @places { grams >= 0 }

pub fn Account.at(self, place: Place) -> Grams { @places[Int(place)] }

pub fn Account.in_crucible(self) -> Grams { @at(:solid) + @at(:melt) }

fn Account.charge(edit self, grams: Grams) {
  require grams >= 0

  @charged += grams
  @places[Int(Place.solid)] += grams
}

fn Account.move(edit self, from: Place, to: Place, grams: Grams) {
  require 0 <= grams <= @at(from)

  @places[Int(from)] -= grams
  @places[Int(to)] += grams
}

pub type Ledger { pub readonly accounts: [Account; element_count] = [Account {}; element_count] }

pub fn Ledger.new() -> Ledger { Ledger {} }

pub fn Ledger.at(self, place: Place) -> Masses { per_element(i => @accounts[i].at(place)) }

pub fn Ledger.in_crucible(self) -> Masses { per_element(i => @accounts[i].in_crucible()) }

// The same as `weight`, for claims, whose arithmetic can't overflow.
pub spec fn Ledger.nanograms_in_crucible(self) -> Int {
  @accounts.sum(account => account.at(:solid).units + account.at(:melt).units)
}

// The weight of all that's in the crucible.
pub fn Ledger.weight(self) -> Grams {
  claim result.units == @nanograms_in_crucible()

  @accounts.sum(account => account.in_crucible())
}

// Puts solid metal in the crucible.
pub fn Ledger.charge(edit self, masses: Masses) {
  claim every i in 0..element_count { @accounts[i].charged == old @accounts[i].charged + masses[i] }
  claim @nanograms_in_crucible() == old @nanograms_in_crucible() + masses.sum().units
  claim @has_ingot_of(old self)

  for i, grams in masses { @accounts[i].charge(grams) }
}

// Whether this could be what's left of an earlier ledger, with nothing added or poured since.
pub spec fn Ledger.is_left_of(self, earlier: Ledger) -> Bool {
  @nanograms_in_crucible() <= earlier.nanograms_in_crucible()
    and @has_charge_of(earlier)
    and @has_ingot_of(earlier)
}

pub spec fn Ledger.has_charge_of(self, other: Ledger) -> Bool {
  every i in 0..element_count { @accounts[i].charged == other.accounts[i].charged }
}

pub spec fn Ledger.has_ingot_of(self, other: Ledger) -> Bool {
  every i in 0..element_count { @accounts[i].at(:ingot) == other.accounts[i].at(:ingot) }
}

// What has left the crucible never comes back.
pub fn Ledger.move(edit self, from: Place, to: Place, masses: Masses) {
  require from.is_in_crucible and to is not :ingot
  claim @is_left_of(old self)

  for i, grams in masses { @accounts[i].move(from, to, grams) }
}

// Takes the same share of each element in the melt.
pub fn Ledger.take_sample(edit self, weight: Grams) {
  claim @is_left_of(old self)

  melt = @at(:melt)
  share = as_float(weight) / as_float(melt.sum())
  @move(:melt, :samples, per_element(i => part_of(melt[i], share)))
}

pub fn Ledger.pour(edit self) {
  claim @nanograms_in_crucible() <= old @nanograms_in_crucible() and @has_charge_of(old self)

  for i, grams in @at(:melt) { @accounts[i].move(:melt, :ingot, grams) }
}

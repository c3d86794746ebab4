// Where each element's grams are. Nothing else can write these accounts, and once a gram has been
// charged, it can only be moved from one place to another.
import ./amounts { Grams, Masses, portion_of }
import ./elements { element_count, per_element }

pub table Place | is_in_crucible: Bool {
  solid         | true  // not yet melted, or frozen again
  melt          | true
  samples       | false
  vapor         | false  // evaporated
  gas           | false  // pumped away as carbon monoxide or nitrogen
  slag          | false  // oxidized
  ingot         | false
}

const place_count = 7

// One element's account.
pub type Account {
  pub readonly charged: Grams = 0,
  pub readonly places: [Grams; place_count] = [0; place_count],
}
  claim @places.sum() == @charged
  claim every grams in @places { grams >= 0 }

pub fn Account.at(self, place: Place) -> Grams { @places[Int(place)] }

pub fn Account.in_crucible(self) -> Grams { @at(:solid) + @at(:melt) }

fn Account.charge(edit self, grams: Grams) {
  require grams >= 0

  @charged += grams
  @places[Int(Place.solid)] += grams
}

fn Account.move(edit self, from: Place, to: Place, grams: Grams) {
  require 0 <= grams <= @at(from)

  @places[Int(from)] -= grams
  @places[Int(to)] += grams
}

pub type Ledger { pub readonly accounts: [Account; element_count] = [Account {}; element_count] }

pub fn Ledger.new() -> Ledger { Ledger {} }

pub fn Ledger.at(self, place: Place) -> Masses {
  claim every i in 0..element_count { result[i] == @accounts[i].at(place) }
  claim result.sum().units == @nanograms_at(place)

  per_element(i => @accounts[i].at(place))
}

pub fn Ledger.in_crucible(self) -> Masses {
  claim every i in 0..element_count {
    result[i] == @accounts[i].at(:solid) + @accounts[i].at(:melt)
  }

  claim result.sum().units == @nanograms_in_crucible()

  per_element(i => @accounts[i].in_crucible())
}

// The same as `weight`, for claims, whose arithmetic can't overflow.
pub spec fn Ledger.nanograms_in_crucible(self) -> Int {
  @accounts.sum(account => account.at(:solid).units + account.at(:melt).units)
}

pub spec fn Ledger.nanograms_at(self, place: Place) -> Int {
  @accounts.sum(account => account.at(place).units)
}

// The weight of all that's in the crucible.
pub fn Ledger.weight(self) -> Grams {
  claim result.units == @nanograms_in_crucible()

  @accounts.sum(account => account.in_crucible())
}

pub spec fn Ledger.nanograms_charged(self) -> Int {
  @accounts.sum(account => account.charged.units)
}

// The weight of all that has gone into the crucible, wherever it is now.
pub fn Ledger.weight_charged(self) -> Grams {
  claim result.units == @nanograms_charged()

  @accounts.sum(account => account.charged)
}

// Puts solid metal in the crucible.
pub fn Ledger.charge(edit self, masses: Masses) {
  claim every i in 0..element_count { @accounts[i].charged == old @accounts[i].charged + masses[i] }
  claim @nanograms_in_crucible() == old @nanograms_in_crucible() + masses.sum().units
  claim @has_same(:ingot, old self) and @has_same(:samples, old self)

  for i, grams in masses { @accounts[i].charge(grams) }
}

// Whether this could be what's left of an earlier ledger, with nothing added, sampled or poured.
pub spec fn Ledger.is_left_of(self, earlier: Ledger) -> Bool {
  @nanograms_in_crucible() <= earlier.nanograms_in_crucible()
    and @has_charge_of(earlier)
    and @has_same(:ingot, earlier)
    and @has_same(:samples, earlier)
}

pub spec fn Ledger.has_charge_of(self, other: Ledger) -> Bool {
  every i in 0..element_count { @accounts[i].charged == other.accounts[i].charged }
}

pub spec fn Ledger.has_same(self, place: Place, other: Ledger) -> Bool {
  every i in 0..element_count { @accounts[i].at(place) == other.accounts[i].at(place) }
}

// Whether grams have only gone between these two places.
pub spec fn Ledger.differs_only_in(self, from: Place, to: Place, earlier: Ledger) -> Bool {
  @has_charge_of(earlier)
    and every place: Place { place == from or place == to or @has_same(place, earlier) }
}

// What has left the crucible never comes back.
pub fn Ledger.move(edit self, from: Place, to: Place, masses: Masses) {
  require from.is_in_crucible and to is not :ingot | :samples
  claim @is_left_of(old self)

  for i, grams in masses { @accounts[i].move(from, to, grams) }
}

// Takes exactly this weight, or all of the melt if that's less. Each element gives its share.
pub fn Ledger.take_sample(edit self, weight: Grams) {
  require weight >= 0
  spec taken = min(weight.units, old @nanograms_at(:melt))

  claim @nanograms_at(:samples) == old @nanograms_at(:samples) + taken
  claim @nanograms_in_crucible() == old @nanograms_in_crucible() - taken
  claim @differs_only_in(:melt, :samples, old self)

  @draw_off(:samples, portion_of(@at(:melt), weight))
}

pub fn Ledger.pour(edit self) {
  claim @differs_only_in(:melt, :ingot, old self)
  claim every i in 0..element_count {
    @accounts[i].at(:melt) == 0
      and @accounts[i].at(:ingot) == old @accounts[i].at(:ingot) + old @accounts[i].at(:melt)
  }

  @draw_off(:ingot, @at(:melt))
}

fn Ledger.draw_off(edit self, to: Place, masses: Masses) {
  require not to.is_in_crucible
  claim @differs_only_in(:melt, to, old self)
  claim every i in 0..element_count {
    @accounts[i].at(:melt) == old @accounts[i].at(:melt) - masses[i]
      and @accounts[i].at(to) == old @accounts[i].at(to) + masses[i]
  }

  claim @nanograms_at(to) == old @nanograms_at(to) + masses.sum().units
  claim @nanograms_in_crucible() == old @nanograms_in_crucible() - masses.sum().units

  for i, grams in masses { @accounts[i].move(:melt, to, grams) }
}

// The materials that can be added to the melt.
import ./amounts { Composition, Grams, in_grams, Masses, no_masses, plus, split, Weight }
import ./refusal { Refusal }

// These quotas bound the server's memory, and every total in the accounts.
pub const max_materials = 100
pub type Portion = Weight where 0 < it <= 1_000_000

pub type Name = Text where is_name(it)

fn is_name(text: Str) -> Bool {
  1 <= text.size <= 32 and text.bytes.all(c => c.is_letter() or c.is_digit() or c is '-' | '_')
}

pub type Material {
  pub readonly name: Name,
  pub readonly composition: Composition,
  pub readonly on_shelf: Weight,
  pub readonly in_lock: Weight = 0,
}
  claim @on_shelf >= 0 and @in_lock >= 0
  claim @composition.sum(share => share.units) == 1_000_000

pub type Stock { pub readonly materials: List<Material> = [] }

pub fn Stock.new() -> Stock { Stock {} }

pub fn Stock.add(edit self, name: Name, composition: Composition, weight: Portion) {
  claim @nanograms_in_lock() == old @nanograms_in_lock()

  if composition.sum(share => share.units) != 1_000_000 { fail Refusal.not_100_percent }
  if @materials.any(material => material.name == name) { fail Refusal.name_taken }
  if @materials.size >= max_materials { fail Refusal.stock_full }
  @materials.push(Material { name, composition, on_shelf: weight })
}

// ## The air lock's load

// The same as `weight_in_lock`, for claims, whose arithmetic can't overflow.
pub spec fn Stock.nanograms_in_lock(self) -> Int {
  @materials.sum(material => material.in_lock.units) * 1_000_000
}

pub fn Stock.weight_in_lock(self) -> Grams {
  claim result.units == @nanograms_in_lock()

  in_grams(@materials.sum(material => material.in_lock))
}

pub fn Stock.masses_in_lock(self) -> Masses {
  claim result.sum().units == @nanograms_in_lock()

  var masses = no_masses
  for at, material in @materials {
    invariant masses.sum().units == @materials[..at].sum(each => each.in_lock.units) * 1_000_000

    masses = plus(masses, split(material.in_lock, material.composition))
  }

  masses
}

// Moves a portion from the shelf to the lock.
pub fn Stock.load(edit self, name: Name, weight: Portion) {
  claim if succeeds {
    @nanograms_in_lock() == old @nanograms_in_lock() + weight.units * 1_000_000
  }

  claim if fails { self == old self }

  at = @materials.find_where(material => material.name == name) else fail Refusal.unknown_material
  if weight > @materials[at].on_shelf { fail Refusal.not_enough }
  @materials[at].on_shelf -= weight
  @materials[at].in_lock += weight
}

pub fn Stock.unload(edit self) {
  claim @nanograms_in_lock() == 0

  for edit material in @materials {
    material.on_shelf += material.in_lock
    material.in_lock = 0
  }
}

// Uses up the lock's load, and returns the grams of each element in it.
pub fn Stock.use_load(edit self) -> Masses {
  claim result == old @masses_in_lock() and @nanograms_in_lock() == 0
  claim result.sum().units == old @nanograms_in_lock()

  masses = @masses_in_lock()
  for edit material in @materials { material.in_lock = 0 }

  masses
}

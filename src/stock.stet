// The materials that can be added to the melt.
import ./amounts { Composition, Grams, in_grams, Masses, no_masses, plus, split, Weight }
import ./elements { element_count, ElementIndex }
import ./refusal { Refusal }

// These quotas bound the server's memory, and every total in the accounts.
pub const max_materials = 100
pub type Portion = Weight where 0 < it <= 1_000_000

pub type Name = Text where is_name(it)

fn is_name(text: Str) -> Bool {
  1 <= text.size <= 32 and text.bytes.all(c => c.is_letter() or c.is_digit() or c is '-' | '_')
}

pub type Material {
  pub readonly name: Name,
  pub readonly composition: Composition,
  pub readonly stocked: Portion,
  pub readonly on_shelf: Weight,
  pub readonly in_lock: Weight = 0,
}
  claim @on_shelf >= 0 and @in_lock >= 0
  claim @composition.sum(share => share.units) == 1_000_000

// How much of it has gone into the crucible in this heat.
pub fn Material.dropped(self) -> Weight { @stocked - @on_shelf - @in_lock }

pub type Stock { pub readonly materials: List<Material> = [] }
  // A name picks out one material.
  claim every i, material in @materials {
    every j in 0..i { @materials[j].name != material.name }
  }

pub fn Stock.new() -> Stock { Stock {} }

pub fn Stock.add_material(edit self, name: Name, composition: Composition, weight: Portion) {
  claim @nanograms_in_lock() == old @nanograms_in_lock()
  claim if succeeds { @is_after_stocking(old self, name, composition, weight) }

  if composition.sum(share => share.units) != 1_000_000 { fail Refusal.not_100_percent }
  if @materials.any(material => material.name == name) { fail Refusal.name_taken }
  if @materials.size >= max_materials { fail Refusal.stock_full }
  @materials.push(Material { name, composition, stocked: weight, on_shelf: weight })
}

// ## The air lock's load

// The same as `weight_in_lock`, for claims, whose arithmetic can't overflow.
pub spec fn Stock.nanograms_in_lock(self) -> Int {
  @materials.sum(material => material.in_lock.units) * 1_000_000
}

pub fn Stock.weight_in_lock(self) -> Grams {
  claim result.units == @nanograms_in_lock()

  in_grams(@materials.sum(material => material.in_lock))
}

pub fn Stock.masses_in_lock(self) -> Masses {
  claim result.sum().units == @nanograms_in_lock()
  claim every i in 0..element_count { result[i].units == @element_in_lock(i) }

  var masses = no_masses
  for at, material in @materials {
    invariant masses.sum().units == @materials[..at].sum(each => each.in_lock.units) * 1_000_000
    invariant every i in 0..element_count {
      masses[i].units == @materials[..at].sum(each => each.nanograms_in_lock(i))
    }

    masses = plus(masses, split(material.in_lock, material.composition))
  }

  masses
}

// Moves a portion from the shelf to the lock.
pub fn Stock.load(edit self, name: Name, weight: Portion) {
  claim if succeeds {
    @nanograms_in_lock() == old @nanograms_in_lock() + weight.units * 1_000_000
  }

  claim if succeeds { @is_after_loading(old self, name, weight) }
  claim if fails { self == old self }

  at = @materials.find_where(material => material.name == name) else fail Refusal.unknown_material
  if weight > @materials[at].on_shelf { fail Refusal.not_enough }
  @materials[at].on_shelf -= weight
  @materials[at].in_lock += weight
}

pub fn Stock.unload(edit self) {
  claim @nanograms_in_lock() == 0
  claim @is_after_unloading(old self)

  for edit material in @materials {
    material.on_shelf += material.in_lock
    material.in_lock = 0
  }
}

// Uses up the lock's load, and returns the grams of each element in it.
pub fn Stock.use_load(edit self) -> Masses {
  claim result == old @masses_in_lock() and @nanograms_in_lock() == 0
  claim result.sum().units == old @nanograms_in_lock()
  claim @is_after_dropping(old self)

  masses = @masses_in_lock()
  for edit material in @materials { material.in_lock = 0 }

  masses
}

// ## Proposals, which have a weight for each material

pub fn can_load(weights: [Weight], materials: [Material], room: Grams) -> Bool {
  claim if result {
    weights.size == materials.size
      and weights.sum(weight => weight.units) * 1_000_000 <= room.units
      and every at, weight in weights { 0 <= weight <= materials[at].on_shelf }
  }

  weights.size == materials.size
    and in_grams(weights.sum()) <= room
    and every i, weight in weights { 0 <= weight <= materials[i].on_shelf }
}

// The grams of each element in these weights of the materials.
pub fn masses_of(weights: [Weight], materials: [Material]) -> Masses {
  require weights.size == materials.size
  claim every i in 0..element_count {
    result[i].units == range_list(0, weights.size)
      .sum(at => weights[at].units * materials[at].composition[i].units)
  }

  var masses = no_masses
  for done, material in materials {
    invariant every i in 0..element_count {
      masses[i].units
        == range_list(0, done).sum(at => weights[at].units * materials[at].composition[i].units)
    }

    if weights[done] == 0 { continue }  // Most are, in a large stock.
    masses = plus(masses, split(weights[done], material.composition))
  }

  masses
}

// ## For claims: what each change does, material by material

// A milligram of a material times an element's parts per million is a nanogram of that element.
pub spec fn Material.nanograms_in_lock(self, element: ElementIndex) -> Int {
  @in_lock.units * @composition[element].units
}

pub spec fn Material.nanograms_unused(self, element: ElementIndex) -> Int {
  (@on_shelf.units + @in_lock.units) * @composition[element].units
}

// The nanograms of one element that are on the shelf or in the lock.
pub spec fn Stock.element_unused(self, element: ElementIndex) -> Int {
  @materials.sum(material => material.nanograms_unused(element))
}

// The nanograms of one element that are in the lock.
pub spec fn Stock.element_in_lock(self, element: ElementIndex) -> Int {
  @materials.sum(material => material.nanograms_in_lock(element))
}

// Whether this is that earlier material, with so many milligrams on the shelf and in the lock.
pub spec fn Material.is_now(self, earlier: Material, on_shelf: Int, in_lock: Int) -> Bool {
  @name == earlier.name
    and @composition == earlier.composition
    and @stocked == earlier.stocked
    and @on_shelf.units == on_shelf
    and @in_lock.units == in_lock
}

pub spec fn Stock.is_after_stocking(
  self,
  earlier: Stock,
  name: Name,
  composition: Composition,
  weight: Portion,
) -> Bool {
  @materials.size == earlier.materials.size + 1
    and earlier.materials.is_prefix_of(@materials)
    and @materials.last() is some(added)
    and added.name == name
    and added.composition == composition
    and added.stocked == weight
    and added.on_shelf == weight
    and added.in_lock == 0
}

pub spec fn Stock.is_after_loading(self, earlier: Stock, name: Name, weight: Portion) -> Bool {
  @materials.size == earlier.materials.size
    and earlier.materials.any(was => was.name == name)
    and every at, was in earlier.materials {
      moved = if was.name == name { weight.units } else { 0 }
      @materials[at].is_now(was, was.on_shelf.units - moved, was.in_lock.units + moved)
    }
}

// The sum of the portions that name this material.
pub spec fn Material.milligrams_in(self, additions: [(Name, Portion)]) -> Int {
  additions.sum(((name, weight)) => if @name == name { weight.units } else { 0 })
}

pub spec fn Stock.is_after_loading_all(self, earlier: Stock, additions: [(Name, Portion)]) -> Bool {
  @materials.size == earlier.materials.size and every at, was in earlier.materials {
    moved = was.milligrams_in(additions)
    @materials[at].is_now(was, was.on_shelf.units - moved, was.in_lock.units + moved)
  }
}

pub spec fn Stock.is_after_unloading(self, earlier: Stock) -> Bool {
  @materials.size == earlier.materials.size and every at, was in earlier.materials {
    @materials[at].is_now(was, was.on_shelf.units + was.in_lock.units, 0)
  }
}

pub spec fn Stock.is_after_dropping(self, earlier: Stock) -> Bool {
  @materials.size == earlier.materials.size
    and every at, was in earlier.materials { @materials[at].is_now(was, was.on_shelf.units, 0) }
}

pub spec fn Stock.is_after_dropping_all(
  self,
  earlier: Stock,
  additions: [(Name, Portion)],
) -> Bool {
  @materials.size == earlier.materials.size and every at, was in earlier.materials {
    @materials[at].is_now(was, was.on_shelf.units - was.milligrams_in(additions), 0)
  }
}

// The materials that can be added to the melt.
import ./amounts { Composition, Weight }
import ./refusal { Refusal }

// These quotas bound the server's memory, and every total in the accounts.
pub const max_materials = 100
pub type Portion = Weight where 0 < it <= 1_000_000

pub type Name = Text where is_name(it)

fn is_name(text: Str) -> Bool {
  1 <= text.size <= 32 and text.bytes.all(c => c.is_letter() or c.is_digit() or c is '-' | '_')
}

pub type Material {
  pub readonly name: Name,
  pub readonly composition: Composition,
  pub readonly on_shelf: Weight,
}
  claim @composition.sum(share => share.units) == 1_000_000

pub type Stock { pub readonly materials: List<Material> = [] }

pub fn Stock.new() -> Stock { Stock {} }

pub fn Stock.add(edit self, name: Name, composition: Composition, weight: Portion) {
  if composition.sum(share => share.units) != 1_000_000 { fail Refusal.not_100_percent }
  if @materials.any(material => material.name == name) { fail Refusal.name_taken }
  if @materials.size >= max_materials { fail Refusal.stock_full }
  @materials.push(Material { name, composition, on_shelf: weight })
}

// The whole furnace, and the rules that span its parts.
import ./amounts { Composition }
import ./stock { Name, Portion, Stock }

pub type Furnace { pub readonly stock: Stock = Stock() }

pub fn Furnace.new() -> Furnace { Furnace {} }

pub fn Furnace.add_stock(edit self, name: Name, composition: Composition, weight: Portion) {
  @stock.add(name, composition, weight)
}

// What materials cost. Prices are kept apart from the stock, so that a trim can't see them.
import ./amounts { Weight }
import ./stock { Material, Name }

pub type Money = Decimal(2)

// For a kilogram.
pub type Price = Money where 0 <= it <= 1_000_000

// It has just the materials that are priced.
pub type Prices = Map<Name, Price>

const milligrams_in_kilogram = 1_000_000

// The cost of a weight of each material. Those with no price count for nothing.
pub fn cost_of(weights: [Weight], materials: [Material], prices: Prices) -> Money {
  require weights.size == materials.size

  // In millionths of a hundredth, a whole stock at the top price is too much for an Int.
  var exact: i128 = 0
  for at, material in materials {
    if prices.get(material.name) is some(price) { exact += i128(weights[at].units) * price.units }
  }

  Money.units(Int((exact + milligrams_in_kilogram / 2).floor_div(milligrams_in_kilogram)))
}

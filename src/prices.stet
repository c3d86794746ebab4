// What materials cost. Prices are kept apart from the stock, so that a trim can't see them.
import ./amounts { Weight }
import ./stock { Material, Name }

pub type Money = Decimal(2)

// For a kilogram.
pub type Price = Money where 0 <= it <= 1_000_000

// It has just the materials that are priced.
pub type Prices = Map<Name, Price>

const milligrams_in_kilogram = 1_000_000

// The cost of a weight of each material. Those with no price count for nothing.
pub fn cost_of(weights: [Weight], materials: [Material], prices: Prices) -> Money {
  require weights.size == materials.size

  // It's the exact sum, rounded half up.
  claim -500_000
    < result.units * 1_000_000 - exact_cost(weights, materials, prices, weights.size)
    <= 500_000

  // In millionths of a hundredth, a whole stock at the top price is too much for an Int.
  var exact: i128 = 0
  for at, material in materials {
    invariant exact == exact_cost(weights, materials, prices, at)

    if prices.get(material.name) is some(price) { exact += i128(weights[at].units) * price.units }
  }

  Money.units(Int((exact + milligrams_in_kilogram / 2).floor_div(milligrams_in_kilogram)))
}

// For claims: the cost of the first few weights, in millionths of a hundredth.
spec fn exact_cost(weights: [Weight], materials: [Material], prices: Prices, count: Int) -> Int {
  range_list(0, count).sum(at => {
    if weights.get(at) is some(weight)
        and materials.get(at) is some(material)
        and prices.get(material.name) is some(price) {
      weight.units * price.units
    } else {
      0
    }
  })
}

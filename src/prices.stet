// What materials cost. Prices are kept apart from the stock, so that a trim can't see them.
import ./stock { Name }

pub type Money = Decimal(2)

// For a kilogram.
pub type Price = Money where 0 <= it <= 1_000_000

// It has just the materials that are priced.
pub type Prices = Map<Name, Price>

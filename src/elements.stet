// The elements that the simulation tracks.

pub table Element | symbol: Str {
  nickel          | "Ni"
  iron            | "Fe"
  cobalt          | "Co"
  chromium        | "Cr"
  molybdenum      | "Mo"
  tungsten        | "W"
  niobium         | "Nb"
  titanium        | "Ti"
  aluminum        | "Al"
  copper          | "Cu"
  manganese       | "Mn"
  silicon         | "Si"
  magnesium       | "Mg"
  carbon          | "C"
  oxygen          | "O"
  nitrogen        | "N"
}

// Whatever has a value for each element is an array of this size, indexed by `Int(element)`.
pub const element_count = 16

expect Element.all.size == element_count

pub fn Element.from_symbol(symbol: Str) -> Element? {
  Element.all.first_where(element => element.symbol == symbol)
}

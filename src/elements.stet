// The elements that the simulation tracks.

// A melting point is in °C, and a melting speed is relative to nickel's.
pub table Element | symbol: Str | melts_at: F64 | melting_speed: F64 {
  nickel          | "Ni"        | 1455          | 1.0
  iron            | "Fe"        | 1538          | 1.0
  cobalt          | "Co"        | 1495          | 1.0
  chromium        | "Cr"        | 1907          | 0.7
  molybdenum      | "Mo"        | 2623          | 0.4
  tungsten        | "W"         | 3422          | 0.25
  niobium         | "Nb"        | 2477          | 0.5
  titanium        | "Ti"        | 1668          | 1.0
  aluminum        | "Al"        | 660           | 2.0
  copper          | "Cu"        | 1085          | 1.5
  manganese       | "Mn"        | 1246          | 1.5
  silicon         | "Si"        | 1414          | 1.5
  magnesium       | "Mg"        | 650           | 2.0
  carbon          | "C"         | 3550          | 0.7
  oxygen          | "O"         | -219          | 1.0
  nitrogen        | "N"         | -210          | 1.0
}

// Whatever has a value for each element is an array of this size, indexed by `Int(element)`.
pub const element_count = 16

expect Element.all.size == element_count

pub fn Element.from_symbol(symbol: Str) -> Element? {
  Element.all.first_where(element => element.symbol == symbol)
}

pub fn Element.is_gas(self) -> Bool { self is :oxygen | :nitrogen }

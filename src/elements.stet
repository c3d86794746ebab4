// The elements that the simulation tracks.

// - Temperatures are in °C, and the heat of boiling is in kJ/mol.
// - The melting speed is relative to nickel's, and the affinity for oxygen is relative to
//   aluminum's.
// - The activity scales the vapor pressure for being dissolved in a nickel or iron melt. It's 0 for
//   the gases, which leave by reacting.
// - The last column is how many atoms of oxygen each atom takes into its oxide.
pub table Element | symbol: Str | molar_mass: F64 | melts_at: F64 | melting_speed: F64
    | boils_at: F64 | boiling_heat: F64 | activity: F64 | affinity: F64 | oxygen_atoms: F64 {
  nickel     | "Ni" | 58.69  | 1455 | 1.0  | 2913 | 379 | 1.0   | 0.0003 | 1.0
  iron       | "Fe" | 55.85  | 1538 | 1.0  | 2862 | 350 | 1.0   | 0.002  | 1.0
  cobalt     | "Co" | 58.93  | 1495 | 1.0  | 2927 | 377 | 1.0   | 0.0005 | 1.0
  chromium   | "Cr" | 52.00  | 1907 | 0.7  | 2671 | 347 | 0.7   | 0.02   | 1.5
  molybdenum | "Mo" | 95.95  | 2623 | 0.4  | 4639 | 598 | 1.0   | 0.001  | 3.0
  tungsten   | "W"  | 183.84 | 3422 | 0.25 | 5555 | 774 | 1.0   | 0.001  | 3.0
  niobium    | "Nb" | 92.91  | 2477 | 0.5  | 4744 | 690 | 0.2   | 0.03   | 2.5
  titanium   | "Ti" | 47.87  | 1668 | 1.0  | 3287 | 425 | 0.01  | 0.7    | 2.0
  aluminum   | "Al" | 26.98  | 660  | 2.0  | 2470 | 294 | 0.02  | 1.0    | 1.5
  copper     | "Cu" | 63.55  | 1085 | 1.5  | 2562 | 305 | 3.0   | 0.0001 | 0.5
  manganese  | "Mn" | 54.94  | 1246 | 1.5  | 2061 | 221 | 1.0   | 0.1    | 1.0
  silicon    | "Si" | 28.09  | 1414 | 1.5  | 3265 | 383 | 0.003 | 0.2    | 2.0
  magnesium  | "Mg" | 24.31  | 650  | 2.0  | 1091 | 128 | 0.02  | 3.0    | 1.0
  carbon     | "C"  | 12.01  | 3550 | 0.7  | 4827 | 715 | 0.5   | 0.3    | 1.0
  oxygen     | "O"  | 16.00  | -219 | 1.0  | -183 | 7   | 0.0   | 0.0    | 0.0
  nitrogen   | "N"  | 14.01  | -210 | 1.0  | -196 | 6   | 0.0   | 0.0    | 0.0
}

// Whatever has a value for each element is an array of this size, indexed by `Int(element)`.
pub const element_count = 16
pub type ElementIndex = Int where 0 <= it < element_count

expect Element.all.size == element_count

// Makes such an array from the value at each index.
pub fn per_element<T: Plain>(value_at: fn(Int) -> T) -> [T; element_count] {
  var values = [value_at(0); element_count]
  for i in 1..element_count { values[i] = value_at(i) }

  values
}

pub fn Element.from_symbol(symbol: Str) -> Element? {
  Element.all.first_where(element => element.symbol == symbol)
}

pub fn Element.is_gas(self) -> Bool { self is :oxygen | :nitrogen }

// Weights and compositions. They're exact decimals, so that the accounts balance to the last digit.
import ./elements { element_count }

// What a caller weighs out, in grams, to the milligram.
pub type Weight = Decimal(3)

// A share by weight, to the part per million.
pub type Share = Decimal(4)
pub type Percent = Share where 0 <= it <= 100

// Each element's share of a material.
pub type Composition = [Percent; element_count]

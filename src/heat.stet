// The temperature that the crucible and its contents share, in °C.
import ./amounts { as_float, Grams }

pub type Kilowatts = Decimal(1)
pub type Power = Kilowatts where 0 <= it <= 40

pub const room_temperature = 20.0

const lining_joules_per_degree = 8_000.0
const joules_per_gram_degree = 0.65
const joules_to_melt_a_gram = 290.0

// With these, it takes about 12 kW to hold 1500 °C.
const conducted_watts_per_degree = 2.0
const radiated_watts_per_kelvin4 = 0.9e-9

pub fn in_kelvin(temperature: F64) -> F64 { temperature + 273.15 }

fn joules_per_degree(weight: Grams) -> F64 {
  lining_joules_per_degree + joules_per_gram_degree * as_float(weight)
}

// The temperature a second later. `melted` is negative if metal froze in that second.
pub fn after_second(temperature: F64, power: Power, weight: Grams, melted: Grams) -> F64 {
  conducted = conducted_watts_per_degree * (temperature - room_temperature)
  radiated = radiated_watts_per_kelvin4
    * (in_kelvin(temperature).powi(4) - in_kelvin(room_temperature).powi(4))
  absorbed = joules_to_melt_a_gram * as_float(melted)
  temperature
    + (1_000 * as_float(power) - conducted - radiated - absorbed) / joules_per_degree(weight)
}

// The temperature once a cold addition has taken its share of the heat.
pub fn after_chill(temperature: F64, weight: Grams, added: Grams) -> F64 {
  kept = joules_per_degree(weight) / joules_per_degree(weight + added)
  room_temperature + (temperature - room_temperature) * kept
}

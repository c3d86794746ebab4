// Holds drawn trims to a plain model of what margins may add. The melts are a kilogram of cold
// nickel alloy, which loses nothing. The shelf has nickel, and each other element in nickel.
import random
import ./amounts { as_float, Weight }
import ./rehearsal { ask, field, furnace_after, run }

// An element's percentages in the melt and in its lot, and its limits.
data Part { symbol: Text, in_melt: F64, in_lot: F64, low: F64, high: F64 }

// Most are near one of their limits, on either side of it.
fn drawn_part(symbol: Str, edit rng: random.Rng) -> Part {
  low = F64(2 + rng.below(19)) / 10
  high = low + F64(1 + rng.below(15)) / 10
  near = [low, high, (low + high) / 2][rng.below(3)]
  in_melt = near + F64(rng.below(41) - 20) / 1_000
  Part { symbol, in_melt, in_lot: low * F64(12 + rng.below(30)), low, high }
}

// The same, but with one end of its limits moved in by the margin.
fn Part.with_margin(self, is_low_end: Bool) -> Part {
  margin = min((@high - @low) / 4, 0.25)
  if is_low_end {
    Part { ..self, low: @low + margin }
  } else {
    Part { ..self, high: @high - margin }
  }
}

// The melt has to grow enough to thin out what's high, and to hold what makes up what's low.
fn least_grams(parts: [Part]) -> F64 {
  var total = 1_000.0
  for part in parts { total = max(total, 1_000 * part.in_melt / part.high) }
  for _ in 0..100 {
    lots = parts.sum(it => max(it.low * total - 1_000 * it.in_melt, 0) / it.in_lot)
    total = max(total, 1_000 + lots)
  }

  total - 1_000
}

// The parts with each margin that alone would add no more than this.
fn with_margins_under(parts: List<Part>, grams: F64) -> List<Part> {
  List.filled_by(parts.size, at => {
    var part = copy parts[at]
    for is_low_end in [true, false] {
      var alone = copy parts
      alone[at] = parts[at].with_margin(is_low_end)
      if least_grams(alone) - least_grams(parts) > grams { continue }
      if is_low_end { part.low = alone[at].low } else { part.high = alone[at].high }
    }

    part
  })
}

fn proposed_grams(parts: [Part]) -> F64 {
  shares = parts.map(it => "{it.symbol}={it.in_melt.to_fixed(3)}").join(" ")
  nickel = (100 - parts.sum(it => it.in_melt)).to_fixed(3)
  var furnace = furnace_after("STOCK m 1000 Ni={nickel} {shares}; ADD m:1000; STOCK ni 9000 Ni=100")
  for it in parts {
    lot = "{it.symbol}={it.in_lot.to_fixed(1)} Ni={(100 - it.in_lot).to_fixed(1)}"
    run(edit furnace, "STOCK {it.symbol} 9000 {lot}")
  }

  limits = parts.map(it => "{it.symbol}={it.low.to_fixed(1)}..{it.high.to_fixed(1)}")
  run(edit furnace, "TARGET {limits.join(" ")}")
  additions = field(ask(edit furnace, "TRIM 30"), "add")
  if additions == "none" { return 0 }
  as_float(additions.split(',').list().sum(it => {
    Weight.read(it.cut(':').1 else "") else panic("not a weight")
  }))
}

// Each weight is rounded to the milligram, and each share to four places.
const rounding = 0.02
const unsure_grams = 0.5

test "margins add at most 5% of the melt, and nothing for one that alone would take more" (
  seed: u32,
) {
  var rng = random.new(seed)
  parts =
    ["Cr", "Mo", "W", "Ti", "Al", "Si"][..1 + rng.below(6)].map(it => drawn_part(it, edit rng))
  grams = proposed_grams(parts)
  expect grams <= least_grams(parts) + 50 + rounding
  expect grams <= least_grams(with_margins_under(parts, 50 + unsure_grams)) + rounding
}

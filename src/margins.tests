// Holds drawn trims to a plain model of what margins and strays may add. The melts are a kilogram
// of cold nickel alloy, which loses nothing. The shelf has nickel, some fillers, and each limited
// element in nickel or in iron. Iron and the fillers' elements are strays, so they count double.
import random
import ./rehearsal { ask, field, furnace_after, portions_in, run }

// An element's percentages in the melt and in its lot, and its limits.
data Part { symbol: Text, in_melt: F64, in_lot: F64, low: F64, high: F64, is_in_iron: Bool }

fn Part.stray_share(self) -> F64 {
  if @is_in_iron { 1 - @in_lot / 100 } else { 0 }
}

// The grams of its lot that bring it up to its lower limit, in a melt that ends at this weight.
fn Part.lot_grams(self, total: F64) -> F64 { max(@low * total - 1_000 * @in_melt, 0) / @in_lot }

// Most are near one of their limits, on either side of it.
fn drawn_part(symbol: Str, edit rng: random.Rng) -> Part {
  low = F64(2 + rng.below(19)) / 10
  high = low + F64(1 + rng.below(15)) / 10
  near = [low, high, (low + high) / 2][rng.below(3)]
  in_melt = near + F64(rng.below(41) - 20) / 1_000
  in_lot = low * F64(12 + rng.below(30))
  Part { symbol, in_melt, in_lot, low, high, is_in_iron: rng.below(3) == 0 }
}

// The same, but with one end of its limits moved in by the margin.
fn Part.with_margin(self, is_low_end: Bool) -> Part {
  margin = min((@high - @low) / 4, 0.25)
  if is_low_end {
    Part { ..self, low: @low + margin }
  } else {
    Part { ..self, high: @high - margin }
  }
}

// The melt has to grow enough to thin out what's high, and to hold what makes up what's low.
fn least_grams(parts: [Part]) -> F64 {
  var total = 1_000.0
  for part in parts { total = max(total, 1_000 * part.in_melt / part.high) }
  for _ in 0..100 {
    total = max(total, 1_000 + parts.sum(it => it.lot_grams(total)))
  }

  total - 1_000 + parts.sum(it => it.lot_grams(total) * it.stray_share())
}

// The parts with each margin that alone would add no more than this.
fn with_margins_under(parts: List<Part>, grams: F64) -> List<Part> {
  List.filled_by(parts.size, at => {
    var part = copy parts[at]
    for is_low_end in [true, false] {
      var alone = copy parts
      alone[at] = parts[at].with_margin(is_low_end)
      if least_grams(alone) - least_grams(parts) > grams { continue }
      if is_low_end { part.low = alone[at].low } else { part.high = alone[at].high }
    }

    part
  })
}

// What the proposal counts as. Nickel does all that a filler would, so none may be in it.
fn proposed_grams(parts: [Part], fillers: [Text]) -> F64 {
  shares = parts.map(it => "{it.symbol}={it.in_melt.to_fixed(3)}").join(" ")
  nickel = (100 - parts.sum(it => it.in_melt)).to_fixed(3)
  var furnace = furnace_after("STOCK m 1000 Ni={nickel} {shares}; ADD m:1000")
  for at, filler in fillers { run(edit furnace, "STOCK filler-{at} 9000 {filler}") }

  run(edit furnace, "STOCK ni 9000 Ni=100")
  for it in parts {
    carrier = if it.is_in_iron { "Fe" } else { "Ni" }
    lot = "{it.symbol}={it.in_lot.to_fixed(1)} {carrier}={(100 - it.in_lot).to_fixed(1)}"
    run(edit furnace, "STOCK {it.symbol} 9000 {lot}")
  }

  limits = parts.map(it => "{it.symbol}={it.low.to_fixed(1)}..{it.high.to_fixed(1)}")
  run(edit furnace, "TARGET {limits.join(" ")}")
  additions = field(ask(edit furnace, "TRIM 30"), "add")
  expect not additions.contains("filler")
  portions_in(additions).sum(((name, weight)) => {
    grams = weight.to_float() else panic("not a weight")
    grams * (1 + (parts.first_where(it => it.symbol == name)?.stray_share() else 0))
  })
}

const all_fillers: List<Text> = ["Cu=100", "C=100", "Ni=99 Co=1", "Fe=50 Nb=50"]

// Each weight is rounded to the milligram, and each share to four places.
const rounding = 0.02
const unsure_grams = 0.5

test "a trim takes no needless stray, no dear margin, and at most 5% for margins" (seed: u32) {
  var rng = random.new(seed)
  symbols = ["Cr", "Mo", "W", "Ti", "Al", "Si"][..1 + rng.below(6)]
  parts = symbols.map(it => drawn_part(it, edit rng))
  grams = proposed_grams(parts, all_fillers.filter(_ => rng.below(2) == 0))
  expect grams <= least_grams(parts) + 50 + rounding
  expect grams <= least_grams(with_margins_under(parts, 50 + unsure_grams)) + rounding
}

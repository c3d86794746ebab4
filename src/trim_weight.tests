// What margins may add to a trim, and what strays count as.
import random
import ./rehearsal {
  ask, cold, field, furnace_after, portions_in, proposed_trim, run, sampled_ni_cr, share,
}

// ## Margins

test "a melt that lacks only magnesium gets only that, and can then be poured" {
  var furnace = furnace_after("""
    NEW 0; STOCK m 10000 Ni=97.651 Ti=1.14 Al=0.79 Si=0.34 C=0.079; STOCK ni 5000 Ni=100;
    STOCK NiMg 200 Ni=85 Mg=15; PUMP CHAMBER; ADD m:10000; WAIT 270; ARGON 100; POWER 35; WAIT 900;
    POWER 12; WAIT 600; SAMPLE; WAIT 300;
    TARGET Ti=0.65..1.15 Al=0.2..0.8 Si=0.15..0.35 C=0.02..0.08 Mg=0.002..0.01
    """)
  expect ask(edit furnace, "TRIM").starts_with("OK add=NiMg:2.793 ")
  run(edit furnace, "ADD NiMg:2.793; WAIT 150")
  expect ask(edit furnace, "READY") == "OK ready=yes"
  expect ask(edit furnace, "POUR").contains(" within_limits=yes ")
}

// The dear margins are no more worth having if the shelf has too little nickel to reach them.
test "cheap margins are had, and nothing is added for those that would each take over 5%" {
  var furnace = cold(
    "Ni=76.751 Cr=20.9 Ti=1.14 Al=0.79 Si=0.34 C=0.079",
    "STOCK ni {each(5_000, 40)} Ni=100; STOCK mn 100 Mn=100",
  )
  run(
    edit furnace,
    "TARGET Cr=19..21 Ti=0.65..1.15 Al=0.2..0.8 Si=0.15..0.35 C=0.02..0.08 Mn=0.1..0.3",
  )
  proposal = ask(edit furnace, "TRIM")
  expect proposal.starts_with("OK add=ni:5.718,mn:1.511 ")
  expect share(proposal, :chromium) == 20.75 and share(proposal, :manganese) == 0.15
}

test "a margin that's too dear isn't given away for nothing" {
  var furnace = cold("Co=69.22 Cr=30.3 Ni=0.48", "STOCK ni 900 Ni=100; STOCK co 900 Co=100")
  run(edit furnace, "TARGET Cr=27..30 Ni=..0.5")
  expect ask(edit furnace, "TRIM").starts_with("OK add=co:18.487 ")
}

test "margins that are each cheap add no more than 5% between them" {
  var furnace = cold(
    "Ni=94.03 Cr=1.99 Mo=1.99 W=1.99",
    "STOCK a 500 Ni=80 Cr=20; STOCK b 500 Ni=80 Mo=20; STOCK c 500 Ni=80 W=20",
  )
  run(edit furnace, "TARGET Cr=2..4 Mo=2..4 W=2..4")
  expect 39 <= proposed_trim(furnace, 180).weights.sum() <= 52.2
}

// The margin takes 25.9 g, which is over 5% of 400 g and under 5% of 1,000 g.
test "the 5% is of what's in the crucible, without the lock" {
  var furnace = furnace_after("""
    NEW 0; STOCK m 1000 Ni=89.9 Cr=10.1; STOCK ni 5000 Ni=100; TARGET Cr=5..10; ADD m:400;
    OPEN OUTER; LOAD m 600
    """)
  expect ask(edit furnace, "TRIM") == "OK add=ni:9.997 Ni=90 Cr=10"
  run(edit furnace, "ADD none")
  expect ask(edit furnace, "TRIM") == "OK add=ni:35.897 Ni=90.25 Cr=9.75"
}

// ## Strays

test "a stainless steel is thinned with iron, and with copper only if there's no iron" {
  (stock, proposal) = each(
    ("cu 500 Cu=100; STOCK fe 500 Fe=100", "OK add=fe:63.291 Ni=8.4643 Fe=71.7857 Cr=19.75"),
    ("fe 500 Fe=100; STOCK cu 500 Cu=100", "OK add=fe:63.291 Ni=8.4643 Fe=71.7857 Cr=19.75"),
    ("cu 500 Cu=100", "OK add=cu:63.291 Ni=8.4643 Fe=65.8333 Cr=19.75 Cu=5.9524"),
  )
  var furnace = cold("Fe=70 Cr=21 Ni=9", "STOCK {stock}; TARGET Cr=18..20 Ni=8..10.5")
  expect ask(edit furnace, "TRIM") == proposal
}

test "a nickel alloy isn't thinned with graphite to save a fraction of a gram" {
  var furnace = sampled_ni_cr()
  run(edit furnace, "STOCK graphite 1000 C=100; STOCK tungsten 1000 W=100; TARGET Cr=19..21")
  expect ask(edit furnace, "TRIM") == "OK add=ni:408.692 Ni=79.2528 Cr=20.7472"
}

test "an element is a stray only if it has no limit and is under 1% of the estimate" {
  (alloy, limit, material) = each(
    ("Fe=78.0001 Cr=21 Cu=0.9999", "", "mixed"),
    ("Fe=78 Cr=21 Cu=1", "", "cu"),
    ("Fe=79 Cr=21", "Cu=..50", "cu"),
    ("Fe=79 Cr=21", "Cu=0..100", "mixed"),
  )
  var furnace = cold(alloy, "STOCK cu 500 Cu=100; STOCK mixed 500 Fe=99 Cr=1")
  run(edit furnace, "TARGET Cr=18..20 {limit}")
  expect ask(edit furnace, "TRIM").starts_with("OK add={material}:")
}

test "what's in the lock isn't part of the estimate that decides what's a stray" {
  var furnace = furnace_after("""
    NEW 0; STOCK m 1000 Fe=79 Cr=21; STOCK cu 500 Cu=100; STOCK mixed 500 Fe=99 Cr=1; ADD m:1000;
    TARGET Cr=18..20; OPEN OUTER; LOAD cu 20
    """)
  expect ask(edit furnace, "TRIM") == "OK add=mixed:45.6 Fe=78.3731 Cr=19.75 Cu=1.8769"
  run(edit furnace, "ADD none")
  expect ask(edit furnace, "TRIM") == "OK add=cu:43.291 Fe=74.2976 Cr=19.75 Cu=5.9524"
}

test "the shelf and the crucible go by a stray's real grams" {
  var furnace = cold("Cu=100", "STOCK nickel 24000 Ni=100; TARGET Cu=..4")
  expect ask(edit furnace, "TRIM").ends_with(" Ni=96 Cu=4")
}

// ## Drawn trims, against a plain model of both

// The melts are a kilogram of cold nickel alloy, which loses nothing. The shelf has nickel, some
// fillers, and each limited element in nickel or in iron. Iron and the fillers' elements are
// strays, so they count double. The model shares no code with what it checks.

// An element's percentages in the melt and in its lot, and its limits.
data Part { symbol: Text, in_melt: F64, in_lot: F64, low: F64, high: F64, is_in_iron: Bool }

fn Part.stray_share(self) -> F64 {
  if @is_in_iron { 1 - @in_lot / 100 } else { 0 }
}

// The grams of its lot that bring it up to its lower limit, in a melt that ends at this weight.
fn Part.lot_grams(self, total: F64) -> F64 { max(@low * total - 1_000 * @in_melt, 0) / @in_lot }

// Most are near one of their limits, on either side of it.
fn drawn_part(symbol: Str, edit rng: random.Rng) -> Part {
  low = F64(2 + rng.below(19)) / 10
  high = low + F64(1 + rng.below(15)) / 10
  near = [low, high, (low + high) / 2][rng.below(3)]
  in_melt = near + F64(rng.below(41) - 20) / 1_000
  in_lot = low * F64(12 + rng.below(30))
  Part { symbol, in_melt, in_lot, low, high, is_in_iron: rng.below(3) == 0 }
}

// The same, but with one end of its limits moved in by the margin.
fn Part.with_margin(self, is_low_end: Bool) -> Part {
  margin = min((@high - @low) / 4, 0.25)
  if is_low_end {
    Part { ..self, low: @low + margin }
  } else {
    Part { ..self, high: @high - margin }
  }
}

// The melt has to grow enough to thin out what's high, and to hold what makes up what's low.
fn least_grams(parts: [Part]) -> F64 {
  var total = 1_000.0
  for part in parts { total = max(total, 1_000 * part.in_melt / part.high) }
  for _ in 0..100 {
    total = max(total, 1_000 + parts.sum(it => it.lot_grams(total)))
  }

  total - 1_000 + parts.sum(it => it.lot_grams(total) * it.stray_share())
}

// The parts with each margin that alone would add no more than this.
fn with_margins_under(parts: List<Part>, grams: F64) -> List<Part> {
  List.filled_by(parts.size, at => {
    var part = copy parts[at]
    for is_low_end in [true, false] {
      var alone = copy parts
      alone[at] = parts[at].with_margin(is_low_end)
      if least_grams(alone) - least_grams(parts) > grams { continue }
      if is_low_end { part.low = alone[at].low } else { part.high = alone[at].high }
    }

    part
  })
}

// What the proposal counts as. Nickel does all that a filler would, so none may be in it.
fn proposed_grams(parts: [Part], fillers: [Text]) -> F64 {
  shares = parts.map(it => "{it.symbol}={it.in_melt.to_fixed(3)}").join(" ")
  nickel = (100 - parts.sum(it => it.in_melt)).to_fixed(3)
  var furnace = furnace_after("STOCK m 1000 Ni={nickel} {shares}; ADD m:1000")
  for at, filler in fillers { run(edit furnace, "STOCK filler-{at} 9000 {filler}") }

  run(edit furnace, "STOCK ni 9000 Ni=100")
  for it in parts {
    carrier = if it.is_in_iron { "Fe" } else { "Ni" }
    lot = "{it.symbol}={it.in_lot.to_fixed(1)} {carrier}={(100 - it.in_lot).to_fixed(1)}"
    run(edit furnace, "STOCK {it.symbol} 9000 {lot}")
  }

  limits = parts.map(it => "{it.symbol}={it.low.to_fixed(1)}..{it.high.to_fixed(1)}")
  run(edit furnace, "TARGET {limits.join(" ")}")
  additions = field(ask(edit furnace, "TRIM 30"), "add")
  expect not additions.contains("filler")
  portions_in(additions).sum(((name, weight)) => {
    grams = weight.to_float() else panic("not a weight")
    grams * (1 + (parts.first_where(it => it.symbol == name)?.stray_share() else 0))
  })
}

const all_fillers: List<Text> = ["Cu=100", "C=100", "Ni=99 Co=1", "Fe=50 Nb=50"]

// Each weight is rounded to the milligram, and each share to four places.
const rounding = 0.02
const unsure_grams = 0.5

test "a trim takes no needless stray, no dear margin, and at most 5% for margins" (seed: u32) {
  var rng = random.new(seed)
  symbols = ["Cr", "Mo", "W", "Ti", "Al", "Si"][..1 + rng.below(6)]
  parts = symbols.map(it => drawn_part(it, edit rng))
  grams = proposed_grams(parts, all_fillers.filter(_ => rng.below(2) == 0))
  expect grams <= least_grams(parts) + 50 + rounding
  expect grams <= least_grams(with_margins_under(parts, 50 + unsure_grams)) + rounding
}

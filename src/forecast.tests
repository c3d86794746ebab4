// Makes each trim as a caller would, and compares the estimate with what was promised.
import random
import ./amounts { Share, Weight }
import ./furnace { Furnace }
import ./rehearsal {
  add_by_steps, ask, field, furnace_after, make_trim, molten, recipe_before, run, widest_gap,
}

test "a trim allows for the lock, its own chill, and a pump or power that's just been set" {
  (script, request, seconds, material, least, most) = each(
    ("TARGET Mg=0.0291..0.0309", "TRIM", 180, "NiMg", 46_700, 49_800),
    ("ARGON 100; PUMP CHAMBER; TARGET Mn=0.27..0.33", "TRIM 600", 600, "NiMn", 137_000, 169_000),
    ("POWER 20; TARGET Cr=19..19.1", "TRIM 600", 600, "chromium", 61_000, 86_000),
  )
  var furnace = recipe_before("ARGON 100")
  run(edit furnace, script)
  proposal = ask(edit furnace, request)
  make_trim(edit furnace, proposal, seconds)
  expect ask(edit furnace, "READY") == "OK ready=yes"
  expect widest_gap(ask(edit furnace, "ESTIMATE"), proposal) <= 0.001

  additions = field(proposal, "add")
  expect additions.strip_prefix("{material}:") is some(grams)
    and Weight.read(grams) is some(weight)
    and least <= weight.units <= most
}

test "the forecast warms the weight that's on the scale, and not the weight that's believed" {
  var furnace = furnace_after("NEW 4; STOCK charge 5000 Ni=10 Mn=90")
  add_by_steps(edit furnace, "charge:5000")
  run(edit furnace, "PUMP CHAMBER; WAIT 300; POWER 13; WAIT 1500; POWER 0; WAIT 3600; POWER 13")
  expect furnace.ledger.weight() > furnace.estimator.masses().sum() + 100

  outlook = furnace.outlook().after_waiting(200)
  run(edit furnace, "WAIT 200")
  expect outlook.temperature == furnace.temperature
}

test "a melt-down's forecast has the furnace's own accounts, however it was left" {
  setting = each("", "PUMP CHAMBER", "POWER 40; WAIT 200", "PUMP CHAMBER; WAIT 99; ARGON 50")
  var furnace = furnace_after("NEW 0; STOCK charge 9000 {alloy}; {setting}")
  run(edit furnace, "OPEN OUTER; LOAD charge 4000")
  steps = [Step { power: 0, seconds: 100 }, Step { power: 35.5, seconds: 700 }]
  forecast = furnace.outlook().forecast_melt_down(furnace.stock.masses_in_lock(), steps)

  run(edit furnace, "UNLOAD")
  add_by_steps(edit furnace, "charge:4000")
  run(edit furnace, "POWER 0; WAIT 100; POWER 35.5; WAIT 700")
  expect furnace.ledger == forecast and forecast.weight() < 4_000
}

// ## Drawn heats

const settings: List<Text> = [
  "PUMP CHAMBER",
  "ARGON 5",
  "ARGON 100",
  "VENT",
  "POWER 0",
  "POWER 13",
  "POWER 25",
  "WAIT 1",
  "WAIT 40",
  "CLOSE INNER; OPEN OUTER; LOAD NiMg 20",
  "CLOSE INNER; OPEN OUTER; LOAD chromium 600; CLOSE OUTER; PUMP LOCK",
  "CLOSE OUTER; PUMP LOCK; WAIT 30; OPEN INNER",
  "DROP",
]

// The first needs no additions, and the last a kilogram or more.
const targets: List<Text> = ["Ni=0..100", "Mg=0.02..0.04", "Mn=1.2..1.4 Al=0.5..1", "Cr=24..26"]

// Leaves a melt's gauges on the move and its lock in any state, and then makes a trim. Returns how
// far the estimate is from the promise, or none if there was no trim.
fn gap_after_trim(take furnace: Furnace, edit rng: random.Rng) -> Share? {
  run(edit furnace, "STOCK NiMn 2000 Ni=40 Mn=60; STOCK NiMg 900 Ni=85 Mg=15")
  run(edit furnace, "STOCK chromium 4000 Cr=100; STOCK aluminum 900 Al=100")
  run(edit furnace, "TARGET {targets[rng.below(targets.size)]}")
  for _ in 0..rng.below(8) {
    // Any of these may be refused.
    for line in settings[rng.below(settings.size)].split(';') { _ = ask(edit furnace, line) }
  }

  seconds = [30, 31, 180, 30 + rng.below(600)][rng.below(4)]
  proposal = ask(edit furnace, "TRIM {seconds}")
  if proposal.starts_with("ERR no_trim") { return none }
  make_trim(edit furnace, proposal, seconds)
  widest_gap(ask(edit furnace, "ESTIMATE"), proposal)
}

const alloy = "Ni=78.4 Cr=20 Mn=1 Al=0.5 C=0.05 O=0.03 N=0.02"

// With seed 0 and no lab result to round, there's nothing that the furnace doesn't know.
test "at the handbook's rates, the estimate comes to exactly what a trim promised" (seed: u32) {
  set_time_limit(120s)
  var rng = random.new(seed)
  if gap_after_trim(molten(alloy, seed: 0), edit rng) is some(gap) { expect gap == 0 }
}

// The true losses move the temperature a little, so these seeds are fixed.
test "at other rates, and from a lab result, it comes within 0.001" {
  set_time_limit(120s)
  var gaps = List<Share>()
  for seed in 1..=60 {
    var furnace = molten(alloy, u32(seed)), rng = random.new(u32(seed))
    run(edit furnace, "SAMPLE; WAIT 300")
    if gap_after_trim(furnace, edit rng) is some(gap) { gaps.push(gap) }
  }

  expect gaps.size >= 50
  for gap in gaps { expect gap <= 0.001 }
}

import ./rehearsal { add_by_steps, furnace_after, molten, run }

test "the liquidus is near that of real alloys" {
  (alloy, real) = each(
    ("Ni=100", 1455.0),
    ("Ni=52.5 Cr=19 Fe=19 Nb=5 Mo=3 Ti=1 Al=0.5", 1336.0),
    ("Fe=68.5 Cr=17 Ni=12 Mo=2.5", 1445.0),
    ("Ti=94 Al=6", 1660.0),
  )
  furnace = furnace_after("STOCK alloy 10 {alloy}; OPEN OUTER; LOAD alloy 10")
  expect liquidus(furnace.stock.masses_in_lock()) is some(found) and (found - real).abs() < 20
}

// With so few amounts to choose from, elements often tie.
type Kilograms = Int where 0 <= it <= 3

test "a milligram of anything hardly moves any liquidus" (
  mixture: [Kilograms; 16],
  added: Element,
) {
  var masses = masses_by(it => Grams.units(mixture[Int(it)] * 1_000_000_000_000))
  before = liquidus(masses) else return
  masses[Int(added)] += 0.001
  expect liquidus(masses) is some(after) and (after - before).abs() < 0.1
}

test "a charge warms up, stays near its melting point while it melts, and then gets hotter" {
  var furnace = furnace_after("STOCK nickel 20000 Ni=100")
  add_by_steps(edit furnace, "nickel:20000")
  run(edit furnace, "PUMP CHAMBER; POWER 30; WAIT 1100")
  expect 1300 < furnace.temperature < 1455 and furnace.ledger.at(:melt).sum() == 0

  run(edit furnace, "WAIT 300")
  expect 1455 < furnace.temperature < 1500 and 5_000 < furnace.ledger.at(:melt).sum() < 15_000

  run(edit furnace, "WAIT 300")
  expect furnace.temperature > 1550 and furnace.ledger.at(:solid).sum() == 0
}

test "with the power off, the melt freezes" {
  var furnace = molten("Ni=100")
  run(edit furnace, "POWER 0; WAIT 3600")
  expect furnace.ledger.at(:melt).sum() == 0 and 20 < furnace.temperature < 1000
}

test "an addition chills the melt, and tungsten dissolves more slowly than iron" {
  var furnace = molten("Ni=100")
  run(edit furnace, "STOCK FeW 200 Fe=50 W=50")
  before = furnace.temperature
  add_by_steps(edit furnace, "FeW:200")
  expect 5 < before - furnace.temperature < 15

  run(edit furnace, "WAIT 30")
  solid = furnace.ledger.at(:solid)
  expect solid[Int(Element.tungsten)] > solid[Int(Element.iron)] * 2

  run(edit furnace, "WAIT 300")
  expect furnace.ledger.at(:solid).sum() == 0
}

test "a small addition that changes which element there's most of doesn't freeze the melt" {
  var furnace = furnace_after("STOCK alloy 20000 Ni=50.1 Cr=49.9; STOCK chromium 200 Cr=100")
  add_by_steps(edit furnace, "alloy:20000")
  run(edit furnace, "PUMP CHAMBER; WAIT 300; ARGON 100; POWER 17; WAIT 3600; WAIT 3600")
  expect furnace.ledger.at(:solid).sum() == 0

  before = furnace.temperature
  add_by_steps(edit furnace, "chromium:200")
  run(edit furnace, "WAIT 120")
  expect furnace.temperature < before + 10 and furnace.ledger.at(:solid).sum() == 0
}

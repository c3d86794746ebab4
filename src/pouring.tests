// READY and POUR: when a melt may be poured, and when that takes the override.
import ./furnace { Furnace }
import ./rehearsal { add_by_steps, ask, furnace_after, molten, recipe_before, run }

// Under argon, this melt stays at its sampled composition.
fn sampled() -> Furnace {
  var furnace = furnace_after("STOCK alloy 1050 Ni=70 Co=30; PUMP CHAMBER; WAIT 300; ARGON 900")
  add_by_steps(edit furnace, "alloy:1050")
  run(edit furnace, "POWER 13; WAIT 3600; SAMPLE; WAIT 300")
  furnace
}

test "a melt within its limits is ready, and all of it goes into the ingot" {
  var furnace = sampled()
  run(edit furnace, "TARGET Ni=70.. Co=29..30 O=..0")
  expect ask(edit furnace, "READY") == "OK ready=yes"

  weight = furnace.ledger.weight()
  expect ask(edit furnace, "POUR").ends_with(" within_limits=yes Ni=70 Co=30")
  expect furnace.ledger.weight() == 0 and furnace.ledger.at(:ingot).sum() == weight
}

test "a melt that's a part per million outside its limits takes the override" {
  (limits, report) = each(("Co=30.0001..", "low=Co"), ("Ni=..69.9999 Co=..1", "high=Ni,Co"))
  var furnace = sampled()
  run(edit furnace, "TARGET {limits}")
  expect ask(edit furnace, "READY") == "OK ready=no why=outside_limits {report}"
  expect ask(edit furnace, "POUR") == "ERR outside_limits"
  expect ask(edit furnace, "POUR PLEASE") == "ERR bad_arguments"
  expect ask(edit furnace, "POUR OVERRIDE").ends_with(" within_limits=no Ni=70 Co=30")
}

test "so does a melt with no limits, or with no result to back its estimate" {
  var furnace = molten("Ni=100")
  expect ask(edit furnace, "READY") == "OK ready=no why=no_target,no_result"
  expect ask(edit furnace, "POUR") == "ERR no_target"

  run(edit furnace, "TARGET Ni=99..; SAMPLE; WAIT 299")
  expect ask(edit furnace, "POUR") == "ERR no_result"
  run(edit furnace, "POUR OVERRIDE")
}

test "a result within the limits isn't enough once the melt has drifted out of them" {
  var furnace = molten("Ni=99 Mn=1")
  run(edit furnace, "TARGET Mn=0.6..0.8; SAMPLE; WAIT 300")
  expect ask(edit furnace, "RESULT 1").contains(" Mn=0.6")
  expect ask(edit furnace, "READY") == "OK ready=no why=outside_limits low=Mn"
}

test "no override pours a crucible that's empty, partly solid or too cold" {
  var furnace = Furnace()
  expect ask(edit furnace, "POUR OVERRIDE") == "ERR crucible_empty"

  furnace = molten("Ni=100")
  run(edit furnace, "STOCK tungsten 10 W=100")
  add_by_steps(edit furnace, "tungsten:10")
  expect ask(edit furnace, "POUR OVERRIDE") == "ERR not_molten"

  run(edit furnace, "WAIT 100; POWER 0")
  while furnace.temperature > 1500 { run(edit furnace, "WAIT 1") }

  expect ask(edit furnace, "POUR OVERRIDE") == "ERR too_cold"
}

test "a pour ends the heat, and a late result doesn't bring the melt back" {
  var furnace = molten("Ni=100")
  run(edit furnace, "STOCK iron 1 Fe=100; SAMPLE; POUR OVERRIDE; WAIT 300; RESULT 1")
  expect furnace.power == 0
  expect ask(edit furnace, "ESTIMATE") == "ERR crucible_empty"

  run(edit furnace, "OPEN OUTER; LOAD iron 1; CLOSE OUTER; PUMP LOCK; WAIT 30; OPEN INNER")
  expect ask(edit furnace, "DROP") == "ERR already_poured"
}

// ## Stale results

test "a result is good for 900 seconds from its sample, and a newer one helps once it's back" {
  var furnace = recipe_before("ARGON 100")
  run(edit furnace, "ARGON 100; TARGET Ni=50..60; WAIT 600")
  expect ask(edit furnace, "READY") == "OK ready=yes"

  run(edit furnace, "WAIT 1")
  expect ask(edit furnace, "READY") == "OK ready=no why=stale_result"
  expect ask(edit furnace, "POUR") == "ERR stale_result"
  expect ask(edit furnace, "ESTIMATE").starts_with("OK sample=1 age=901 ")
  run(edit furnace, "RESULT 1; TRIM")

  run(edit furnace, "SAMPLE; WAIT 299")
  expect ask(edit furnace, "READY") == "OK ready=no why=stale_result"
  run(edit furnace, "WAIT 1")
  expect ask(edit furnace, "READY") == "OK ready=yes"
}

test "drops add up from the sample on, and only the override pours once they pass a tenth" {
  var furnace = recipe_before("SAMPLE")
  run(edit furnace, "SAMPLE; ARGON 100; TARGET Ni=50..60")
  add_by_steps(edit furnace, "nickel:1928")
  run(edit furnace, "WAIT 270")
  expect ask(edit furnace, "READY") == "OK ready=yes"

  add_by_steps(edit furnace, "nickel:1")
  run(edit furnace, "WAIT 30")
  expect ask(edit furnace, "READY") == "OK ready=no why=stale_result"

  run(edit furnace, "TARGET Ni=70..80")
  expect ask(edit furnace, "READY") == "OK ready=no why=stale_result,outside_limits low=Ni"
  expect ask(edit furnace, "POUR") == "ERR stale_result"
  expect ask(edit furnace, "POUR OVERRIDE").starts_with("OK weight=21217.215 within_limits=no ")
}

test "exactly a tenth is still good, and what waits in the lock doesn't count" {
  var furnace = furnace_after("STOCK nickel 9000 Ni=100")
  run(edit furnace, "PUMP CHAMBER; WAIT 300; ARGON 1000; TARGET Ni=99..")
  add_by_steps(edit furnace, "nickel:1050.002")
  run(edit furnace, "POWER 40; WAIT 380; POWER 13; WAIT 60; SAMPLE")
  expect ask(edit furnace, "STATUS").contains(" solid=0 melt=1000 ")

  add_by_steps(edit furnace, "nickel:100")
  run(edit furnace, "WAIT 270; OPEN OUTER; LOAD nickel 5000")
  expect ask(edit furnace, "READY") == "OK ready=yes"

  run(edit furnace, "UNLOAD")
  add_by_steps(edit furnace, "nickel:0.001")
  run(edit furnace, "WAIT 10")
  expect ask(edit furnace, "READY") == "OK ready=no why=stale_result"
}

test "an old sample from a small melt doesn't vouch for a full crucible" {
  var furnace = furnace_after("NEW 7; STOCK ni 200 Ni=100; STOCK NiMn 24000 Ni=98 Mn=2")
  run(edit furnace, "OPEN OUTER; LOAD ni 200; CLOSE OUTER; OPEN INNER; DROP; CLOSE INNER")
  run(edit furnace, "PUMP CHAMBER; WAIT 300; POWER 14; WAIT 3600; SAMPLE; WAIT 300")
  add_by_steps(edit furnace, "NiMn:24000")
  run(edit furnace, "WAIT 3600; WAIT 1800; TARGET Mn=0.43..0.5")
  expect ask(edit furnace, "POUR") == "ERR stale_result"
}

import ./furnace { Furnace }
import ./rehearsal { add, ask, furnace_after, molten, run }

// Under argon, this melt stays at its sampled composition.
fn sampled() -> Furnace {
  var furnace = furnace_after("STOCK alloy 1050 Ni=70 Co=30; PUMP CHAMBER; WAIT 300; ARGON 900")
  add(edit furnace, "alloy 1050")
  run(edit furnace, "POWER 13; WAIT 3600; SAMPLE; WAIT 300")
  furnace
}

test "a melt within its limits is ready, and all of it goes into the ingot" {
  var furnace = sampled()
  run(edit furnace, "TARGET Ni=70.. Co=29..30 O=..0")
  expect ask(edit furnace, "READY") == "OK ready=yes"

  weight = furnace.ledger.weight()
  expect ask(edit furnace, "POUR").ends_with(" within_limits=yes Ni=70 Co=30")
  expect furnace.ledger.weight() == 0 and furnace.ledger.at(:ingot).sum() == weight
}

test "a melt that's a part per million outside its limits takes the override" {
  (limits, report) = each(("Co=30.0001..", "low=Co"), ("Ni=..69.9999 Co=..1", "high=Ni,Co"))
  var furnace = sampled()
  run(edit furnace, "TARGET {limits}")
  expect ask(edit furnace, "READY") == "OK ready=no why=outside_limits {report}"
  expect ask(edit furnace, "POUR") == "ERR outside_limits"
  expect ask(edit furnace, "POUR PLEASE") == "ERR bad_arguments"
  expect ask(edit furnace, "POUR OVERRIDE").ends_with(" within_limits=no Ni=70 Co=30")
}

test "so does a melt with no limits, or with no result to back its estimate" {
  var furnace = molten("Ni=100")
  expect ask(edit furnace, "READY") == "OK ready=no why=no_target,no_result"
  expect ask(edit furnace, "POUR") == "ERR no_target"

  run(edit furnace, "TARGET Ni=99..; SAMPLE; WAIT 299")
  expect ask(edit furnace, "POUR") == "ERR no_result"
  run(edit furnace, "POUR OVERRIDE")
}

test "a result within the limits isn't enough once the melt has drifted out of them" {
  var furnace = molten("Ni=99 Mn=1")
  run(edit furnace, "TARGET Mn=0.6..0.8; SAMPLE; WAIT 300")
  expect ask(edit furnace, "RESULT 1").contains(" Mn=0.6")
  expect ask(edit furnace, "READY") == "OK ready=no why=outside_limits low=Mn"
}

test "no override pours a crucible that's empty, partly solid or too cold" {
  var furnace = Furnace()
  expect ask(edit furnace, "POUR OVERRIDE") == "ERR crucible_empty"

  furnace = molten("Ni=100")
  run(edit furnace, "STOCK tungsten 10 W=100")
  add(edit furnace, "tungsten 10")
  expect ask(edit furnace, "POUR OVERRIDE") == "ERR not_molten"

  run(edit furnace, "WAIT 100; POWER 0")
  while furnace.temperature > 1500 { run(edit furnace, "WAIT 1") }

  expect ask(edit furnace, "POUR OVERRIDE") == "ERR too_cold"
}

test "a pour ends the heat, and a late result doesn't bring the melt back" {
  var furnace = molten("Ni=100")
  run(edit furnace, "STOCK iron 1 Fe=100; SAMPLE; POUR OVERRIDE; WAIT 300; RESULT 1")
  expect furnace.power == 0
  expect ask(edit furnace, "ESTIMATE") == "ERR crucible_empty"

  run(edit furnace, "OPEN OUTER; LOAD iron 1; CLOSE OUTER; PUMP LOCK; WAIT 30; OPEN INNER")
  expect ask(edit furnace, "DROP") == "ERR already_poured"
}

test "limits that make no sense are refused" {
  var furnace = Furnace()
  limits = each("", "Ni=5", "Ni=..", "Ni=6..5", "Ni=5..101", "Ni=1..2 Ni=1..2", "Ni=0.00001..")
  expect ask(edit furnace, "TARGET {limits}") == "ERR bad_arguments"
}

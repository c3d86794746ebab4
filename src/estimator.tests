import ./amounts { as_float, composition_of }
import ./elements { Element }
import ./furnace { Furnace }
import ./rehearsal { add_by_steps, ask, furnace_after, molten, run }

// How far the estimate of an element is from the truth, in percent of the melt.
fn Furnace.error(self, element: Element) -> F64 {
  estimate = @estimate() else panic("there's no estimate")
  truth = composition_of(@ledger.in_crucible()) else panic("the crucible is empty")
  as_float(estimate[Int(element)] - truth[Int(element)]).abs()
}

test "before any sample, the estimate comes from what was added" {
  var furnace = furnace_after("STOCK nickel 900 Ni=100; STOCK FeCr 100 Fe=30 Cr=70")
  expect ask(edit furnace, "ESTIMATE") == "ERR crucible_empty"
  add_by_steps(edit furnace, "nickel:900")
  add_by_steps(edit furnace, "FeCr:100")
  expect ask(edit furnace, "ESTIMATE") == "OK sample=none age=none Ni=90 Fe=3 Cr=7"
}

test "a sample corrects the estimate, but not until its result is back" {
  var sampled = molten("Ni=99 Mn=1"), unsampled = molten("Ni=99 Mn=1")
  run(edit sampled, "WAIT 600; SAMPLE; WAIT 299")
  run(edit unsampled, "WAIT 899")
  expect sampled.error(:manganese) > 0.02
  expect sampled.error(:manganese).is_near(unsampled.error(:manganese), 0.001)

  run(edit sampled, "WAIT 1")
  expect sampled.error(:manganese) < unsampled.error(:manganese) / 3
  expect ask(edit sampled, "ESTIMATE").starts_with("OK sample=1 age=300 Ni=")
}

test "in a heat with the handbook's rates, stale results are brought exactly up to date" {
  var furnace = molten("Ni=79 Cr=20 Mn=1", seed: 0)
  run(edit furnace, "STOCK FeMn 900 Fe=20 Mn=80; SAMPLE")
  add_by_steps(edit furnace, "FeMn:300")
  run(edit furnace, "WAIT 100; SAMPLE; SAMPLE; ARGON 5; WAIT 20")
  add_by_steps(edit furnace, "FeMn:100")
  for _ in 0..400 {
    run(edit furnace, "WAIT 1")
    expect Element.all.all(element => furnace.error(element) < 0.00021)
  }

  expect furnace.estimator.basis == 3 and furnace.estimator.journal.is_empty()
}

test "drops in the same second share an entry in the journal" {
  var furnace = molten("Ni=100")
  run(edit furnace, "STOCK iron 900 Fe=100; VENT; SAMPLE")
  for _ in 0..100 {
    run(edit furnace, "OPEN OUTER; LOAD iron 1; CLOSE OUTER; OPEN INNER; DROP; CLOSE INNER")
  }

  expect furnace.estimator.journal.size == 2
  run(edit furnace, "WAIT 300")
  expect furnace.error(:iron) < 0.001
}

test "a melt that outlasts the handbook's forecast has no estimate, but isn't called empty" {
  var furnace = furnace_after("NEW 4; STOCK manganese 5000 Mn=100; TARGET Mn=99..")
  add_by_steps(edit furnace, "manganese:5000")
  run(edit furnace, "PUMP CHAMBER; WAIT 300; POWER 13")
  while furnace.estimator.masses().sum() > 0 { run(edit furnace, "WAIT 1") }

  expect furnace.ledger.weight() > 1_000
  expect ask(edit furnace, each("ESTIMATE", "TRIM")) == "ERR no_estimate"
  expect ask(edit furnace, "READY") == "OK ready=no why=no_result,no_estimate"
}

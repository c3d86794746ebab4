// What TRIM proposes, and when it's refused. The harder melts are in src/trim_search.tests, and
// margins and strays are in src/trim_weight.tests.
import ./furnace { Furnace }
import ./rehearsal {
  add_by_steps, ask, cold, furnace_after, molten, proposed_trim, recipe_before, run,
}

test "a trim aims a margin inside the limits, allowing for its own weight" {
  var furnace = cold("Ni=100", "STOCK FeCr 900 Fe=30 Cr=70; TARGET Cr=9.75..15")
  expect ask(edit furnace, "TRIM") == "OK add=FeCr:166.667 Ni=85.7143 Fe=4.2857 Cr=10"
}

test "a melt within its limits needs nothing" {
  var furnace = cold("Ni=90 Cr=10", "STOCK chromium 900 Cr=100; TARGET Cr=10..15")
  expect ask(edit furnace, "TRIM") == "OK add=none Ni=90 Cr=10"
}

test "too much of an element is diluted, and what that thins out is made up" {
  var furnace = cold("Ni=80 Cr=18 Cu=2", "STOCK nickel 9000 Ni=100; STOCK chromium 900 Cr=100")
  run(edit furnace, "TARGET Cr=17.75..20 Cu=1..1")
  expect ask(edit furnace, "TRIM").ends_with(" Ni=81 Cr=18 Cu=1")
}

test "a richer material is used only as far as what comes with it allows" {
  var furnace = cold("Ni=100", "STOCK dirty 900 Cr=95 C=5; STOCK lean 900 Ni=50 Cr=50")
  run(edit furnace, "TARGET Cr=9.75..15 C=..0.1")
  expect ask(edit furnace, "TRIM").starts_with("OK add=dirty:18.")
  expect ask(edit furnace, "TRIM").ends_with(" Cr=10 C=0.075")
}

test "what's in the lock isn't proposed again" {
  var furnace = cold("Ni=100", "STOCK FeCr 900 Fe=30 Cr=70; TARGET Cr=9.75..15")
  run(edit furnace, "OPEN OUTER; LOAD FeCr 100")
  expect ask(edit furnace, "TRIM").starts_with("OK add=FeCr:66.667 ")
}

test "a trim gives up some margin if the shelf runs short, and fails if even that won't do" {
  var enough = cold("Ni=100", "STOCK FeCr 163 Fe=30 Cr=70; TARGET Cr=9.75..15")
  expect ask(edit enough, "TRIM").starts_with("OK add=FeCr:16")

  var short = cold("Ni=100", "STOCK FeCr 161 Fe=30 Cr=70; TARGET Cr=9.75..15")
  expect ask(edit short, "TRIM") == "ERR no_trim blocked_by=Cr"
}

test "no trim overfills the crucible" {
  var furnace = cold("Cu=100", "STOCK nickel 90000 Ni=100; TARGET Cu=..4")
  expect ask(edit furnace, "TRIM").ends_with(" Ni=96 Cu=4")
  run(edit furnace, "TARGET Cu=..3.999")
  expect ask(edit furnace, "TRIM") == "ERR no_trim blocked_by=Cu"
}

test "when there's no trim, the reply names what the closest attempt leaves outside" {
  (limits, reply) = each(
    ("Cr=10.. O=..0.01", "ERR no_trim blocked_by=O"),
    ("Cr=10.. Fe=..1", "ERR no_trim blocked_by=Fe"),
    ("Mo=1.. W=1..", "ERR no_trim blocked_by=Mo,W"),
  )
  var furnace = cold("Ni=99.9 O=0.1", "STOCK FeCr 900 Fe=30 Cr=70; TARGET {limits}")
  expect ask(edit furnace, "TRIM") == reply
}

test "no element is named if the whole melt would boil away" {
  var furnace = furnace_after(
    "NEW 0; STOCK mg 1000 Mg=100; ADD mg:1000; TARGET Mg=99..; PUMP CHAMBER; POWER 40"
  )
  expect ask(edit furnace, "TRIM 30") == "OK add=none Mg=100"
  expect ask(edit furnace, "TRIM 3600") == "ERR no_trim"
}

test "a trim needs a melt and a target" {
  var furnace = Furnace()
  expect ask(edit furnace, "TRIM") == "ERR crucible_empty"
  furnace = cold("Ni=100")
  expect ask(edit furnace, "TRIM") == "ERR no_target"
}

test "a trim is for a pour from 30 seconds to an hour away" {
  var furnace = recipe_before("ARGON 100")
  run(edit furnace, "ARGON 100; TARGET Ni=50..60")
  expect ask(edit furnace, "TRIM {each(0, 1, 29, 3601)}") == "ERR bad_arguments"
  expect ask(edit furnace, "TRIM {each(30, 3600)}").starts_with("OK add=none ")
}

test "a trim makes up for what's lost since the sample, and what will be by the pour" {
  var furnace = molten("Ni=99 Mn=1")
  run(edit furnace, "STOCK NiMn 2000 Ni=40 Mn=60; TARGET Mn=0.9..1.3; SAMPLE; WAIT 300")
  soon = proposed_trim(furnace, 60).weights[1]
  later = proposed_trim(furnace, 300).weights[1]
  expect later > soon + 30

  add_by_steps(edit furnace, "NiMn:{later}")
  run(edit furnace, "WAIT 270")
  expect ask(edit furnace, "POUR").contains(" within_limits=yes ")
}

// ## Narrow limits

// Makes the proposed trim through the lock, which takes 30 of the 180 seconds until the pour. The
// limits are 3% either side of each share.
fn at_time_for_pour(seed: u32, setting: Str) -> Furnace {
  var furnace = molten("Ni=79 Cr=20 Mn=1", seed)
  run(edit furnace, "STOCK NiMn 2000 Ni=40 Mn=60; STOCK NiMg 2000 Ni=85 Mg=15; SAMPLE; WAIT 300")
  run(edit furnace, "TARGET Mn=0.97..1.03 Mg=0.0291..0.0309; {setting}")
  weights = proposed_trim(furnace, 180).weights
  run(edit furnace, "OPEN OUTER; LOAD NiMn {weights[1]}")
  add_by_steps(edit furnace, "NiMg:{weights[2]}")
  run(edit furnace, "WAIT 150")
  furnace
}

test "under argon or vacuum, a trim that goes through the lock meets narrow limits" {
  var furnace = at_time_for_pour(u32(each(0..10)), each("ARGON 100", "PUMP CHAMBER"))
  expect ask(edit furnace, "POUR").starts_with("OK ")
}

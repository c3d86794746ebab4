import ./elements { Element }
import ./rehearsal { add_by_steps, ask, furnace_after, molten, run }

test "an addition is split into its elements with nothing rounded away" {
  var furnace = furnace_after("STOCK FeCr 10 Cr=70.0001 Fe=29.9999")
  add_by_steps(edit furnace, "FeCr:1.001")
  expect ask(edit furnace, "BALANCE") == """
    OK lines=2
    Fe charged=0.300298999 solid=0.300298999 melt=0 samples=0 vapor=0 gas=0 slag=0 ingot=0
    Cr charged=0.700701001 solid=0.700701001 melt=0 samples=0 vapor=0 gas=0 slag=0 ingot=0
    """
  expect ask(edit furnace, "SHELF").contains("on_shelf=8.999 in_lock=0 ")
}

test "the crucible takes exactly 25 kg, counting what waits in the lock" {
  var furnace = furnace_after("STOCK nickel 90000 Ni=100")
  add_by_steps(edit furnace, "nickel:20000")
  run(edit furnace, "OPEN OUTER; LOAD nickel 3000")
  expect ask(edit furnace, "LOAD nickel 2000.001") == "ERR overfill"
  run(edit furnace, "LOAD nickel 2000; CLOSE OUTER; PUMP LOCK; WAIT 30; OPEN INNER; DROP")
  expect ask(edit furnace, "STATUS").contains(" solid=25000 melt=0 in_lock=0 ")
}

test "only what's on the shelf can be loaded, and unloading puts it back" {
  var furnace = furnace_after("STOCK nickel 100 Ni=100; OPEN OUTER; LOAD nickel 60")
  expect ask(edit furnace, "LOAD nickel 40.001") == "ERR not_enough"
  expect ask(edit furnace, "LOAD iron 1") == "ERR unknown_material"
  run(edit furnace, "UNLOAD")
  expect ask(edit furnace, "SHELF") == "OK lines=1\nnickel on_shelf=100 in_lock=0 Ni=100"
}

test "nothing passes through a closed door" {
  var furnace = furnace_after("STOCK nickel 100 Ni=100; OPEN OUTER; LOAD nickel 60")
  expect ask(edit furnace, "DROP") == "ERR door_closed"
  run(edit furnace, "CLOSE OUTER; OPEN INNER")
  expect ask(edit furnace, each("LOAD nickel 1", "UNLOAD")) == "ERR door_closed"
  run(edit furnace, "DROP")
  expect ask(edit furnace, "DROP") == "ERR lock_empty"
}

test "a result that's still at the lab makes no difference to any reply" {
  var honest = molten("Ni=99 Mn=1")
  run(edit honest, "STOCK NiMn 2000 Ni=40 Mn=60; TARGET Mn=0.9..1.3; SAMPLE")

  var forged = copy honest, analysis: Composition = [0; element_count]
  analysis[Int(Element.nickel)] = 100
  forged.lab = Lab()
  sample = honest.lab.samples[0]
  _ = forged.lab.send(analysis, sample.taken_at, sample.weight_left, sample.charged_before)

  queries = ["ESTIMATE", "TRIM", "READY", "RESULT 1"]
  for line in ["STATUS", "ARGON 5", "WAIT 150", "POUR", "WAIT 149"] {
    expect ask(edit forged, line) == ask(edit honest, line)
    for query in queries { expect ask(edit forged, query) == ask(edit honest, query) }
  }

  run(edit honest, "WAIT 1")
  run(edit forged, "WAIT 1")
  expect ask(edit forged, "ESTIMATE") == "OK sample=1 age=300 Ni=100"
}

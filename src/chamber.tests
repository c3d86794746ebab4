import ./rehearsal { ask, furnace_after, run }

test "the pump reaches a working vacuum in five minutes, and the chamber leaks without it" {
  var furnace = furnace_after("PUMP CHAMBER; WAIT 300")
  expect 0 < furnace.chamber.pressure() < 0.003

  run(edit furnace, "ARGON 100; WAIT 1000")
  expect furnace.chamber.pressure() == 100.1
  expect ask(edit furnace, "ARGON 50") == "ERR pressure_is_higher"

  run(edit furnace, "PUMP CHAMBER; WAIT 300")
  expect furnace.chamber.argon == 0

  run(edit furnace, "VENT; WAIT 10")
  expect furnace.chamber.pressure() == atmosphere
}

test "neither door opens while the other is open" {
  (first, second) = each(("OUTER", "INNER"), ("INNER", "OUTER"))
  var furnace = furnace_after("OPEN {first}; OPEN {first}; CLOSE {second}")
  expect ask(edit furnace, "OPEN {second}") == "ERR other_door_open"
  expect ask(edit furnace, "PUMP LOCK") == "ERR door_open"
  run(edit furnace, "CLOSE {first}; OPEN {second}")
}

test "the inner door stays shut until the lock's air has been pumped out" {
  gas = each("PUMP CHAMBER", "ARGON 900")
  var furnace = furnace_after("PUMP CHAMBER; WAIT 300; {gas}; PUMP LOCK; WAIT 10")
  expect ask(edit furnace, "OPEN INNER") == "ERR lock_not_pumped"

  run(edit furnace, "WAIT 20; OPEN INNER; CLOSE INNER; OPEN OUTER; CLOSE OUTER; WAIT 60")
  expect ask(edit furnace, "OPEN INNER") == "ERR lock_not_pumped"
}

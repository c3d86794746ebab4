// How numbers and names may be written, and their ranges.
import ./furnace { Furnace }
import ./rehearsal { ask, furnace_after }

test "an amount may have a sign or an exponent, or begin with its point" {
  var furnace = furnace_after("NEW; STOCK a 1e3 Ni=1e2; STOCK b +5 Ni=99.5 Cr=.5")
  expect ask(edit furnace, "SHELF") == """
    OK lines=2
    a on_shelf=1000 in_lock=0 Ni=100
    b on_shelf=5 in_lock=0 Ni=99.5 Cr=0.5
    """
  expect ask(edit furnace, "POWER 1e1") == "OK"
  expect furnace.power == 10
  expect ask(edit furnace, "STOCK c 1e-4 Ni=100") == "ERR bad_arguments"
}

test "seconds, seeds and samples' numbers are plain digits" {
  var furnace = Furnace()
  expect ask(edit furnace, each("WAIT 1e3", "WAIT +5", "NEW +1", "RESULT +1"))
    == "ERR bad_arguments"
}

test "a seed is up to 4,294,967,295" {
  var furnace = Furnace()
  expect ask(edit furnace, "NEW 4294967295") == "OK"
  expect ask(edit furnace, "NEW 4294967296") == "ERR bad_arguments"
}

test "a name has up to 32 letters" {
  var furnace = Furnace()
  expect ask(edit furnace, "STOCK {"a".repeat(32)} 1 Ni=100") == "OK"
  expect ask(edit furnace, "STOCK {"a".repeat(33)} 1 Ni=100") == "ERR bad_arguments"
}

test "argon is added to a pressure of over 0, and up to 1,000 millibars" {
  var furnace = furnace_after("NEW; PUMP CHAMBER; WAIT 300")
  expect ask(edit furnace, "ARGON {each("0", "1000.0001")}") == "ERR bad_arguments"
  expect ask(edit furnace, "ARGON 1000") == "OK"
  expect ask(edit furnace, "STATUS").contains(" pressure=1000 pump=off ")
}

test "a wait is a whole number of seconds, up to an hour" {
  var furnace = furnace_after("WAIT 3600")
  expect ask(edit furnace, "WAIT {each("0", "-1", "1.5", "3601")}") == "ERR bad_arguments"
  expect ask(edit furnace, "WAIT 1") == "OK time=3601"
}

test "the power is from 0 to 40 kW" {
  var furnace = furnace_after("POWER 0; POWER 12.5; POWER 40")
  expect ask(edit furnace, "POWER {each("-1", "40.1", "high")}") == "ERR bad_arguments"
}

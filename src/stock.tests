import ./furnace { Furnace }
import ./rehearsal { ask, furnace_after, run }

test "the shelf lists each material in the order that it was stocked" {
  var furnace = furnace_after("STOCK FeCr 2500.5 Cr=70 Fe=29.95 C=0.05; stock nickel 9000 Ni=100")
  expect ask(edit furnace, "SHELF")
    == "OK lines=2\nFeCr on_shelf=2500.5 in_lock=0 Fe=29.95 Cr=70 C=0.05\nnickel on_shelf=9000 in_lock=0 Ni=100"
}

test "a material that makes no sense is refused" {
  (line, reply) = each(
    ("STOCK a 1 Ni=99.9999", "ERR not_100_percent"),
    ("STOCK a 1 Ni=60 Cr=40.0001", "ERR not_100_percent"),
    ("STOCK a 1", "ERR not_100_percent"),
    ("STOCK a 1 Ni=110 Cr=-10", "ERR bad_arguments"),
    ("STOCK a 1 Ni=50 Ni=100", "ERR bad_arguments"),
    ("STOCK a 1 Ni", "ERR bad_arguments"),
    ("STOCK a 1 Xx=100", "ERR unknown_element"),
    ("STOCK a 0 Ni=100", "ERR bad_arguments"),
    ("STOCK a 1.0001 Ni=100", "ERR bad_arguments"),
    ("STOCK a 1000000.001 Ni=100", "ERR bad_arguments"),
    ("STOCK a=b 1 Ni=100", "ERR bad_arguments"),
    ("STOCK nickel 1 Ni=100", "ERR name_taken"),
  )
  var furnace = furnace_after("STOCK nickel 1 Ni=100")
  expect ask(edit furnace, line) == reply
}

test "the stock lists a hundred materials" {
  var furnace = Furnace()
  for lot in 0..100 { run(edit furnace, "STOCK lot-{lot} 1000000 Ni=100") }

  expect ask(edit furnace, "STOCK another 1 Ni=100") == "ERR stock_full"
}

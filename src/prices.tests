import ./rehearsal { ask, furnace_after, run, small_stock }

test "the shelf shows a price only where there is one, and it can be set again or removed" {
  var furnace = furnace_after("STOCK ni 10 Ni=100; STOCK cr 10 Cr=100; PRICE ni 20")
  (request, shown) = each(
    ("PRICE cr none", " price=20"),
    ("PRICE ni 18.50", " price=18.5"),
    ("price ni 0", " price=0"),
    ("PRICE ni 1000000", " price=1000000"),
    ("PRICE ni none", ""),
    ("PRICE ni NONE", ""),
  )
  expect ask(edit furnace, request) == "OK"
  expect ask(edit furnace, "SHELF")
    == "OK lines=2\nni on_shelf=10 in_lock=0{shown} Ni=100\ncr on_shelf=10 in_lock=0 Cr=100"
}

test "a price that makes no sense is refused" {
  (line, reply) = each(
    ("PRICE ni -1", "ERR bad_arguments"),
    ("PRICE ni 1.005", "ERR bad_arguments"),
    ("PRICE ni 1000000.01", "ERR bad_arguments"),
    ("PRICE ni", "ERR bad_arguments"),
    ("PRICE ni 1 2", "ERR bad_arguments"),
    ("PRICE ni free", "ERR bad_arguments"),
    ("PRICE Ni 1", "ERR unknown_material"),
    ("PRICE iron none", "ERR unknown_material"),
  )
  var furnace = furnace_after(small_stock)
  expect ask(edit furnace, line) == reply
}

test "a new heat has no prices" {
  var furnace = furnace_after("{small_stock}; NEW")
  expect ask(edit furnace, "PRICE ni 18") == "ERR unknown_material"
  run(edit furnace, "STOCK ni 10 Ni=100")
  expect ask(edit furnace, "SHELF") == "OK lines=1\nni on_shelf=10 in_lock=0 Ni=100"
}

import ./furnace { Furnace }
import ./rehearsal {
  add_by_steps, ask, furnace_after, recipe, recipe_prices, requests_in, run, small_stock,
}

test "the shelf shows a price only where there is one, and it can be set again or removed" {
  var furnace = furnace_after("STOCK ni 10 Ni=100; STOCK cr 10 Cr=100; PRICE ni 20")
  (request, shown) = each(
    ("PRICE cr none", " price=20"),
    ("PRICE ni 18.50", " price=18.5"),
    ("price ni 0", " price=0"),
    ("PRICE ni 1000000", " price=1000000"),
    ("PRICE ni none", ""),
    ("PRICE ni NONE", ""),
  )
  expect ask(edit furnace, request) == "OK"
  expect ask(edit furnace, "SHELF")
    == "OK lines=2\nni on_shelf=10 in_lock=0{shown} Ni=100\ncr on_shelf=10 in_lock=0 Cr=100"
}

test "a price that makes no sense is refused" {
  (line, reply) = each(
    ("PRICE ni -1", "ERR bad_arguments"),
    ("PRICE ni 1.005", "ERR bad_arguments"),
    ("PRICE ni 1000000.01", "ERR bad_arguments"),
    ("PRICE ni", "ERR bad_arguments"),
    ("PRICE ni 1 2", "ERR bad_arguments"),
    ("PRICE ni free", "ERR bad_arguments"),
    ("PRICE Ni 1", "ERR unknown_material"),
    ("PRICE iron none", "ERR unknown_material"),
  )
  var furnace = furnace_after(small_stock)
  expect ask(edit furnace, line) == reply
}

test "a new heat has no prices" {
  var furnace = furnace_after("{small_stock}; NEW")
  expect ask(edit furnace, "PRICE ni 18") == "ERR unknown_material"
  run(edit furnace, "STOCK ni 10 Ni=100")
  expect ask(edit furnace, "SHELF") == "OK lines=1\nni on_shelf=10 in_lock=0 Ni=100"
}

// ## Costs

test "the cost is of what's been dropped, at the present prices" {
  var furnace = furnace_after("{small_stock}; PRICE scrap none; OPEN OUTER; LOAD scrap 1000")
  expect ask(edit furnace, "COST") == "OK cost=0"
  add_by_steps(edit furnace, "ni:6225,cr:2775")
  expect ask(edit furnace, "COST") == "OK cost=152.25 unpriced=scrap"
  run(edit furnace, "PRICE scrap 8.25; OPEN OUTER; LOAD ni 500")
  expect ask(edit furnace, "COST") == "OK cost=160.5"
  run(edit furnace, "UNLOAD; PRICE scrap none; PRICE cr 0; PRICE ni none")
  expect ask(edit furnace, "COST") == "OK cost=0 unpriced=ni,scrap"
  expect ask(edit furnace, "COST now") == "ERR bad_arguments"
}

test "a cost is summed exactly, and then rounded half up" {
  (portions, cost) = each(
    ("a:4.999", "0"),
    ("a:5", "0.01"),
    ("a:25", "0.03"),
    ("a:2.5,b:2.5", "0.01"),
    ("a:5,b:5", "0.01"),
  )
  var furnace = furnace_after("STOCK a 99 Ni=100; STOCK b 99 Ni=100; PRICE a 1; PRICE b 1")
  add_by_steps(edit furnace, portions)
  expect ask(edit furnace, "COST") == "OK cost={cost}"
}

// A heat can boil off one crucibleful after another.
test "the largest stock at the top price has a cost" {
  var furnace = Furnace()
  for lot in 0..100 {
    run(edit furnace, "STOCK {lot} 1000000 Mg=100; PRICE {lot} 1000000")
  }

  materials = furnace.stock.materials
  expect cost_of(materials.map(it => it.on_shelf), materials, furnace.prices) == 100_000_000_000
}

test "prices change none of the example recipe's replies, and it costs 348.58" {
  var plain = Furnace(), priced = Furnace()
  for line in requests_in(recipe) {
    expect ask(edit priced, line) == ask(edit plain, line)
    if line.starts_with("TARGET") { run(edit priced, recipe_prices) }
  }

  expect ask(edit priced, "COST") == "OK cost=348.58"
  run(edit priced, "NEW")
  expect ask(edit priced, "COST") == "OK cost=0"
  expect ask(edit priced, "PRICE nickel 18") == "ERR unknown_material"
}

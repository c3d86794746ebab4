import ./furnace { Furnace }
import ./ledger { Place }
import ./rehearsal { add_by_steps, ask, furnace_after, molten, run }

fn Furnace.grams(self, element: Element, place: Place) -> F64 {
  as_float(@ledger.accounts[Int(element)].at(place))
}

// The share of an element that has evaporated.
fn Furnace.evaporated(self, element: Element) -> F64 {
  @grams(element, :vapor) / as_float(@ledger.accounts[Int(element)].charged)
}

fn after_ten_minutes(alloy: Str, setting: Str) -> Furnace {
  var furnace = molten(alloy)
  run(edit furnace, "{setting}; WAIT 600")
  furnace
}

test "the more volatile an element is, the sooner it's gone" {
  furnace = after_ten_minutes("Ni=77 Cr=19 Mo=3 Mn=0.9 Mg=0.1", "POWER 13")
  order: List<Element> = [:molybdenum, :nickel, :chromium, :manganese, :magnesium]
  expect order.map(element => furnace.evaporated(element)).is_sorted()
  expect 0.3 < furnace.evaporated(:manganese) < 0.7
  expect 0.002 < furnace.evaporated(:chromium) < 0.02
}

test "heat speeds evaporation, and argon slows it" {
  start = molten("Ni=80 Cr=20").evaporated(:chromium)
  [hot, held, covered] = ["POWER 25", "POWER 13", "ARGON 100"].map(
    setting => after_ten_minutes("Ni=80 Cr=20", setting).evaporated(:chromium) - start
  ) else panic("there are three")
  expect hot > 2 * held and held > 100 * covered > 0
}

test "under vacuum, carbon and oxygen leave together as carbon monoxide" {
  furnace = after_ten_minutes("Ni=99.87 C=0.1 O=0.03", "POWER 13")
  expect furnace.grams(:oxygen, :gas) > 2
  expect (furnace.grams(:carbon, :gas) / furnace.grams(:oxygen, :gas)).is_near(12.0 / 16, 0.002)
}

test "aluminum takes the melt's oxygen into the slag as alumina" {
  furnace = after_ten_minutes("Ni=98.97 Al=1 O=0.03", "POWER 13")
  expect furnace.grams(:oxygen, :slag) > 1
  expect (furnace.grams(:aluminum, :slag) / furnace.grams(:oxygen, :slag)).is_near(54.0 / 48, 0.01)
}

// In so small a melt, one second's reaction would take more aluminum than there is.
test "a reaction stops when its scarcer side runs out" {
  var furnace = furnace_after("STOCK alloy 1 Ni=98.9 Al=0.1 O=1; PUMP CHAMBER; POWER 40")
  add_by_steps(edit furnace, "alloy:1")
  run(edit furnace, "WAIT 400")
  expect furnace.grams(:aluminum, :melt) == 0
  expect (furnace.grams(:aluminum, :slag) / furnace.grams(:oxygen, :slag)).is_near(54.0 / 48, 0.01)
}

test "nitrogen bubbles out under vacuum, down to 10 ppm" {
  var furnace = molten("Ni=99.98 N=0.02")
  run(edit furnace, "WAIT 3600; WAIT 3600")
  expect 0.2 < furnace.grams(:nitrogen, :melt) < 0.22
}

test "air burns titanium" {
  expect after_ten_minutes("Ni=99 Ti=1", "VENT").grams(:titanium, :slag) > 30
  expect after_ten_minutes("Ni=99 Ti=1", "POWER 13").grams(:titanium, :slag) < 0.01
}

test "a cold charge loses nothing" {
  var furnace = furnace_after("STOCK alloy 100 Mg=50 Mn=48 C=1 O=1; PUMP CHAMBER")
  add_by_steps(edit furnace, "alloy:100")
  run(edit furnace, "WAIT 3600")
  expect furnace.ledger.at(:solid).sum() == 100
}

fn balance_of_heat(edit furnace: Furnace, seed: Int) -> Text {
  run(edit furnace, "NEW {seed}; STOCK alloy 1000 Ni=99 Mn=1; PUMP CHAMBER; POWER 20")
  add_by_steps(edit furnace, "alloy:1000")
  run(edit furnace, "WAIT 1200")
  ask(edit furnace, "BALANCE")
}

test "a new heat starts afresh, and its seed decides how it goes" {
  var furnace = Furnace()
  first = balance_of_heat(edit furnace, 7)
  expect balance_of_heat(edit furnace, 8) != first
  expect balance_of_heat(edit furnace, 7) == first
}

import ./amounts { composition_of, Share }
import ./elements { Element }
import ./furnace { Furnace }
import ./rehearsal { add_by_steps, ask, furnace_after, molten, run }
import ./replies { number }

fn Furnace.manganese_percent(self) -> Share {
  (composition_of(@ledger.at(:melt)) else panic("there's no melt"))[Int(Element.manganese)]
}

test "a result takes five minutes, and tells of the melt as it was" {
  var furnace = molten("Ni=99 Mn=1")
  taken_at = furnace.time
  manganese = furnace.manganese_percent()
  expect ask(edit furnace, "SAMPLE") == "OK sample=1 taken_at={taken_at} due_at={taken_at + 300}"

  run(edit furnace, "WAIT 299")
  expect ask(edit furnace, "RESULT 1") == "ERR result_pending"

  run(edit furnace, "WAIT 1")
  expect ask(edit furnace, "RESULT 1")
    == "OK taken_at={taken_at} Ni={number(100 - manganese)} Mn={number(manganese)}"
  expect furnace.manganese_percent() < manganese - 0.1
  expect ask(edit furnace, "RESULT {each(0, 2)}") == "ERR unknown_sample"
}

test "a sample takes 50 g out of the melt" {
  var furnace = molten("Ni=80 Cr=20")
  before = furnace.ledger.weight()
  run(edit furnace, "SAMPLE")
  expect before - furnace.ledger.weight() == 50
  expect before - furnace.ledger.weight() == furnace.ledger.at(:samples).sum()
}

test "a sample needs enough metal, with all of it molten" {
  var furnace = furnace_after("STOCK nickel 100 Ni=100; POWER 40")
  expect ask(edit furnace, "SAMPLE") == "ERR crucible_empty"
  add_by_steps(edit furnace, "nickel:60")
  expect ask(edit furnace, "SAMPLE") == "ERR not_molten"
  run(edit furnace, "WAIT 400; SAMPLE")
  expect ask(edit furnace, "SAMPLE") == "ERR too_little_melt"
}

test "the lab takes 200 samples in a heat" {
  var furnace = molten("Ni=100")
  for _ in 0..200 { run(edit furnace, "SAMPLE") }

  expect ask(edit furnace, "SAMPLE") == "ERR lab_full"
}

// ADD, which is short for the commands that take a load through the lock.
import ./rehearsal { ask, furnace_after, molten, sampled_ni_cr, small_stock }

const charged_estimate = "OK sample=none age=none Ni=70.25 Cr=29.75"
const charged_status = "OK time=30 power=0 temperature=20 liquidus=1381 solid=10000 melt=0 in_lock=0 pressure=962.5966 pump=off lock_air=962.5966 lock_pump=off open_door=none"

test "one line takes its portions through the lock" {
  var furnace = furnace_after(small_stock)
  expect ask(edit furnace, "ADD ni:4625,cr:2375,scrap:3000") == "OK time=30"
  expect ask(edit furnace, "COST") == "OK cost=140.25"
  expect ask(edit furnace, "ESTIMATE") == charged_estimate
  expect ask(edit furnace, "STATUS") == charged_status
}

test "a material may be named more than once, and each portion is loaded" {
  var furnace = furnace_after(small_stock)
  expect ask(edit furnace, "ADD ni:100,cr:50,ni:50.5") == "OK time=30"
  expect ask(edit furnace, "add cr:0.001") == "OK time=60"
  expect ask(edit furnace, "SHELF") == """
    OK lines=3
    ni on_shelf=9849.5 in_lock=0 price=20 Ni=100
    cr on_shelf=9949.999 in_lock=0 price=10 Cr=100
    scrap on_shelf=3000 in_lock=0 price=8 Ni=80 Cr=20
    """
  expect ask(edit furnace, "COST") == "OK cost=3.51"
}

test "what's already in the lock is dropped with the portions" {
  var furnace = furnace_after("{small_stock}; OPEN OUTER; LOAD scrap 1000")
  expect ask(edit furnace, "ADD ni:6225,cr:2775") == "OK time=30"
  expect ask(edit furnace, "COST") == "OK cost=160.25"
  expect ask(edit furnace, "ESTIMATE") == charged_estimate
  expect ask(edit furnace, "STATUS") == charged_status
}

test "ADD none drops just what's in the lock" {
  var furnace = furnace_after("{small_stock}; OPEN OUTER; LOAD scrap 1000; CLOSE OUTER")
  expect ask(edit furnace, each("ADD none", "ADD NONE")) == "OK time=30"
  expect ask(edit furnace, "COST") == "OK cost=8"
  expect ask(edit furnace, "ESTIMATE") == "OK sample=none age=none Ni=80 Cr=20"
}

test "with an empty lock, ADD none just waits, and leaves the doors and pumps alone" {
  var furnace = furnace_after("NEW; OPEN INNER")
  expect ask(edit furnace, "ADD none") == "OK time=30"
  expect ask(edit furnace, "STATUS").ends_with(" lock_pump=off open_door=inner")
  expect ask(edit furnace, "DROP") == "ERR lock_empty"
}

test "a trim that adds nothing can be pasted, and the pour comes when it was forecast" {
  var furnace = sampled_ni_cr()
  rehearsal.run(edit furnace, "TARGET Cr=19..23")
  expect ask(edit furnace, "TRIM") == "OK add=none Ni=78.4029 Cr=21.5971"
  expect ask(edit furnace, "ADD none") == "OK time=2130"
  expect ask(edit furnace, "WAIT 150") == "OK time=2280"
  expect ask(edit furnace, "ESTIMATE") == "OK sample=1 age=480 Ni=78.4029 Cr=21.5971"
}

test "a material that's called none can be added" {
  var furnace = furnace_after("STOCK none 10 Fe=100; STOCK NONE 10 Ni=100")
  expect ask(edit furnace, "ADD none:1,NONE:3") == "OK time=30"
  expect ask(edit furnace, "ESTIMATE") == "OK sample=none age=none Ni=75 Fe=25"
}

test "a lab result can come back during an addition" {
  heat = "PUMP CHAMBER; WAIT 300; POWER 30; WAIT 900; POWER 12; SAMPLE; WAIT 280"
  var furnace = furnace_after("{small_stock}; ADD ni:5000; {heat}")
  expect ask(edit furnace, "ADD cr:100") == "OK time=1540"
  expect ask(edit furnace, "ESTIMATE") == "OK sample=1 age=310 Ni=97.9873 Cr=2.0127"

  status = ask(edit furnace, "STATUS")
  expect status.contains(" temperature=1612 ") and status.contains(" solid=100 melt=4861.971 ")
}

test "a fault in the argument is refused ahead of any step" {
  var furnace = furnace_after(each(small_stock, "OPEN INNER"))
  line = each(
    "ADD",
    "ADD ni",
    "ADD ni:",
    "ADD :5",
    "ADD ni:0",
    "ADD ni:1.0005",
    "ADD ni:5:5",
    "ADD ni:5,",
    "ADD ni:5 cr:5",
    "ADD none,ni:5",
    "ADD add=ni:5",
    "ADD ,",
    "ADD ni:5,,cr:5",
    "ADD ni:5,none",
    "ADD ni:-5",
    "ADD ni:1000000.001",
    "ADD tin:5,ni",
    "ADD none none",
  )
  expect ask(edit furnace, line) == "ERR bad_arguments"
}

test "an addition gets the first of its steps' refusals, and then none of them is done" {
  (script, line, refusal) = each(
    ("OPEN INNER", "ADD tin:5", "other_door_open"),
    ("PUMP LOCK; WAIT 9", "ADD ni:5,tin:5,scrap:3001", "unknown_material"),
    ("PUMP LOCK; WAIT 9", "ADD ni:5,scrap:3001,tin:5", "not_enough"),
    ("POWER 5", "ADD NI:5", "unknown_material"),
    ("OPEN OUTER; LOAD scrap 1000", "ADD scrap:1000,scrap:1000.001", "not_enough"),
    ("STOCK fe 9000 Fe=100; ADD fe:5000", "ADD ni:10000,cr:10000,fe:0.001", "overfill"),
    ("OPEN OUTER; LOAD scrap 1000; CLOSE OUTER; OPEN INNER", "ADD none", "other_door_open"),
  )
  var furnace = furnace_after("{small_stock}; {script}")
  before = copy furnace
  expect ask(edit furnace, line) == "ERR {refusal}"
  expect furnace == before
}

test "an addition after the pour loads nothing, and takes no time" {
  var furnace = molten("Ni=100")
  rehearsal.run(edit furnace, "STOCK cr 100 Cr=100; POUR OVERRIDE")
  before = copy furnace
  expect ask(edit furnace, "ADD cr:5") == "ERR already_poured"
  expect furnace == before
}

test "after the pour, ADD none still waits, but not with a load in the lock" {
  var furnace = furnace_after(
    "NEW 0; STOCK ni 1000 Ni=100; ADD ni:900; POWER 40; WAIT 500; POUR OVERRIDE; OPEN OUTER"
  )
  expect ask(edit furnace, "ADD none") == "OK time=560"
  expect ask(edit furnace, "LOAD ni 1") == "OK"
  expect ask(edit furnace, "ADD none") == "ERR already_poured"

  status = ask(edit furnace, "STATUS")
  expect status.starts_with("OK time=560 ") and status.ends_with(" open_door=outer")
  expect status.contains(" in_lock=1 ")
}

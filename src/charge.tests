import ./amounts { Share }
import ./furnace { Furnace }
import ./rehearsal {
  add_by_steps, ask, field, furnace_after, make_charge, recipe_before, recipe_prices, run,
  small_stock, widest_gap,
}

// ## Cold charges, which lose nothing

const cheapest =
  "OK add=ni:4625,cr:2375,scrap:3000 cost=140.25 margin=yes solid=10000 Ni=70.25 Cr=29.75"

test "a charge is the cheapest that's a margin inside the limits, and it changes nothing" {
  var furnace = furnace_after(small_stock)
  before = copy furnace
  expect ask(edit furnace, each("CHARGE 10000 0:1", "charge 10000 0:3600 0:1800")) == cheapest
  expect furnace == before
  expect ask(edit furnace, "COST") == "OK cost=0"
  expect ask(edit furnace, "SHELF").contains("\nni on_shelf=10000 in_lock=0 price=20 Ni=100\n")
}

test "only priced materials are proposed, but whatever is in the lock is part of the charge" {
  var furnace = furnace_after("{small_stock}; PRICE scrap none")
  expect ask(edit furnace, "CHARGE 10000 0:1").starts_with("OK add=ni:7025,cr:2975 cost=170.25 ")
  run(edit furnace, "OPEN OUTER; LOAD scrap 1000")
  expect ask(edit furnace, "CHARGE 10000 0:1")
    == "OK add=ni:6225,cr:2775 cost=152.25 margin=yes solid=10000 Ni=70.25 Cr=29.75"
  expect ask(edit furnace, "CHARGE 500 0:1") == "ERR no_charge blocked_by=weight"

  add_by_steps(edit furnace, "ni:6225,cr:2775")
  expect ask(edit furnace, "CHARGE 10000 0:1") == "ERR already_charged"
}

test "what's in the lock costs nothing more, and may be up to a gram over the weight" {
  var furnace = furnace_after("{small_stock}; OPEN OUTER; LOAD scrap 1000")
  expect ask(edit furnace, "CHARGE {each("999", "1000")} 0:1")
    == "OK add=none cost=0 margin=no solid=1000 Ni=80 Cr=20"
  expect ask(edit furnace, "CHARGE 998.999 0:1") == "ERR no_charge blocked_by=weight"
}

test "with just scrap, a charge settles for no margin, or says what's in its way" {
  (limits, request, reply) = each(
    ("Cr=10..20", "2000 0:1", "OK add=scrap:2000 cost=16 margin=no solid=2000 Ni=80 Cr=20"),
    ("Cr=10..20", "3000 0:1", "OK add=scrap:3000 cost=24 margin=no solid=3000 Ni=80 Cr=20"),
    ("Cr=10..20", "3002 0:1", "ERR no_charge blocked_by=weight"),
    ("Cr=25..30", "3002 0:1", "ERR no_charge blocked_by=weight"),
    ("Cr=25..30", "2000 0:1", "ERR no_charge blocked_by=Cr"),
    ("Cr=25.. Ni=..70", "2000 0:1", "ERR no_charge blocked_by=Cr,Ni"),
    (
      "Cr=25..30",
      "2000 0:1 LATE=Cr",
      "OK add=scrap:2000 cost=16 margin=yes solid=2000 Ni=80 Cr=20",
    ),
    ("Cr=5..15", "2000 0:1 late=Cr", "ERR no_charge blocked_by=Cr"),
  )
  var furnace = furnace_after("{small_stock}; PRICE ni none; PRICE cr none; TARGET {limits}")
  expect ask(edit furnace, "CHARGE {request}") == reply
}

test "with nothing priced, there's no charge of any weight" {
  var furnace = furnace_after(each("TARGET Ni=1..", "STOCK ni 900 Ni=100; TARGET Ni=1.."))
  expect ask(edit furnace, "CHARGE 100 0:1") == "ERR no_charge blocked_by=weight"
}

test "a charge that can't have its whole margin is the cheapest within the limits" {
  var furnace = furnace_after("{small_stock}; STOCK moly 101 Mo=100; PRICE moly 60")
  run(edit furnace, "TARGET Ni=70..80 Mo=1..2")
  expect ask(edit furnace, "CHARGE 10000 0:1")
    == "OK add=ni:4600,cr:2300,scrap:3000,moly:100 cost=145 margin=no solid=10000 Ni=70 Cr=29 Mo=1"
}

test "a late element's margin is that of limits that begin at 0" {
  var furnace = furnace_after("{small_stock}; PRICE scrap none; TARGET Cr=0.3..0.4")
  expect ask(edit furnace, "CHARGE 10000 0:1").ends_with(" Cr=0.375")
  expect ask(edit furnace, "CHARGE 10000 0:1 LATE=Cr").ends_with(" Cr=0.3")
}

test "a full crucible's weights add up exactly" {
  var furnace = furnace_after("""
    STOCK a 30000 Ni=100; STOCK b 30000 Ni=30 Cr=70; STOCK c 30000 Ni=10 Mo=90;
    PRICE a 0; PRICE b 1000000; PRICE c 0.01; TARGET Cr=10.. Mo=3..4
    """)
  expect ask(edit furnace, "CHARGE 25000 0:1").contains(" margin=yes solid=25000 ")
}

// ## Refusals

test "a charge that makes no sense is refused" {
  request = each(
    "99.999 0:1",
    "25000.001 0:1",
    "1000",
    "1000 41:10",
    "1000 12:0",
    "1000 0:3601",
    "1000 0:3600 0:1801",
    "1000 0:1 0:1 0:1 0:1 0:1 0:1 0:1 0:1 0:1",
    "1000 0:1 LATE=",
    "1000 0:1 LATE=Ti,Ti",
    "1000 LATE=Ti 0:1",
    "",
    "1000 LATE=Ti",
    "1000 0:1 LATE=Ti,",
    "1000 0:1 LATE=Ti LATE=Al",
    "1000 0:1 LATE",
    "1000 12",
    "1000 1:1:1",
    "1000 1.25:1",
  )
  var furnace = furnace_after(small_stock)
  expect ask(edit furnace, "CHARGE {request}") == "ERR bad_arguments"
  expect ask(edit furnace, "CHARGE 100 0.5:1 0:1 0:1 0:1 0:1 0:1 0:1 40:1").starts_with("OK ")
}

test "a charge's refusals come in order" {
  var furnace = furnace_after("STOCK ni 900 Ni=100")
  expect ask(edit furnace, "CHARGE 1000 0:1") == "ERR no_target"
  add_by_steps(edit furnace, "ni:900")
  expect ask(edit furnace, "CHARGE 1000 0:1 LATE={each("Xx", "ti")}") == "ERR unknown_element"
  expect ask(edit furnace, "CHARGE 1000 0:1") == "ERR already_charged"
  run(edit furnace, "POWER 40; WAIT 500; POUR OVERRIDE")
  expect ask(edit furnace, "CHARGE 1000 0:1") == "ERR already_charged"
  run(edit furnace, "NEW")
  expect ask(edit furnace, "CHARGE 1000 0:1") == "ERR no_target"
}

// ## Charges that melt

test "a charge allows for what boils off, if the crucible has room for that" {
  var furnace = furnace_after("STOCK ni 30000 Ni=100; PRICE ni 20; TARGET Ni=99..; PUMP CHAMBER")
  expect ask(edit furnace, "CHARGE 25000 0:1")
    == "OK add=ni:25000 cost=500 margin=yes solid=25000 Ni=100"
  reply = ask(edit furnace, "CHARGE 24000 0:270 35:1800")
  expect reply.starts_with("OK add=ni:24085.31")
  expect reply.ends_with(" cost=481.71 margin=yes solid=0 Ni=100")
  expect ask(edit furnace, "CHARGE 25000 0:270 35:1800") == "ERR no_charge blocked_by=weight"
}

const melt_down = "0:270 35:1290 12:2100"

// The example recipe's stock and target, with prices.
fn priced_718(seed: u32) -> Furnace {
  var furnace = recipe_before("OPEN OUTER", seed)
  run(edit furnace, "{recipe_prices}; PUMP CHAMBER")
  furnace
}

test "alloy 718's charge is the same for every seed, and comes out as it was forecast" {
  set_time_limit(120s)
  var furnace = priced_718(7), exact = priced_718(0)
  request = "CHARGE 19000 {melt_down} LATE=Ti,Al,Mn,Mg"
  proposal = ask(edit furnace, request)
  expect ask(edit exact, request) == proposal
  expect proposal.contains(" cost=312.07 margin=yes solid=0 ")
  expect field(proposal, "add").split(',').map(portion => portion.cut('.').0).join(",")
    == "nickel:9089,iron:4126,FeCr:2000,chromium:1957,NiNb:1443,moly:555,graphite:6"

  make_charge(edit furnace, proposal, melt_down)
  expect widest_gap(ask(edit furnace, "ESTIMATE"), proposal) <= 0.001
  run(edit furnace, "SAMPLE; WAIT 300")
  expect ask(edit furnace, "READY") == "OK ready=no why=outside_limits low=Ti,Al,Mn,Mg"

  make_charge(edit exact, proposal, melt_down)
  expect widest_gap(ask(edit exact, "ESTIMATE"), proposal) == 0
  status = ask(edit exact, "STATUS")
  expect field(status, "time") == "3690" and field(status, "solid") == "0"
  expect Weight.read(field(status, "melt")) is some(melt) and 19_000 <= melt <= 19_001
  expect ask(edit exact, "COST") == "OK cost=312.07"
}

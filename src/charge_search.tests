// The search isn't certain to succeed, so the seeds here are fixed.
import random
import ./amounts { in_grams }
import ./elements { Element }
import ./prices { Money }
import ./rehearsal { add_by_steps, ask, field, furnace_after, make_charge, run, share, widest_gap }

fn cost_in(reply: Str) -> Money { Money.read(field(reply, "cost")) else panic("not a number") }

// ## Cold charges, against trying every one

// Nickel with some chromium and iron, in whole percents.
data Lot { chromium: Int, iron: Int, grams: Int, price: Int }

// The limits of an element, in whole percents. They're at least 1 apart, so the margin is 0.25.
data Range { low: Int, high: Int }

// Of 200 g, a quarter of a percent is 50 hundredths of a gram.
fn Range.has(self, hundredths: Int, margin: Int) -> Bool {
  200 * @low + margin <= hundredths <= 200 * @high - margin
}

// The least cost in thousandths of any 200 g that can be weighed out in whole grams.
fn least_by_trying(lots: [Lot], chromium: Range, iron: Range, margin: Int) -> Int? {
  var costs = List<Int>()
  for a in 0..=lots[0].grams {
    for b in 0..=lots[1].grams {
      c = 200 - a - b
      if 0 <= c <= lots[2].grams
          and chromium.has(
            a * lots[0].chromium + b * lots[1].chromium + c * lots[2].chromium,
            margin,
          )
          and iron.has(a * lots[0].iron + b * lots[1].iron + c * lots[2].iron, margin) {
        costs.push(a * lots[0].price + b * lots[1].price + c * lots[2].price)
      }
    }
  }

  costs.min()
}

test "no cold charge in whole grams has more margin than the proposed one, or costs less" {
  set_time_limit(120s)
  var rng = random.new(1), verdicts = List<Text>()
  for _ in 0..300 {
    lots = List.filled_by(3, _ => Lot {
      chromium: rng.below(30),
      iron: rng.below(30),
      grams: 50 + rng.below(150),
      price: [0, 1, 1_000][rng.below(3)] * rng.below(1_000),
    })

    ranges = List.filled_by(2, _ => {
      low = 5 + rng.below(10)
      Range { low, high: low + 1 + rng.below(12) }
    })

    var furnace = furnace_after(
      "TARGET Cr={ranges[0].low}..{ranges[0].high} Fe={ranges[1].low}..{ranges[1].high}"
    )
    for at, lot in lots {
      shares = "Cr={lot.chromium} Fe={lot.iron} Ni={100 - lot.chromium - lot.iron}"
      run(edit furnace, "STOCK {at} {lot.grams} {shares}; PRICE {at} {lot.price}")
    }

    reply = ask(edit furnace, "CHARGE 200 0:1")
    expect (reply == "ERR no_charge blocked_by=weight") == (lots.sum(lot => lot.grams) < 200)
    verdict = if reply.starts_with("OK") { field(reply, "margin") } else { "none" }
    verdicts.push(verdict)
    if least_by_trying(lots, ranges[0], ranges[1], 50) is not none { expect verdict == "yes" }
    if least_by_trying(lots, ranges[0], ranges[1], if verdict == "yes" { 50 } else { 0 })
        is some(least) {
      expect verdict != "none" and 10_000 * cost_in(reply).units <= 1_001 * least + 5_000
    }
  }

  for verdict in ["yes", "no", "none"] { expect verdicts.count(it => it == verdict) >= 5 }
}

test "where a trace is all of the cost, a share may be one that only rounds to the margin" {
  var furnace = furnace_after("STOCK ni 30000 Ni=100; STOCK w 9 W=100; PRICE ni 0; PRICE w 1000000")
  run(edit furnace, "TARGET W=0.003..0.007")
  expect ask(edit furnace, "CHARGE 20000 0:1")
    == "OK add=ni:19999.209,w:0.791 cost=791 margin=yes solid=20000 Ni=99.996 W=0.004"
}

// ## Charges that melt

test "carbon is charged for oxygen, though a little of it would do nothing" {
  set_time_limit(120s)
  var furnace = furnace_after("""
    STOCK dirty 30000 Ni=99.95 O=0.05; STOCK clean 30000 Ni=100; STOCK graphite 900 C=100;
    PRICE dirty 5; PRICE clean 35; PRICE graphite 100; TARGET O=..0.02; PUMP CHAMBER; WAIT 300;
    {each("PUMP CHAMBER", "ARGON 100")}
    """)
  proposal = ask(edit furnace, "CHARGE 5000 40:560 13:600")
  expect proposal.contains("graphite:") and field(proposal, "margin") == "yes"
  expect cost_in(proposal) < 26
}

test "a charge is found though a load of the weight itself would all boil away" {
  set_time_limit(120s)
  var furnace =
    furnace_after("NEW 0; STOCK mn 30000 Mn=100; PRICE mn 2; TARGET Mn=99..; PUMP CHAMBER")
  proposal = ask(edit furnace, "CHARGE 100 0:270 30:900")
  make_charge(edit furnace, proposal, "0:270 30:900")
  expect 100 <= furnace.ledger.weight() <= 101 and furnace.ledger.weight_charged() > 2_000
}

test "the weight isn't blamed if some material that stays solid would leave it" {
  set_time_limit(120s)
  var furnace = furnace_after("""
    STOCK ni 30000 Ni=100; STOCK cr 30000 Cr=100; PRICE ni 1; PRICE cr 9; PUMP CHAMBER; TARGET Ni=99..
    """)
  expect ask(edit furnace, "CHARGE 25000 0:270 35:1500") == "ERR no_charge blocked_by=Ni"
  run(edit furnace, "PRICE cr none")
  expect ask(edit furnace, "CHARGE 25000 0:270 35:1500") == "ERR no_charge blocked_by=weight"
}

// Each has its name, its composition and the most grams of it in a known charge.
const drawn_stock: List<(Text, Text, Int)> = [
  ("nickel", "Ni=99.95 O=0.05", 3_000),
  ("FeCr", "Cr=70 Fe=29.4 Si=0.5 C=0.05 N=0.05", 900),
  ("scrap", "Ni=60 Cr=20 Fe=18.9 Mn=1 O=0.1", 2_000),
  ("NiMn", "Ni=40 Mn=60", 200),
  ("aluminum", "Al=100", 30),
  ("graphite", "C=100", 5),
]

// This makes some charge on a copy of the furnace, and sets limits around what it leaves.
test "if some charge would work, one is found that's no dearer, and it comes out as forecast" {
  set_time_limit(120s)
  var rng = random.new(u32(each(0..24))), furnace = furnace_after("NEW 0"), portions = List<Text>()
  for (name, composition, most) in drawn_stock {
    run(edit furnace, "STOCK {name} {2 * most} {composition}; PRICE {name} {1 + rng.below(40)}")
    portions.push("{name}:{most / 3 + rng.below(most / 2)}")
  }

  setting = ["PUMP CHAMBER", "PUMP CHAMBER; WAIT 200; ARGON 20", "VENT"][rng.below(3)]
  run(edit furnace, "POWER 40; WAIT {250 + rng.below(100)}; {setting}")
  (heating, holding) = (200 + rng.below(150), 1 + rng.below(100))
  var known = copy furnace
  add_by_steps(edit known, portions.join(","))
  run(edit known, "POWER 40; WAIT {heating}; POWER 13; WAIT {holding}")

  // It has melted enough to lose something, and it's the full margin inside these limits.
  expect known.ledger.weight() < known.ledger.weight_charged() - 0.1
  reached = ask(edit known, "ESTIMATE")
  limits = Element.all.map(element => {
    middle = share(reached, element)
    width = middle.div(3 + rng.below(30), :floor) + 0.0004
    "{element.symbol}={max(middle - width, 0)}..{middle + width}"
  })

  run(edit furnace, "TARGET {limits.join(" ")}")
  weight = Weight.from_decimal(known.ledger.weight(), :down) else panic("it's in the crucible")
  steps = "40:{heating} 13:{holding}"
  proposal = ask(edit furnace, "CHARGE {weight} {steps}")
  expect field(proposal, "margin") == "yes"
  expect cost_in(proposal) <= cost_in(ask(edit known, "COST"))

  make_charge(edit furnace, proposal, steps)
  status = ask(edit furnace, "STATUS")
  expect widest_gap(ask(edit furnace, "ESTIMATE"), proposal) == 0
  expect field(status, "solid") == field(proposal, "solid")
  expect 0 <= furnace.ledger.weight() - in_grams(weight) <= 1
  expect cost_in(ask(edit furnace, "COST")) == cost_in(proposal)
  expect not ask(edit furnace, "READY").contains("outside_limits")
}

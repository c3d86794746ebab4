// A trim is found, and a light one, where the forecast is far from linear or rounding matters.
import random
import ./amounts { as_float, Share }
import ./elements { Element }
import ./furnace { Furnace }
import ./rehearsal {
  ask, cold, furnace_after, make_trim, molten, ni_cr_charge, proposed_trim, run, share,
}

// ## Oxygen

test "too much oxygen is met with a deoxidizer, if there's time for it to work" {
  var furnace = molten("Ni=99.97 O=0.03")
  run(edit furnace, "STOCK aluminum 900 Al=100; TARGET O=..0.005")
  expect ask(edit furnace, "TRIM 3600").starts_with("OK add=aluminum:")
  expect ask(edit furnace, "TRIM 30") == "ERR no_trim blocked_by=O"
}

test "carbon is proposed for oxygen, though a little of it would do nothing" {
  var furnace = molten("Ni=99.95 O=0.05")
  run(edit furnace, "ARGON 100; STOCK graphite 900 C=100; TARGET O=..0.009")
  expect ask(edit furnace, "TRIM 3600").starts_with("OK add=graphite:")
}

test "a second deoxidizer in stock doesn't hide the trim that the first would make" {
  var furnace = molten("Ni=99.95 O=0.05")
  run(edit furnace, "ARGON 100; STOCK aluminum 900 Al=100; TARGET O=..0.011")
  expect ask(edit furnace, "TRIM 1830").starts_with("OK add=aluminum:")
  run(edit furnace, "STOCK titanium 900 Ti=100")
  expect ask(edit furnace, "TRIM 1830").starts_with("OK add=")
}

test "oxygen isn't diluted with kilograms of metal where a few grams of carbon would do" {
  var furnace = molten("Ni=99.95 O=0.05")
  run(edit furnace, "ARGON 100; STOCK graphite 900 C=100; STOCK nickel 5000 Ni=100")
  run(edit furnace, "TARGET O=..0.042")
  expect proposed_trim(furnace, 600).weights.sum() < 1_000
}

const deoxidizers: List<Text> = ["C=100", "Al=100", "Ti=100", "Fe=25 Si=75", "Ni=85 Mg=15"]

// The limit is set a little above what a known addition leaves. The search isn't certain to
// succeed, so the seeds are fixed.
test "if some deoxidizer would work, a trim is found that isn't much heavier" {
  set_time_limit(120s)
  var rng = random.new(u32(each(0..100)))
  var furnace = molten("Ni=99.95 O=0.05")
  run(edit furnace, "{["PUMP CHAMBER", "ARGON 5", "ARGON 100"][rng.below(3)]}; OPEN OUTER")
  known = rng.below(deoxidizers.size)
  for at, composition in deoxidizers {
    if at == known or rng.below(2) == 0 { run(edit furnace, "STOCK lot-{at} 900 {composition}") }
  }

  grams = 5 + rng.below(300)
  seconds = [180, 600, 1800][rng.below(3)]
  run(edit furnace, "STOCK nickel 5000 Ni=100; TARGET Ni=0..100; LOAD lot-{known} {grams}")
  oxygen = proposed_trim(furnace, seconds).expected[Int(Element.oxygen)]
  run(edit furnace, "UNLOAD; TARGET O=..{oxygen + oxygen.div(20, :ceiling)}")

  // A margin is worth up to 5% of the melt.
  expect as_float(proposed_trim(furnace, seconds).weights.sum()) <= F64(grams + 1_000)
}

// ## The lock's air

test "a melt gets its trim even if just to open the lock would bring it within the limits" {
  var furnace = furnace_after("""
    NEW 0; STOCK m 4000 Ni=99 Mn=1; STOCK NiMn 500 Ni=40 Mn=60; PUMP CHAMBER; ADD m:4000; WAIT 270;
    POWER 35; WAIT 600; POWER 12; WAIT 100; TARGET Mn=0.125..0.3
    """)
  expect ask(edit furnace, "TRIM") == "OK add=none Ni=99.875 Mn=0.125"
  run(edit furnace, "TARGET Mn=0.1251..0.3")
  expect ask(edit furnace, "TRIM") == "OK add=NiMn:6.413 Ni=99.8309 Mn=0.1691"
}

test "if the lock's air is all that a melt needs, its trim is a milligram of what's on the shelf" {
  var furnace = furnace_after("""
    NEW 0; STOCK m 4000 Ni=99 Mn=1; STOCK ni 500 Ni=100; PUMP CHAMBER; ADD m:4000; WAIT 270;
    POWER 35; WAIT 579; POWER 12; WAIT 100; TARGET Mn=0.2836..
    """)
  expect ask(edit furnace, "TRIM 60") == "OK add=none Ni=99.7164 Mn=0.2836"
  run(edit furnace, "TARGET Mn=0.2837..")
  expect ask(edit furnace, "TRIM 60") == "OK add=ni:0.001 Ni=99.7163 Mn=0.2837"
}

// ## Rounding

// It takes a gram of nickel to thin the carbon, and the silicon's first weight rounds the wrong
// way.
test "a trace that ends on its limit isn't thinned further because another share was missed" {
  var furnace = furnace_after("""
    STOCK m 100 Ni=99.8371 Si=0.0821 C=0.0808; STOCK ni 900 Ni=100; STOCK si 900 Si=100; ADD m:100;
    TARGET Si=0.1..0.101 C=..0.08
    """)
  expect proposed_trim(furnace, 30).weights.sum() <= 1
}

// Traces and exact limits make the linear program so ill-conditioned that floats can't solve it.
test "a trim that defeats the solver still gets a reply" {
  var furnace = furnace_after("""
    STOCK a 30000 Al=50 Co=25 O=25; STOCK b 30000 Nb=0.5436 Cu=0.8218 Ni=0.0013 Cr=49.3166 C=49.3167;
    STOCK c 1000000 Cr=0.7896 Co=0.0048 Ni=49.6028 Mg=24.8014 O=24.8014;
    STOCK d 1000000 Mn=13.155 Co=86.845; STOCK e 50.001 Nb=100; STOCK f 1000000 Cu=100;
    STOCK g 1000000 Ti=0.0016 Si=0.0015 Al=99.9969; STOCK h 30000 W=0.0343 Cu=99.9657;
    STOCK i 20000 Mg=0.015 Mo=99.985; STOCK j 51 Co=0.1654 Cu=8.3785 Mo=91.4561;
    STOCK k 0.204 C=100; STOCK l 30000 W=100; STOCK m 30000 C=0.468 O=99.532;
    STOCK n 1000000 Fe=4.7544 Mo=0.029 Co=95.2166; STOCK o 30000 Mo=0.1679 Si=0.3487 N=99.4834;
    STOCK p 1000000 Ti=100; STOCK q 30000 Nb=3.8981 O=96.1019;
    OPEN OUTER; LOAD l 20000; LOAD g 18.562; CLOSE OUTER; OPEN INNER; DROP;
    TARGET Nb=0.0001..0.0001 C=0.0001..0.0001 Mo=0..0 Ni=0..1 O=0.7.. Al=..0.0564 Mg=0.0097..0.0103
      Cu=0.007..0.013 W=89.9167..89.9167 Co=0..1.0001
    """)

  // The room that's left can't dilute the aluminum enough.
  expect ask(edit furnace, "TRIM").starts_with("ERR no_trim blocked_by=")
}

// ## Hot melts

// Nickel with 20% of chromium, which has been heated under vacuum for 20 minutes.
fn hot(kilograms: Int, kilowatts: Int) -> Furnace {
  var furnace = ni_cr_charge(800 * kilograms, 200 * kilograms)
  run(edit furnace, "POWER {kilowatts}; WAIT 1200")
  furnace
}

test "a melt gets its trim, though a little chromium would boil off, or the whole melt would" {
  (kilowatts, seconds) = each((25, 180), (20, 900), (20, 1_800))
  var furnace = hot(1, kilowatts)
  run(edit furnace, "TARGET Cr=19..21")
  proposal = ask(edit furnace, "TRIM {seconds}")
  expect proposal.starts_with("OK add=")
  make_trim(edit furnace, proposal, seconds)
  expect 19 <= share(ask(edit furnace, "ESTIMATE"), :chromium) <= 21
}

// This makes some additions on a copy of the furnace, and sets limits around what they lead to. The
// search isn't certain to succeed, so the seeds are fixed.
test "however much of a melt would boil away, a trim is found that isn't much heavier than one that works" {
  set_time_limit(120s)
  var rng = random.new(u32(each(0..40)))
  var furnace = hot(1 + rng.below(10), 12 + rng.below(14))
  seconds = [180, 600, 900, 1_800, 3_600][rng.below(5)]
  (nickel, chromium) = (1 + rng.below(3_000), 1 + rng.below(3_000))
  var known = copy furnace
  run(edit known, "ADD ni:{nickel},cr:{chromium}; WAIT {seconds - 30}")
  reached = (known.estimate() else return)[Int(Element.chromium)]
  (low, high) = (max(reached - 1, 0), min(reached + 1, 100))

  run(edit furnace, "TARGET Cr={low}..{high}")
  proposal = ask(edit furnace, "TRIM {seconds}")
  expect proposal.starts_with("OK add=")
  most = as_float(furnace.ledger.weight_charged() + furnace.ledger.weight().div(20, :floor))
    + F64(nickel + chromium)
  make_trim(edit furnace, proposal, seconds)
  expect as_float(furnace.ledger.weight_charged()) <= most
  expect low <= share(ask(edit furnace, "ESTIMATE"), :chromium) <= high
}

// ## Random trims

fn random_alloy(edit rng: random.Rng) -> Text {
  var left = 1_000_000, words = ""
  for element in Element.all[1..] {
    if rng.below(3) > 0 { continue }
    parts = rng.below(left / (if element.is_gas() { 1_000 } else { 3.pow(rng.below(6)) }) + 1)
    left -= parts
    words.add("{element.symbol}={Share.units(parts)} ")
  }

  "{words}Ni={Share.units(left)}"
}

// This makes some additions on a copy of the furnace, and sets limits around what they lead to.
test "if some trim would work, one is found, and it can be loaded" (seed: u32, is_hot: Bool) {
  var rng = random.new(seed)
  var furnace = if is_hot {
    molten("Ni=78 Cr=20 Mn=1.9 C=0.09 O=0.01")
  } else {
    cold(random_alloy(edit rng))
  }

  run(edit furnace, "OPEN OUTER")
  var known = List<Text>()
  for lot in 0..=rng.below(12) {
    run(edit furnace, "STOCK lot-{lot} {200 + rng.below(900)} {random_alloy(edit rng)}")
    if rng.below(2) == 0 { known.push("LOAD lot-{lot} {1 + rng.below(200)}") }
  }

  var trimmed = copy furnace
  for load in known { run(edit trimmed, load) }

  run(edit trimmed, "TARGET Ni=0..100")
  reached = proposed_trim(trimmed, 600).expected
  limits = Element.all.map(element => {
    share = reached[Int(element)]
    width = share.div(10 + rng.below(90), :floor) + 0.0002
    "{element.symbol}={max(share - width, 0)}..{min(share + width, 100)}"
  })

  run(edit furnace, "TARGET {limits.join(" ")}")

  for at, weight in proposed_trim(furnace, 600).weights {
    if weight > 0 {
      run(edit furnace, "LOAD {furnace.stock.materials[at].name} {weight}")
    }
  }

  expect ask(edit furnace, "TRIM 600").starts_with("OK add=none ")
}

import random
import ./amounts { Share }
import ./elements { Element }
import ./furnace { Furnace }
import ./rehearsal {
  add_by_steps, ask, furnace_after, make_trim, molten, ni_cr_charge, recipe_before, run,
  sampled_ni_cr, share,
}

fn Furnace.propose_trim(self, seconds_to_pour: SecondsToPour) -> Trim {
  propose(@situation(seconds_to_pour))
}

// A kilogram of cold metal, which loses nothing, so that trims can be worked out by hand.
fn cold(alloy: Str, script: Str = "") -> Furnace {
  var furnace = furnace_after("STOCK charge 1000 {alloy}; {script}")
  add_by_steps(edit furnace, "charge:1000")
  furnace
}

test "a trim aims a margin inside the limits, allowing for its own weight" {
  var furnace = cold("Ni=100", "STOCK FeCr 900 Fe=30 Cr=70; TARGET Cr=9.75..15")
  expect ask(edit furnace, "TRIM") == "OK add=FeCr:166.667 Ni=85.7143 Fe=4.2857 Cr=10"
}

test "a melt within its limits needs nothing" {
  var furnace = cold("Ni=90 Cr=10", "STOCK chromium 900 Cr=100; TARGET Cr=10..15")
  expect ask(edit furnace, "TRIM") == "OK add=none Ni=90 Cr=10"
}

test "too much of an element is diluted, and what that thins out is made up" {
  var furnace = cold("Ni=80 Cr=18 Cu=2", "STOCK nickel 9000 Ni=100; STOCK chromium 900 Cr=100")
  run(edit furnace, "TARGET Cr=17.75..20 Cu=1..1")
  expect ask(edit furnace, "TRIM").ends_with(" Ni=81 Cr=18 Cu=1")
}

test "a richer material is used only as far as what comes with it allows" {
  var furnace = cold("Ni=100", "STOCK dirty 900 Cr=95 C=5; STOCK lean 900 Ni=50 Cr=50")
  run(edit furnace, "TARGET Cr=9.75..15 C=..0.1")
  expect ask(edit furnace, "TRIM").starts_with("OK add=dirty:18.")
  expect ask(edit furnace, "TRIM").ends_with(" Cr=10 C=0.075")
}

test "what's in the lock isn't proposed again" {
  var furnace = cold("Ni=100", "STOCK FeCr 900 Fe=30 Cr=70; TARGET Cr=9.75..15")
  run(edit furnace, "OPEN OUTER; LOAD FeCr 100")
  expect ask(edit furnace, "TRIM").starts_with("OK add=FeCr:66.667 ")
}

test "a trim gives up some margin if the shelf runs short, and fails if even that won't do" {
  var enough = cold("Ni=100", "STOCK FeCr 163 Fe=30 Cr=70; TARGET Cr=9.75..15")
  expect ask(edit enough, "TRIM").starts_with("OK add=FeCr:16")

  var short = cold("Ni=100", "STOCK FeCr 161 Fe=30 Cr=70; TARGET Cr=9.75..15")
  expect ask(edit short, "TRIM") == "ERR no_trim blocked_by=Cr"
}

test "no trim overfills the crucible" {
  var furnace = cold("Cu=100", "STOCK nickel 90000 Ni=100; TARGET Cu=..4")
  expect ask(edit furnace, "TRIM").ends_with(" Ni=96 Cu=4")
  run(edit furnace, "TARGET Cu=..3.999")
  expect ask(edit furnace, "TRIM") == "ERR no_trim blocked_by=Cu"
}

test "when there's no trim, the reply names what the closest attempt leaves outside" {
  (limits, reply) = each(
    ("Cr=10.. O=..0.01", "ERR no_trim blocked_by=O"),
    ("Cr=10.. Fe=..1", "ERR no_trim blocked_by=Fe"),
    ("Mo=1.. W=1..", "ERR no_trim blocked_by=Mo,W"),
  )
  var furnace = cold("Ni=99.9 O=0.1", "STOCK FeCr 900 Fe=30 Cr=70; TARGET {limits}")
  expect ask(edit furnace, "TRIM") == reply
}

test "no element is named if the whole melt would boil away" {
  var furnace = furnace_after(
    "NEW 0; STOCK mg 1000 Mg=100; ADD mg:1000; TARGET Mg=99..; PUMP CHAMBER; POWER 40"
  )
  expect ask(edit furnace, "TRIM 30") == "OK add=none Mg=100"
  expect ask(edit furnace, "TRIM 3600") == "ERR no_trim"
}

test "a trim needs a melt and a target" {
  var furnace = Furnace()
  expect ask(edit furnace, "TRIM") == "ERR crucible_empty"
  furnace = cold("Ni=100")
  expect ask(edit furnace, "TRIM") == "ERR no_target"
}

test "a trim is for a pour from 30 seconds to an hour away" {
  var furnace = recipe_before("ARGON 100")
  run(edit furnace, "ARGON 100; TARGET Ni=50..60")
  expect ask(edit furnace, "TRIM {each(0, 1, 29, 3601)}") == "ERR bad_arguments"
  expect ask(edit furnace, "TRIM {each(30, 3600)}").starts_with("OK add=none ")
}

test "a trim makes up for what's lost since the sample, and what will be by the pour" {
  var furnace = molten("Ni=99 Mn=1")
  run(edit furnace, "STOCK NiMn 2000 Ni=40 Mn=60; TARGET Mn=0.9..1.3; SAMPLE; WAIT 300")
  soon = furnace.propose_trim(60).weights[1]
  later = furnace.propose_trim(300).weights[1]
  expect later > soon + 30

  add_by_steps(edit furnace, "NiMn:{later}")
  run(edit furnace, "WAIT 270")
  expect ask(edit furnace, "POUR").contains(" within_limits=yes ")
}

test "too much oxygen is met with a deoxidizer, if there's time for it to work" {
  var furnace = molten("Ni=99.97 O=0.03")
  run(edit furnace, "STOCK aluminum 900 Al=100; TARGET O=..0.005")
  expect ask(edit furnace, "TRIM 3600").starts_with("OK add=aluminum:")
  expect ask(edit furnace, "TRIM 30") == "ERR no_trim blocked_by=O"
}

test "carbon is proposed for oxygen, though a little of it would do nothing" {
  var furnace = molten("Ni=99.95 O=0.05")
  run(edit furnace, "ARGON 100; STOCK graphite 900 C=100; TARGET O=..0.009")
  expect ask(edit furnace, "TRIM 3600").starts_with("OK add=graphite:")
}

test "a second deoxidizer in stock doesn't hide the trim that the first would make" {
  var furnace = molten("Ni=99.95 O=0.05")
  run(edit furnace, "ARGON 100; STOCK aluminum 900 Al=100; TARGET O=..0.011")
  expect ask(edit furnace, "TRIM 1830").starts_with("OK add=aluminum:")
  run(edit furnace, "STOCK titanium 900 Ti=100")
  expect ask(edit furnace, "TRIM 1830").starts_with("OK add=")
}

test "oxygen isn't diluted with kilograms of metal where a few grams of carbon would do" {
  var furnace = molten("Ni=99.95 O=0.05")
  run(edit furnace, "ARGON 100; STOCK graphite 900 C=100; STOCK nickel 5000 Ni=100")
  run(edit furnace, "TARGET O=..0.042")
  expect furnace.propose_trim(600).weights.sum() < 1_000
}

test "a melt gets its trim even if just to open the lock would bring it within the limits" {
  var furnace = furnace_after("""
    NEW 0; STOCK m 4000 Ni=99 Mn=1; STOCK NiMn 500 Ni=40 Mn=60; PUMP CHAMBER; ADD m:4000; WAIT 270;
    POWER 35; WAIT 600; POWER 12; WAIT 100; TARGET Mn=0.125..0.3
    """)
  expect ask(edit furnace, "TRIM") == "OK add=none Ni=99.875 Mn=0.125"
  run(edit furnace, "TARGET Mn=0.1251..0.3")
  expect ask(edit furnace, "TRIM") == "OK add=NiMn:6.413 Ni=99.8309 Mn=0.1691"
}

// Traces and exact limits make the linear program so ill-conditioned that floats can't solve it.
test "a trim that defeats the solver still gets a reply" {
  var furnace = furnace_after("""
    STOCK a 30000 Al=50 Co=25 O=25; STOCK b 30000 Nb=0.5436 Cu=0.8218 Ni=0.0013 Cr=49.3166 C=49.3167;
    STOCK c 1000000 Cr=0.7896 Co=0.0048 Ni=49.6028 Mg=24.8014 O=24.8014;
    STOCK d 1000000 Mn=13.155 Co=86.845; STOCK e 50.001 Nb=100; STOCK f 1000000 Cu=100;
    STOCK g 1000000 Ti=0.0016 Si=0.0015 Al=99.9969; STOCK h 30000 W=0.0343 Cu=99.9657;
    STOCK i 20000 Mg=0.015 Mo=99.985; STOCK j 51 Co=0.1654 Cu=8.3785 Mo=91.4561;
    STOCK k 0.204 C=100; STOCK l 30000 W=100; STOCK m 30000 C=0.468 O=99.532;
    STOCK n 1000000 Fe=4.7544 Mo=0.029 Co=95.2166; STOCK o 30000 Mo=0.1679 Si=0.3487 N=99.4834;
    STOCK p 1000000 Ti=100; STOCK q 30000 Nb=3.8981 O=96.1019;
    OPEN OUTER; LOAD l 20000; LOAD g 18.562; CLOSE OUTER; OPEN INNER; DROP;
    TARGET Nb=0.0001..0.0001 C=0.0001..0.0001 Mo=0..0 Ni=0..1 O=0.7.. Al=..0.0564 Mg=0.0097..0.0103
      Cu=0.007..0.013 W=89.9167..89.9167 Co=0..1.0001
    """)

  // The room that's left can't dilute the aluminum enough.
  expect ask(edit furnace, "TRIM").starts_with("ERR no_trim blocked_by=")
}

// ## What margins may add

test "a melt that lacks only magnesium gets only that, and can then be poured" {
  var furnace = furnace_after("""
    NEW 0; STOCK m 10000 Ni=97.651 Ti=1.14 Al=0.79 Si=0.34 C=0.079; STOCK ni 5000 Ni=100;
    STOCK NiMg 200 Ni=85 Mg=15; PUMP CHAMBER; ADD m:10000; WAIT 270; ARGON 100; POWER 35; WAIT 900;
    POWER 12; WAIT 600; SAMPLE; WAIT 300;
    TARGET Ti=0.65..1.15 Al=0.2..0.8 Si=0.15..0.35 C=0.02..0.08 Mg=0.002..0.01
    """)
  expect ask(edit furnace, "TRIM").starts_with("OK add=NiMg:2.793 ")
  run(edit furnace, "ADD NiMg:2.793; WAIT 150")
  expect ask(edit furnace, "READY") == "OK ready=yes"
  expect ask(edit furnace, "POUR").contains(" within_limits=yes ")
}

// The dear margins are no more worth having if the shelf has too little nickel to reach them.
test "cheap margins are had, and nothing is added for those that would each take over 5%" {
  var furnace = cold(
    "Ni=76.751 Cr=20.9 Ti=1.14 Al=0.79 Si=0.34 C=0.079",
    "STOCK ni {each(5_000, 40)} Ni=100; STOCK mn 100 Mn=100",
  )
  run(
    edit furnace,
    "TARGET Cr=19..21 Ti=0.65..1.15 Al=0.2..0.8 Si=0.15..0.35 C=0.02..0.08 Mn=0.1..0.3",
  )
  proposal = ask(edit furnace, "TRIM")
  expect proposal.starts_with("OK add=ni:5.718,mn:1.511 ")
  expect share(proposal, :chromium) == 20.75 and share(proposal, :manganese) == 0.15
}

test "a margin that's too dear isn't given away for nothing" {
  var furnace = cold("Co=69.22 Cr=30.3 Ni=0.48", "STOCK ni 900 Ni=100; STOCK co 900 Co=100")
  run(edit furnace, "TARGET Cr=27..30 Ni=..0.5")
  expect ask(edit furnace, "TRIM").starts_with("OK add=co:18.487 ")
}

// It takes a gram of nickel to thin the carbon, and the silicon's first weight rounds the wrong
// way.
test "a trace that ends on its limit isn't thinned further because another share was missed" {
  var furnace = furnace_after("""
    STOCK m 100 Ni=99.8371 Si=0.0821 C=0.0808; STOCK ni 900 Ni=100; STOCK si 900 Si=100; ADD m:100;
    TARGET Si=0.1..0.101 C=..0.08
    """)
  expect furnace.propose_trim(30).weights.sum() <= 1
}

test "margins that are each cheap add no more than 5% between them" {
  var furnace = cold(
    "Ni=94.03 Cr=1.99 Mo=1.99 W=1.99",
    "STOCK a 500 Ni=80 Cr=20; STOCK b 500 Ni=80 Mo=20; STOCK c 500 Ni=80 W=20",
  )
  run(edit furnace, "TARGET Cr=2..4 Mo=2..4 W=2..4")
  expect 39 <= furnace.propose_trim(180).weights.sum() <= 52.2
}

// The margin takes 25.9 g, which is over 5% of 400 g and under 5% of 1,000 g.
test "the 5% is of what's in the crucible, without the lock" {
  var furnace = furnace_after("""
    NEW 0; STOCK m 1000 Ni=89.9 Cr=10.1; STOCK ni 5000 Ni=100; TARGET Cr=5..10; ADD m:400;
    OPEN OUTER; LOAD m 600
    """)
  expect ask(edit furnace, "TRIM") == "OK add=ni:9.997 Ni=90 Cr=10"
  run(edit furnace, "ADD none")
  expect ask(edit furnace, "TRIM") == "OK add=ni:35.897 Ni=90.25 Cr=9.75"
}

// ## Strays

test "a stainless steel is thinned with iron, and with copper only if there's no iron" {
  (stock, proposal) = each(
    ("cu 500 Cu=100; STOCK fe 500 Fe=100", "OK add=fe:63.291 Ni=8.4643 Fe=71.7857 Cr=19.75"),
    ("fe 500 Fe=100; STOCK cu 500 Cu=100", "OK add=fe:63.291 Ni=8.4643 Fe=71.7857 Cr=19.75"),
    ("cu 500 Cu=100", "OK add=cu:63.291 Ni=8.4643 Fe=65.8333 Cr=19.75 Cu=5.9524"),
  )
  var furnace = cold("Fe=70 Cr=21 Ni=9", "STOCK {stock}; TARGET Cr=18..20 Ni=8..10.5")
  expect ask(edit furnace, "TRIM") == proposal
}

test "a nickel alloy isn't thinned with graphite to save a fraction of a gram" {
  var furnace = sampled_ni_cr()
  run(edit furnace, "STOCK graphite 1000 C=100; STOCK tungsten 1000 W=100; TARGET Cr=19..21")
  expect ask(edit furnace, "TRIM") == "OK add=ni:408.692 Ni=79.2528 Cr=20.7472"
}

test "an element is a stray only if it has no limit and is under 1% of the estimate" {
  (alloy, limit, material) = each(
    ("Fe=78.0001 Cr=21 Cu=0.9999", "", "mixed"),
    ("Fe=78 Cr=21 Cu=1", "", "cu"),
    ("Fe=79 Cr=21", "Cu=..50", "cu"),
    ("Fe=79 Cr=21", "Cu=0..100", "mixed"),
  )
  var furnace = cold(alloy, "STOCK cu 500 Cu=100; STOCK mixed 500 Fe=99 Cr=1")
  run(edit furnace, "TARGET Cr=18..20 {limit}")
  expect ask(edit furnace, "TRIM").starts_with("OK add={material}:")
}

test "what's in the lock isn't part of the estimate that decides what's a stray" {
  var furnace = furnace_after("""
    NEW 0; STOCK m 1000 Fe=79 Cr=21; STOCK cu 500 Cu=100; STOCK mixed 500 Fe=99 Cr=1; ADD m:1000;
    TARGET Cr=18..20; OPEN OUTER; LOAD cu 20
    """)
  expect ask(edit furnace, "TRIM") == "OK add=mixed:45.6 Fe=78.3731 Cr=19.75 Cu=1.8769"
  run(edit furnace, "ADD none")
  expect ask(edit furnace, "TRIM") == "OK add=cu:43.291 Fe=74.2976 Cr=19.75 Cu=5.9524"
}

test "the shelf and the crucible go by a stray's real grams" {
  var furnace = cold("Cu=100", "STOCK nickel 24000 Ni=100; TARGET Cu=..4")
  expect ask(edit furnace, "TRIM").ends_with(" Ni=96 Cu=4")
}

// ## Hot melts

// Nickel with 20% of chromium, which has been heated under vacuum for 20 minutes.
fn hot(kilograms: Int, kilowatts: Int) -> Furnace {
  var furnace = ni_cr_charge(800 * kilograms, 200 * kilograms)
  run(edit furnace, "POWER {kilowatts}; WAIT 1200")
  furnace
}

test "a melt gets its trim, though a little chromium would boil off, or the whole melt would" {
  (kilowatts, seconds) = each((25, 180), (20, 900), (20, 1_800))
  var furnace = hot(1, kilowatts)
  run(edit furnace, "TARGET Cr=19..21")
  proposal = ask(edit furnace, "TRIM {seconds}")
  expect proposal.starts_with("OK add=")
  make_trim(edit furnace, proposal, seconds)
  expect 19 <= share(ask(edit furnace, "ESTIMATE"), :chromium) <= 21
}

// This makes some additions on a copy of the furnace, and sets limits around what they lead to. The
// search isn't certain to succeed, so the seeds are fixed.
test "however much of a melt would boil away, a trim is found that isn't much heavier than one that works" {
  set_time_limit(120s)
  var rng = random.new(u32(each(0..40)))
  var furnace = hot(1 + rng.below(10), 12 + rng.below(14))
  seconds = [180, 600, 900, 1_800, 3_600][rng.below(5)]
  (nickel, chromium) = (1 + rng.below(3_000), 1 + rng.below(3_000))
  var known = copy furnace
  run(edit known, "ADD ni:{nickel},cr:{chromium}; WAIT {seconds - 30}")
  reached = (known.estimate() else return)[Int(Element.chromium)]
  (low, high) = (max(reached - 1, 0), min(reached + 1, 100))

  run(edit furnace, "TARGET Cr={low}..{high}")
  proposal = ask(edit furnace, "TRIM {seconds}")
  expect proposal.starts_with("OK add=")
  most = as_float(furnace.ledger.weight_charged() + furnace.ledger.weight().div(20, :floor))
    + F64(nickel + chromium)
  make_trim(edit furnace, proposal, seconds)
  expect as_float(furnace.ledger.weight_charged()) <= most
  expect low <= share(ask(edit furnace, "ESTIMATE"), :chromium) <= high
}

// ## Narrow limits

// Makes the proposed trim through the lock, which takes 30 of the 180 seconds until the pour. The
// limits are 3% either side of each share.
fn at_time_for_pour(seed: u32, setting: Str) -> Furnace {
  var furnace = molten("Ni=79 Cr=20 Mn=1", seed)
  run(edit furnace, "STOCK NiMn 2000 Ni=40 Mn=60; STOCK NiMg 2000 Ni=85 Mg=15; SAMPLE; WAIT 300")
  run(edit furnace, "TARGET Mn=0.97..1.03 Mg=0.0291..0.0309; {setting}")
  weights = furnace.propose_trim(180).weights
  run(edit furnace, "OPEN OUTER; LOAD NiMn {weights[1]}")
  add_by_steps(edit furnace, "NiMg:{weights[2]}")
  run(edit furnace, "WAIT 150")
  furnace
}

test "under argon or vacuum, a trim that goes through the lock meets narrow limits" {
  var furnace = at_time_for_pour(u32(each(0..10)), each("ARGON 100", "PUMP CHAMBER"))
  expect ask(edit furnace, "POUR").starts_with("OK ")
}

// ## Random trims

fn random_alloy(edit rng: random.Rng) -> Text {
  var left = 1_000_000, words = ""
  for element in Element.all[1..] {
    if rng.below(3) > 0 { continue }
    parts = rng.below(left / (if element.is_gas() { 1_000 } else { 3.pow(rng.below(6)) }) + 1)
    left -= parts
    words.add("{element.symbol}={Share.units(parts)} ")
  }

  "{words}Ni={Share.units(left)}"
}

// This makes some additions on a copy of the furnace, and sets limits around what they lead to.
test "if some trim would work, one is found, and it can be loaded" (seed: u32, is_hot: Bool) {
  var rng = random.new(seed)
  var furnace = if is_hot {
    molten("Ni=78 Cr=20 Mn=1.9 C=0.09 O=0.01")
  } else {
    cold(random_alloy(edit rng))
  }

  run(edit furnace, "OPEN OUTER")
  var known = List<Text>()
  for lot in 0..=rng.below(12) {
    run(edit furnace, "STOCK lot-{lot} {200 + rng.below(900)} {random_alloy(edit rng)}")
    if rng.below(2) == 0 { known.push("LOAD lot-{lot} {1 + rng.below(200)}") }
  }

  var trimmed = copy furnace
  for load in known { run(edit trimmed, load) }

  run(edit trimmed, "TARGET Ni=0..100")
  reached = trimmed.propose_trim(600).expected
  limits = Element.all.map(element => {
    share = reached[Int(element)]
    width = share.div(10 + rng.below(90), :floor) + 0.0002
    "{element.symbol}={max(share - width, 0)}..{min(share + width, 100)}"
  })

  run(edit furnace, "TARGET {limits.join(" ")}")

  for at, weight in furnace.propose_trim(600).weights {
    if weight > 0 {
      run(edit furnace, "LOAD {furnace.stock.materials[at].name} {weight}")
    }
  }

  expect ask(edit furnace, "TRIM 600").starts_with("OK add=none ")
}

const deoxidizers: List<Text> = ["C=100", "Al=100", "Ti=100", "Fe=25 Si=75", "Ni=85 Mg=15"]

// The limit is set a little above what a known addition leaves. The search isn't certain to
// succeed, so the seeds are fixed.
test "if some deoxidizer would work, a trim is found that isn't much heavier" {
  set_time_limit(120s)
  var rng = random.new(u32(each(0..100)))
  var furnace = molten("Ni=99.95 O=0.05")
  run(edit furnace, "{["PUMP CHAMBER", "ARGON 5", "ARGON 100"][rng.below(3)]}; OPEN OUTER")
  known = rng.below(deoxidizers.size)
  for at, composition in deoxidizers {
    if at == known or rng.below(2) == 0 { run(edit furnace, "STOCK lot-{at} 900 {composition}") }
  }

  grams = 5 + rng.below(300)
  seconds = [180, 600, 1800][rng.below(3)]
  run(edit furnace, "STOCK nickel 5000 Ni=100; TARGET Ni=0..100; LOAD lot-{known} {grams}")
  oxygen = furnace.propose_trim(seconds).expected[Int(Element.oxygen)]
  run(edit furnace, "UNLOAD; TARGET O=..{oxygen + oxygen.div(20, :ceiling)}")

  // A margin is worth up to 5% of the melt.
  expect as_float(furnace.propose_trim(seconds).weights.sum()) <= F64(grams + 1_000)
}

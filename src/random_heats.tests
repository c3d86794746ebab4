// Random heats, which src/witness.tests holds to the rules.
import random
import ./witness { Milestone, Witness }

// Some of these make no sense as alloys, but a caller can stock them.
const stock = """
  STOCK a 40000 Ni=78 Cr=19.9 Mn=1 Al=1 C=0.05 O=0.03 N=0.02; STOCK b 40000 Mg=100;
  STOCK c 40000 O=60 N=40; STOCK d 40000 W=50 C=50; TARGET Ni=70..80 Mn=0.5..1 Mg=..1
  """

const routines: List<Text> = [
  "OPEN OUTER",
  "OPEN INNER",
  "CLOSE OUTER",
  "CLOSE INNER",
  "PUMP LOCK",
  "UNLOAD",
  "DROP",
  "PUMP CHAMBER",
  "ARGON 50",
  "VENT",
  "POWER 0",
  "POWER 13",
  "POWER 40",
  "WAIT 1",
  "WAIT 300",
  "POWER 40; WAIT 1800",
  "SAMPLE",
  "SAMPLE; WAIT 300",
  "ESTIMATE",
  "TRIM 30",
  "POUR",
  "POUR OVERRIDE",
  "LOAD a 9000",
]

// After each move of a heat, the next of these is tried as an ADD.
const add_lists: List<Text> = ["a:51", "none", "a:9000,b:0.001,a:51", "c:51,d:12500", "a:51,tin:5"]

type Routine = Int where 0 <= it < routines.size

// A caller sends a routine, or drops some of one of the lots that were stocked.
type Move = routine(Routine) | add(lot: Lot, size: Amount)
type Lot = a | b | c | d

table Amount | weight: Str {
  speck      | "0.001"
  lump       | "51"
  half       | "12500"
  full       | "25000"
}

fn Move.script(self) -> Text {
  match self {
    :routine(at) => routines[at]
    :add(lot, size) => "CLOSE INNER; OPEN OUTER; LOAD {lot.name} {size.weight}; CLOSE OUTER; PUMP LOCK; WAIT 30; OPEN INNER; DROP"
  }
}

test "whatever callers do, the rules hold" (moves: [Move; 16]) {
  set_time_limit(120s)
  var witness = Witness {}
  witness.send(stock)
  for done, move in moves {
    witness.send(move.script())
    witness.try_addition(add_lists[done % add_lists.size])
  }
}

// Moves from a cold start hardly ever reach a lab result, so these heats begin with a melt.
const melt_down = """
  STOCK NiMn 2000 Ni=40 Mn=60; STOCK chromium 600 Cr=100; OPEN OUTER; LOAD a 12000; CLOSE OUTER;
  OPEN INNER; DROP; CLOSE INNER; PUMP CHAMBER; WAIT 300; POWER 40; WAIT 850; POWER 13; WAIT 300
  """

const refining_routines: List<Text> = [
  "SAMPLE",
  "SAMPLE; WAIT 299",
  "SAMPLE; WAIT 300",
  "WAIT 1",
  "WAIT 120",
  "WAIT 600",
  "ARGON 50",
  "PUMP CHAMBER",
  "TARGET Ni=70..80 Mn=0.5..1 Mg=..1",
  "TARGET Cr=20.5..22 Mn=0.8..0.9",
  "CLOSE INNER; OPEN OUTER; LOAD a 700; CLOSE OUTER; PUMP LOCK; WAIT 30; OPEN INNER; DROP; WAIT 200",
  "POUR",
]

// Most moves are ones that a melter would take, and the rest are any at all.
fn refine_at_random(seed: u32) -> Set<Milestone> {
  var rng = random.new(seed), witness = Witness {}
  witness.send("NEW {seed}; {stock}; {melt_down}")
  for done in 0..24 {
    match rng.below(20) {
      0 => {
        lot = Lot.all[rng.below(Lot.all.size)]
        witness.send(Move.add(lot, Amount.all[rng.below(Amount.all.size)]).script())
      }
      1..=3 => witness.send(routines[rng.below(routines.size)])
      4..=6 => witness.make_trim()
      else => witness.send(refining_routines[rng.below(refining_routines.size)])
    }

    witness.try_addition(add_lists[done % add_lists.size])
  }

  witness.reached
}

test "however callers refine a melt, the rules hold" (seed: u32) {
  set_time_limit(120s)
  _ = refine_at_random(seed)
}

// Without this, a change could keep those heats from getting anywhere, and they'd still pass.
test "random heats often reach each stage that a rule is about" {
  set_time_limit(120s)
  heats = List.filled_by(40, seed => refine_at_random(u32(seed)))
  for milestone in Milestone.all { expect heats.count(reached => reached.has(milestone)) >= 8 }
}

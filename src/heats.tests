// Whole heats, checked by what a caller can see.
import random
import ./furnace { Furnace }
import ./rehearsal { ask, field, find_field, portions_in, recipe, requests_in }
import ./witness { Milestone, Witness }

const cheapest_recipe: [u8] = embed "../examples/alloy-718-cheapest.txt"

// Expects each request to be accepted and the ingot to be good, and returns the replies.
fn work_recipe(requests: [Text]) -> List<Text> {
  var furnace = Furnace()
  replies = requests.map(request => ask(edit furnace, request))
  expect replies.all(reply => reply.starts_with("OK"))
  expect replies.any(reply => reply.contains(" within_limits=yes "))
  replies
}

test "the first example recipe loads the trim that's proposed, and pours a good ingot" {
  set_time_limit(120s)
  requests = requests_in(recipe)
  proposals = work_recipe(requests).filter(reply => reply.starts_with("OK add="))
  expect proposals.size == 1
  portions = portions_in(field(proposals[0], "add"))
  expect not portions.is_empty()
  for (name, weight) in portions { expect requests.has("LOAD {name} {weight}") }
}

test "the second makes its charge and its trim by one ADD each, and pours a good ingot" {
  set_time_limit(120s)
  requests = requests_in(cheapest_recipe)
  replies = work_recipe(requests)
  proposed = replies.filter_map(reply => find_field(reply, "add"))
  expect proposed.size == 2
  expect requests.filter(line => line.starts_with("ADD ")).join("\n")
    == proposed.map(additions => "ADD {additions}").join("\n")

  // Each ADD comes straight after its proposal.
  expect proposed.map(additions => {
    at = replies.find_where(reply => reply.contains(additions)) else panic("it came from a reply")
    replies[at + 1]
  }) == ["OK time=30", "OK time=4020"]

  expect replies[replies.size - 2].starts_with("OK weight=19986.164 within_limits=yes Ni=50.252 ")
  expect replies.last() == "OK cost=332.37"
}

// Some of these make no sense as alloys, but a caller can stock them.
const stock = """
  STOCK a 40000 Ni=78 Cr=19.9 Mn=1 Al=1 C=0.05 O=0.03 N=0.02; STOCK b 40000 Mg=100;
  STOCK c 40000 O=60 N=40; STOCK d 40000 W=50 C=50; TARGET Ni=70..80 Mn=0.5..1 Mg=..1
  """

const routines: List<Text> = [
  "OPEN OUTER",
  "OPEN INNER",
  "CLOSE OUTER",
  "CLOSE INNER",
  "PUMP LOCK",
  "UNLOAD",
  "DROP",
  "PUMP CHAMBER",
  "ARGON 50",
  "VENT",
  "POWER 0",
  "POWER 13",
  "POWER 40",
  "WAIT 1",
  "WAIT 300",
  "POWER 40; WAIT 1800",
  "SAMPLE",
  "SAMPLE; WAIT 300",
  "ESTIMATE",
  "TRIM 30",
  "POUR",
  "POUR OVERRIDE",
  "LOAD a 9000",
]

// After each step of a heat, the next of these is tried as an ADD.
const add_lists: List<Text> = ["a:51", "none", "a:9000,b:0.001,a:51", "c:51,d:12500", "a:51,tin:5"]

type Routine = Int where 0 <= it < routines.size
type Step = routine(Routine) | add(material: Material, size: Amount)
type Material = a | b | c | d

table Amount | weight: Str {
  speck      | "0.001"
  lump       | "51"
  half       | "12500"
  full       | "25000"
}

fn Step.script(self) -> Text {
  match self {
    :routine(at) => routines[at]
    :add(material, size) => "CLOSE INNER; OPEN OUTER; LOAD {material.name} {size.weight}; CLOSE OUTER; PUMP LOCK; WAIT 30; OPEN INNER; DROP"
  }
}

test "whatever callers do, the rules hold" (steps: [Step; 16]) {
  set_time_limit(120s)
  var witness = Witness {}
  witness.send(stock)
  for done, step in steps {
    witness.send(step.script())
    witness.try_addition(add_lists[done % add_lists.size])
  }
}

// Steps from a cold start hardly ever reach a lab result, so these heats begin with a melt.
const melt_down = """
  STOCK NiMn 2000 Ni=40 Mn=60; STOCK chromium 600 Cr=100; OPEN OUTER; LOAD a 12000; CLOSE OUTER;
  OPEN INNER; DROP; CLOSE INNER; PUMP CHAMBER; WAIT 300; POWER 40; WAIT 850; POWER 13; WAIT 300
  """

const refining_routines: List<Text> = [
  "SAMPLE",
  "SAMPLE; WAIT 299",
  "SAMPLE; WAIT 300",
  "WAIT 1",
  "WAIT 120",
  "WAIT 600",
  "ARGON 50",
  "PUMP CHAMBER",
  "TARGET Ni=70..80 Mn=0.5..1 Mg=..1",
  "TARGET Cr=20.5..22 Mn=0.8..0.9",
  "CLOSE INNER; OPEN OUTER; LOAD a 700; CLOSE OUTER; PUMP LOCK; WAIT 30; OPEN INNER; DROP; WAIT 200",
  "POUR",
]

// Most steps are ones that a melter would take, and the rest are any at all.
fn refine_at_random(seed: u32) -> Set<Milestone> {
  var rng = random.new(seed), witness = Witness {}
  witness.send("NEW {seed}; {stock}; {melt_down}")
  for done in 0..24 {
    match rng.below(20) {
      0 => {
        material = Material.all[rng.below(Material.all.size)]
        witness.send(Step.add(material, Amount.all[rng.below(Amount.all.size)]).script())
      }
      1..=3 => witness.send(routines[rng.below(routines.size)])
      4..=6 => witness.make_trim()
      else => witness.send(refining_routines[rng.below(refining_routines.size)])
    }

    witness.try_addition(add_lists[done % add_lists.size])
  }

  witness.reached
}

test "however callers refine a melt, the rules hold" (seed: u32) {
  set_time_limit(120s)
  _ = refine_at_random(seed)
}

// Without this, a change could keep those heats from getting anywhere, and they'd still pass.
test "random heats often reach each stage that a rule is about" {
  set_time_limit(120s)
  heats = List.filled_by(40, seed => refine_at_random(u32(seed)))
  for milestone in Milestone.all { expect heats.count(reached => reached.has(milestone)) >= 8 }
}

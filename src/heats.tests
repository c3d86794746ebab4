// Whole heats, checked by what a caller can see.
import ./amounts { Grams }
import ./furnace { Furnace }
import ./rehearsal { ask, furnace_after }

const recipe: [u8] = embed "../examples/alloy-718.txt"

test "the example recipe makes the trim that's proposed, and pours a good ingot" {
  var furnace = Furnace(), replies = List<Text>()
  text = recipe.utf8_lossy()
  for line in text.lines() {
    if not line.is_blank() and not line.starts_with("#") { replies.push(ask(edit furnace, line)) }
  }

  expect replies.all(reply => reply.starts_with("OK"))
  expect replies.any(reply => reply.contains(" within_limits=yes "))

  proposal = replies.first_where(reply => reply.starts_with("OK add=")) else panic("no trim")
  for addition in field(proposal, "add").split(',') {
    expect text.contains("LOAD {addition.replace(":", " ")}\n")
  }
}

fn field(reply: Str, key: Str) -> Text {
  value =
    reply.words().list().first_where(word => word.starts_with("{key}=")) else panic("no {key}")
  value[key.size + 1..]
}

fn grams(reply: Str, key: Str) -> Grams { Grams.read(field(reply, key)) else panic("not a number") }

// Some of these make no sense as alloys, but a caller can stock them.
const stock = """
  STOCK a 40000 Ni=78 Cr=19.9 Mn=1 Al=1 C=0.05 O=0.03 N=0.02; STOCK b 40000 Mg=100;
  STOCK c 40000 O=60 N=40; STOCK d 40000 W=50 C=50; TARGET Ni=70..80 Mn=0.5..1 Mg=..1
  """

const routines: List<Text> = [
  "OPEN OUTER",
  "OPEN INNER",
  "CLOSE OUTER",
  "CLOSE INNER",
  "PUMP LOCK",
  "UNLOAD",
  "DROP",
  "PUMP CHAMBER",
  "ARGON 50",
  "VENT",
  "POWER 0",
  "POWER 13",
  "POWER 40",
  "WAIT 1",
  "WAIT 300",
  "POWER 40; WAIT 1800",
  "SAMPLE",
  "SAMPLE; WAIT 300",
  "ESTIMATE",
  "TRIM 20",
  "POUR",
  "POUR OVERRIDE",
  "LOAD a 9000",
]

type Routine = Int where 0 <= it < routines.size
type Step = routine(Routine) | add(material: Material, size: Amount)
type Material = a | b | c | d

table Amount | weight: Str {
  speck      | "0.001"
  lump       | "51"
  half       | "12500"
  full       | "25000"
}

fn Step.script(self) -> Text {
  match self {
    :routine(at) => routines[at]
    :add(material, size) => "CLOSE INNER; OPEN OUTER; LOAD {material.name} {size.weight}; CLOSE OUTER; PUMP LOCK; WAIT 30; OPEN INNER; DROP"
  }
}

// The grams that have left the shelf and the lock are all in the accounts, which add up.
fn check_accounts(edit furnace: Furnace) {
  var used: Grams = 160_000, charged: Grams = 0, in_crucible: Grams = 0
  for line in ask(edit furnace, "SHELF").lines()[1..] {
    used -= grams(line, "on_shelf") + grams(line, "in_lock")
  }

  for line in ask(edit furnace, "BALANCE").lines()[1..] {
    places =
      ["solid", "melt", "samples", "vapor", "gas", "slag", "ingot"].map(key => grams(line, key))
    expect places.sum() == grams(line, "charged")
    charged += grams(line, "charged")
    in_crucible += places[0] + places[1]
  }

  expect charged == used and in_crucible <= 25_000
}

test "whatever callers do, the rules hold" (steps: [Step; 16]) {
  set_time_limit(120s)
  var furnace = furnace_after(stock)
  for step in steps {
    for line in step.script().split(';') {
      before = copy furnace
      was_ready = line == "POUR" and ask(edit furnace, "READY") == "OK ready=yes"
      is_accepted = ask(edit furnace, line).starts_with("OK")
      if not is_accepted { expect furnace == before }
      if line == "POUR" { expect is_accepted == was_ready }
    }

    check_accounts(edit furnace)

    // Full power holds 2,240 °C, and a melt that freezes all at once gives out 300 degrees more.
    expect 19.9 < furnace.temperature < 2550
  }
}

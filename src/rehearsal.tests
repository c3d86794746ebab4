// Helpers for the tests that work a furnace by its commands, with no server.
import ./amounts { Share }
import ./commands
import ./elements { Element }
import ./forecast { SecondsToPour }
import ./furnace { default_seed, Furnace }
import ./protocol
import ./queries
import ./trim { Trim }

pub const recipe: [u8] = embed "../examples/alloy-718.txt"

pub const small_stock = """
  STOCK ni 10000 Ni=100; STOCK cr 10000 Cr=100; STOCK scrap 3000 Ni=80 Cr=20;
  PRICE ni 20; PRICE cr 10; PRICE scrap 8; TARGET Ni=70..80 Cr=20..30
  """

pub const recipe_prices = """
  PRICE nickel 18; PRICE iron 1.5; PRICE FeCr 4; PRICE chromium 11; PRICE NiNb 55; PRICE moly 60;
  PRICE titanium 15; PRICE aluminum 3; PRICE graphite 2; PRICE NiMn 12; PRICE NiMg 25
  """

// Returns the reply to one request. Unlike the server, this keeps whatever a refused command did.
pub fn ask(edit furnace: Furnace, line: Str) -> Text {
  reply = match protocol.parse(line) {
    :query(query) => queries.answer(furnace, query)
    :command(command) => commands.run(edit furnace, command)
  } catch refusal {
    "ERR {refusal.name}"
  }

  reply
}

// Runs requests that are separated by semicolons, and expects each to be accepted. There may be
// none.
pub fn run(edit furnace: Furnace, script: Str) {
  for line in script.split(';') {
    if line.is_blank() { continue }
    reply = ask(edit furnace, line)
    if not reply.starts_with("OK") { panic("{line}: {reply}") }
  }
}

pub fn furnace_after(script: Str) -> Furnace {
  var furnace = Furnace()
  run(edit furnace, script)
  furnace
}

// A recipe's lines, without its comments and blank lines.
pub fn requests_in(text: [u8]) -> List<Text> {
  lines = text.utf8_lossy()
  lines.lines().filter(line => not line.is_blank() and not line.starts_with("#")).map(it => copy it)
}

// Runs the example recipe up to the first line that says this, and not that line.
pub fn recipe_before(request: Str, seed: u32 = 7) -> Furnace {
  requests = requests_in(recipe)
  end = requests.find_where(it => it == request) else panic("the recipe has no {request}")
  furnace_after(requests[..end].join(";").replace("NEW 7", "NEW {seed}"))
}

// Reads what ADD takes and a proposal gives, such as "nickel:500,iron:20" or "none".
pub fn portions_in(additions: Str) -> List<(Text, Text)> {
  if additions == "none" { return [] }
  additions.split(',').map(portion => {
    (name, some(weight)) = portion.cut(':') else panic("not a portion: {portion}")
    (copy name, copy weight)
  })
}

// Takes additions through the air lock by the commands that ADD is short for. Most tests make their
// melts in this way, so that those commands are tested as well as ADD is.
pub fn add_by_steps(edit furnace: Furnace, additions: Str) {
  run(edit furnace, "OPEN OUTER")
  for (name, weight) in portions_in(additions) { run(edit furnace, "LOAD {name} {weight}") }

  run(edit furnace, "CLOSE OUTER; PUMP LOCK; WAIT 30; OPEN INNER; DROP; CLOSE INNER")
}

// What TRIM would propose, before it's written as a reply.
pub fn proposed_trim(furnace: Furnace, seconds_to_pour: SecondsToPour) -> Trim {
  trim.propose(furnace.situation(seconds_to_pour))
}

// Pastes a proposal's `add` into ADD, whatever it is, as README.md tells a caller to. If that drops
// anything, the spelled-out commands have to leave the same furnace.
fn paste(edit furnace: Furnace, proposal: Str) {
  additions = field(proposal, "add")
  run(edit furnace, "CLOSE INNER")
  var spelled_out = copy furnace
  run(edit furnace, "ADD {additions}")
  if furnace.stock != spelled_out.stock {
    add_by_steps(edit spelled_out, additions)
    expect furnace == spelled_out
  }
}

// Makes the trim in a reply to TRIM, and waits until the pour that it was for.
pub fn make_trim(edit furnace: Furnace, proposal: Str, seconds_to_pour: Int) {
  paste(edit furnace, proposal)
  if seconds_to_pour > 30 { run(edit furnace, "WAIT {seconds_to_pour - 30}") }
}

// Makes the charge in a reply to CHARGE, and works steps such as "0:270 35:1290".
pub fn make_charge(edit furnace: Furnace, proposal: Str, steps: Str) {
  paste(edit furnace, proposal)
  for step in steps.words() { run(edit furnace, "POWER {step.replace(":", "; WAIT ")}") }
}

// A kilogram of cold metal, which loses nothing, so that trims can be worked out by hand.
pub fn cold(alloy: Str, script: Str = "") -> Furnace {
  var furnace = furnace_after("STOCK charge 1000 {alloy}; {script}")
  add_by_steps(edit furnace, "charge:1000")
  furnace
}

// A furnace with 20 kg of an alloy, which is held molten under vacuum at about 1550 °C.
pub fn molten(alloy: Str, seed: u32 = default_seed) -> Furnace {
  var furnace = furnace_after("NEW {seed}; STOCK charge 20000 {alloy}")
  add_by_steps(edit furnace, "charge:20000")
  run(edit furnace, "PUMP CHAMBER; WAIT 300; POWER 40")
  while furnace.temperature < 1550 { run(edit furnace, "WAIT 1") }

  run(edit furnace, "POWER 13")
  while furnace.ledger.at(:solid).sum() > 0 { run(edit furnace, "WAIT 1") }

  furnace
}

// So many grams of nickel and chromium, still cold, under vacuum and at the handbook's rates.
pub fn ni_cr_charge(nickel: Int, chromium: Int) -> Furnace {
  furnace_after("""
    NEW 0; STOCK ni 30000 Ni=100; STOCK cr 5000 Cr=100; PUMP CHAMBER; ADD ni:{nickel},cr:{chromium};
    WAIT 270
    """)
}

// A 10 kg melt with about 21.6% of chromium, whose lab result has just come back.
pub fn sampled_ni_cr() -> Furnace {
  var furnace = ni_cr_charge(7_800, 2_200)
  run(edit furnace, "POWER 35; WAIT 900; POWER 12; WAIT 600; SAMPLE; WAIT 300")
  furnace
}

// The value of a reply's `key=value`, or none if it has no such field.
pub fn find_field(reply: Str, key: Str) -> Text? {
  word = try reply.words().first_where(word => word.starts_with("{key}="))
  word[key.size + 1..]
}

pub fn field(reply: Str, key: Str) -> Text { find_field(reply, key) else panic("no {key}") }

pub fn share(reply: Str, element: Element) -> Share {
  Share.read(find_field(reply, element.symbol) else "0") else panic("not a number")
}

// The most by which two replies differ in any element's share.
pub fn widest_gap(a: Str, b: Str) -> Share {
  Element.all.map(it => (share(a, it) - share(b, it)).abs()).max() else panic("there are elements")
}

// Helpers for the tests that work a furnace by its commands, with no server.
import ./commands
import ./furnace { default_seed, Furnace }
import ./protocol
import ./queries

// Returns the reply to one request. Unlike the server, this keeps whatever a refused command did.
pub fn ask(edit furnace: Furnace, line: Str) -> Text {
  reply = match protocol.parse(line) {
    :query(query) => queries.answer(furnace, query)
    :command(command) => commands.run(edit furnace, command)
  } catch refusal {
    "ERR {refusal.name}"
  }

  reply
}

// Runs requests that are separated by semicolons, and expects each to be accepted.
pub fn run(edit furnace: Furnace, script: Str) {
  for line in script.split(';') {
    reply = ask(edit furnace, line)
    if not reply.starts_with("OK") { panic("{line}: {reply}") }
  }
}

pub fn furnace_after(script: Str) -> Furnace {
  var furnace = Furnace()
  run(edit furnace, script)
  furnace
}

// Takes a portion through the air lock, as in `add(edit furnace, "nickel 500")`.
pub fn add(edit furnace: Furnace, portion: Str) {
  run(edit furnace, "OPEN OUTER; LOAD {portion}; CLOSE OUTER; PUMP LOCK; WAIT 30")
  run(edit furnace, "OPEN INNER; DROP; CLOSE INNER")
}

// A furnace with 20 kg of an alloy, which is held molten under vacuum at about 1550 °C.
pub fn molten(alloy: Str, seed: u32 = default_seed) -> Furnace {
  var furnace = furnace_after("NEW {seed}; STOCK charge 20000 {alloy}")
  add(edit furnace, "charge 20000")
  run(edit furnace, "PUMP CHAMBER; WAIT 300; POWER 40")
  while furnace.temperature < 1550 { run(edit furnace, "WAIT 1") }

  run(edit furnace, "POWER 13")
  while furnace.ledger.at(:solid).sum() > 0 { run(edit furnace, "WAIT 1") }

  furnace
}

// The value of a reply's `key=value`, or none if it has no such field.
pub fn find_field(reply: Str, key: Str) -> Text? {
  word = try reply.words().first_where(word => word.starts_with("{key}="))
  word[key.size + 1..]
}

pub fn field(reply: Str, key: Str) -> Text { find_field(reply, key) else panic("no {key}") }

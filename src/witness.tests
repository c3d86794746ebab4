// A caller who keeps a record of a heat, and holds each reply to the rules in NOTES.md. It works
// from the text of the protocol, so it shares no helpers with the code that it checks.
import ./amounts { Grams, Share, Weight }
import ./elements { Element }
import ./furnace { Furnace }
import ./rehearsal { ask, field, find_field }

pub type Milestone =
  | lab_result
  | trim_made
  | added_in_one_line
  | pour_refused
  | plain_pour
  | refused_overfill
  | stale_by_age
  | stale_by_drops

pub data Sampling { taken_at: Int, weight_left: Weight, dropped_since: Weight = 0 }

pub type Witness {
  pub furnace: Furnace = Furnace(),
  pub reached: Set<Milestone> = Set(),
  pub stocked: Map<Text, Weight> = Map(),
  pub target: Text = "",
  pub open_doors: Set<Text> = Set(),
  pub time: Int = 0,
  pub samples: List<Sampling> = [],
}

// Sends requests that are separated by semicolons. Any of them may be refused.
pub fn Witness.send(edit self, script: Str) {
  for line in script.split(';') { _ = @request(line.trim()) }

  @check_accounts()
  @check_results()
  @check_freshness()
  expect @open_doors.size <= 1

  // Full power holds 2,240 °C, and a melt that freezes all at once gives out 300 degrees more.
  expect 19.9 < @furnace.temperature < 2550
}

// Asks for a trim and makes it, if there is one.
pub fn Witness.make_trim(edit self) {
  proposal = @request("TRIM 120")
  if not proposal.starts_with("OK") { return }
  expect @is_within_target(proposal)
  @try_pasting(proposal)
  if field(proposal, "add") == "none" { return }

  @send("CLOSE INNER; OPEN OUTER")
  for addition in field(proposal, "add").split(',') {
    expect @request("LOAD {addition.replace(":", " ")}") == "OK"
  }

  @send("CLOSE OUTER; PUMP LOCK; WAIT 30; OPEN INNER")
  expect @request("DROP") == "OK"
  @send("CLOSE INNER; WAIT 90")
  @reached.add(:trim_made)
}

// With the inner door closed, ADD takes any proposal. It's tried on a copy.
fn Witness.try_pasting(self, proposal: Str) {
  var furnace = copy @furnace
  expect ask(edit furnace, "CLOSE INNER") == "OK"
  expect ask(edit furnace, "ADD {field(proposal, "add")}") == "OK time={@time + 30}"
}

// An ADD has to do what its commands would, or nothing if one is refused. Both are tried on copies,
// so the heat goes on without it.
pub fn Witness.try_addition(edit self, additions: Str) {
  loads = if additions == "none" { "" } else { "LOAD {additions.replace(",", ";LOAD ")};" }
  var spelled_out = copy self
  script = if additions == "none" and field(spelled_out.request("STATUS"), "in_lock") == "0" {
    "WAIT 30"
  } else {
    "OPEN OUTER;{loads}CLOSE OUTER;PUMP LOCK;WAIT 30;OPEN INNER;DROP;CLOSE INNER"
  }

  replies = script.replace(":", " ").split(';').map(line => spelled_out.request(line))

  var furnace = copy @furnace
  reply = ask(edit furnace, "ADD {additions}")
  if replies.first_where(it => it.starts_with("ERR")) is some(refusal) {
    expect reply == refusal and furnace == @furnace
  } else {
    expect reply == "OK time={spelled_out.time}" and furnace == spelled_out.furnace
    if script.contains("DROP") { @reached.add(:added_in_one_line) }
  }
}

fn Witness.request(edit self, line: Str) -> Text {
  var before = copy @furnace
  reply = ask(edit @furnace, line)
  is_accepted = reply.starts_with("OK")
  if line == "POUR" {
    expect is_accepted == (ask(edit before, "READY") == "OK ready=yes")
  }

  if not is_accepted {
    expect @furnace == before
    if reply == "ERR outside_limits" { @reached.add(:pour_refused) }
    if reply == "ERR overfill" { @reached.add(:refused_overfill) }
    return reply
  }

  match line.words().list() {
    ["STOCK", name, weight, ..] => @stocked[name] = read<Weight>(weight)
    ["TARGET", ..] => @target = line
    ["OPEN", door] => _ = @open_doors.add(door)
    ["CLOSE", door] => _ = @open_doors.swap_remove(door)
    ["LOAD", ..] | ["UNLOAD"] => expect @open_doors.has("OUTER")
    ["DROP"] => {
      expect @open_doors.has("INNER")
      dropped = read<Weight>(field(ask(edit before, "STATUS"), "in_lock"))
      for edit sample in @samples { sample.dropped_since += dropped }
    }
    ["WAIT", seconds] => @time += seconds.to_int() else panic("not a number")
    ["SAMPLE"] => {
      weight_left = read<Weight>(field(ask(edit @furnace, "STATUS"), "melt"))
      @samples.push(Sampling { taken_at: @time, weight_left })
    }
    ["POUR"] => {
      expect @reached.has(:lab_result) and @is_within_target(ask(edit before, "ESTIMATE"))
      expect @staleness() is none
      @reached.add(:plain_pour)
    }
    else => {}
  }

  reply
}

// Each element's grams that have left the shelf and the lock are in its account, which adds up.
fn Witness.check_accounts(edit self) {
  shelf = ask(edit @furnace, "SHELF")
  balance = ask(edit @furnace, "BALANCE")
  var in_crucible: Grams = 0, in_samples: Grams = 0
  for element in Element.all {
    used = Grams.units(shelf.lines()[1..].sum(line => {
      left = read<Weight>(field(line, "on_shelf")) + read<Weight>(field(line, "in_lock"))
      stocked = @stocked.get(line.cut(' ').0) else panic("it was never stocked")
      (stocked - left).units * share(line, element.symbol).units
    }))

    account = balance.lines().first_where(line => line.starts_with("{element.symbol} ")) else ""
    places = ["solid", "melt", "samples", "vapor", "gas", "slag", "ingot"].map(
      place => grams(account, place)
    )
    expect grams(account, "charged") == used and places.sum() == used
    in_crucible += places[0] + places[1]
    in_samples += places[2]
  }

  expect in_crucible <= 25_000 and in_samples == Grams.units(@samples.size * 50_000_000_000)
}

// Just the samples that are five minutes old have results, and the estimate rests on the latest.
fn Witness.check_results(edit self) {
  due = @samples.count(sample => @time - sample.taken_at >= 300)
  for number in 1..=@samples.size {
    expect (ask(edit @furnace, "RESULT {number}") == "ERR result_pending") == (number > due)
  }

  if find_field(ask(edit @furnace, "ESTIMATE"), "sample") is some(basis) {
    expect basis == if due == 0 { "none" } else { "{due}" }
  }

  if due > 0 { @reached.add(:lab_result) }
}

// READY calls the latest result stale exactly when it is.
fn Witness.check_freshness(edit self) {
  expect ask(edit @furnace, "READY").contains("stale_result") == (@staleness() is not none)
  if @staleness() is some(milestone) { @reached.add(milestone) }
}

fn Witness.staleness(self) -> Milestone? {
  sample = try @samples.last_where(sample => @time - sample.taken_at >= 300)
  if sample.dropped_since.units * 10 > sample.weight_left.units { return :stale_by_drops }
  if @time - sample.taken_at > 900 { :stale_by_age } else { none }
}

fn Witness.is_within_target(self, reply: Str) -> Bool {
  not @target.is_empty() and @target.words().list()[1..].all(limit => {
    (symbol, some(range)) = limit.cut('=') else panic("not a limit")
    (low, some(high)) = range.cut_text("..") else panic("not a range")
    (low.is_empty() or read<Share>(low) <= share(reply, symbol))
      and (high.is_empty() or share(reply, symbol) <= read<Share>(high))
  })
}

// Replies leave out the elements that aren't there.
fn share(reply: Str, symbol: Str) -> Share { read<Share>(find_field(reply, symbol) else "0") }
fn grams(reply: Str, key: Str) -> Grams { read<Grams>(find_field(reply, key) else "0") }

fn read<D: Decimal>(number: Str) -> D { D.read(number) else panic("not a number") }

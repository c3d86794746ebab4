// Proves that the estimate and the proposals come only from what a real furnace would know. Each
// proof takes two furnaces that look alike, and shows that they behave alike. The two may differ in
// their seeds, in what their melts are really made of, and in the results that are still at the
// lab.
//
// Nothing calls this code.
import ./charge { Order }
import ./commands
import ./forecast { SecondsToPour }
import ./furnace { Furnace }
import ./prices { Price }
import ./protocol { Command, Query }
import ./queries
import ./refusal { Refusal }
import ./stock { Name }

// They have the same target, stock, beliefs and gauges, of which one weighs the crucible. Their
// samples were taken at the same times.
pub spec fn look_alike(a: Furnace, b: Furnace) -> Bool {
  a.time == b.time
    and a.target == b.target
    and a.stock == b.stock
    and identical(a.estimator, b.estimator)
    and a.chamber == b.chamber
    and identical(a.temperature, b.temperature)
    and a.ledger.nanograms_in_crucible() == b.ledger.nanograms_in_crucible()
    and a.lab.samples.size == b.lab.samples.size
    and every at, sample in a.lab.samples { sample.taken_at == b.lab.samples[at].taken_at }
}

// Their samples that are five minutes old by `now` have the same results.
pub spec fn have_same_results(a: Furnace, b: Furnace, now: Int) -> Bool {
  every at, sample in a.lab.samples {
    now - sample.taken_at < 5 * 60
      or b.lab.samples.get(at) is some(other) and other.has_same_result(sample)
  }
}

// Their thermometers read the same for so many seconds.
pub spec fn have_same_temperatures(a: Furnace, b: Furnace, seconds: Int) -> Bool {
  every passed in 0..seconds {
    if a.later(passed) is some(x) and b.later(passed) is some(y) {
      identical(x.temperature, y.temperature)
    }
  }
}

// A refusal could give something away too, so it's compared like any other reply.
type Outcome = replied(Text) | refused(Refusal)

fn outcome_of(furnace: Furnace, query: Query) -> Outcome {
  reply = queries.answer(furnace, query) catch refusal { return :refused(refusal) }
  :replied(reply)
}

pub fn estimates_agree(a: Furnace, b: Furnace) -> Bool {
  proved require look_alike(a, b)
  claim result

  outcome_of(a, :estimate) == outcome_of(b, :estimate)
}

pub fn trims_agree(a: Furnace, b: Furnace, seconds_to_pour: SecondsToPour) -> Bool {
  proved require look_alike(a, b) and a.power == b.power
  claim result

  // A trim sees nothing of a furnace but its situation.
  prove if a.situation(seconds_to_pour) returns x and b.situation(seconds_to_pour) returns y {
    identical(x, y)
  }

  outcome_of(a, :trim(seconds_to_pour)) == outcome_of(b, :trim(seconds_to_pour))
}

pub fn charges_agree(a: Furnace, b: Furnace, order: Order) -> Bool {
  proved require look_alike(a, b) and a.power == b.power and identical(a.prices, b.prices)
  proved require a.ledger.nanograms_charged() == b.ledger.nanograms_charged()
  claim result

  // A charge sees nothing of a furnace but its brief.
  prove if a.brief(order) returns x and b.brief(order) returns y { identical(x, y) }

  outcome_of(a, :charge(order)) == outcome_of(b, :charge(order))
}

// Furnaces that look alike may differ in their prices, so no price changes a trim. Nor does one
// change whether a pour is taken.
pub fn pours_ignore_prices(
  take furnace: Furnace,
  name: Name,
  price: Price?,
  is_overridden: Bool,
) -> Bool {
  claim if succeeds { result }

  var priced = copy furnace
  _ = commands.run(edit priced, :price(name, price))
  try_pour(edit furnace, is_overridden) == try_pour(edit priced, is_overridden)
}

fn try_pour(edit furnace: Furnace, is_overridden: Bool) -> Bool {
  furnace.pour(is_overridden) catch _ { return false }
  true
}

pub fn results_agree(a: Furnace, b: Furnace, sample_number: Int) -> Bool {
  proved require look_alike(a, b) and have_same_results(a, b, a.time)
  claim result

  outcome_of(a, :result(sample_number)) == outcome_of(b, :result(sample_number))
}

// The furnace as a command's wait begins, and how many seconds that wait is. It's none if the
// command has no wait, or is refused before it.
spec fn wait_in(furnace: Furnace, command: Command) -> (Furnace, Int)? {
  match command {
    :wait(seconds) => (furnace, seconds)
    :add(additions) if additions.size == 0 and furnace.stock.nanograms_in_lock() == 0 =>
      (furnace, 30)
    :add(additions) if commands.after_loading(furnace, additions) returns loaded => (loaded, 30)
    else => none
  }
}

// Nothing hidden gets into their beliefs either, by any command that both accept.
pub fn beliefs_stay_alike(edit a: Furnace, edit b: Furnace, command: Command) -> ProofOnly<Bool>
    fails nothing {
  proved require look_alike(a, b)
  proved require if wait_in(a, command) is some((x, seconds))
      and wait_in(b, command) is some((y, _)) {
    have_same_temperatures(x, y, seconds) and have_same_results(a, b, a.time + seconds)
  }

  claim result

  proof if wait_in(a, command) is some((x, seconds)) and wait_in(b, command) is some((y, _)) {
    prove x.stock == y.stock
    prove x.chamber == y.chamber
    beliefs_agree_later(x, y, seconds)
  }

  // A refused command changes nothing, as `run` claims.
  _ = commands.run(edit a, command) catch _ { return proof_only(true) }
  _ = commands.run(edit b, command) catch _ { return proof_only(true) }
  proof_only(identical(a.estimator, b.estimator))
}

// ## Lemmas for a wait, a second at a time

proof fn beliefs_agree_later(a: Furnace, b: Furnace, seconds: Int) {
  require seconds >= 0 and look_alike(a, b)
  require have_same_temperatures(a, b, seconds) and have_same_results(a, b, a.time + seconds)
  decreases seconds

  claim if a.later(seconds) is some(x) and b.later(seconds) is some(y) {
    identical(x.estimator, y.estimator)
      and x.chamber == y.chamber
      and x.lab == a.lab
      and y.lab == b.lab
      and x.time == a.time + seconds
      and y.time == x.time
  }

  if seconds > 0 and a.later(seconds - 1) is some(x) and b.later(seconds - 1) is some(y) {
    beliefs_agree_later(a, b, seconds - 1)
    beliefs_agree_a_second_later(x, y)
  }
}

proof fn beliefs_agree_a_second_later(a: Furnace, b: Furnace) {
  require identical(a.estimator, b.estimator) and a.chamber == b.chamber and a.time == b.time
  require identical(a.temperature, b.temperature)
  require a.lab.samples.size == b.lab.samples.size and have_same_results(a, b, a.time + 1)
  require every at, sample in a.lab.samples { sample.taken_at == b.lab.samples[at].taken_at }

  claim if a.a_second_later() is some(x) and b.a_second_later() is some(y) {
    identical(x.estimator, y.estimator)
      and x.chamber == y.chamber
      and x.lab == a.lab
      and y.lab == b.lab
      and x.time == a.time + 1
      and y.time == x.time
  }

  prove if a.time < Int.max_value()
      and a.lab.results_after(a.estimator.basis, a.time + 1) returns x
      and b.lab.results_after(a.estimator.basis, a.time + 1) returns y {
    x == y
  }
}

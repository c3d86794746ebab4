// Proves that a proposal's forecast is what the estimate comes to, but for what the furnace can't
// know. Each proof works a furnace by a caller's commands, and compares it with its earlier
// forecast.
//
// Nothing calls this code.
import ./amounts { Masses, no_masses }
import ./commands { run }
import ./forecast { Outlook, SecondsToPour, Step }
import ./furnace { Furnace }
import ./stock { Name, Portion }

// For so many seconds no result comes back, and the melt loses, melts and freezes as much weight as
// the estimate of it does. Which elements make up that weight doesn't matter.
spec fn holds_no_surprise(furnace: Furnace, seconds: Int) -> Bool {
  every passed in 0..=seconds {
    if furnace.later(passed) is some(later) { is_no_surprise(furnace, later) }
  }
}

spec fn is_no_surprise(before: Furnace, after: Furnace) -> Bool {
  after.estimator.basis == before.estimator.basis
    and error_in_weight(after) == error_in_weight(before)
    and error_in_solid(after) == error_in_solid(before)
}

spec fn error_in_weight(furnace: Furnace) -> Int {
  furnace.estimator.believed.nanograms_in_crucible() - furnace.ledger.nanograms_in_crucible()
}

spec fn error_in_solid(furnace: Furnace) -> Int {
  furnace.estimator.believed.nanograms_at(:solid) - furnace.ledger.nanograms_at(:solid)
}

// What a caller dropped, and whether the wait for the lock held no surprise.
data Dropped { load: Masses, was_foreseen: ProofOnly<Bool> }

fn add_through_lock(edit furnace: Furnace, additions: [(Name, Portion)]) -> Dropped {
  claim if succeeds { result.load.sum() > 0 }
  claim if succeeds
      and result.was_foreseen
      and (old furnace).outlook().after_adding(result.load) returns added {
    describes(added, furnace)
  }

  outlook = furnace.outlook()
  _ = run(edit furnace, :close(:inner))
  _ = run(edit furnace, :open(:outer))
  opened = furnace.outlook()
  for (name, weight) in additions {
    invariant describes(opened, furnace)

    _ = run(edit furnace, :load(name, weight))
  }

  load = furnace.stock.masses_in_lock()
  _ = run(edit furnace, :close(:outer))
  _ = run(edit furnace, :pump(:lock))

  loaded = outlook.after_loading()
  at_loading = copy furnace
  proof outlook_keeps_up(loaded, furnace, 30)
  _ = run(edit furnace, :wait(30))
  pumped = loaded.after_waiting(30)

  // The forecast has kept up until the drop, and the load is still in the lock.
  prove if holds_no_surprise(at_loading, 30) { describes(pumped, furnace) }
  prove furnace.stock.masses_in_lock() == load
  _ = run(edit furnace, :open(:inner))
  _ = run(edit furnace, :drop)
  _ = run(edit furnace, :close(:inner))
  prove load.sum() > 0

  dropped = pumped.after_dropping(load)

  // It has the drop's chill, and the air that came in with it.
  prove if holds_no_surprise(at_loading, 30) { describes(dropped, furnace) }
  Dropped { load, was_foreseen: proof_only(holds_no_surprise(at_loading, 30)) }
}

pub fn forecast_holds_for_a_drop(
  edit furnace: Furnace,
  additions: [(Name, Portion)],
  seconds: SecondsToPour,
) -> ProofOnly<Bool> {
  claim if succeeds { result }

  outlook = furnace.outlook()
  dropped = add_through_lock(edit furnace, additions)
  added = outlook.after_adding(dropped.load)
  at_drop = copy furnace
  proof if dropped.was_foreseen { outlook_keeps_up(added, furnace, seconds - 30) }
  if seconds > 30 { _ = run(edit furnace, :wait(seconds - 30)) }

  promised = outlook.forecast(dropped.load, seconds)
  proof_only(
    if dropped.was_foreseen and holds_no_surprise(at_drop, seconds - 30) {
      furnace.estimator.masses() == promised
    }
  )
}

pub fn forecast_holds_for_a_charge(
  edit furnace: Furnace,
  additions: [(Name, Portion)],
  steps: [Step],
) -> ProofOnly<Bool> {
  claim if succeeds { result }

  outlook = furnace.outlook()
  dropped = add_through_lock(edit furnace, additions)
  added = outlook.after_adding(dropped.load)
  var was_foreseen = dropped.was_foreseen, ahead = copy added
  for done, step in steps {
    invariant added.later_by(steps, done) is some(expected) and identical(ahead, expected)
    invariant if was_foreseen { describes(ahead, furnace) }

    _ = run(edit furnace, :power(step.power))
    ahead.power = step.power
    proof if was_foreseen { outlook_keeps_up(ahead, furnace, step.seconds) }
    was_foreseen = proof_only(was_foreseen and holds_no_surprise(furnace, step.seconds))
    _ = run(edit furnace, :wait(step.seconds))
    ahead = ahead.after_waiting(step.seconds)
  }

  promised = outlook.forecast_melt_down(dropped.load, steps)
  proof_only(if was_foreseen { identical(furnace.estimator.believed, promised) })
}

pub fn forecast_holds_for_no_drop(edit furnace: Furnace, seconds: SecondsToPour) -> Bool {
  proved require holds_no_surprise(furnace, seconds)
  claim succeeds and result

  promised = furnace.outlook().forecast(no_masses, seconds)
  proof outlook_keeps_up(furnace.outlook(), furnace, seconds)
  _ = run(edit furnace, :wait(seconds))
  furnace.estimator.masses() == promised
}

// The same goes for a caller who pastes `add=none`, whatever the doors and pumps are doing.
pub fn forecast_holds_for_adding_none(edit furnace: Furnace, seconds: SecondsToPour) -> Bool {
  proved require furnace.stock.nanograms_in_lock() == 0 and holds_no_surprise(furnace, seconds)
  claim succeeds and result

  promised = furnace.outlook().forecast(no_masses, seconds)
  before = copy furnace
  proof outlook_keeps_up(furnace.outlook(), furnace, seconds)
  _ = run(edit furnace, :add([]))
  proof waits_add_up(before, 30, seconds - 30)
  if seconds > 30 { _ = run(edit furnace, :wait(seconds - 30)) }

  furnace.estimator.masses() == promised
}

// ## An ADD is the commands that it's short for, so those proofs hold for it too

// It has the same reply or refusal as those commands, and leaves the same furnace.
pub fn add_in_one_line(edit furnace: Furnace, additions: [(Name, Portion)]) -> Text {
  claim same as add_step_by_step

  run(edit furnace, :add(additions))
}

// Sends each command until one is refused, and keeps what they did only if none is.
fn add_step_by_step(edit furnace: Furnace, additions: [(Name, Portion)]) -> Text {
  if additions.is_empty() and furnace.stock.weight_in_lock() == 0 {
    return run(edit furnace, :wait(30))
  }

  var draft = load_step_by_step(furnace, additions)
  reply = run(edit draft, :wait(30))
  _ = run(edit draft, :open(:inner))
  _ = run(edit draft, :drop)
  _ = run(edit draft, :close(:inner))
  furnace = draft
  reply
}

fn load_step_by_step(before: Furnace, additions: [(Name, Portion)]) -> Furnace {
  claim same as commands.after_loading

  var furnace = copy before
  _ = run(edit furnace, :open(:outer))
  for (name, weight) in additions { _ = run(edit furnace, :load(name, weight)) }

  _ = run(edit furnace, :close(:outer))
  _ = run(edit furnace, :pump(:lock))
  furnace
}

// ## Lemmas for a wait, a second at a time

spec fn describes(outlook: Outlook, furnace: Furnace) -> Bool {
  identical(outlook.believed, furnace.estimator.believed)
    and outlook.weight.units == furnace.ledger.nanograms_in_crucible()
    and identical(outlook.temperature, furnace.temperature)
    and outlook.power == furnace.power
    and outlook.chamber == furnace.chamber
}

proof fn waits_add_up(furnace: Furnace, first: Int, second: Int) {
  require first >= 0 and second >= 0
  decreases second

  claim if furnace.later(first) is some(between) {
    identical(between.later(second), furnace.later(first + second))
  }

  if second > 0 { waits_add_up(furnace, first, second - 1) }
}

proof fn outlook_keeps_up(outlook: Outlook, furnace: Furnace, seconds: Int) {
  require seconds >= 0 and describes(outlook, furnace)
  decreases seconds

  claim if holds_no_surprise(furnace, seconds)
      and outlook.later(seconds) is some(x)
      and furnace.later(seconds) is some(y) {
    describes(x, y)
  }

  if seconds > 0
      and holds_no_surprise(furnace, seconds)
      and outlook.later(seconds - 1) is some(x)
      and furnace.later(seconds - 1) is some(y) {
    outlook_keeps_up(outlook, furnace, seconds - 1)
    outlook_keeps_up_for_a_second(x, y)
  }
}

proof fn outlook_keeps_up_for_a_second(outlook: Outlook, furnace: Furnace) {
  require describes(outlook, furnace)

  claim if outlook.a_second_later() is some(x)
      and furnace.a_second_later() is some(y)
      and is_no_surprise(furnace, y) {
    describes(x, y)
  }

  // So the forecast's weight isn't held at zero.
  prove if furnace.a_second_later() is some(y) { y.ledger.nanograms_in_crucible() >= 0 }
}

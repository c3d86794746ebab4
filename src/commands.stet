// Carries out the requests that change the furnace.
import ./amounts { composition_of }
import ./forecast { seconds_in_lock }
import ./furnace { Furnace }
import ./protocol { Command }
import ./replies { rounded, shares }
import ./stock { Name, Portion }

// Returns the reply.
pub fn run(edit furnace: Furnace, command: Command) -> Text {
  // A refused command changes nothing.
  claim if fails { identical(furnace, old furnace) }
  claim if fails :crucible_empty { furnace.ledger.nanograms_in_crucible() == 0 }

  // Nothing reaches the ingot outside the estimated limits, unless the command has the override.
  claim if furnace.ledger.nanograms_at(:ingot) > old furnace.ledger.nanograms_at(:ingot) {
    command is :pour(is_overridden) and (is_overridden or old furnace.is_vouched_for())
  }

  // An addition takes just what it names from the shelf, and leaves the lock empty. It leaves the
  // doors shut too, unless there was nothing to drop.
  claim if succeeds and command is :add(additions) {
    has_load = additions.size > 0 or old furnace.stock.nanograms_in_lock() > 0
    furnace.stock.is_after_dropping_all(old furnace.stock, additions)
      and furnace.chamber.open_door == if has_load { none } else { old furnace.chamber.open_door }
  }

  // The limits that a pour is held to are the ones that were last set in this heat.
  claim if succeeds {
    furnace.target == match command {
      :new_heat(_) => none
      :target(target) => some(target)
      else => old furnace.target
    }
  }

  // A door that was opened counts as open until that door is closed, and bars the other till then.
  // Closing the outer one is a step of an addition.
  claim if succeeds and command is :open(door) { furnace.chamber.open_door == door }
  claim if old furnace.chamber.open_door is some(door) {
    furnace.chamber.open_door == door
      or command == :close(door)
      or command is :new_heat(_)
      or (command is :add(_) and door is :outer and furnace.chamber.open_door is none)
  }

  match command {
    :new_heat(seed) => furnace = Furnace(seed)
    :stock(name, composition, weight) => furnace.add_stock(name, composition, weight)
    :price(name, price) => furnace.set_price(name, price)
    :pump(:chamber) => furnace.chamber.pump()
    :pump(:lock) => furnace.chamber.pump_lock()
    :argon(pressure) => furnace.chamber.backfill(pressure)
    :vent => furnace.chamber.vent()
    :open(door) => furnace.chamber.open(door)
    :close(door) => furnace.chamber.close(door)
    :load(name, weight) => furnace.load(name, weight)
    :unload => furnace.unload()
    :drop => furnace.drop_load()
    :add(additions) => {
      run_add(edit furnace, additions)
      return time_report(furnace)
    }
    :power(power) => furnace.power = power
    :wait(seconds) => {
      furnace.wait(seconds)
      return time_report(furnace)
    }
    :sample => {
      sample = furnace.take_sample()
      number = furnace.lab.samples.size
      return "OK sample={number} taken_at={sample.taken_at} due_at={sample.due_at()}"
    }
    :target(target) => furnace.target = target
    :pour(is_overridden) => {
      furnace.pour(is_overridden)
      return ingot_report(furnace)
    }
  }

  "OK"
}

// ## ADD

// With nothing to drop, it leaves the lock alone and only waits, as a trim's forecast does.
fn run_add(edit furnace: Furnace, additions: [(Name, Portion)]) {
  if additions.is_empty() and furnace.stock.weight_in_lock() == 0 {
    furnace.wait(seconds_in_lock)
  } else {
    furnace = after_adding(furnace, additions)
  }
}

// Takes the additions through the lock. It works on a copy, so that a step that's refused doesn't
// leave the earlier ones done.
fn after_adding(before: Furnace, additions: [(Name, Portion)]) -> Furnace {
  var furnace = after_loading(before, additions)
  furnace.wait(seconds_in_lock)
  furnace.chamber.open(:inner)
  furnace.drop_load()
  furnace.chamber.close(:inner)
  furnace
}

// The steps of an addition that come before its wait.
pub fn after_loading(before: Furnace, additions: [(Name, Portion)]) -> Furnace {
  claim if succeeds { result.stock.is_after_loading_all(before.stock, additions) }
  claim if succeeds { has_same_heat(result, before) }
  claim never fails :crucible_empty

  // The chamber is as a proposal's forecast has it.
  claim if succeeds {
    before.outlook().after_loading() returns expected and result.chamber == expected.chamber
  }

  var furnace = copy before
  furnace.chamber.open(:outer)
  for done, (name, weight) in additions {
    invariant furnace.stock.is_after_loading_all(before.stock, additions[..done])

    furnace.load(name, weight)
  }

  furnace.chamber.close(:outer)
  furnace.chamber.pump_lock()
  furnace
}

spec fn has_same_heat(a: Furnace, b: Furnace) -> Bool {
  a.time == b.time
    and a.target == b.target
    and identical(a.temperature, b.temperature)
    and identical(a.ledger, b.ledger)
    and a.lab == b.lab
    and identical(a.estimator, b.estimator)
}

// ## Replies

fn time_report(furnace: Furnace) -> Text { "OK time={furnace.time}" }

// What was really poured, which may not be what the furnace believed.
fn ingot_report(furnace: Furnace) -> Text {
  ingot = furnace.ledger.at(:ingot)
  composition = composition_of(ingot) else panic("an empty crucible isn't poured")
  verdict = match furnace.target {
    none => "none"
    some(target) => if target.allows(composition) { "yes" } else { "no" }
  }

  "OK weight={rounded(ingot.sum())} within_limits={verdict} {shares(composition)}"
}

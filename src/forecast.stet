// Runs the furnace ahead to a pour, as a caller would work it, from just what the furnace knows.
import ./amounts { Grams, Masses, no_masses }
import ./chamber { Chamber }
import ./estimator
import ./heat { Power }
import ./ledger { Ledger }
import ./losses { Conditions }

const seconds_in_lock = 30

// A pour can't come before the drop.
pub type SecondsToPour = Int where seconds_in_lock <= it <= 3_600

// The furnace's settings and gauges, and what it believes is in the crucible.
pub data Outlook {
  believed: Ledger,
  weight: Grams,  // What the scale reads, which may not be the weight of what's believed.
  temperature: F64,
  power: Power,
  chamber: Chamber,
}

// What the crucible would hold at the pour. With nothing to drop, the lock is left alone.
pub fn Outlook.forecast(self, load: Masses, seconds: SecondsToPour) -> Masses {
  if load != no_masses { return @forecast_with_drop(load, seconds) }

  var ahead = copy self
  ahead.wait(seconds)
  ahead.believed.in_crucible()
}

// The same, but the lock is used even for no load. Opening it changes the chamber's air a little.
pub fn Outlook.forecast_with_drop(self, load: Masses, seconds: SecondsToPour) -> Masses {
  var ahead = copy self
  start_lock(edit ahead.chamber) catch _ { panic("one door is closed before the other opens") }
  ahead.wait(seconds_in_lock)
  ahead.chamber.open(:inner) catch _ { panic("the lock has had time to pump down") }
  ahead.drop(load)
  ahead.chamber.close(:inner)
  ahead.wait(seconds - seconds_in_lock)
  ahead.believed.in_crucible()
}

fn start_lock(edit chamber: Chamber) {
  chamber.close(:inner)
  chamber.open(:outer)
  chamber.close(:outer)
  chamber.pump_lock()
}

fn Outlook.drop(edit self, load: Masses) {
  @temperature = heat.after_adding(@temperature, @weight, load.sum())
  @weight += load.sum()
  @believed.charge(load)
}

fn Outlook.wait(edit self, seconds: Int) {
  for _ in 0..seconds { @pass_second() }
}

fn Outlook.pass_second(edit self) {
  @chamber.pass_second()

  weight_before = @believed.weight()
  solid_before = @believed.at(:solid).sum()
  estimator.pass_second(edit @believed, Conditions(@temperature, @chamber))
  melted = solid_before - @believed.at(:solid).sum()

  // The estimate can outlast the melt, and so lose more than the scale has left.
  @weight = max(@weight - (weight_before - @believed.weight()), 0)
  @temperature = heat.after_second(@temperature, @power, @weight, melted)
}

// Runs the furnace ahead as a caller would work it, from just what the furnace knows.
import ./amounts { Grams, Masses, no_masses }
import ./chamber { Chamber }
import ./estimator
import ./furnace { Seconds }
import ./heat { Power }
import ./ledger { Ledger }
import ./losses { Conditions }

pub const seconds_in_lock = 30

// A pour can't come before the drop.
pub type SecondsToPour = Int where seconds_in_lock <= it <= 3_600

// A caller sets this power, and then waits.
pub data Step { power: Power, seconds: Seconds }

pub type MeltDown = List<Step> where 1 <= it.size <= 8 and it.sum(step => step.seconds) <= 5_400

// The furnace's settings and gauges, and what it believes is in the crucible.
pub data Outlook {
  believed: Ledger,
  weight: Grams,  // What the scale reads, which may not be the weight of what's believed.
  temperature: F64,
  power: Power,
  chamber: Chamber,
}

// What the crucible would hold at the pour. With nothing to drop, the lock is left alone.
pub fn Outlook.forecast(self, load: Masses, seconds: SecondsToPour) -> Masses {
  if load == no_masses {
    @after_waiting(seconds).believed.in_crucible()
  } else {
    @after_adding(load).after_waiting(seconds - seconds_in_lock).believed.in_crucible()
  }
}

// The accounts once a load has gone through the lock, and each of the steps has been worked.
pub fn Outlook.forecast_melt_down(self, load: Masses, steps: [Step]) -> Ledger {
  @after_adding(load).after_working(steps).believed
}

pub fn Outlook.after_working(self, steps: [Step]) -> Outlook {
  claim @later_by(steps, steps.size) is some(expected) and identical(result, expected)

  var outlook = copy self
  for done, step in steps {
    invariant @later_by(steps, done) is some(expected) and identical(outlook, expected)

    outlook.power = step.power
    outlook = outlook.after_waiting(step.seconds)
  }

  outlook
}

// For claims: the outlook after the first few steps, or none if simulating them would panic.
pub spec fn Outlook.later_by(self, steps: [Step], count: Int) -> Outlook? {
  if count <= 0 { return self }
  step = try steps.get(count - 1)
  Outlook { ..try @later_by(steps, count - 1), power: step.power }.later(step.seconds)
}

// The outlook once an ADD has taken this load through the lock.
pub fn Outlook.after_adding(self, load: Masses) -> Outlook {
  loaded = @after_loading() catch _ { panic("one door is closed before the other opens") }
  pumped = loaded.after_waiting(seconds_in_lock)
  pumped.after_dropping(load) catch _ { panic("the lock has had time to pump down") }
}

pub fn Outlook.after_loading(self) -> Outlook {
  var outlook = copy self
  outlook.chamber.close(:inner)
  outlook.chamber.open(:outer)
  outlook.chamber.close(:outer)
  outlook.chamber.pump_lock()
  outlook
}

pub fn Outlook.after_dropping(self, load: Masses) -> Outlook {
  var outlook = copy self
  outlook.chamber.open(:inner)
  outlook.temperature = heat.after_chill(@temperature, @weight, load.sum())
  outlook.weight += load.sum()
  outlook.believed.charge(load)
  outlook.chamber.close(:inner)
  outlook
}

pub fn Outlook.after_waiting(self, seconds: Int) -> Outlook {
  claim @later(seconds) is some(expected) and identical(result, expected)

  var outlook = copy self
  for passed in 0..seconds {
    invariant @later(passed) is some(expected) and identical(outlook, expected)

    outlook.pass_second()
  }

  outlook
}

// For claims: the outlook after so many seconds, or none if simulating them would panic.
pub spec fn Outlook.later(self, seconds: Int) -> Outlook? {
  if seconds <= 0 { self } else { (try @later(seconds - 1)).a_second_later() }
}

pub fn Outlook.a_second_later(self) -> Outlook? {
  var outlook = copy self
  outlook.pass_second()
  outlook
}

fn Outlook.pass_second(edit self) {
  @chamber.pass_second()

  weight_before = @believed.weight()
  solid_before = @believed.at(:solid).sum()
  estimator.pass_second(edit @believed, Conditions(@temperature, @chamber))
  melted = solid_before - @believed.at(:solid).sum()

  // The estimate can outlast the melt, and so lose more than the scale has left.
  @weight = max(@weight - (weight_before - @believed.weight()), 0)
  @temperature = heat.after_second(@temperature, @power, @weight, melted)
}

// The vacuum chamber and its air lock.
import ./refusal { Refusal }

pub type Millibars = Decimal(4)
pub type Backfill = Millibars where 0 < it <= 1_000

pub const atmosphere: Millibars = 1013.25
const leak_per_second: Millibars = 0.0001
const max_excess_air: Millibars = 1  // The most by which the lock's air may exceed the chamber's.

// Each second, a pump takes out one of this many parts of the gas.
const chamber_pump_parts = 20
const lock_pump_parts = 4

const volume_in_locks = 20  // The volume of the chamber and the lock together.

pub type Door = outer | inner

pub type Chamber {
  pub readonly air: Millibars = atmosphere,
  pub readonly argon: Millibars = 0,
  pub readonly is_pumping: Bool = false,
  pub readonly lock_air: Millibars = atmosphere,
  pub readonly is_pumping_lock: Bool = false,
  pub readonly open_door: Door? = none,  // There's no way to write that both are open.
}
  // A door stays as it is until it's opened or closed.
  claim every method except [open, close] { @open_door == old @open_door }

  // Short of venting it, nothing lets a rush of air into the chamber.
  claim every method except [vent] { @air <= old @air + 0.05 }
  claim @air >= 0 and @argon >= 0 and @lock_air >= 0

pub fn Chamber.new() -> Chamber { Chamber {} }

pub fn Chamber.pressure(self) -> Millibars { @air + @argon }

// ## The chamber

pub fn Chamber.pump(edit self) { @is_pumping = true }

// Stops the pump, and adds argon up to this pressure.
pub fn Chamber.backfill(edit self, pressure: Backfill) {
  if pressure < @pressure() { fail Refusal.pressure_is_higher }
  @is_pumping = false
  @argon = pressure - @air
}

pub fn Chamber.vent(edit self) {
  @is_pumping = false
  @air = atmosphere
  @argon = 0
  if @open_door == :inner { @lock_air = @air }
}

pub fn Chamber.pass_second(edit self) {
  if @pressure() < atmosphere { @air += leak_per_second }
  if @is_pumping {
    @air -= @air.div(chamber_pump_parts, :ceiling)
    @argon -= @argon.div(chamber_pump_parts, :ceiling)
  }

  if @is_pumping_lock { @lock_air -= @lock_air.div(lock_pump_parts, :floor) }
  if @open_door == :inner { @lock_air = @air }
}

// ## The air lock

pub fn Chamber.pump_lock(edit self) {
  if @open_door is not none { fail Refusal.door_open }
  @is_pumping_lock = true
}

// Opening the outer door vents the lock. Opening the inner one mixes its air into the chamber's.
pub fn Chamber.open(edit self, door: Door) {
  claim if old @open_door is some(other) and other != door { fails and self == old self }
  claim if old @open_door is none and (door is :outer or old @lock_air <= old @air + 1) { succeeds }
  claim if succeeds { @open_door == door }

  if @open_door == door { return }
  if @open_door is not none { fail Refusal.other_door_open }
  match door {
    :outer => @lock_air = atmosphere
    :inner => {
      if @lock_air > @air + max_excess_air { fail Refusal.lock_not_pumped }
      @air += (@lock_air - @air).div(volume_in_locks, :down)
      @lock_air = @air
    }
  }

  @is_pumping_lock = false
  @open_door = door
}

pub fn Chamber.close(edit self, door: Door) {
  if @open_door == door { @open_door = none }
}

// Carries out the requests that change the furnace.
import ./furnace { Furnace }
import ./protocol { Command }

// Returns the reply.
pub fn run(edit furnace: Furnace, command: Command) -> Text {
  match command {
    :new_heat(seed) => furnace = Furnace(seed)
    :stock(name, composition, weight) => furnace.add_stock(name, composition, weight)
    :pump(:chamber) => furnace.chamber.pump()
    :pump(:lock) => furnace.chamber.pump_lock()
    :argon(pressure) => furnace.chamber.backfill(pressure)
    :vent => furnace.chamber.vent()
    :open(door) => furnace.chamber.open(door)
    :close(door) => furnace.chamber.close(door)
    :load(name, weight) => furnace.load(name, weight)
    :unload => furnace.unload()
    :drop => furnace.drop_load()
    :power(power) => furnace.power = power
    :wait(seconds) => {
      furnace.wait(seconds)
      return "OK time={furnace.time}"
    }
    :sample => {
      sample = furnace.take_sample()
      number = furnace.lab.samples.size
      return "OK sample={number} taken_at={sample.taken_at} due_at={sample.due_at()}"
    }
  }

  "OK"
}

// Carries out the requests that change the furnace.
import ./furnace { Furnace }
import ./protocol { Command }

// Returns the reply.
pub fn run(edit furnace: Furnace, command: Command) -> Text {
  match command {
    :stock(name, composition, weight) => furnace.add_stock(name, composition, weight)
  }

  "OK"
}

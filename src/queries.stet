// Answers the requests that only look at the furnace.
import ./furnace { Furnace }
import ./protocol { Query }
import ./replies { listing, number, shares }
import ./stock { Material }

pub fn answer(furnace: Furnace, query: Query) -> Text {
  match query {
    :shelf => listing(furnace.stock.materials.map(material => shelf_line(material)))
    :status => status(furnace)
  }
}

fn status(furnace: Furnace) -> Text {
  chamber = furnace.chamber
  readings = [
    "time={furnace.time}",
    "pressure={number(chamber.pressure())}",
    "pump={on_or_off(chamber.is_pumping)}",
    "lock_air={number(chamber.lock_air)}",
    "lock_pump={on_or_off(chamber.is_pumping_lock)}",
    "open_door={chamber.open_door?.name else "none"}",
  ]
  "OK {readings.join(" ")}"
}

fn on_or_off(is_on: Bool) -> Str {
  if is_on { "on" } else { "off" }
}

fn shelf_line(material: Material) -> Text {
  "{material.name} on_shelf={number(material.on_shelf)} {shares(material.composition)}"
}

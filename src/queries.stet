// Answers the requests that only look at the furnace.
import ./furnace { Furnace }
import ./protocol { Query }
import ./replies { listing, number, shares }
import ./stock { Material }

pub fn answer(furnace: Furnace, query: Query) -> Text {
  match query {
    :shelf => listing(furnace.stock.materials.map(material => shelf_line(material)))
  }
}

fn shelf_line(material: Material) -> Text {
  "{material.name} on_shelf={number(material.on_shelf)} {shares(material.composition)}"
}

// Answers the requests that only look at the furnace.
import ./amounts { Weight }
import ./charge { Brief }
import ./elements { Element }
import ./furnace { Furnace }
import ./ledger { Ledger, Place }
import ./melting
import ./prices { cost_of, Prices }
import ./protocol { Query }
import ./refusal { Refusal }
import ./replies { listing, number, rounded, shares }
import ./stock { Material }
import ./trim { propose, Situation }

pub fn answer(furnace: Furnace, query: Query) -> Text {
  claim if fails :crucible_empty { furnace.ledger.nanograms_in_crucible() == 0 }

  match query {
    :shelf => listing(furnace.stock.materials.map(material => shelf_line(material, furnace.prices)))
    :status => status(furnace)
    :balance => balance(furnace.ledger)
    :cost => cost_so_far(furnace.stock.materials, furnace.prices)
    :result(sample) => lab_result(furnace, sample)
    :estimate => estimate(furnace)
    :ready => readiness(furnace)
    :trim(seconds_to_pour) => proposal(furnace.situation(seconds_to_pour))
    :charge(order) => first_charge(furnace.brief(order))
  }
}

fn proposal(situation: Situation) -> Text {
  trim = propose(situation) catch none_found {
    return "ERR no_trim{symbols("blocked_by", none_found.blocked_by)}"
  }

  "OK add={additions(trim.weights, situation.materials)} {shares(trim.expected)}"
}

fn first_charge(brief: Brief) -> Text {
  found = charge.propose(brief) catch none_found {
    return match none_found {
      :blocked_by_weight => "ERR no_charge blocked_by=weight"
      :blocked_by(elements) => "ERR no_charge{symbols("blocked_by", elements)}"
    }
  }

  fields = [
    "add={additions(found.weights, brief.materials)}",
    "cost={number(found.cost)}",
    "margin={if found.has_margin { "yes" } else { "no" }}",
    "solid={rounded(found.solid)}",
    shares(found.expected),
  ]
  "OK {fields.join(" ")}"
}

fn additions(weights: [Weight], materials: [Material]) -> Text {
  var portions = List<Text>()
  for at, weight in weights {
    if weight > 0 { portions.push("{materials[at].name}:{number(weight)}") }
  }

  if portions.is_empty() { "none" } else { portions.join(",") }
}

fn readiness(furnace: Furnace) -> Text {
  // It says yes exactly when a pour without the override would work.
  claim (result == "OK ready=yes") == (furnace.obstacle() is none and furnace.is_vouched_for())

  var reasons = furnace.doubts()
  if furnace.obstacle() is some(obstacle) { reasons.insert(0, obstacle) }
  if reasons.is_empty() { return "OK ready=yes" }

  var reply = "OK ready=no why={reasons.map(reason => reason.name).join(",")}"
  if furnace.target is some(target) and furnace.estimate() is some(composition) {
    reply.add(symbols("low", target.too_low(composition)))
    reply.add(symbols("high", target.too_high(composition)))
  }

  reply
}

fn symbols(label: Str, elements: [Element]) -> Text {
  if elements.is_empty() { "" } else { " {label}={elements.map(it => it.symbol).join(",")}" }
}

fn estimate(furnace: Furnace) -> Text {
  composition = shares(furnace.estimate() else fail furnace.why_no_estimate())
  sample = furnace.basis() else return "OK sample=none age=none {composition}"
  "OK sample={furnace.estimator.basis} age={furnace.time - sample.taken_at} {composition}"
}

fn lab_result(furnace: Furnace, sample_number: Int) -> Text {
  sample = furnace.lab.samples.get(sample_number - 1) else fail Refusal.unknown_sample
  analysis = sample.result_at(furnace.time) else fail Refusal.result_pending
  "OK taken_at={sample.taken_at} {shares(analysis)}"
}

fn status(furnace: Furnace) -> Text {
  chamber = furnace.chamber
  readings = [
    "time={furnace.time}",
    "power={number(furnace.power)}",
    "temperature={furnace.temperature.to_fixed(0)}",
    "liquidus={melting.liquidus(furnace.ledger.in_crucible())?.to_fixed(0) else "none"}",
    "solid={rounded(furnace.ledger.at(:solid).sum())}",
    "melt={rounded(furnace.ledger.at(:melt).sum())}",
    "in_lock={rounded(furnace.stock.weight_in_lock())}",
    "pressure={number(chamber.pressure())}",
    "pump={on_or_off(chamber.is_pumping)}",
    "lock_air={number(chamber.lock_air)}",
    "lock_pump={on_or_off(chamber.is_pumping_lock)}",
    "open_door={chamber.open_door?.name else "none"}",
  ]
  "OK {readings.join(" ")}"
}

fn on_or_off(is_on: Bool) -> Str {
  if is_on { "on" } else { "off" }
}

fn shelf_line(material: Material, prices: Prices) -> Text {
  weights = "on_shelf={number(material.on_shelf)} in_lock={number(material.in_lock)}"
  price = if prices.get(material.name) is some(amount) { " price={number(amount)}" } else { "" }
  "{material.name} {weights}{price} {shares(material.composition)}"
}

fn cost_so_far(materials: [Material], prices: Prices) -> Text {
  cost = number(cost_of(materials.map(material => material.dropped()), materials, prices))
  unpriced = materials.filter(material => material.dropped() > 0 and not prices.has(material.name))
  if unpriced.is_empty() { return "OK cost={cost}" }
  "OK cost={cost} unpriced={unpriced.map(material => material.name).join(",")}"
}

// Nothing is rounded here, so each line adds up exactly.
fn balance(ledger: Ledger) -> Text {
  listing(Element.all.filter_map(element => {
    account = ledger.accounts[Int(element)]
    if account.charged == 0 { return none }
    places = Place.all.map(place => "{place.name}={number(account.at(place))}")
    "{element.symbol} charged={number(account.charged)} {places.join(" ")}"
  }))
}

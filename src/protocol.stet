// Parses a line into a request. README.md lists the commands.
import ./amounts { Composition, Percent, Share, Weight }
import ./chamber { Backfill, Door, Millibars }
import ./charge { ChargeWeight, Order }
import ./elements { Element, element_count }
import ./forecast { MeltDown, SecondsToPour, Step }
import ./furnace { default_seed, Seconds }
import ./heat { Kilowatts, Power }
import ./prices { Money, Price }
import ./refusal { Refusal }
import ./stock { Name, Portion }
import ./target { Limits, Target }

const default_seconds_to_pour = 180

pub type Request = query(Query) | command(Command)

pub type Query =
  | shelf
  | status
  | balance
  | cost
  | result(sample: Int)
  | estimate
  | ready
  | trim(SecondsToPour)
  | charge(Order)

pub type Command =
  | new_heat(seed: u32)
  | stock(name: Name, composition: Composition, weight: Portion)
  | price(name: Name, price: Price?)
  | pump(Space)
  | argon(Backfill)
  | vent
  | open(Door)
  | close(Door)
  | load(name: Name, weight: Portion)
  | unload
  | drop
  | add(List<(Name, Portion)>)
  | power(Power)
  | wait(Seconds)
  | sample
  | target(Target)
  | pour(is_overridden: Bool)

pub type Space = chamber | lock

type Verb =
  | new
  | stock
  | price
  | shelf
  | pump
  | argon
  | vent
  | open
  | close
  | load
  | unload
  | drop
  | add
  | power
  | wait
  | sample
  | result
  | estimate
  | target
  | trim
  | charge
  | ready
  | pour
  | status
  | balance
  | cost

// Whether a line is just the words POUR OVERRIDE, in either case.
pub spec fn says_pour_override(line: [u8]) -> Bool {
  line.word_list() is [first, second]
    and first.map(c => c.lower_ascii()) == "pour".bytes
    and second.map(c => c.lower_ascii()) == "override".bytes
}

pub fn parse(line: [u8]) -> Request {
  claim if succeeds {
    (result is :command(:pour(true))) == says_pour_override(line)
  }

  words = (line.utf8() else fail Refusal.unknown_command).words().list()
  [first, ..] = words else fail Refusal.unknown_command
  verb = Verb.from_name(first.lower_ascii()) else fail Refusal.unknown_command
  match (verb, words[1..]) {
    (:new, []) => :command(:new_heat(default_seed))
    (:new, [seed]) => :command(:new_heat(valid(u32.of(valid(seed.parse_digits(10))))))
    (:stock, [name, weight, ..]) =>
      :command(:stock(parse_name(name), parse_composition(words[3..]), parse_portion(weight)))
    (:price, [name, price]) => :command(:price(parse_name(name), parse_price(price)))
    (:shelf, []) => :query(:shelf)
    (:pump, [space]) => :command(:pump(valid(Space.from_name(space.lower_ascii()))))
    (:argon, [pressure]) => :command(:argon(valid(Backfill.of(valid(Millibars.read(pressure))))))
    (:vent, []) => :command(:vent)
    (:open, [door]) => :command(:open(parse_door(door)))
    (:close, [door]) => :command(:close(parse_door(door)))
    (:load, [name, weight]) => :command(:load(parse_name(name), parse_portion(weight)))
    (:unload, []) => :command(:unload)
    (:drop, []) => :command(:drop)
    (:add, [additions]) => :command(:add(parse_additions(additions)))
    (:power, [power]) => :command(:power(parse_power(power)))
    (:wait, [seconds]) => :command(:wait(parse_seconds(seconds)))
    (:sample, []) => :command(:sample)
    (:result, [sample]) => :query(:result(valid(sample.parse_digits(10))))
    (:estimate, []) => :query(:estimate)
    (:target, [_, ..]) => :command(:target(parse_target(words[1..])))
    (:trim, []) => :query(:trim(default_seconds_to_pour))
    (:trim, [seconds]) => :query(:trim(valid(SecondsToPour.of(parse_seconds(seconds)))))
    (:charge, [weight, _, ..]) => :query(:charge(parse_order(weight, words[2..])))
    (:ready, []) => :query(:ready)
    (:pour, []) => :command(:pour(false))
    (:pour, [word]) if word.lower_ascii() == "override" => :command(:pour(true))
    (:status, []) => :query(:status)
    (:balance, []) => :query(:balance)
    (:cost, []) => :query(:cost)
    else => fail Refusal.bad_arguments
  }
}

fn valid<T>(take argument: T?) -> T { argument else fail Refusal.bad_arguments }

fn parse_name(word: Str) -> Name { valid(Name.of(word)) }
fn parse_door(word: Str) -> Door { valid(Door.from_name(word.lower_ascii())) }
fn parse_power(word: Str) -> Power { valid(Power.of(valid(Kilowatts.read(word)))) }
fn parse_seconds(word: Str) -> Seconds { valid(Seconds.of(valid(word.parse_digits(10)))) }
fn parse_portion(word: Str) -> Portion { valid(Portion.of(valid(Weight.read(word)))) }
fn parse_percent(word: Str) -> Percent { valid(Percent.of(valid(Share.read(word)))) }

fn parse_element(symbol: Str) -> Element {
  Element.from_symbol(symbol) else fail Refusal.unknown_element
}

fn parse_price(word: Str) -> Price? {
  if word.lower_ascii() == "none" { none } else { valid(Price.of(valid(Money.read(word)))) }
}

// Reads the value of a proposal's `add`, such as "ni:4625,cr:2375" or "none".
fn parse_additions(word: Str) -> List<(Name, Portion)> {
  if word.lower_ascii() == "none" { return [] }
  word.split(',').map(addition => {
    (name, some(weight)) = addition.cut(':') else fail Refusal.bad_arguments
    (parse_name(name), parse_portion(weight))
  })
}

// Reads a weight, and words such as "0:270 35:1290 LATE=Ti,Al".
fn parse_order(weight: Str, words: [Str]) -> Order {
  (key, value) = valid(words.last()).cut('=')
  symbols = if key.lower_ascii() == "late" { value } else { none }
  steps = if symbols is none { words } else { words[..words.size - 1] }
  Order {
    weight: valid(ChargeWeight.of(valid(Weight.read(weight)))),
    steps: valid(MeltDown.of(steps.map(step => parse_step(step)))),
    late: if symbols is some(list) { parse_late(list) } else { [] },
  }
}

fn parse_step(word: Str) -> Step {
  (power, some(seconds)) = word.cut(':') else fail Refusal.bad_arguments
  Step { power: parse_power(power), seconds: parse_seconds(seconds) }
}

fn parse_late(symbols: Str) -> List<Element> {
  var late = List<Element>()
  for symbol in symbols.split(',') {
    if symbol.is_empty() { fail Refusal.bad_arguments }
    element = parse_element(symbol)
    if late.has(element) { fail Refusal.bad_arguments }
    late.push(element)
  }

  late
}

// Reads words such as "Fe=30 Cr=70".
fn parse_composition(words: [Str]) -> Composition {
  var composition: Composition = [0; element_count]
  for element, value in parse_by_element(words) { composition[Int(element)] = parse_percent(value) }

  composition
}

// Reads words such as "Ni=50.. Cr=17..21 O=..0.003".
fn parse_target(words: [Str]) -> Target {
  var limits = [Limits {}; element_count]
  for element, value in parse_by_element(words) { limits[Int(element)] = parse_limits(value) }

  Target { limits }
}

fn parse_limits(range: Str) -> Limits {
  // A number may begin or end with its point, so "0...5" could be up to 0.5 or up to 5.
  if range.contains("...") { fail Refusal.bad_arguments }
  (from, some(to)) = range.cut_text("..") else fail Refusal.bad_arguments
  low: Percent = if from.is_empty() { 0 } else { parse_percent(from) }
  high: Percent = if to.is_empty() { 100 } else { parse_percent(to) }
  if range == ".." or low > high { fail Refusal.bad_arguments }
  Limits { low, high }
}

// Splits each word into an element and its value. No element may be given twice.
fn parse_by_element(words: [Str]) -> Map<Element, Text> {
  var values = Map<Element, Text>()
  for word in words {
    (symbol, some(value)) = word.cut('=') else fail Refusal.bad_arguments
    element = parse_element(symbol)
    if values.has(element) { fail Refusal.bad_arguments }
    values[element] = value
  }

  values
}

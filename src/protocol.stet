// Parses a line into a request. README.md lists the commands.
import ./amounts { Composition, Percent, Share, Weight }
import ./elements { Element, element_count }
import ./refusal { Refusal }
import ./stock { Name, Portion }

pub type Request = query(Query) | command(Command)

pub type Query = | shelf

pub type Command = | stock(name: Name, composition: Composition, weight: Portion)

type Verb = stock | shelf

pub fn parse(line: [u8]) -> Request {
  words = (line.utf8() else fail Refusal.unknown_command).words().list()
  [first, ..] = words else fail Refusal.unknown_command
  verb = Verb.from_name(first.lower_ascii()) else fail Refusal.unknown_command
  match (verb, words[1..]) {
    (:stock, [name, weight, ..]) =>
      :command(:stock(parse_name(name), parse_composition(words[3..]), parse_portion(weight)))
    (:shelf, []) => :query(:shelf)
    else => fail Refusal.bad_arguments
  }
}

fn parse_name(word: Str) -> Name { Name.of(word) else fail Refusal.bad_arguments }

fn parse_portion(word: Str) -> Portion {
  Portion.of(Weight.read(word) else fail Refusal.bad_arguments) else fail Refusal.bad_arguments
}

fn parse_percent(word: Str) -> Percent {
  Percent.of(Share.read(word) else fail Refusal.bad_arguments) else fail Refusal.bad_arguments
}

// Reads words such as "Fe=30 Cr=70".
fn parse_composition(words: [Str]) -> Composition {
  var composition: Composition = [0; element_count]
  for element, value in parse_by_element(words) { composition[Int(element)] = parse_percent(value) }

  composition
}

// Splits each word into an element and its value. No element may be given twice.
fn parse_by_element(words: [Str]) -> Map<Element, Text> {
  var values = Map<Element, Text>()
  for word in words {
    (symbol, some(value)) = word.cut('=') else fail Refusal.bad_arguments
    element = Element.from_symbol(symbol) else fail Refusal.unknown_element
    if values.has(element) { fail Refusal.bad_arguments }
    values[element] = value
  }

  values
}

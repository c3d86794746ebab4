import ./amounts { Share }
import ./elements { Element }
import ./furnace { Furnace }
import ./rehearsal { ask, recipe_before, run }

test "limits that make no sense are refused" {
  var furnace = Furnace()
  limits = each("", "Ni=5", "Ni=..", "Ni=6..5", "Ni=5..101", "Ni=1..2 Ni=1..2", "Ni=0.00001..")
  expect ask(edit furnace, "TARGET {limits}") == "ERR bad_arguments"
}

test "a range with three dots in a row is refused, and the old limits stay" {
  var furnace = recipe_before("ARGON 100")
  run(edit furnace, "TARGET Ni=50..60")
  expect ask(edit furnace, "TARGET Ti={each("0...5", "...5", ".1...5")}") == "ERR bad_arguments"
  expect ask(edit furnace, "READY") == "OK ready=yes"
  expect ask(edit furnace, "TARGET Ti=.1..0.5") == "OK"
}

// Each way to read a word as two numbers, of which one may be left out, with two dots between them.
fn readings(range: Str) -> List<(Share, Share)> {
  var found = List<(Share, Share)>()
  for at in 0..range.size {
    to = range[at..].strip_prefix("..") else continue
    low: Share? = if at == 0 { 0 } else { Share.read(range[..at]) }
    high: Share? = if to.is_empty() { 100 } else { Share.read(to) }
    if range != ".." and low is some(from) and high is some(up_to) { found.push((from, up_to)) }
  }

  found
}

// This tries every word of up to eight dots, zeros and fives.
test "a range with one meaning and no third dot sets just those limits, and any other is refused" {
  var furnace = Furnace(), ranges: List<Text> = [""]
  for _ in 0..8 {
    ranges = ranges.flat_map(range => [".", "0", "5"].map(next => "{range}{next}"))
    for range in ranges {
      reply = ask(edit furnace, "TARGET Ti={range}")
      if readings(range) is [(low, high)] and low <= high <= 100 and not range.contains("...") {
        limits = (furnace.target else panic("{reply}")).limits[Int(Element.titanium)]
        expect reply == "OK" and limits.low == low and limits.high == high
      } else {
        expect (range, reply) == (range, "ERR bad_arguments")
      }
    }
  }
}

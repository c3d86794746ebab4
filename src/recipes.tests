// The example recipes, and the heat in README.md, run as they're written.
import ./furnace { Furnace }
import ./rehearsal { ask, field, find_field, portions_in, recipe, requests_in }

const cheapest_recipe: [u8] = embed "../examples/alloy-718-cheapest.txt"

// Expects each request to be accepted and the ingot to be good, and returns the replies.
fn work_recipe(requests: [Text]) -> List<Text> {
  var furnace = Furnace()
  replies = requests.map(request => ask(edit furnace, request))
  expect replies.all(reply => reply.starts_with("OK"))
  expect replies.any(reply => reply.contains(" within_limits=yes "))
  replies
}

test "the first example recipe loads the trim that's proposed, and pours a good ingot" {
  set_time_limit(120s)
  requests = requests_in(recipe)
  proposals = work_recipe(requests).filter(reply => reply.starts_with("OK add="))
  expect proposals.size == 1
  portions = portions_in(field(proposals[0], "add"))
  expect not portions.is_empty()
  for (name, weight) in portions { expect requests.has("LOAD {name} {weight}") }
}

test "the second makes its charge and its trim by one ADD each, and pours a good ingot" {
  set_time_limit(120s)
  requests = requests_in(cheapest_recipe)
  replies = work_recipe(requests)
  proposed = replies.filter_map(reply => find_field(reply, "add"))
  expect proposed.size == 2
  expect requests.filter(line => line.starts_with("ADD ")).join("\n")
    == proposed.map(additions => "ADD {additions}").join("\n")

  // Each ADD comes straight after its proposal.
  expect proposed.map(additions => {
    at = replies.find_where(reply => reply.contains(additions)) else panic("it came from a reply")
    replies[at + 1]
  }) == ["OK time=30", "OK time=4020"]

  expect replies[replies.size - 2].starts_with("OK weight=19986.164 within_limits=yes Ni=50.252 ")
  expect replies.last() == "OK cost=332.37"
}

const readme: [u8] = embed "../README.md"

test "the heat in README.md gets the replies that it shows, and pours a good ingot" {
  var furnace = Furnace(), last_reply = ""
  text = readme.utf8_lossy()
  for line in text.lines() {
    (request, some(shown)) = line.cut('#') else continue
    if not request.starts_with("    ") or request.is_blank() { continue }
    last_reply = ask(edit furnace, request)
    expect last_reply == shown.trim()
  }

  expect last_reply.contains(" within_limits=yes ")
}

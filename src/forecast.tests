// Makes each trim as a caller would, and compares the estimate with what was promised.
import ./amounts { Share, Weight }
import ./elements { Element }
import ./rehearsal { ask, field, find_field, make_trim, recipe_before, run }

fn share(reply: Str, element: Element) -> Share {
  Share.read(find_field(reply, element.symbol) else "0") else panic("not a number")
}

// The most by which two replies differ in any element's share.
fn widest_gap(a: Str, b: Str) -> Share {
  Element.all.map(it => (share(a, it) - share(b, it)).abs()).max() else panic("there are elements")
}

test "a trim allows for the lock, its own chill, and a pump or power that's just been set" {
  (settings, request, seconds, material, least, most) = each(
    ("TARGET Mg=0.0291..0.0309", "TRIM", 180, "NiMg", 46_700, 49_800),
    ("ARGON 100; PUMP CHAMBER; TARGET Mn=0.27..0.33", "TRIM 600", 600, "NiMn", 137_000, 169_000),
    ("POWER 20; TARGET Cr=19..19.1", "TRIM 600", 600, "chromium", 61_000, 86_000),
  )
  var furnace = recipe_before("ARGON 100")
  run(edit furnace, settings)
  proposal = ask(edit furnace, request)
  make_trim(edit furnace, proposal, seconds)
  expect ask(edit furnace, "READY") == "OK ready=yes"
  expect widest_gap(ask(edit furnace, "ESTIMATE"), proposal) <= 0.001

  additions = field(proposal, "add")
  expect additions.strip_prefix("{material}:") is some(grams)
    and Weight.read(grams) is some(weight)
    and least <= weight.units <= most
}

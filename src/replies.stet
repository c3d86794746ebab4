// How values are written in replies.
import ./amounts { Composition, Grams, weighed }
import ./elements { Element }

// A reply of several lines says first how many follow.
pub fn listing(lines: [Text]) -> Text {
  var reply = "OK lines={lines.size}"
  for line in lines { reply.add("\n{line}") }

  reply
}

pub fn number<D: Decimal>(value: D) -> Text { value.text().without_trailing_zeros() }

// To the milligram.
pub fn rounded(grams: Grams) -> Text { number(weighed(grams)) }

// Leaves out the elements that aren't there.
pub fn shares(composition: Composition) -> Text {
  present = Element.all.filter(element => composition[Int(element)] > 0)
  present.map(element => "{element.symbol}={number(composition[Int(element)])}").join(" ")
}

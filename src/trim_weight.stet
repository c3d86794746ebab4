// The weight that a trim is chosen by, and how much of it may go to margins.
import ./amounts { composition_of, Grams, Percent, Weight }
import ./elements { per_element }
import ./stock { masses_of }
import ./target { Limits }
import ./trim { Situation }

// ## Strays

fn is_stray(limits: Limits, estimated: Percent) -> Bool { limits == Limits {} and estimated < 1 }

// What these weights count as, with each gram of a stray as two. The shelf and the crucible go by
// real grams.
pub fn counted_grams(situation: Situation, weights: [Weight]) -> Grams {
  estimate =
    composition_of(situation.outlook.believed.in_crucible()) else panic("a trim needs an estimate")
  added = masses_of(weights, situation.materials)
  per_element(i => {
    if is_stray(situation.target.limits[i], estimate[i]) { 2 * added[i] } else { added[i] }
  }).sum()
}

// ## Margins

// There's one rule: margin may take one of this many parts of the melt, which is 5%. The budget and
// the worth are that rule in the two forms that the search needs.
const margin_parts = 20

// The counted grams that all of a trim's margins may add, and so the most that any one may.
pub fn margin_budget(situation: Situation) -> Grams {
  situation.outlook.weight.div(margin_parts, :floor)
}

// The share of the melt that a whole margin is worth, so that the linear program stops partway into
// one that gets dearer. The program's melt is the one at the pour, with the additions in it.
pub const margin_worth = 1 / F64(margin_parts)

// Proposes the additions that would bring the estimated composition within its limits.
// src/trim_search.stet does the searching, and what it finds is checked here.
import ./amounts { Composition, composition_of, Grams, Masses, plus, Weight }
import ./elements { Element }
import ./forecast { Outlook, SecondsToPour }
import ./stock { can_load, masses_of, Material }
import ./target { Target }
import ./trim_search { best_trim }

// All that a trim may be based on. The true accounts aren't part of it.
pub data Situation {
  outlook: Outlook,
  seconds_to_pour: SecondsToPour,
  in_lock: Masses,  // This is dropped with the additions.
  materials: [Material],
  room: Grams,
  target: Target,
}

// There's a weight for each material, which is 0 for those that aren't needed. Only the check below
// makes one.
pub type Trim { pub readonly weights: List<Weight>, pub readonly expected: Composition }

// These elements are outside their limits after the closest attempt. There are none if the whole
// melt would have boiled away.
pub data NoTrim { blocked_by: List<Element> }

pub fn propose(situation: Situation) -> Trim {
  // It's in stock, and it fits.
  claim if succeeds {
    result.weights.size == situation.materials.size
      and result.weights.sum(weight => weight.units) * 1_000_000 <= situation.room.units
      and every at, weight in result.weights { 0 <= weight <= situation.materials[at].on_shelf }
  }

  // What's expected is the forecast for just those weights, and is within the limits.
  claim if succeeds {
    result.expected == composition_of(
      situation.outlook.forecast(
        plus(situation.in_lock, masses_of(result.weights, situation.materials)),
        situation.seconds_to_pour,
      )
    )
  }

  claim if succeeds {
    every i, limits in situation.target.limits { limits.low <= result.expected[i] <= limits.high }
  }

  if situation.trim_of(situation.nothing()) is some(trim) { return trim }
  best_trim(situation)
}

pub fn Situation.nothing(self) -> List<Weight> { @materials.map(_ => Weight.units(0)) }

// ## The check

pub spec fn Situation.is_sound(self, trim: Trim) -> Bool {
  can_load(trim.weights, @materials, @room)
    and trim.expected == @expected_of(trim.weights)
    and @target.allows(trim.expected)
}

// The forecast for some weights. They make a trim if they can be loaded and it's within the limits.
pub data Trial { expected: Composition, trim: Trim? }

// Returns none if the whole melt would boil away.
pub fn Situation.trial_of(self, weights: [Weight]) -> Trial? {
  claim if result is some(trial) and trial.trim is some(trim) {
    trim.weights == weights and @is_sound(trim)
  }

  expected = try @expected_of(weights)
  passes = can_load(weights, @materials, @room) and @target.allows(expected)
  Trial { expected, trim: if passes { Trim { weights, expected } } else { none } }
}

pub fn Situation.trim_of(self, weights: [Weight]) -> Trim? {
  claim if result is some(trim) { trim.weights == weights and @is_sound(trim) }

  (try @trial_of(weights)).trim
}

fn Situation.expected_of(self, weights: [Weight]) -> Composition? {
  composition_of(
    @outlook.forecast(plus(@in_lock, masses_of(weights, @materials)), @seconds_to_pour)
  )
}

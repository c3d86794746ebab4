// What the furnace believes is in the crucible. It never sees the true accounts. It starts from the
// latest lab result, and replays what has happened since that sample at the handbook's rates.
import ./amounts { Composition, Masses, plus, split, Weight }
import ./lab { sample_weight }
import ./ledger { Ledger }
import ./losses { Conditions, no_quirks }
import ./melting

type Event = second(Conditions) | added(Masses) | sampled(weight_left: Weight)

pub type Estimator {
  pub readonly believed: Ledger = Ledger(),

  // The number of the sample that the estimate rests on, or 0 if it rests only on what was added.
  pub readonly basis: Size = 0,

  // What has happened from the oldest sample that's still at the lab, starting with that sample.
  journal: Deque<Event> = Deque(),
}

pub fn Estimator.new() -> Estimator { Estimator {} }

pub fn Estimator.masses(self) -> Masses { @believed.in_crucible() }

// `results` are those that came back in this second.
pub fn Estimator.note_second(edit self, conditions: Conditions, results: [Composition]) {
  claim @basis == old @basis + results.size
  claim if results.is_empty() {
    identical(@believed, after_second(old @believed, conditions))
  }

  @note(:second(conditions))
  for analysis in results { @learn(analysis) }
}

pub fn Estimator.note_addition(edit self, masses: Masses) { @note(:added(masses)) }
pub fn Estimator.note_sample(edit self, weight_left: Weight) { @note(:sampled(weight_left)) }

fn Estimator.note(edit self, event: Event) {
  apply(edit @believed, event)
  if @journal.is_empty() and event is not :sampled(_) { return }

  // Drops take no time, so the journal would have no bound if each had an entry.
  if event is :added(masses) and @journal.last() is some(:added(earlier)) {
    @journal[@journal.size - 1] = :added(plus(earlier, masses))
  } else {
    @journal.push_back(event)
  }
}

// Takes in the result of the oldest sample that was still at the lab.
fn Estimator.learn(edit self, analysis: Composition) {
  some(:sampled(weight_left)) = @journal.pop_front() else panic("the journal starts with a sample")
  melt = split(weight_left, analysis)
  @believed = Ledger()
  @believed.charge(melt)
  @believed.move(:solid, :melt, melt)
  for event in @journal { apply(edit @believed, event) }

  @basis += 1
  while @journal.first() is some(:second(_) | :added(_)) { _ = @journal.pop_front() }
}

fn apply(edit ledger: Ledger, event: Event) {
  match event {
    :second(conditions) => pass_second(edit ledger, conditions)
    :added(masses) => ledger.charge(masses)
    :sampled(_) => ledger.take_sample(sample_weight)
  }
}

// A second at the handbook's rates.
pub fn pass_second(edit ledger: Ledger, conditions: Conditions) {
  melting.pass_second(edit ledger, conditions.temperature)
  losses.pass_second(edit ledger, conditions, no_quirks)
}

// The same, for claims.
pub fn after_second(ledger: Ledger, conditions: Conditions) -> Ledger {
  var later = copy ledger
  pass_second(edit later, conditions)
  later
}

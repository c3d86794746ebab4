// The samples that have been sent for analysis. Only this module can see a result before it's due.
import ./amounts { Composition, Grams, in_grams, Weight }
import ./refusal { Refusal }

pub const sample_weight: Grams = 50
pub const max_samples = 200  // This quota bounds the server's memory.
const delay = 300

// A result vouches for the melt for so many seconds from its sample, and until what's dropped after
// that sample is more than one of this many parts of what it left.
const max_age = 900
const max_dropped_parts = 10

pub type Sample {
  pub readonly taken_at: Int,
  pub readonly weight_left: Weight,    // What it left in the crucible.
  pub readonly charged_before: Grams,  // All that had been dropped in the heat by then.
  analysis: Composition,
}

pub fn Sample.due_at(self) -> Int { @taken_at + delay }

// The melt's composition when the sample was taken, or none if the lab is still at work.
pub fn Sample.result_at(self, now: Int) -> Composition? {
  claim (result is none) == (now - @taken_at < 5 * 60)

  if now >= @due_at() { @analysis } else { none }
}

// `charged` is all that has been dropped in the heat by now.
pub fn Sample.is_stale(self, now: Int, charged: Grams) -> Bool {
  now - @taken_at > max_age
    or (charged - @charged_before) * max_dropped_parts > in_grams(@weight_left)
}

pub spec fn Sample.has_same_result(self, other: Sample) -> Bool {
  @taken_at == other.taken_at and @analysis == other.analysis
}

// Samples are numbered from 1.
pub type Lab { pub readonly samples: List<Sample> = [] }

pub fn Lab.new() -> Lab { Lab {} }

pub fn Lab.send(
  edit self,
  analysis: Composition,
  now: Int,
  weight_left: Weight,
  charged_before: Grams,
) -> Sample {
  if @samples.size >= max_samples { fail Refusal.lab_full }
  sample = Sample { taken_at: now, weight_left, charged_before, analysis }
  @samples.push(sample)
  sample
}

// The results that have come back, leaving out the first few, which the caller already has.
pub fn Lab.results_after(self, known: Size, now: Int) -> List<Composition> {
  claim every i, analysis in result {
    @samples.get(known + i) is some(sample) and sample.result_at(now) == analysis
  }

  claim if @samples.get(known + result.size) is some(next) { now - next.taken_at < 5 * 60 }

  var results = List<Composition>()
  while @samples.get(known + results.size)?.result_at(now) is some(analysis) {
    results.push(analysis)
  }

  results
}

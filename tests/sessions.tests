// Ways for a caller to run a study.

import unearth { Field, Input, Study, Value }

pub fn run_to_the_end(edit study: Study, old_code: fn([Value]) -> Text) {
  while study.propose() is some(input) { study.record(input, old_code(input)) }
}

// Answers exactly this many proposals, one at a time.
pub fn run_for(edit study: Study, runs: Size, old_code: fn([Value]) -> Text) {
  for _ in 0..runs {
    input = study.propose() else panic("there's budget left")
    study.record(input, old_code(input))
  }
}

// Takes this many proposals, or all that are left, and then answers them. Returns how many it took.
pub fn run_batch(edit study: Study, size: Size, old_code: fn([Value]) -> Text) -> Size {
  var batch = List<Input>()
  while batch.size < size and study.propose() is some(input) { batch.push(input) }
  for input in batch { study.record(input, old_code(input)) }
  batch.size
}

// A new study that takes over from this one, as README.md describes.
pub fn resumed(earlier: Study, random_seed: u64 = 0) -> Study {
  var study =
    Study.with_comparisons(earlier.fields, earlier.comparisons, earlier.budget_left(), random_seed)
  for seen in earlier.observations() { study.record(seen.input, seen.outcome) }
  study
}

// Runs a study to its end, and resumes it after each batch.
pub fn resuming(
  fields: List<Field>,
  budget: Size,
  random_seed: u64,
  batch: Size,
  old_code: fn([Value]) -> Text,
) -> Study {
  var study = Study.new(fields, budget, random_seed)
  while run_batch(edit study, batch, old_code) > 0 { study = resumed(study, random_seed) }
  study
}

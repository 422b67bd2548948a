// Ways for a caller to run a study.

import big { Integer }
import unearth { Comparison, Field, Input, Observation, Study, Value }
import ./boxes
import ./world

pub fn run_to_the_end(edit study: Study, old_code: fn([Value]) -> Text) {
  while study.propose() is some(input) { study.record(input, old_code(input)) }
}

// Answers exactly this many proposals, one at a time.
pub fn run_for(edit study: Study, runs: Size, old_code: fn([Value]) -> Text) {
  for _ in 0..runs {
    input = study.propose() else panic("there's budget left")
    study.record(input, old_code(input))
  }
}

// Takes this many proposals, or all that are left, and then answers them. Returns how many it took.
pub fn run_batch(edit study: Study, size: Size, old_code: fn([Value]) -> Text) -> Size {
  var batch = List<Input>()
  while batch.size < size and study.propose() is some(input) { batch.push(input) }
  for input in batch { study.record(input, old_code(input)) }
  batch.size
}

// A new study that takes over from this one, as README.md describes.
pub fn resumed(earlier: Study, random_seed: u64 = 0) -> Study {
  var study =
    Study.with_comparisons(earlier.fields, earlier.comparisons, earlier.budget_left(), random_seed)
  for seen in earlier.observations() { study.record(seen.input, seen.outcome) }
  study
}

// Runs a study to its end, and resumes it after each batch.
pub fn resuming(
  fields: List<Field>,
  budget: Size,
  random_seed: u64,
  batch: Size,
  old_code: fn([Value]) -> Text,
) -> Study {
  var study = Study.new(fields, budget, random_seed)
  while run_batch(edit study, batch, old_code) > 0 { study = resumed(study, random_seed) }
  study
}

// A study, and the caller's own log of it. Each call is checked against that log.
pub type Session {
  pub readonly study: Study,
  pub readonly fields: List<Field>,
  budget: Size,
  pub readonly log: List<Observation> = [],  // Each distinct answer that hasn't been withdrawn.
  pub readonly proposals: List<Input> = [],
}

pub fn Session.new(
  take fields: List<Field>,
  budget: Size,
  random_seed: u64 = 0,
  take comparisons: List<Comparison> = [],
) -> Session {
  study = if comparisons.is_empty() {
    Study.new(fields, budget, random_seed)
  } else {
    Study.with_comparisons(fields, comparisons, budget, random_seed)
  }

  Session { study, fields, budget }
}

pub fn Session.record(edit self, input: Input, outcome: Str) {
  @study.record(input, outcome)
  answer = Observation { input, outcome }
  if @log.has(answer) { return }

  // An input's answers are listed together.
  last = @log.find_last_where(seen => seen.input == input) else (@log.size - 1)
  @log.insert(last + 1, answer)
}

pub fn Session.withdraw(edit self, take named: Observation) {
  expect @study.withdraw(named.input, named.outcome) == @log.has(named)
  @log.retain(seen => seen != named)
  expect @study.observations() == @log
  expect @study.budget_left() == @budget - @proposals.size
}

pub fn Session.propose(edit self) -> Input? {
  whole = boxes.whole(@fields)
  tried = Set.of(@proposals + @log.map(seen => seen.input))
  is_exhausted = Integer.from_int(tried.size) == boxes.volume(whole)
  proposal = @study.propose()
  expect (proposal is none) == (@proposals.size == @budget or is_exhausted)

  input = try proposal
  expect input.size == @fields.size and world.is_inside(input, whole) and not tried.has(input)
  @proposals.push(input)
  expect @study.budget_left() == @budget - @proposals.size
  input
}

// Answers the next proposal, if there is one.
pub fn Session.run(edit self, outcome: Str) {
  if @propose() is some(input) { @record(input, outcome) }
}

// The number picks one of the proposals so far, which may have been answered already.
pub fn Session.answer_one(edit self, pick: Size, outcome: Str) {
  if not @proposals.is_empty() { @record(@proposals[pick % @proposals.size], outcome) }
}

// The number picks one of the answers so far.
pub fn Session.withdraw_one(edit self, pick: Size) {
  if not @log.is_empty() { @withdraw(@log[pick % @log.size]) }
}

// A caller resumes a study by recording its answers as the seeds of a new one, which has the same
// random seed. So any seeds that come before the first proposal are taken for an earlier study's
// answers. This works out what that study knew, and what it would have done next.

import random { Rng }
import ./drafts { Draft }
import ./evidence { Evidence }
import ./formulas { Range }
import ./leads { Turn }
import ./space { Input }

// A resumed study looks this far back for the leads that were under way, so it covers a batch of
// this size. Each takes a pass over the answers.
const answers_to_retrace = 100

pub fn is_resuming(evidence: Evidence) -> Bool { evidence.proposed.is_empty() }

// Moves on to random numbers that the earlier study didn't use.
pub fn reseed(edit rng: Rng, evidence: Evidence) {
  rng = random.stream(rng.next(), evidence.outcomes.size)
}

// Where the parts end in each field, which is at a threshold or at the field's own end.
pub fn known_limits(draft: Draft) -> List<List<Int>> {
  claim result.size == draft.layout.field_count()

  List.filled_by(draft.layout.field_count(), field => {
    ranges = draft.parts.filter_map(part => Range.of_numbers(part.region.conditions[field]))
    Set.of(ranges.map(range => range.high)).keys()
  })
}

// Goes back over a draft's latest samples, to do what an unbroken study would have done after each.
// It's only good for that draft, and until the next answer, since the earlier study's last batch
// was presumably no larger than the new one's first.
pub type Retrace { pub readonly members: List<Size> }

pub spec fn Retrace.suits(self, draft: Draft) -> Bool {
  every member in @members { draft.has_sample(member) }
}

pub fn Retrace.new(draft: Draft) -> Retrace {
  claim result.suits(draft)

  first = max(draft.samples.size - answers_to_retrace, 0)
  Retrace { members: List.filled_by(draft.samples.size - first, at => first + at) }
}

// Returns what the latest sample that's left calls for, or none if there's nothing to do about it.
pub fn Retrace.next(edit self, draft: Draft, evidence: Evidence) -> Turn? {
  proved require @suits(draft)
  claim @suits(draft) and @members.size == max(old @members.size - 1, 0)
  claim if result is some(turn) { old @members.size > 0 and turn.stays_in(draft.layout.inputs) }

  member = try @members.pop()

  // That was a discovery, so a random input was due.
  if pins_threshold(draft.input_of(member), draft.samples[member].outcome, evidence) {
    return :explore
  }

  :follow(try draft.lead_from(member))
}

// Whether an input that's one away from this one has another outcome.
fn pins_threshold(input: Input, outcome: Str, evidence: Evidence) -> Bool {
  for field, value in input {
    :number(number) = value else continue
    for step in [-1, 1] {
      var neighbor = copy input
      neighbor[field] = :number(number.checked_add(step) else continue)
      if evidence.sole_outcome(neighbor) is some(other) and other != outcome { return true }
    }
  }

  false
}

// The planner's working idea of the table, and the leads that could prove it wrong.

import random { Rng }
import ./evidence { Evidence }
import ./exploring
import ./leads { Lead }
import ./parts { Part }
import ./samples { Sample, is_uniform, undisputed }
import ./space { Input, Region, Value }

pub type Guess {
  samples: List<Sample>,
  parts: List<Part>,
  shares: List<F64>,  // Each part's share of all the inputs.
}
  claim every part in @parts { samples.are_in(@samples, part.members, part.region) }

pub fn Guess.new(whole: Region, evidence: Evidence) -> Guess {
  proved require whole.has_inputs() and evidence.is_all_in(whole)

  known = undisputed(evidence)
  found = parts.partition(whole, known, :leave_mixed)
  Guess { samples: known, parts: found, shares: found.map(part => part.region.share_of(whole)) }
}

// The leads that the parts suggest. The largest part is first, so that a small one with endless
// detail can't keep the rest waiting.
pub fn Guess.leads(self, edit rng: Rng) -> List<Lead> {
  var found = List<Lead>()
  for at in @shares.sorted_indexes((a, b) => a > b) {
    part = @parts[at]
    if is_uniform(@samples, part.members) {
      found.append(@checks(part, edit rng))
    } else {
      found.push(@counterexample(part, edit rng))
    }
  }

  found
}

// A lead between two of the part's samples that disagree. The closer they are, the fewer runs it
// takes.
fn Guess.counterexample(self, part: Part, edit rng: Rng) -> Lead {
  far = @nearest_opposite(part, part.members[rng.below(part.members.size)])
  near = @nearest_opposite(part, far)
  Lead.new(part.region, @samples[near].input, @samples[far].input)
}

// Leads to the values that the part covers with no sample to show for it. One lead tries such a
// value in every field, since most will only confirm the guess.
fn Guess.checks(self, part: Part, edit rng: Rng) -> List<Lead> {
  var unchecked = List.filled_by(part.region.conditions.size, field => @unchecked(part, field))
  for edit values in unchecked { rng.shuffle(edit values) }

  var found = List<Lead>()
  while unchecked.any(values => not values.is_empty()) {
    var input = exploring.random_input(part.region, edit rng)
    for field, edit values in unchecked {
      if values.pop() is some(value) { input[field] = value }
    }

    found.push(@lead_to(part, input, edit rng))
  }

  found
}

fn Guess.unchecked(self, part: Part, field: Size) -> List<Value> {
  seen = Set.of(part.members.map(member => @samples[member].input[field]))
  exploring.landmarks(part.region.conditions[field]).filter(value => not seen.has(value))
}

// The member that's nearest to this one, among those with another outcome.
fn Guess.nearest_opposite(self, part: Part, member: Size) -> Size {
  from = @samples[member]
  opposite = part.members.filter(other => @samples[other].label != from.label)
  opposite.min_by(other => distance(from.input, @samples[other].input))
    else panic("the part is mixed")
}

// Roughly the number of halvings between two inputs.
fn distance(a: [Value], b: [Value]) -> F64 {
  var total = 0.0
  for field, value in a {
    if value == b[field] { continue }
    total += 1.0
    if value is :number(number) {
      total += F64((i128(number) - b[field].as_number()).abs()).log2()
    }
  }

  total
}

// A lead to a random input. Half of them go by the parts' sizes, and half treat all parts alike.
pub fn Guess.random_lead(self, edit rng: Rng) -> Lead {
  at = if rng.chance(0.5) {
    rng.weighted(@shares) else panic("the shares add up to 1")
  } else {
    rng.below(@parts.size)
  }

  @lead_to(@parts[at], exploring.random_input(@parts[at].region, edit rng), edit rng)
}

// A lead that tries the input, and bisects if its outcome isn't that of one of the part's samples.
fn Guess.lead_to(self, part: Part, take input: Input, edit rng: Rng) -> Lead {
  near = if rng.choice(part.members) is some(member) { @samples[member].input } else { input }
  Lead.new(part.region, near, input)
}

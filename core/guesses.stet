// The planner's working idea of the table, and the leads that could prove it wrong.

import random { Rng }
import ./evidence { Evidence }
import ./exploring
import ./layouts { Layout }
import ./leads { Lead }
import ./parts { Part }
import ./samples { Sample, are_consistent, are_in, is_uniform, share_an_outcome, undisputed }
import ./space { Input, Region, Value }

pub type Guess {
  samples: List<Sample>,
  parts: List<Part>,
  shares: List<F64>,  // Each part's share of all the inputs.
}
  claim @parts.size > 0 and @shares.size == @parts.size and are_consistent(@samples)
  claim every part in @parts { holds_samples(part, @samples) }

spec fn holds_samples(part: Part, known: [Sample]) -> Bool {
  part.region.has_inputs() and are_in(known, part.members, part.region)
}

pub spec fn Guess.lies_in(self, whole: Region) -> Bool {
  every part in @parts { part.region.is_part_of(whole) }
}

pub fn Guess.new(whole: Region, evidence: Evidence) -> Guess {
  proved require whole.has_inputs() and evidence.is_all_in(whole)
  claim result.lies_in(whole)

  layout = Layout.new(whole, [])
  known = undisputed(layout, evidence)
  found = parts.partition(layout, known, evidence, :leave_mixed)
  Guess { samples: known, parts: found, shares: found.map(part => part.region.share_of(whole)) }
}

// Whether the input's part has no sample, or its first has another outcome.
pub fn Guess.is_surprised_by(self, input: [Value], outcome: Str) -> Bool {
  not @parts.any(part => {
    part.members.first() is some(first)
      and @samples[first].outcome == outcome
      and part.region.has(input)
  })
}

// The leads that the parts suggest. The largest part is first, so that a small one with endless
// detail can't keep the rest waiting.
pub fn Guess.leads(self, edit rng: Rng) -> List<Lead> {
  claim every lead in result {
    any part in @parts { lead.region == part.region }
  }

  var found = List<Lead>()
  for at in @shares.sorted_indexes((a, b) => a > b) {
    // A new guess is due long before the answers double, so more leads would only take up memory.
    if found.size > @samples.size { break }
    part = @parts[at]
    if is_uniform(@samples, part.members) {
      found.append(@checks(part, edit rng))
    } else {
      found.push(@counterexample(part, edit rng))
    }
  }

  found
}

// A lead between two of the part's samples that disagree. The closer they are, the fewer runs it
// takes.
fn Guess.counterexample(self, part: Part, edit rng: Rng) -> Lead {
  proved require holds_samples(part, @samples) and not share_an_outcome(@samples, part.members)
  claim result.region == part.region

  far = @nearest_opposite(part, part.members[rng.below(part.members.size)])
  near = @nearest_opposite(part, far)
  Lead.new(part.region, @samples[near].input, @samples[far].input)
}

// Leads to the values that the part covers with no sample to show for it. One lead tries such a
// value in every field, since most will only confirm the guess.
fn Guess.checks(self, part: Part, edit rng: Rng) -> List<Lead> {
  proved require holds_samples(part, @samples)
  claim every lead in result { lead.region == part.region }

  var unchecked = List.filled_by(part.region.conditions.size, field => @unchecked(part, field))
  for edit values in unchecked { rng.shuffle(edit values) }

  var found = List<Lead>()
  while unchecked.any(values => not values.is_empty()) {
    decreases unchecked.sum(values => values.size)
    invariant are_allowed(unchecked, part.region)

    var input = exploring.random_input(part.region, edit rng)
    for field, edit values in unchecked {
      if values.pop() is some(value) { input[field] = value }
    }

    found.push(@lead_to(part, input, edit rng))
  }

  found
}

spec fn are_allowed(by_field: [List<Value>], region: Region) -> Bool {
  by_field.size == region.conditions.size and every field, values in by_field {
    every value in values { region.conditions[field].allows(value) }
  }
}

fn Guess.unchecked(self, part: Part, field: Size) -> List<Value> {
  proved require holds_samples(part, @samples) and field < part.region.conditions.size
  claim every value in result { part.region.conditions[field].allows(value) }

  seen = Set.of(part.members.map(member => @samples[member].input[field]))
  exploring.landmarks(part.region.conditions[field]).filter(value => not seen.has(value))
}

// The member that's nearest to this one, among those with another outcome.
fn Guess.nearest_opposite(self, part: Part, member: Size) -> Size {
  proved require holds_samples(part, @samples) and not share_an_outcome(@samples, part.members)
  proved require part.members.has(member)
  claim part.members.has(result)

  from = @samples[member]
  opposite = without_label(@samples, part.members, from.label)
  opposite.min_by(other => distance(from.input, @samples[other].input)) else never
}

fn without_label(known: [Sample], members: [Size], label: Size) -> List<Size> {
  proved require every member in members { member < known.size }
  claim every member in result { members.has(member) }
  claim result.size > 0 or every member in members { known[member].label == label }

  members.filter(member => known[member].label != label)
}

// Roughly the number of halvings between two inputs.
fn distance(a: [Value], b: [Value]) -> F64 {
  proved require a.size == b.size
  proved require every field, value in a { (value is :number(_)) == (b[field] is :number(_)) }

  var total = 0.0
  for field, value in a {
    if value == b[field] { continue }
    total += 1.0
    if value is :number(number) {
      total += F64((i128(number) - b[field].as_number()).abs()).log2()
    }
  }

  total
}

// A lead to a random input. Half of them go by the parts' sizes, and half treat all parts alike.
pub fn Guess.random_lead(self, edit rng: Rng) -> Lead {
  claim any part in @parts { result.region == part.region }

  by_size = if rng.chance(0.5) { rng.weighted(@shares) } else { none }
  at = by_size else rng.below(@parts.size)
  @lead_to(@parts[at], exploring.random_input(@parts[at].region, edit rng), edit rng)
}

// A lead that tries the input, and bisects if its outcome isn't that of one of the part's samples.
fn Guess.lead_to(self, part: Part, take input: Input, edit rng: Rng) -> Lead {
  proved require holds_samples(part, @samples) and part.region.covers(input)
  claim result.region == part.region

  near = if rng.choice(part.members) is some(member) { @samples[member].input } else { input }
  Lead.new(part.region, near, input)
}

// A draft is the planner's working idea of the table. It suggests leads that could prove it wrong.

import random { Rng }
import ./evidence { Evidence }
import ./exploring
import ./formulas { Formula, Range }
import ./layouts { Layout }
import ./leads { Lead }
import ./parts { Part }
import ./samples {
  Sample, are_all_in, are_consistent, are_in, are_numbers, is_uniform, share_an_outcome, undisputed,
}
import ./space { Input, Region, Value }
import ./zones { Zone }

pub type Draft {
  pub readonly layout: Layout,
  pub readonly samples: List<Sample>,
  pub readonly parts: List<Part>,
  shares: List<F64>,  // Each part's share of all the inputs.
}
  claim @parts.size > 0 and @shares.size == @parts.size and are_consistent(@samples)
  claim are_all_in(@samples, @layout.whole)
  claim every part in @parts { @can_have(part) }

spec fn Draft.can_have(self, part: Part) -> Bool {
  part.region.is_part_of(@layout.whole) and are_in(@samples, part.members, part.region)
}

// The lead's region, which it never leaves, is just the part's conditions on the fields. Without
// comparisons, that's the part's own region. Either way, it's inside the fields.
spec fn Draft.confines(self, lead: Lead, part: Part) -> Bool {
  @layout.field_count() <= part.region.conditions.size
    and lead.region.conditions == part.region.conditions[..@layout.field_count()]
}

pub fn Draft.new(layout: Layout, evidence: Evidence) -> Draft {
  proved require evidence.is_all_in(layout.inputs)
  claim result.layout == layout

  known = undisputed(layout, evidence)
  found = parts.partition(layout, known, evidence, :leave_mixed, [])
  shares = found.map(part => zones.share_of(part.region, layout, :rough))
  Draft { layout, samples: known, parts: found, shares }
}

// Whether the input's part has no sample, or its first has another outcome.
pub fn Draft.is_surprised_by(self, input: [Value], outcome: Str) -> Bool {
  proved require @layout.inputs.covers(input)

  point = @layout.point(input)
  not @parts.any(part => {
    part.members.first() is some(first)
      and @samples[first].outcome == outcome
      and part.region.has(point)
  })
}

// The leads that the parts suggest. The largest part is first, so that a small one with endless
// detail can't keep the rest waiting.
pub fn Draft.leads(self, edit rng: Rng) -> List<Lead> {
  claim every lead in result {
    any part in @parts { @confines(lead, part) }
  }

  var found = List<Lead>()
  for at in @shares.sorted_indexes((a, b) => a > b) {
    // A new draft is due long before the answers double, so more leads would only take up memory.
    if found.size > @samples.size { break }
    part = @parts[at]
    if is_uniform(@samples, part.members) {
      found.append(@checks(part, edit rng))
      found.append(@edge_checks(part, edit rng))
    } else {
      found.push(@counterexample(part, part.members[rng.below(part.members.size)]))
    }
  }

  found
}

pub spec fn Draft.has_sample(self, member: Size) -> Bool { member < @samples.size }

// A lead from the sample to one that disagrees, if its part has any.
pub fn Draft.lead_from(self, member: Size) -> Lead? {
  claim if result is some(lead) {
    any part in @parts { @confines(lead, part) }
  }

  part = try @parts.first_where(part => part.members.has(member))
  if is_uniform(@samples, part.members) { none } else { @counterexample(part, member) }
}

// The part's conditions on the fields.
fn Draft.box(self, part: Part) -> Frozen<Region> {
  proved require @can_have(part)
  claim result.conditions == part.region.conditions[..@layout.field_count()]
  claim result.is_part_of(@layout.inputs)

  if @layout.formulas.is_empty() { return part.region }
  Frozen.of(Region { conditions: copy part.region.conditions[..@layout.field_count()] })
}

// The same, with the ranges narrowed to suit its conditions on comparisons.
fn Draft.tight_zone(self, part: Part) -> Zone {
  proved require @can_have(part)
  claim result.ranges.size == @layout.field_count() and result.lies_in(part.region)

  Zone.new(@layout, part.region).tightened()
}

pub fn Draft.input_of(self, member: Size) -> Input {
  proved require member < @samples.size and @layout.field_count() <= @samples[member].point.size

  copy @layout.input_of(@samples[member].point)
}

// A lead between two of the part's samples that disagree, near this one. The closer they are, the
// fewer runs it takes.
fn Draft.counterexample(self, part: Part, member: Size) -> Lead {
  proved require @can_have(part) and not share_an_outcome(@samples, part.members)
  proved require part.members.has(member)
  claim @confines(result, part)

  far = @nearest_opposite(part, member)
  near = @nearest_opposite(part, far)
  Lead.new(@box(part), @input_of(near), @input_of(far), Zone.new(@layout, part.region).bounds)
}

// Leads to the values that the part covers with no sample to show for it. One lead tries such a
// value in every field, since most will only confirm the draft.
fn Draft.checks(self, part: Part, edit rng: Rng) -> List<Lead> {
  proved require @can_have(part)
  claim every lead in result { @confines(lead, part) }

  (box, zone) = (@box(part), @tight_zone(part))
  var unchecked = List.filled_by(box.conditions.size, field => @unchecked(part, zone, field))
  for edit values in unchecked { rng.shuffle(edit values) }

  var found = List<Lead>()
  while unchecked.any(values => not values.is_empty()) {
    decreases unchecked.sum(values => values.size)

    var input = exploring.random_input(box, edit rng)
    for field, edit values in unchecked {
      // The prover only finds this by a long search, and an importer has no saved proofs.
      invariant box.covers(input) and are_allowed(unchecked, box)

      if values.pop() is some(value) { input[field] = value }
    }

    if zone.steer(input, edit rng) is some(inside) {
      found.push(@lead_to(part, box, inside, edit rng))
    }
  }

  found
}

// Leads to the values of each comparison that are most worth trying: the least, the most and zero.
fn Draft.edge_checks(self, part: Part, edit rng: Rng) -> List<Lead> {
  proved require @can_have(part)
  claim every lead in result { @confines(lead, part) }

  var found = List<Lead>()
  for at, formula in @layout.formulas {
    (box, zone) = (@box(part), @tight_zone(part))
    values = zone.values_of(formula) else continue
    seen = numbers_of(@samples, part.members, @layout.field_count() + at)
    for targets in unseen_edges(values, seen) {
      for target in targets {
        wish = exploring.random_input(box, edit rng)
        input = zone.limited_to(formula, target).steer(wish, edit rng) else continue
        found.push(@lead_to(part, box, input, edit rng))
        break
      }
    }
  }

  found
}

fn numbers_of(known: [Sample], members: [Size], column: Size) -> List<Int> {
  proved require are_numbers(known, members, column)

  members.map(member => known[member].point[column].as_number())
}

// For each landmark that wasn't seen, the ranges to look for an input in. No input may give the
// very end of a ratio's range, so those widen until they reach a value that was seen.
fn unseen_edges(values: Range, seen: [Int]) -> List<List<Range>> {
  (least, most) = (seen.min() else return [], seen.max() else return [])
  var found: List<List<Range>> = [
    widening(values.low, values.within(values.low, i128(least) - 1)),
    widening(values.high, values.within(i128(most) + 1, values.high)),
  ]
  if values.low < 0 < values.high and not seen.has(0) { found.push([Range.only(0)]) }
  found
}

// Ever wider ranges around a number, until they fill the room.
fn widening(center: Int, room: Range?) -> List<Range> {
  all = room else return []
  var found = List<Range>()
  for bits in 0..=64 by 2 {
    radius = (i128(1) << bits) - 1
    range = all.within(center - radius, center + radius) else continue
    found.push(range)
    if range == all { break }
  }

  found
}

spec fn are_allowed(by_field: [List<Value>], region: Region) -> Bool {
  by_field.size == region.conditions.size and every field, values in by_field {
    every value in values { region.conditions[field].allows(value) }
  }
}

fn Draft.unchecked(self, part: Part, zone: Zone, field: Size) -> List<Value> {
  proved require @can_have(part) and field < zone.ranges.size and zone.lies_in(part.region)
  claim every value in result { part.region.conditions[field].allows(value) }

  seen = Set.of(part.members.map(member => @samples[member].point[field]))
  landmarks = match part.region.conditions[field] {
    :between(_, _) => exploring.landmarks(zone.ranges[field].condition())
    :one_of(_) => exploring.landmarks(part.region.conditions[field])
  }

  landmarks.filter(value => not seen.has(value))
}

// The member that's nearest to this one, among those with another outcome.
fn Draft.nearest_opposite(self, part: Part, member: Size) -> Size {
  proved require @can_have(part) and not share_an_outcome(@samples, part.members)
  proved require part.members.has(member)
  claim part.members.has(result)

  from = @layout.input_of(@samples[member].point)
  opposite = without_label(@samples, part.members, @samples[member].label)
  opposite.min_by(other => halvings_between(from, @layout.input_of(@samples[other].point)))
    else never
}

fn without_label(known: [Sample], members: [Size], label: Size) -> List<Size> {
  proved require every member in members { member < known.size }
  claim every member in result { members.has(member) }
  claim result.size > 0 or every member in members { known[member].label == label }

  members.filter(member => known[member].label != label)
}

// Roughly the number of halvings between two inputs.
fn halvings_between(a: [Value], b: [Value]) -> F64 {
  proved require a.size == b.size
  proved require every field, value in a { (value is :number(_)) == (b[field] is :number(_)) }

  var total = 0.0
  for field, value in a {
    if value == b[field] { continue }
    total += 1.0
    if value is :number(number) {
      total += F64((i128(number) - b[field].as_number()).abs()).log2()
    }
  }

  total
}

// A lead to a random input. Half of them go by the parts' sizes, and half treat all parts alike.
pub fn Draft.random_lead(self, edit rng: Rng) -> Lead {
  claim any part in @parts { @confines(result, part) }

  by_size = if rng.chance(0.5) { rng.weighted(@shares) } else { none }
  part = @parts[by_size else rng.below(@parts.size)]
  (box, zone) = (@box(part), Zone.new(@layout, part.region))
  wish = exploring.random_input(box, edit rng)
  input = @aimed(zone, wish, edit rng) else zone.steer(wish, edit rng) else wish
  @lead_to(part, box, input, edit rng)
}

// How often a random input is picked by the value of a comparison. Picking by the fields would
// rarely meet a rule about a few days between two dates.
const chance_to_aim = 0.3

fn Draft.aimed(self, zone: Zone, wish: Input, edit rng: Rng) -> Input? {
  proved require zone.ranges.size == @layout.field_count() and wish.size == zone.ranges.size
  claim if result is some(input) { zone.only_moves_within(wish, input) }

  if @layout.formulas.is_empty() or not rng.chance(chance_to_aim) { return none }

  formula = try rng.choice(@layout.formulas)
  column = Region { conditions: [(try zone.values_of(formula)).condition()] }
  target = exploring.random_input(column, edit rng)[0].as_number()
  zone.limited_to(formula, Range.only(target)).steer(wish, edit rng)
}

// A lead that tries the input, and bisects if its outcome isn't that of one of the part's samples.
fn Draft.lead_to(self, part: Part, box: Frozen<Region>, take input: Input, edit rng: Rng) -> Lead {
  proved require @can_have(part) and box == @box(part) and box.covers(input)
  claim @confines(result, part)

  near = if rng.choice(part.members) is some(member) { @input_of(member) } else { input }
  Lead.new(box, near, input, Zone.new(@layout, part.region).bounds)
}

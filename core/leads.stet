// Bisects between two inputs that have different outcomes, to find out why they do. It first finds
// one field that matters. Then it finds a number's threshold, or tries each name of a category.

import random { Rng }
import ./evidence { Evidence }
import ./exploring
import ./space { Input, Region, Value, halfway }
import ./zones { Bound }

pub type Lead {
  pub readonly region: Frozen<Region>,  // Shared, since a part with many names has a lead for each.
  bounds: List<Bound>,  // Its part's conditions on comparisons, which it keeps to if it can.
  near: Input,
  far: Input,
  probe: Input?,  // The input whose answer will move one of the two ends.
  has_met_conflict: Bool = false,
  pub readonly first_asked_at: Size? = none,  // The number of proposals before its first.
}
  claim @region.covers(@near) and @region.covers(@far)
  claim if @probe is some(probe) { @region.covers(probe) }

// What the planner does next: follow this lead, or one to a random input.
pub type Turn = follow(Lead) | explore

pub spec fn Turn.stays_in(self, region: Region) -> Bool {
  if self is :follow(lead) { lead.region.is_part_of(region) } else { true }
}

pub type Progress =
  | ask(Input)          // Go on once this untried input is answered.
  | sweep(List<Input>)  // The lead ends with these inputs, one for each name of a category.
  | threshold(field: Size, limit: Int)
  | blocked  // It keeps meeting conflicts, so the outcome may vary all the way between the ends.
  | dead_end

pub spec fn Progress.stays_in(self, region: Region) -> Bool {
  match self {
    :ask(input) => region.covers(input)
    :sweep(inputs) => every input in inputs { region.covers(input) }
    :threshold(field, _) => field < region.conditions.size
    :blocked | :dead_end => true
  }
}

// Both inputs are in the region. If `far` is untried, the lead starts by asking for it, and is a
// dead end if the outcome is the same.
pub fn Lead.new(
  take region: Frozen<Region>,
  take near: Input,
  take far: Input,
  take bounds: List<Bound> = [],
) -> Lead {
  proved require region.covers(near) and region.covers(far)

  Lead { region, bounds, near, far, probe: far }
}

// Goes as far as it can on the answers so far. `limits` has each field's known thresholds.
pub fn Lead.advance(edit self, evidence: Evidence, limits: [List<Int>], edit rng: Rng) -> Progress {
  proved require limits.size == @region.conditions.size
  claim @region == old @region and result.stays_in(@region)
  claim if result is :ask(input) { evidence.is_untried(input) }

  spec var is_first_pass = true
  loop {
    // Each probe after the first lies between the ends, so it brings them closer.
    decreases (if is_first_pass { 1 } else { 0 }, steps_apart(@near, @far, @near.size))
    invariant is_first_pass
      or (@probe is some(next) and is_between(@near, next, @far) and is_usable(next, evidence))

    spec is_first_pass = false
    if @probe.take() is some(probe) {
      if evidence.is_untried(probe) {
        @probe = probe
        if @first_asked_at is none { @first_asked_at = evidence.proposed.size }
        return :ask(probe)
      }

      proof between_is_closer(@near, probe, @far, @near.size)
      if evidence.sole_outcome(probe) is some(outcome) {
        if evidence.sole_outcome(@near) == outcome { @near = probe } else { @far = probe }
      } else if replace(edit @has_met_conflict, true) {
        return :blocked
      }
    }

    // Either end may have gained or lost an answer since the lead began.
    ends_disagree = evidence.sole_outcome(@near) is some(near)
      and evidence.sole_outcome(@far) is some(far)
      and near != far
    if not ends_disagree { return :dead_end }
    fields = differing_fields(@near, @far)
    if fields is [field] and @ending(field) is some(ending) { return ending }
    @probe = @usable_middle(fields, evidence, limits, edit rng) else return :dead_end
  }
}

spec fn steps_between(a: Value, b: Value) -> Int {
  if a is :number(from) and b is :number(to) {
    max(from - to, to - from)
  } else if a == b {
    0
  } else {
    1
  }
}

// The steps between two inputs, in their first few fields.
spec fn steps_apart(a: [Value], b: [Value], fields: Int) -> Int {
  claim result >= 0

  if not 0 < fields <= min(a.size, b.size) { return 0 }
  steps_apart(a, b, fields - 1) + steps_between(a[fields - 1], b[fields - 1])
}

spec fn is_on_the_way(a: [Value], middle: [Value], b: [Value]) -> Bool {
  a.size == middle.size and middle.size == b.size and every field in 0..a.size {
    steps_between(a[field], middle[field]) + steps_between(middle[field], b[field])
      == steps_between(a[field], b[field])
  }
}

spec fn is_between(a: [Value], middle: [Value], b: [Value]) -> Bool {
  is_on_the_way(a, middle, b) and middle != a and middle != b
}

proof fn between_is_closer(a: [Value], middle: [Value], b: [Value], fields: Int) {
  claim if is_on_the_way(a, middle, b) and fields <= a.size {
    steps_apart(a, middle, fields) + steps_apart(middle, b, fields) == steps_apart(a, b, fields)
      and (steps_apart(a, middle, fields) > 0
        or every field in 0..fields { a[field] == middle[field] })
      and (steps_apart(middle, b, fields) > 0
        or every field in 0..fields { middle[field] == b[field] })
  }

  if fields > 0 { between_is_closer(a, middle, b, fields - 1) }
}

// It can be asked for, or already has one answer.
spec fn is_usable(input: Input, evidence: Evidence) -> Bool {
  not evidence.has_tried(input) or (evidence.outcomes.get(input) is some(seen) and seen.size == 1)
}

spec fn differ_in(a: [Value], b: [Value], fields: [Size]) -> Bool {
  (every field in fields { field < a.size and field < b.size and a[field] != b[field] })
    and every i in 0..fields.size {
      every j in 0..i { fields[i] != fields[j] }
    }
}

fn differing_fields(a: [Value], b: [Value]) -> List<Size> {
  proved require a.size == b.size
  claim differ_in(a, b, result) and (result.size > 0 or a == b)

  var fields = List<Size>()
  for field, value in a {
    if value != b[field] { fields.push(field) }
  }

  fields
}

// The ends differ in just this field. Returns none if there's still a number between them.
fn Lead.ending(self, field: Size) -> Progress? {
  proved require field < @near.size and @near[field] != @far[field]
  claim if result is some(ending) {
    ending.stays_in(@region) and ending is not :ask(_)
  } else {
    steps_between(@near[field], @far[field]) > 1
  }

  match @region.conditions[field] {
    :between(_, _) => {
      (below, above) = @numbers(field)
      if below + 1 == above { :threshold(field, below) } else { none }
    }
    :one_of(names) => :sweep(names.map(name => @near_with(field, :category(name))))
  }
}

// The two ends' numbers, with the lower one first.
fn Lead.numbers(self, field: Size) -> (Int, Int) {
  proved require @near.get(field) is some(:number(_))

  (a, b) = (@near[field].as_number(), @far[field].as_number())
  (min(a, b), max(a, b))
}

fn Lead.near_with(self, field: Size, take value: Value) -> Input {
  proved require field < @near.size

  var input = copy @near
  input[field] = value
  input
}

// The ends differ in these fields, and there's an input between them.
spec fn Lead.has_room(self, fields: [Size]) -> Bool {
  differ_in(@near, @far, fields)
    and fields.size > 0
    and (fields.size > 1 or steps_between(@near[fields[0]], @far[fields[0]]) > 1)
}

// How many other inputs to consider if the middle one has a conflict, or was never answered.
const detours = 8

fn Lead.usable_middle(
  self,
  fields: [Size],
  evidence: Evidence,
  limits: [List<Int>],
  edit rng: Rng,
) -> Input? {
  proved require @has_room(fields) and limits.size == @region.conditions.size
  claim if result is some(input) {
    @region.covers(input) and is_between(@near, input, @far) and is_usable(input, evidence)
  }

  // An input outside the bounds tends to lead back to a limit that's already known.
  var stray: Input? = none
  for attempt in 0..=detours {
    input = if attempt == 0 { @middle(fields, limits) } else { @detour(fields, edit rng) }
    if not can_use(input, evidence) { continue }
    if zones.all_allow(@bounds, input) { return input }
    stray = input
  }

  if stray is none { return none }
  input = @diagonal()
  if input != @near and can_use(input, evidence) and zones.all_allow(@bounds, input) {
    input
  } else {
    stray
  }
}

fn can_use(input: Input, evidence: Evidence) -> Bool {
  claim result == is_usable(input, evidence)

  evidence.is_untried(input) or evidence.sole_outcome(input) is not none
}

// Moves all of the near end's numbers halfway, which stays inside a narrow band of a comparison.
fn Lead.diagonal(self) -> Input {
  claim @region.covers(result) and (result == @near or is_between(@near, result, @far))

  List.filled_by(@near.size, field => match (@near[field], @far[field]) {
    (:number(from), :number(to)) => :number(Int(from + (i128(to) - from) / 2))
    else => @near[field]
  })
}

fn Lead.middle(self, fields: [Size], limits: [List<Int>]) -> Input {
  proved require @has_room(fields) and limits.size == @region.conditions.size
  claim @region.covers(result) and is_between(@near, result, @far)

  [field] = fields else return @blend(fields)
  (below, above) = @numbers(field)

  // Rules often share a threshold, and it only takes two runs to confirm one.
  known = limits[field].filter(limit => below <= limit < above).sorted()
  number = match known.get(known.size / 2) {
    some(limit) => if limit == below { limit + 1 } else { limit }
    none => halfway(below, above)
  }

  @near_with(field, :number(number))
}

fn Lead.detour(self, fields: [Size], edit rng: Rng) -> Input {
  proved require @has_room(fields)
  claim @region.covers(result) and is_between(@near, result, @far)

  [field] = fields else return @blend(rng.sample(fields, fields.size))
  (below, above) = @numbers(field)
  @near_with(field, :number(exploring.random_number(below + 1, above - 1, edit rng)))
}

// The near end, with the far end's values in the first half of these fields.
fn Lead.blend(self, fields: [Size]) -> Input {
  proved require differ_in(@near, @far, fields) and fields.size > 1
  claim @region.covers(result) and is_between(@near, result, @far)

  var input = copy @near
  for done, field in fields[..fields.size / 2] {
    invariant every at, each in fields {
      input[each] == if at < done { @far[each] } else { @near[each] }
    }

    input[field] = @far[field]
  }

  input
}

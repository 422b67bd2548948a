// Goes through all the inputs in order. That finds the last few untried ones, which random inputs
// would miss, and shows when there are none.

import ./evidence { Evidence }
import ./space { Condition, Input, Region, Value }

pub type Cursor {
  pub readonly inputs: Region,
  place: Input?,  // Every input before this one has been tried. It's none once they all have.
}
  claim @inputs.has_inputs()
    and every condition in @inputs.conditions { condition.has_no_repeats() }
  claim if @place is some(input) { @inputs.covers(input) }

pub spec fn Cursor.has_skipped_nothing(self, evidence: Evidence) -> Bool {
  every input: Input {
    if @inputs.covers(input) and not evidence.has_tried(input) {
      @place is some(place) and not is_earlier(@inputs, input, place)
    }
  }
}

pub fn Cursor.new(take inputs: Region) -> Cursor {
  proved require inputs.has_inputs()
  proved require every condition in inputs.conditions { condition.has_no_repeats() }
  claim result.inputs == old inputs
  claim every evidence: Evidence { result.has_skipped_nothing(evidence) }

  place = inputs.first()
  Cursor { inputs, place }
}

pub fn Cursor.rewind(edit self) {
  claim @inputs == old @inputs
  claim every evidence: Evidence { @has_skipped_nothing(evidence) }

  @place = @inputs.first()
}

// Returns the first input that's neither proposed nor answered, or none if there's no such input.
pub fn Cursor.first_untried(edit self, evidence: Evidence) -> Input? {
  proved require @has_skipped_nothing(evidence)
  claim if result is some(input) { evidence.is_untried(input) and @inputs.covers(input) }
  claim if result is none {
    every input: Input {
      if @inputs.covers(input) { evidence.has_tried(input) }
    }
  }

  claim @inputs == old @inputs and @has_skipped_nothing(evidence)

  loop {
    decreases still_ahead(evidence.proposed.keys(), @inputs, @place)
      + still_ahead(evidence.outcomes.keys(), @inputs, @place)

    // It only moves past an input that's been tried.
    invariant @inputs == old @inputs and @has_skipped_nothing(evidence)

    input = try @place
    if evidence.is_untried(input) { return input }
    @place = next_in_order(@inputs, input)
  }
}

// How many of the tried inputs the cursor has yet to pass.
spec fn still_ahead(tried: [Input], inputs: Region, cursor: Input?) -> Int {
  tried.count(input => cursor is some(place) and not is_earlier(inputs, input, place))
}

spec fn rank(condition: Condition, value: Value) -> Int {
  match value {
    :number(number) => number
    :category(name) => if condition is :one_of(names) {
      names.find_where(each => each == name) else 0
    } else {
      0
    }
  }
}

// The inputs first differ in this field, where `a` has the earlier value.
spec fn is_earlier_at(region: Region, a: [Value], b: [Value], field: Int) -> Bool {
  0 <= field < region.conditions.size
    and field < a.size
    and field < b.size
    and rank(region.conditions[field], a[field]) < rank(region.conditions[field], b[field])
    and every before in 0..field { a[before] == b[before] }
}

spec fn is_earlier(region: Region, a: [Value], b: [Value]) -> Bool {
  any field in 0..region.conditions.size { is_earlier_at(region, a, b, field) }
}

// Counts through a region's inputs like an odometer, from its first values. Returns none at the
// end.
fn next_in_order(region: Region, take input: Input) -> Input? {
  proved require region.covers(input)
  proved require every condition in region.conditions { condition.has_no_repeats() }
  claim if result is some(later) { region.covers(later) }

  claim if result is some(later) {
    is_earlier(region, old input, later) and every other: Input {
      if is_earlier(region, other, old input) { is_earlier(region, other, later) }
    }
  }

  // It skips no input, and only returns none after the last.
  claim every other: Input {
    if region.covers(other)
        and (if result is some(later) { is_earlier(region, other, later) } else { true }) {
      other == old input or is_earlier(region, other, old input)
    }
  }

  spec start = input
  var next = input
  for field, condition in reverse region.conditions {
    invariant region.covers(next) and every before in 0..field { next[before] == start[before] }
    invariant every after in field..region.conditions.size {
      every value: Value {
        if region.conditions[after].allows(value) {
          rank(region.conditions[after], next[after]) <= rank(region.conditions[after], value)
        }
      }
    }

    invariant every other: Input {
      if region.covers(other) and (every before in 0..field { other[before] == start[before] }) {
        other == start or is_earlier(region, other, start)
      }
    }

    if value_after(condition, next[field]) is some(value) {
      next[field] = value
      return next
    }

    next[field] = condition.first()
  }

  none
}

fn value_after(condition: Condition, value: Value) -> Value? {
  proved require condition.allows(value) and condition.has_no_repeats()
  claim if result is some(next) {
    condition.allows(next) and rank(condition, next) == rank(condition, value) + 1
  } else {
    every other: Value {
      if condition.allows(other) and other != value {
        rank(condition, other) < rank(condition, value)
      }
    }
  }

  at = condition.position(value)
  match condition {
    :between(_, high) => if at < high { :number(at + 1) } else { none }
    :one_of(names) => :category(try names.get(at + 1))
  }
}

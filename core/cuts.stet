// A yes-or-no test of one field, which divides a region in two.

import ./space { Condition, Input, Region, Value }

pub type Test = at_most(Int) | among(Set<Text>)

pub data Cut { field: Size, test: Test }

pub fn Test.passes(self, value: Value) -> Bool {
  match self {
    :at_most(limit) => value is :number(number) and number <= limit
    :among(names) => value is :category(name) and names.has(name)
  }
}

pub fn Cut.passes(self, input: [Value]) -> Bool {
  input.get(@field) is some(value) and @test.passes(value)
}

// The condition has values on both sides of the test.
pub spec fn Test.splits(self, condition: Condition) -> Bool {
  match self {
    :at_most(limit) => condition is :between(low, high) and low <= limit < high
    :among(chosen) => condition is :one_of(names)
      and (any name in names { chosen.has(name) })
      and any name in names { not chosen.has(name) }
  }
}

pub spec fn Cut.splits(self, region: Region) -> Bool {
  @field < region.conditions.size and @test.splits(region.conditions[@field])
}

// A limit on the pieces that a region of this breadth can lead to, however it's cut.
pub spec fn work_limit(breadth: Int) -> Int {
  claim result >= 1

  if breadth <= 0 { 1 } else { 3 * work_limit(breadth - 1) }
}

// Returns the values that pass the test, and the rest.
pub fn Test.divide(self, condition: Condition) -> (Condition, Condition) {
  proved require @splits(condition)
  claim result.0.breadth() < condition.breadth() and result.1.breadth() < condition.breadth()
  claim result.0.is_part_of(condition) and result.1.is_part_of(condition)
  claim every value: Value {
    result.0.allows(value) == (condition.allows(value) and @passes(value))
  }

  claim every value: Value {
    result.1.allows(value) == (condition.allows(value) and not @passes(value))
  }

  match (self, condition) {
    (:at_most(limit), :between(low, high)) if low <= limit < high => {
      (:between(low, limit), :between(limit + 1, high))
    }
    (:among(chosen), :one_of(names)) => {
      (
        :one_of(names.filter(name => chosen.has(name))),
        :one_of(names.filter(name => not chosen.has(name))),
      )
    }
    else => never
  }
}

// Returns the inputs that pass the test, and the rest.
pub fn Cut.divide(self, region: Region) -> (Region, Region) {
  proved require @splits(region) and region.has_inputs()
  claim result.0.is_part_of(region) and result.1.is_part_of(region)
  claim every input: Input {
    result.0.covers(input) == (region.covers(input) and @passes(input))
  }

  claim every input: Input {
    result.1.covers(input) == (region.covers(input) and not @passes(input))
  }

  claim result.0.breadth() < region.breadth() and result.1.breadth() < region.breadth()
  claim work_limit(result.0.breadth()) + work_limit(result.1.breadth())
    < work_limit(region.breadth())

  (passing, rest) = @test.divide(region.conditions[@field])
  (region.replacing(@field, passing), region.replacing(@field, rest))
}

// Returns a cut right next to an input in the region, or none if the region has no other input. The
// region may have further columns, for comparisons, and those aren't cut.
pub fn beside(input: [Value], region: Region) -> Cut? {
  proved require region.begins_with(input)
  claim if result is some(cut) { cut.splits(region) and cut.field < input.size }
  claim if result is none {
    every other: Input {
      if other.size == input.size and region.begins_with(other) { other == input }
    }
  }

  for field, condition in region.conditions[..input.size] {
    match condition {
      :between(low, high) => {
        number = input[field].as_number()
        if low < number { return Cut { field, test: :at_most(number - 1) } }
        if number < high { return Cut { field, test: :at_most(number) } }
      }
      :one_of(names) => {
        name: Text = input[field].as_category()
        if names.any(other => other != name) { return Cut { field, test: :among(Set.of([name])) } }
      }
    }
  }

  none
}

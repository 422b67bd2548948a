// A yes-or-no test of one field, which divides a region in two.

import ./space { Condition, Input, Region, Value }

pub type Test = at_most(Int) | among(Set<Text>)

pub data Cut { field: Size, test: Test }

pub fn Test.passes(self, value: Value) -> Bool {
  match self {
    :at_most(limit) => value is :number(number) and number <= limit
    :among(names) => value is :category(name) and names.has(name)
  }
}

pub fn Cut.passes(self, input: [Value]) -> Bool { @test.passes(input[@field]) }

// Returns the values that pass the test, and the rest.
pub fn Test.divide(self, condition: Condition) -> (Condition, Condition) {
  claim every value: Value {
    result.0.allows(value) == (condition.allows(value) and @passes(value))
  }

  claim every value: Value {
    result.1.allows(value) == (condition.allows(value) and not @passes(value))
  }

  match (self, condition) {
    (:at_most(limit), :between(low, high)) if low <= limit < high => {
      (:between(low, limit), :between(limit + 1, high))
    }
    (:among(chosen), :one_of(names)) => {
      (
        :one_of(names.filter(name => chosen.has(name))),
        :one_of(names.filter(name => not chosen.has(name))),
      )
    }
    else => panic("a test is made from the values of the condition that it divides")
  }
}

// Returns the inputs that pass the test, and the rest.
pub fn Cut.divide(self, region: Region) -> (Region, Region) {
  claim @field < region.conditions.size
  claim every input: Input {
    result.0.covers(input) == (region.covers(input) and @passes(input))
  }

  claim every input: Input {
    result.1.covers(input) == (region.covers(input) and not @passes(input))
  }

  (passing, rest) = @test.divide(region.conditions[@field])
  (region.replacing(@field, passing), region.replacing(@field, rest))
}

// Returns a cut right next to an input in the region, or none if the region has no other input.
pub fn beside(input: [Value], region: Region) -> Cut? {
  claim if result is none and region.covers(input) {
    every other: Input {
      if region.covers(other) { other == input }
    }
  }

  for field, condition in region.conditions {
    match condition {
      :between(low, high) => {
        number = input[field].as_number()
        if low < number { return Cut { field, test: :at_most(number - 1) } }
        if number < high { return Cut { field, test: :at_most(number) } }
      }
      :one_of(names) => {
        name: Text = input[field].as_category()
        if names.any(other => other != name) { return Cut { field, test: :among(Set.of([name])) } }
      }
    }
  }

  none
}

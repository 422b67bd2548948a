// A yes-or-no test of one column, which divides a region in two.

import ./layouts { Point }
import ./space { Condition, Input, Region, Value }

pub type Test = at_most(Int) | among(Set<Text>)

pub data Cut { column: Size, test: Test }

pub fn Test.passes(self, value: Value) -> Bool {
  match self {
    :at_most(limit) => value is :number(number) and number <= limit
    :among(names) => value is :category(name) and names.has(name)
  }
}

// If the column is a field's, the point's input gives the same answer.
pub fn Cut.passes(self, point: [Value]) -> Bool {
  point.get(@column) is some(value) and @test.passes(value)
}

// The condition has values on both sides of the test.
pub spec fn Test.splits(self, condition: Condition) -> Bool {
  match self {
    :at_most(limit) => condition is :between(low, high) and low <= limit < high
    :among(chosen) => condition is :one_of(names)
      and (any name in names { chosen.has(name) })
      and any name in names { not chosen.has(name) }
  }
}

pub spec fn Cut.splits(self, region: Region) -> Bool {
  @column < region.conditions.size and @test.splits(region.conditions[@column])
}

// A limit on the pieces that a region of this breadth can lead to, however it's cut.
pub spec fn work_limit(breadth: Int) -> Int {
  claim result >= 1

  if breadth <= 0 { 1 } else { 3 * work_limit(breadth - 1) }
}

// Returns the values that pass the test, and the rest.
pub fn Test.divide(self, condition: Condition) -> (Condition, Condition) {
  proved require @splits(condition)
  claim result.0.breadth() < condition.breadth() and result.1.breadth() < condition.breadth()
  claim result.0.is_part_of(condition) and result.1.is_part_of(condition)
  claim every value: Value {
    result.0.allows(value) == (condition.allows(value) and @passes(value))
  }

  claim every value: Value {
    result.1.allows(value) == (condition.allows(value) and not @passes(value))
  }

  match (self, condition) {
    (:at_most(limit), :between(low, high)) if low <= limit < high => {
      (:between(low, limit), :between(limit + 1, high))
    }
    (:among(chosen), :one_of(names)) => {
      (
        :one_of(names.filter(name => chosen.has(name))),
        :one_of(names.filter(name => not chosen.has(name))),
      )
    }
    else => never
  }
}

// Returns the points that pass the test, and the rest.
pub fn Cut.divide(self, region: Region) -> (Region, Region) {
  proved require @splits(region) and region.has_inputs()
  claim result.0.is_part_of(region) and result.1.is_part_of(region)
  claim every point: Point {
    result.0.covers(point) == (region.covers(point) and @passes(point))
  }

  claim every point: Point {
    result.1.covers(point) == (region.covers(point) and not @passes(point))
  }

  claim result.0.breadth() < region.breadth() and result.1.breadth() < region.breadth()
  claim work_limit(result.0.breadth()) + work_limit(result.1.breadth())
    < work_limit(region.breadth())

  (passing, rest) = @test.divide(region.conditions[@column])
  (region.replacing(@column, passing), region.replacing(@column, rest))
}

// Returns a cut right next to an input in the region, or none if the region has no other input. The
// region may have further columns, for comparisons, and those aren't cut.
pub fn beside(input: [Value], region: Region) -> Cut? {
  proved require region.begins_with(input)
  claim if result is some(cut) { cut.splits(region) and cut.column < input.size }
  claim if result is none {
    every other: Input {
      if other.size == input.size and region.begins_with(other) { other == input }
    }
  }

  for field, condition in region.conditions[..input.size] {
    match condition {
      :between(low, high) => {
        number = input[field].as_number()
        if low < number { return Cut { column: field, test: :at_most(number - 1) } }
        if number < high { return Cut { column: field, test: :at_most(number) } }
      }
      :one_of(names) => {
        name: Text = input[field].as_category()
        if names.any(other => other != name) {
          return Cut { column: field, test: :among(Set.of([name])) }
        }
      }
    }
  }

  none
}

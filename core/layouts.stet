// A table has a column for each field, and then one for each comparison. Throughout core/:
//
// - A *field* is one of the user's, and an *input* has a value for each. The old code, the evidence
//   and the leads only know of those.
// - A *column* is a field or a comparison, and a *point* has a value for each. Samples, cuts,
//   parts, rows and gaps go by those.
//
// The fields come first, so a field's position is also its column's. `Layout.point` and
// `Layout.input_of` convert between an input and its point.

import ./formulas { Formula, Range }
import ./space { Input, Region, Value }

// An input, followed by the values of its comparisons.
pub type Point = List<Value>

pub type Layout {
  pub readonly inputs: Region,  // Just the fields.
  pub readonly formulas: List<Formula>,
  pub readonly whole: Region,  // All the columns, as if each comparison were a field of its own.
}
  claim @inputs.has_inputs() and @whole.has_inputs()
  claim @whole.conditions == @inputs.conditions + @formulas.map(each => each.values.condition())
  claim every formula in @formulas { formula.suits(@inputs) }

pub fn Layout.new(take inputs: Region, take listed: List<Formula>) -> Layout {
  proved require inputs.has_inputs() and every formula in listed { formula.suits(inputs) }

  conditions = inputs.conditions + listed.map(each => each.values.condition())
  Layout { inputs, formulas: listed, whole: Region { conditions } }
}

pub fn Layout.field_count(self) -> Size { @inputs.conditions.size }

pub spec fn point_of(listed: [Formula], input: [Value]) -> [Value] {
  input + listed.map(formula => formula.cell(input))
}

pub spec fn Layout.point_of(self, input: [Value]) -> [Value] { point_of(@formulas, input) }

// The fields allow the input, and its point is in the region.
pub spec fn Layout.puts_in(self, input: [Value], region: Region) -> Bool {
  @inputs.covers(input) and region.covers(@point_of(input))
}

pub proof fn all_take(listed: [Formula], inputs: Region, input: [Value]) {
  require inputs.covers(input) and every formula in listed { formula.suits(inputs) }
  claim every formula in listed { formula.takes(input) } by {
    formulas.takes_what_it_suits(formula, inputs, input)
  }
}

pub fn point(listed: [Formula], input: [Value]) -> Point {
  proved require every formula in listed { formula.takes(input) }
  claim result == point_of(listed, input)

  input + listed.map(formula => Value.number(formula.value_for(input)))
}

pub fn Layout.point(self, input: [Value]) -> Point {
  proved require @inputs.covers(input)
  claim result == @point_of(input) and @whole.covers(result)

  proof all_take(@formulas, @inputs, input)
  point(@formulas, input)
}

pub fn Layout.input_of(self, point: [Value]) -> [Value] {
  proved require @field_count() <= point.size

  point[..@field_count()]
}

// False if the ranges of some comparison's two fields put it wholly outside its condition. The
// region may lack inputs even if this is true.
pub fn Layout.may_have_inputs(self, region: Region) -> Bool {
  proved require region.is_part_of(@whole)
  claim every input: Input {
    if @puts_in(input, region) { result }
  }

  for at, formula in @formulas {
    (firsts, seconds) = (range_at(region, formula.first), range_at(region, formula.second))
    if not formula.may_give(firsts, seconds, range_at(region, @field_count() + at)) { return false }
  }

  true
}

pub fn range_at(region: Region, column: Size) -> Range {
  proved require region.conditions.get(column) is some(:between(low, high)) and low <= high

  Range.of_numbers(region.conditions[column]) else never
}

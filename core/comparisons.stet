// Sums, differences and ratios of two number fields, as a caller lists them.

import ./formulas { Formula, Operation, Range }
import ./layouts { Layout }
import ./space { Condition, Field }

// `first` and `second` are the names of two number fields.
pub data Comparison { name: Text, operation: Operation, first: Text, second: Text }

pub fn Comparison.sum(name: Str, first: Str, second: Str) -> Comparison {
  Comparison { name, operation: :sum, first, second }
}

// The first field minus the second.
pub fn Comparison.difference(name: Str, first: Str, second: Str) -> Comparison {
  Comparison { name, operation: :difference, first, second }
}

// The first field over the second, times the scale. Its conditions count half steps, so 86 is
// exactly 43, and 87 is anything between 43 and 44.
pub fn Comparison.ratio(name: Str, first: Str, second: Str, scale: Int) -> Comparison {
  Comparison { name, operation: :ratio(scale), first, second }
}

// The whole range of its column, which a table's rows have to cover.
pub fn Comparison.values(self, fields: [Field]) -> Condition fails BadComparison {
  @formula(fields).values.condition()
}

pub type Fault =
  | repeated_name
  | missing_field(Text)
  | category(Text)
  | one_field_twice
  | scale_below_one
  | negative_field(Text)
  | overflow

pub data BadComparison { name: Text, fault: Fault }

pub BadComparison is Shown {
  fn text(self) -> Text {
    reason: Text = match @fault {
      :repeated_name => "has the name of a field or another comparison"
      :missing_field(field) => "names {field}, which isn't a field"
      :category(field) => "names {field}, which is a category"
      :one_field_twice => "names one field twice"
      :scale_below_one => "has a scale below 1"
      :negative_field(field) => "is a ratio, but {field} can be negative"
      :overflow => "could overflow"
    }

    "the comparison {@name} {reason}"
  }
}

fn Comparison.refusal(self, take fault: Fault) -> BadComparison {
  BadComparison { name: @name, fault }
}

internal spec fn Comparison.is_worked_out_by(self, formula: Formula, fields: [Field]) -> Bool {
  formula.suits(space.whole(fields))
    and formula.operation == @operation
    and fields[formula.first].name == @first
    and fields[formula.second].name == @second
}

fn Comparison.formula(self, fields: [Field]) -> Formula fails BadComparison {
  claim if succeeds { @is_worked_out_by(result, fields) }

  (first, firsts) = @operand(@first, fields)
  (second, seconds) = @operand(@second, fields)
  if first == second { fail @refusal(:one_field_twice) }
  if @operation is :ratio(scale) and scale < 1 { fail @refusal(:scale_below_one) }
  Formula.new(@operation, first, firsts, second, seconds) else fail @refusal(:overflow)
}

// The position and the range of one of its fields.
fn Comparison.operand(self, name: Str, fields: [Field]) -> (Size, Range) fails BadComparison {
  at = fields.find_where(field => field.name == name) else fail @refusal(:missing_field(name))
  range = Range.of_numbers(fields[at].values) else fail @refusal(:category(name))
  if @operation is :ratio(_) and range.low < 0 { fail @refusal(:negative_field(name)) }
  (at, range)
}

fn Comparison.formula_if_any(self, fields: [Field]) -> Formula? {
  claim if result is some(formula) { @is_worked_out_by(formula, fields) }

  @formula(fields) catch _ { return none }
}

pub fn check(fields: [Field], comparisons: [Comparison]) fails BadComparison {
  claim succeeds or comparisons.size > 0
  claim if succeeds {
    every comparison in comparisons { comparison.formula_if_any(fields) is not none }
  }

  for at, comparison in comparisons {
    if fields.any(field => field.name == comparison.name)
        or comparisons[..at].any(earlier => earlier.name == comparison.name) {
      fail comparison.refusal(:repeated_name)
    }

    _ = comparison.formula(fields)
  }
}

pub fn are_valid(fields: [Field], comparisons: [Comparison]) -> Bool {
  check(fields, comparisons) catch _ { return false }
  true
}

// One for each comparison, if they're valid.
pub fn formulas_of(fields: [Field], comparisons: [Comparison]) -> List<Formula> {
  claim every formula in result { formula.suits(space.whole(fields)) }
  claim if are_valid(fields, comparisons) {
    result.size == comparisons.size
      and every at, formula in result { comparisons[at].is_worked_out_by(formula, fields) }
  }

  comparisons.filter_map(comparison => comparison.formula_if_any(fields))
}

pub spec fn is_laid_out(layout: Layout, fields: [Field], comparisons: [Comparison]) -> Bool {
  layout.inputs == space.whole(fields) and layout.formulas == formulas_of(fields, comparisons)
}

pub fn layout(fields: [Field], comparisons: [Comparison]) -> Layout {
  proved require space.are_valid(fields)
  claim is_laid_out(result, fields, comparisons)

  Layout.new(space.whole(fields), formulas_of(fields, comparisons))
}

// The fields, and then each comparison as if it were a field of its own.
pub fn columns(fields: [Field], comparisons: [Comparison]) -> List<Field> {
  claim if are_valid(fields, comparisons) {
    result.size == fields.size + comparisons.size
      and space.whole(result).conditions
        == space.whole(fields).conditions
          + formulas_of(fields, comparisons).map(each => each.values.condition())
  }

  fields + comparisons.filter_map(comparison => Field {
    name: comparison.name,
    values: (try comparison.formula_if_any(fields)).values.condition(),
  })
}

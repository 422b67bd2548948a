// Fields, inputs, rows and old code that many tests use.

import random { Rng }
import unearth { Comparison, Condition, Field, Input, Region, Report, Row, Study, Value }

pub fn names(count: Size) -> List<Text> { List.filled_by(count, n => "n{n}") }

// The number in one of those names.
pub fn number_in(name: Value) -> Int {
  name.as_category()[1..].to_int() else panic("the names are numbered")
}

pub fn grams() -> Field { Field.number("grams", 1, 30_000) }

// Old code that reads the grams, from an input's last field.
pub fn post_or_truck(input: [Value]) -> Text {
  if input[input.size - 1].as_number() <= 2_000 { "post" } else { "truck" }
}

pub fn amount_and_income() -> List<Field> {
  [Field.number("amount", 500, 100_000), Field.number("income", 0, 500_000)]
}

pub fn load() -> Comparison { Comparison.ratio("load", "amount", "income", 100) }

// The fields a and b, which start at 0.
pub fn up_to(a: Int, b: Int) -> List<Field> { [Field.number("a", 0, a), Field.number("b", 0, b)] }

pub fn lead() -> Comparison { Comparison.difference("lead", "a", "b") }

pub fn sum_difference_and_ratio() -> List<Comparison> {
  [Comparison.sum("total", "a", "b"), lead(), Comparison.ratio("share", "a", "b", 100)]
}

pub fn pair(a: Int, b: Int) -> Input { [:number(a), :number(b)] }

pub fn random_input(fields: [Field], edit rng: Rng) -> Input {
  fields.map(field => match field.values {
    :between(low, high) => :number(rng.between(low, high))
    :one_of(all) => :category(all[rng.below(all.size)])
  })
}

pub fn row(take conditions: List<Condition>, outcome: Str) -> Row {
  Row { region: Region { conditions }, decision: :always(outcome) }
}

// It has a conflict, gaps and a field that has no effect.
pub fn report_on_ages() -> Report {
  var study = Study.new([Field.number("age", 0, 99), Field.category("plan", ["basic"])], 0)
  for (age, outcome) in [
    (0, "child"),
    (17, "child"),
    (18, "adult"),
    (64, "adult"),
    (65, "senior"),
    (99, "senior"),
    (99, "free"),
  ] {
    study.record([:number(age), :category("basic")], outcome)
  }

  study.report()
}

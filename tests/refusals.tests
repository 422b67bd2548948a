// What a study refuses, and the reasons that it gives.

import unearth { Comparison, Field, Input, Study }
import ./shorthand { lead, up_to }

fn verdict(take fields: List<Field>, take comparisons: List<Comparison> = []) -> Text {
  _ = Study.with_comparisons(fields, comparisons, 0) catch e { return "{e}" }
  "accepted"
}

test "a study says which field or comparison it refuses, and why" {
  age = Field.number("age", 18, 99)
  expect verdict([age, age]) == "two fields are named age"
  expect verdict([Field.number("age", 1, 0)]) == "the field age has no values"
  expect verdict([Field.category("plan", ["a", "b", "a"])]) == "the field plan lists a twice"

  fields: List<Field> = [Field.number("a", 0, Int.max_value()), Field.number("b", 0, 1)]
  expect verdict(fields, [Comparison.sum("total", "a", "b")])
    == "the comparison total could overflow"
}

type Call = record | withdraw

fn Call.verdict(self, input: Input) -> Text {
  var study = Study.new([Field.number("age", 18, 99), Field.category("plan", ["a", "b"])], 0)
  match self {
    :record => study.record(input, "yes") catch e { return "{e}" }
    :withdraw => _ = study.withdraw(input, "yes") catch e { return "{e}" }
  }

  "accepted"
}

test "recording and withdrawing say why they refuse an input" {
  call = each(Call.all)
  expect call.verdict([:number(18)]) == "an input needs 2 values, but this one has 1"
  expect call.verdict([:number(17), :category("a")]) == "the field age can't be the number 17"
  expect call.verdict([:number(18), :category("A")]) == "the field plan can't be the category A"
  expect call.verdict([:number(18), :number(0)]) == "the field plan can't be the number 0"
}

test "a study refuses bad fields first, and then bad comparisons" {
  twice = Comparison.sum("twice", "a", "a")
  expect Study.with_comparisons(up_to(3, 3) + up_to(3, 3), [twice], 0) fails :repeated_name("a")
  expect Study.with_comparisons(up_to(3, 3), [twice], 0) fails unearth.BadComparison {
    name: "twice",
    ..,
  }
}

test "an input has no value for a comparison" {
  var study = Study.with_comparisons(up_to(9, 9), [lead()], 0)
  expect study.record([:number(2), :number(1), :number(1)], "yes") fails :wrong_size(2, 3)
}

fn ages() -> List<Field> { [Field.number("age", 0, 99)] }

test "only different answers for the same input are a conflict" {
  var study = Study.new(ages())
  study.record([:number(1)], "no")
  study.record([:number(1)], "no")
  study.record([:number(2)], "yes")
  expect study.conflicts().is_empty() and study.observations().size == 2

  study.record([:number(1)], "yes")
  study.record([:number(1)], "no")
  expect study.conflicts() == [Conflict { input: [:number(1)], outcomes: ["no", "yes"] }]
  expect study.observations().size == 3
}

test "bad fields and inputs are refused, and nothing is recorded" {
  expect Study.new(ages() + ages()) fails :repeated_name("age")

  var study = Study.new(ages())
  expect study.record([:number(100)], "no") fails :not_allowed("age", :number(100))
  expect study.observations().is_empty()
}

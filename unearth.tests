import ./tests/sessions { run_to_the_end }
import ./tests/shorthand { row }

fn ages() -> List<Field> { [Field.number("age", 0, 99)] }

test "only different answers for the same input are a conflict" {
  var study = Study.new(ages(), 0)
  study.record([:number(1)], "no")
  study.record([:number(1)], "no")
  study.record([:number(2)], "yes")
  expect study.conflicts().is_empty() and study.observations().size == 2

  study.record([:number(1)], "yes")
  study.record([:number(1)], "no")
  expect study.conflicts() == [Conflict { input: [:number(1)], outcomes: ["no", "yes"] }]
  expect study.observations().size == 3
}

test "bad fields and inputs are refused, and nothing is recorded" {
  expect Study.new(ages() + ages(), 0) fails :repeated_name("age")

  var study = Study.new(ages(), 0)
  expect study.record([:number(100)], "no") fails :not_allowed("age", :number(100))
  expect study.observations().is_empty()
}

test "with nothing recorded, the one row has no outcome" {
  report = Study.new(ages(), 0).report()
  expect report.table.rows.size == 1 and report.table.decide([:number(5)]) == :unknown
  expect report.table.decide([:number(100)]) is none
}

test "a threshold is guessed halfway between seeds" {
  var study = Study.new(ages(), 0)
  for age in [2, 10] { study.record([:number(age)], "child") }
  study.record([:number(30)], "adult")

  report = study.report()
  expect report.table.rows == [row([:between(0, 20)], "child"), row([:between(21, 99)], "adult")]
  expect report.support.map(seen => seen.size) == [2, 1]
}

test "seeds that behave alike are grouped" {
  var study = Study.new([Field.category("day", ["fri", "sat", "sun", "mon"])], 0)
  for day in ["mon", "fri"] { study.record([:category(day)], "open") }
  for day in ["sun", "sat"] { study.record([:category(day)], "shut") }

  expect study.report().table.rows
    == [row([:one_of(["fri", "mon"])], "open"), row([:one_of(["sat", "sun"])], "shut")]
}

test "an input with two answers gets a row of its own, and doesn't sway its neighbors" {
  var study = Study.new(ages(), 0)
  study.record([:number(10)], "yes")
  study.record([:number(50)], "no")
  study.record([:number(50)], "yes")

  expect study.report().table.rows == [
    row([:between(0, 49)], "yes"),
    Row { region: Region { conditions: [:between(50, 50)] }, decision: :varies(["no", "yes"]) },
    row([:between(51, 99)], "yes"),
  ]
}

test "the budget counts proposals, answered or not, and not seeds" {
  var study = Study.new(ages(), budget: 2)
  study.record([:number(1)], "no")
  expect study.budget_left() == 2
  expect study.propose() is not none and study.propose() is not none
  expect study.propose() is none and study.budget_left() == 0
}

test "with no fields, there's one input" {
  var study = Study.new([], budget: 5)
  expect study.propose() is some([]) and study.propose() is none
  study.record([], "yes")
  expect study.report().table.rows == [row([], "yes")]
}

test "a name that was never tried goes with the larger group" {
  var study = Study.new([Field.category("day", ["mon", "tue", "wed", "sun"])], 0)
  days: List<Text> = each(["sun", "mon", "tue"], ["mon", "tue", "sun"])
  for day in days {
    study.record([:category(day)], if day == "sun" { "shut" } else { "open" })
  }

  expect study.report().table.decide([:category("wed")]) == :always("open")
}

test "both sides of a guessed threshold are unexplored, and so is the space between seeds" {
  var study = Study.new(ages(), 0)
  for age in [0, 1, 2, 40] { study.record([:number(age)], "young") }
  for age in [60, 61, 62] { study.record([:number(age)], "old") }

  expect study.report().unexplored.map(gap => (gap.row, gap.region.conditions[0], gap.reason)) == [
    (0, :between(3, 39), :between_observations),
    (1, :between(63, 99), :untried_values("age")),
    (0, :between(41, 50), :untried_values("age")),
    (1, :between(51, 59), :untried_values("age")),
  ]
}

test "a corner is unexplored even if each of its values has been tried" {
  var study = Study.new([Field.number("x", 0, 9), Field.number("y", 0, 9)], 0)
  for n in 0..10 {
    study.record([:number(n), :number(0)], "same")
    study.record([:number(0), :number(n)], "same")
  }

  expect study.report().unexplored.map(gap => gap.region.conditions)
    == [[:between(1, 9), :between(1, 9)]]
}

test "with nothing but conflicts, the other inputs are unknown" {
  var study = Study.new(ages(), 0)
  for outcome in ["uk", "UK"] { study.record([:number(50)], outcome) }
  expect study.report().table.rows.map(each => each.decision)
    == [:unknown, :varies(["uk", "UK"]), :unknown]

  study.record([:number(0)], "fr")
  expect study.report().table.decide([:number(99)]) == :always("fr")
}

fn observed_with(random_seed: u64) -> List<Observation> {
  var study = Study.new(ages(), 20, random_seed)
  run_to_the_end(edit study, input => "{input[0].as_number() < 18}")
  study.observations()
}

test "the same calls give the same proposals, and another random seed varies them" {
  expect observed_with(1) == observed_with(1) and observed_with(1) != observed_with(2)
}

test "names are still grouped when there are many groups" {
  var study = Study.new([Field.category("code", List.filled_by(40, n => "{n}"))], 0)
  for n in 0..40 { study.record([:category("{n}")], "{n % 20}") }
  expect study.report().table.rows
    == List.filled_by(20, n => row([:one_of(["{n}", "{n + 20}"])], "{n}"))
}

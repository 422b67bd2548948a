// Recovers known rules that compare two fields, and checks the table against them.

import json
import random
import unearth { Comparison, Field, Study, Table, Value }
import ./sessions { run_to_the_end }
import ./shorthand {
  amount_and_income, lead, load, pair, random_input, sum_difference_and_ratio, up_to,
}

// Runs a study of code that reads two numbers, on each of several random seeds.
fn recovered(
  fields: List<Field>,
  comparisons: List<Comparison>,
  budget: Size,
  old_code: fn(Int, Int) -> Text,
) -> Table {
  var study = Study.with_comparisons(fields, comparisons, budget, u64(each(0..20)))
  run_to_the_end(edit study, input => old_code(input[0].as_number(), input[1].as_number()))
  study.report().table
}

fn stays(old_code: fn(Int, Int) -> Text) -> Table {
  fields: List<Field> = [Field.number("start", 0, 3_650), Field.number("end", 0, 3_650)]
  recovered(fields, [Comparison.difference("days", "end", "start")], 300, old_code)
}

test "the days between two dates take three rows, which can be saved and edited" {
  table = stays((start, end) => {
    if end < start { "error" } else if end - start <= 30 { "short" } else { "long" }
  })

  expect "{table}" == """
    row  days     outcome
    0    <= -1    error
    1    0 to 30  short
    2    >= 31    long

    """

  saved = json.encode(table)
  for each in [table, json.decode<Table>(saved)] {
    for (end, outcome) in [(99, "error"), (100, "short"), (130, "short"), (131, "long")] {
      expect each.decide(pair(100, end)) == :always(outcome)
    }
  }

  overlapping = saved.replace("[0,30]", "[0,40]")
  expect json.decode<Table>(overlapping) fails json.Error { .. }
  expect json.decode<Table>(overlapping.replace("[31,", "[41,")).decide(pair(100, 140))
    == :always("short")
}

fn loans(old_code: fn(Int, Int) -> Text) -> Table {
  recovered(amount_and_income(), [load()], 300, old_code)
}

test "a ratio above a limit" {
  table = loans((amount, income) => if amount * 100 > 43 * income { "refer" } else { "ok" })
  expect "{table}" == "row  load   outcome\n0    <= 43  ok\n1    > 43   refer\n"
  expect table.decide(pair(4_300, 10_000)) == :always("ok")
  expect table.decide(pair(4_301, 10_000)) == :always("refer")
  expect table.decide(pair(500, 0)) == :always("refer")
}

test "a ratio at or above a limit" {
  table = loans((amount, income) => if amount * 100 >= 43 * income { "refer" } else { "ok" })
  expect "{table}" == "row  load   outcome\n0    < 43   ok\n1    >= 43  refer\n"
  expect table.decide(pair(4_299, 10_000)) == :always("ok")
  expect table.decide(pair(4_300, 10_000)) == :always("refer")
}

test "the README's lender has three rows, and no column for its wrong guess" {
  spare = Comparison.difference("spare", "income", "amount")
  var study = Study.with_comparisons(amount_and_income(), [load(), spare], 300, u64(each(0..5)))
  run_to_the_end(edit study, input => {
    (amount, income) = (input[0].as_number(), input[1].as_number())
    if amount > 80_000 { "decline" } else if amount * 100 > income * 43 { "refer" } else { "ok" }
  })

  expect "{study.report().table}" == """
    row  amount    load   outcome
    0    <= 80000  <= 43  ok
    1    <= 80000  > 43   refer
    2    >= 80001  any    decline

    """
}

test "a sum that only matters for one name, beside the same limit on one of its fields" {
  fields: List<Field> = [
    Field.category("kind", ["single", "joint"]),
    Field.number("income", 0, 100_000),
    Field.number("partner", 0, 100_000),
  ]

  household = Comparison.sum("household", "income", "partner")
  var study = Study.with_comparisons(fields, [household], 600, u64(each(0..20)))
  run_to_the_end(edit study, input => {
    partner = if input[0].as_category() == "joint" { input[2].as_number() } else { 0 }
    if input[1].as_number() + partner >= 30_000 { "yes" } else { "no" }
  })

  table = study.report().table
  expect table.rows.size <= 5
  for (kind, income, partner, outcome) in [
    ("joint", 10_000, 20_000, "yes"),
    ("single", 10_000, 20_000, "no"),
    ("joint", 10_000, 19_999, "no"),
    ("single", 30_000, 0, "yes"),
    ("single", 29_999, 100_000, "no"),
  ] {
    expect table.decide([:category(kind), :number(income), :number(partner)]) == :always(outcome)
  }
}

test "comparisons that the old code ignores stay out of the text" {
  table = recovered(
    [Field.number("grams", 1, 30_000), Field.number("price", 1, 30_000)],
    [
      Comparison.sum("total", "grams", "price"),
      Comparison.difference("excess", "grams", "price"),
      Comparison.ratio("density", "grams", "price", 100),
    ],
    300,
    (grams, _) => if grams <= 2_000 { "post" } else { "truck" },
  )

  expect "{table}" == "row  grams    outcome\n0    <= 2000  post\n1    >= 2001  truck\n"
}

fn lender(input: [Value]) -> Text {
  [
    :number(age),
    :number(score),
    :number(amount),
    :number(income),
    :category(state),
    :category(job),
    :category(customer),
  ] = input else panic("the input fits the fields")
  if age < 18 or state == "S03" or state == "S11" or score < 580 { return "decline" }
  if (job == "student" or job == "none") and amount > 5_000 { return "decline" }
  if income < 24_000 or amount > 50_000 or amount * 2 > income { return "refer" }
  if job == "self" and score < 680 { return "refer" }
  if score >= 740 or (score >= 700 and customer == "yes") { "prime" } else { "standard" }
}

test "a lender's rules take a short table" {
  set_time_limit(120s)
  fields: List<Field> = [
    Field.number("age", 16, 99),
    Field.number("score", 300, 850),
    Field.number("amount", 500, 100_000),
    Field.number("income", 0, 500_000),
    Field.category("state", List.filled_by(20, n => "S{n.zero_pad(2)}")),
    Field.category("job", ["employed", "self", "retired", "student", "none"]),
    Field.category("customer", ["yes", "no"]),
  ]

  var study = Study.with_comparisons(fields, [load()], 3_000, u64(each(0..5)))
  run_to_the_end(edit study, lender)

  table = study.report().table
  var rng = random.new(99), wrong = 0
  for _ in 0..10_000 {
    input = random_input(fields, edit rng)
    if table.decide(input) != :always(lender(input)) { wrong += 1 }
  }

  expect table.rows.size <= 25 and wrong <= 10
}

test "a small study runs out of inputs, and a conflict takes just one of them" {
  var study = Study.with_comparisons(up_to(3, 3), [lead()], 100, u64(each(0..5)))
  run_to_the_end(edit study, input => if input[0].as_number() > input[1].as_number() {
    "yes"
  } else {
    "no"
  })

  before = study.report()
  expect study.budget_left() == 100 - 16 and before.unexplored.is_empty()
  expect before.table.rows.map(row => row.decision) == [:always("no"), :always("yes")]
  expect before.support.map(seen => seen.size) == [10, 6]

  study.record(pair(2, 1), "no")
  after = study.report()
  expect after.conflicts.map(conflict => conflict.input) == [pair(2, 1)]
    and after.unexplored.is_empty()
  for n in 0..16 {
    input = pair(n / 4, n % 4)
    if input == pair(2, 1) {
      expect after.table.decide(input) == :varies(["yes", "no"])
    } else {
      expect after.table.decide(input) == before.table.decide(input)
    }
  }
}

// One step of so small a field takes its ratio past many limits at once.
test "a ratio isn't made to stand in for the thresholds of a small field" {
  fields: List<Field> = [Field.number("pay", 0, 30_000), Field.number("children", 0, 5)]
  table = recovered(
    fields,
    [Comparison.ratio("each", "pay", "children", 100)],
    400,
    (pay, children) => { "{pay <= 2_000} {children > 2} {children == 0}" },
  )

  expect table.rows.size == 6 and not "{table}".contains("each")
}

fn heading(table: Table) -> Text {
  "{table}".lines()[0].words().map(word => copy word).join(" ")
}

test "a rule for two zeros isn't put down to their sum" {
  table =
    recovered(up_to(9_999, 9_999), sum_difference_and_ratio(), 300, (a, b) => "{a == 0 and b == 0}")
  expect table.rows.size == 3 and heading(table) == "row a b outcome"
}

test "wrong guesses aren't used to sketch the comparison that wasn't listed" {
  set_time_limit(120s)
  var study = Study.with_comparisons(
    up_to(3_000, 3_000),
    copy sum_difference_and_ratio()[..2],
    2_000,
    u64(each(0..2)),
  )
  run_to_the_end(edit study, input => "{input[0].as_number() * 100 > 90 * input[1].as_number()}")
  expect heading(study.report().table) == "row a b outcome"
}

test "a narrow band of a difference is found, with the same outcome on both sides" {
  expect "{stays((start, end) => "{7 <= end - start <= 30}")}"
    == "row  days     outcome\n0    <= 6     false\n1    7 to 30  true\n2    >= 31    false\n"
}

test "a threshold is found among the inputs whose two fields are equal" {
  table = stays((start, end) => if start == end { "{start > 1_000}" } else { "apart" })
  expect table.rows.size == 4
  expect table.decide(pair(1_000, 1_000)) == :always("false")
  expect table.decide(pair(1_001, 1_001)) == :always("true")
}

test "a ratio may have a rule for one exact value" {
  table = loans((amount, income) => "{(amount * 100 - 43 * income).sign()}")
  expect "{table}" == "row  load  outcome\n0    < 43  -1\n1    43    0\n2    > 43  1\n"
}

test "a limit is found though most of a ratio's values can't occur" {
  fields: List<Field> = [Field.number("a", 0, 100_000), Field.number("b", 1, 12)]
  table = recovered(fields, sum_difference_and_ratio(), 300, (a, b) => "{a > 437 * b}")
  expect "{table}" == "row  share     outcome\n0    <= 43700  false\n1    > 43700   true\n"
}

test "a limit is found in fields of a million million, at a scale of 10,000" {
  large = 1_000_000_000_000
  table = recovered(
    up_to(large, large),
    [Comparison.ratio("share", "a", "b", 10_000)],
    400,
    (a, b) => { "{a * 10_000 >= 4_337 * b}" },
  )

  expect "{table}" == "row  share    outcome\n0    < 4337   false\n1    >= 4337  true\n"
}

test "a true limit between two steps of the scale only blurs that step" {
  table = loans((amount, income) => "{amount * 3 > income}")
  lines = "{table}".lines()[1..].map(line => line.words().map(word => copy word).join(" "))
  others = lines.filter(line => not line.contains("> 33 and < 34"))
  expect others.size == 2
  expect others.any(line => line.ends_with(" any any <= 33 false"))
  expect others.any(line => line.ends_with(" any any >= 34 true"))
}

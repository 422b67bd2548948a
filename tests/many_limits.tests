// Comparisons that the old code tests against many limits.

import random
import unearth { Comparison, Field, Input, Study, Value }

fn incomes(most: Int) -> List<Field> {
  [Field.number("wages", 0, most), Field.number("other", 0, most)]
}

fn tax_band(input: [Value]) -> Text {
  "{min((input[0].as_number() + input[1].as_number()) / 1_000, 99)}"
}

test "a tax table of 100 bands is shown by its sum" {
  set_time_limit(240s)
  total = Comparison.sum("total", "wages", "other")
  var study = Study.with_comparisons(incomes(200_000), [total], 10_000, u64(each(0..5)))
  while study.propose() is some(input) { study.record(input, tax_band(input)) }

  report = study.report()
  expect report.table.rows.size <= 110 and not "{report}".contains("No effect")

  var rng = random.new(99)
  inputs: List<Input> =
    List.filled_by(10_000, _ => List.filled_by(2, _ => Value.number(rng.between(0, 200_000))))
  expect inputs.count(input => report.table.decide(input) != :always(tax_band(input))) < 100
}

test "the README's lender has three rows, and no column for its wrong guess" {
  var study = Study.with_comparisons(
    [Field.number("amount", 500, 100_000), Field.number("income", 0, 500_000)],
    [
      Comparison.ratio("load", "amount", "income", 100),
      Comparison.difference("spare", "income", "amount"),
    ],
    300,
    u64(each(0..5)),
  )

  while study.propose() is some(input) {
    (amount, income) = (input[0].as_number(), input[1].as_number())
    study.record(
      input,
      if amount > 80_000 { "decline" } else if amount * 100 > income * 43 { "refer" } else { "ok" },
    )
  }

  expect "{study.report().table}" == """
    row  amount    load   outcome
    0    <= 80000  <= 43  ok
    1    <= 80000  > 43   refer
    2    >= 80001  any    decline

    """
}

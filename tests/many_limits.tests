// Comparisons that the old code tests against many limits.

import random
import unearth { Comparison, Field, Study, Table, Value }
import ./sessions { run_to_the_end }
import ./shorthand { random_input }

fn incomes(most: Int) -> List<Field> {
  [Field.number("wages", 0, most), Field.number("other", 0, most)]
}

fn tax_band(input: [Value]) -> Text {
  "{min((input[0].as_number() + input[1].as_number()) / 1_000, 99)}"
}

test "a tax table of 100 bands is shown by its sum" {
  set_time_limit(240s)
  total = Comparison.sum("total", "wages", "other")
  var study = Study.with_comparisons(incomes(200_000), [total], 10_000, u64(each(0..5)))
  run_to_the_end(edit study, tax_band)

  report = study.report()
  expect report.table.rows.size <= 110 and not "{report}".contains("No effect")

  var rng = random.new(99)
  inputs = List.filled_by(10_000, _ => random_input(study.fields, edit rng))
  expect inputs.count(input => report.table.decide(input) != :always(tax_band(input))) < 100
}

// The ratios can stand in for each other, though only one has its limits on whole steps.
fn guesses() -> List<Comparison> {
  [
    Comparison.sum("total", "wages", "other"),
    Comparison.difference("lead", "wages", "other"),
    Comparison.ratio("share", "wages", "other", 100),
    Comparison.ratio("inverse", "other", "wages", 100),
    Comparison.ratio("tenths", "wages", "other", 10),
  ]
}

// What the old code divides into bands. The first three guesses are these.
type Measure = total | lead | share

fn Measure.band(self, input: [Value], width: Int) -> Int {
  (wages, other) = (input[0].as_number(), input[1].as_number())
  match self {
    :total => (wages + other) / (width * 1_000)
    :lead => max(wages - other, 0) / (width * 1_000)
    :share => if other == 0 { Int.max_value() } else { wages * 100 / other / width }
  }
}

fn table_from(answered: Study, take listed: List<Comparison>) -> Table {
  var study = Study.with_comparisons(answered.fields, listed, 0)
  for seen in answered.observations() { study.record(seen.input, seen.outcome) }
  study.report().table
}

fn has_column(table: Table, comparison: Comparison) -> Bool {
  "{table}".lines()[0].words().has(comparison.name)
}

test "a comparison that cuts the table to a tenth is used, whatever else is listed" {
  set_time_limit(240s)
  var rng = random.new(each(0..3))
  measure = each(Measure.all)
  (bands, width) = (rng.between(60, 100), rng.between(1, 2))
  real = guesses()[Int(measure)]
  listed = rng.sample(guesses(), guesses().size)

  var study = Study.with_comparisons(incomes(200_000), listed, 70 * bands, rng.next())
  run_to_the_end(edit study, input => "{min(measure.band(input, width), bands - 1)}")

  (table, plain) = (study.report().table, table_from(study, []))
  expect listed.filter(each => has_column(table, each)) == [real]
  expect table.rows.size <= plain.rows.size / 10
}

// Batches of proposals, on a category with many names.

import unearth { Condition, Field, Region, Row, Study }
import ./sessions { grams, names, place_of, run_batch }

fn row(take zips: List<Text>, low: Int, high: Int, outcome: Str) -> Row {
  conditions: List<Condition> = [:one_of(zips), :between(low, high)]
  Row { region: Region { conditions }, decision: :always(outcome) }
}

test "2,000 postcodes are grouped, and a threshold is found for one group" {
  set_time_limit(120s)
  (batch, budget) = each((100, 10_000), (1, 2_500))
  var study = Study.new([Field.category("zip", names(2_000)), grams()], budget, u64(each(0..5)))
  while study.budget_left() > 0 {
    _ = run_batch(edit study, batch, input => {
      if place_of(input[0]) % 2 == 0 { return "van" }
      if input[1].as_number() <= 2_000 { "post" } else { "truck" }
    })
  }

  even = List.filled_by(1_000, n => "n{2 * n}")
  odd = List.filled_by(1_000, n => "n{2 * n + 1}")
  expect study.report().table.rows
    == [row(even, 1, 30_000, "van"), row(odd, 1, 2_000, "post"), row(odd, 2_001, 30_000, "truck")]
}

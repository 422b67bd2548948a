// Batches of proposals, on a category with many names.

import random
import unearth { Field, Input, Study }
import ./sessions { run_batch }
import ./shorthand { grams, names, number_in, post_or_truck, row }

test "2,000 postcodes are grouped, and a threshold is found for one group" {
  set_time_limit(120s)
  (batch, budget) = each((100, 10_000), (1, 2_500))
  var study = Study.new([Field.category("zip", names(2_000)), grams()], budget, u64(each(0..5)))
  while study.budget_left() > 0 {
    _ = run_batch(edit study, batch, input => {
      if number_in(input[0]) % 2 == 0 { return "van" }
      post_or_truck(input)
    })
  }

  even = List.filled_by(1_000, n => "n{2 * n}")
  odd = List.filled_by(1_000, n => "n{2 * n + 1}")
  expect study.report().table.rows == [
    row([:one_of(even), :between(1, 30_000)], "van"),
    row([:one_of(odd), :between(1, 2_000)], "post"),
    row([:one_of(odd), :between(2_001, 30_000)], "truck"),
  ]
}

// A caller may answer the whole batch, or just its older half and then top it up.
type Pace = whole_batches | overlapping

test "batches cost a few runs for each name, and a round for each step of a bisection" {
  set_time_limit(120s)
  var rng = random.new(each(0..12))
  pace = each(Pace.all)
  (zips, batch) = (rng.between(300, 1_000), rng.between(10, 100))
  limits = List.filled_by(rng.between(2, 3), _ => rng.between(1, 29_999))
  groups = List.filled_by(zips, _ => rng.below(limits.size))

  fields: List<Field> = [Field.category("zip", names(zips)), grams()]
  var study = Study.new(fields, 2 * zips + 40 * batch, rng.next()), asked = List<Input>()
  loop {
    while asked.size < batch and study.propose() is some(input) { asked.push(input) }
    if asked.is_empty() { break }
    later = asked.split_off(if pace == :overlapping { asked.size.ceil_div(2) } else { asked.size })
    for input in replace(edit asked, later) {
      group = groups[number_in(input[0])]
      study.record(input, "{group} {input[1].as_number() <= limits[group]}")
    }
  }

  table = study.report().table
  expect table.rows.size == 2 * limits.size
  for zip, group in groups {
    for weight in [limits[group], limits[group] + 1] {
      expect table.decide([:category("n{zip}"), :number(weight)])
        == :always("{group} {weight <= limits[group]}")
    }
  }
}

test "three batches of four try each name, and start on a threshold" {
  var study = Study.new([Field.category("country", ["uk", "fr", "de", "ie"]), grams()], 12)
  study.record([:category("uk"), :number(500)], "van")
  study.record([:category("fr"), :number(500)], "post")
  for _ in 0..3 {
    _ = run_batch(edit study, 4, input => match input[0].as_category() {
      "fr" | "de" => post_or_truck(input)
      else => "van"
    })
  }

  runs =
    study.observations().map(seen => "{seen.input[0].as_category()} {seen.input[1].as_number()}")
  expect runs[2..].chunks(4).map(batch => batch.join(", ")) == [
    "de 500, ie 500, fr 23125, ie 30000",
    "fr 11812, uk 1, fr 1715, uk 30000",
    "fr 6156, fr 12420, fr 6763, fr 29556",
  ]

  expect study.report().table.rows == [
    row([:one_of(["uk", "ie"]), :between(1, 30_000)], "van"),
    row([:one_of(["fr", "de"]), :between(1, 3_935)], "post"),
    row([:one_of(["fr", "de"]), :between(3_936, 30_000)], "truck"),
  ]
}

// Recovers known rules, and checks the table against them.

import random
import unearth { Condition, Field, Input, Row, Study, Value }
import ./sessions { run_for, run_to_the_end }
import ./shorthand { grams, post_or_truck, row }

test "a threshold among a million numbers takes 20 runs" {
  limit = each(0, 1, 17, 499_999, 765_432, 999_998)
  var study = Study.new([Field.number("amount", 0, 999_999)], budget: 20)
  study.record([:number(0)], "low")
  study.record([:number(999_999)], "high")
  run_to_the_end(edit study, input => if input[0].as_number() <= limit { "low" } else { "high" })

  expect study.report().table.rows
    == [row([:between(0, limit)], "low"), row([:between(limit + 1, 999_999)], "high")]
}

test "a field can be as wide as an Int" (limit: Int) {
  (low, high) = (Int.min_value(), Int.max_value())
  var study = Study.new([Field.number("n", low, high)], budget: 100)
  run_to_the_end(edit study, input => if input[0].as_number() <= limit { "low" } else { "high" })

  rows = study.report().table.rows
  expect rows[0] == row([:between(low, limit)], "low")
  expect rows.size == if limit == high { 1 } else { 2 }
}

fn shipping_fields() -> List<Field> {
  [
    Field.category("country", ["uk", "fr", "us", "de", "ca"]),
    grams(),
    Field.number("ignored", -500, 500),
  ]
}

fn shipping(input: [Value]) -> Text {
  weight = input[1].as_number()
  match input[0].as_category() {
    "fr" | "de" => if weight <= 2_000 { "post" } else { "truck" }
    "us" | "ca" => if weight <= 450 { "air" } else { "ship" }
    else => "van"
  }
}

fn shipping_rows() -> List<Row> {
  ignored = Condition.between(-500, 500)
  [
    row([:one_of(["uk"]), :between(1, 30_000), ignored], "van"),
    row([:one_of(["fr", "de"]), :between(1, 2_000), ignored], "post"),
    row([:one_of(["fr", "de"]), :between(2_001, 30_000), ignored], "truck"),
    row([:one_of(["us", "ca"]), :between(1, 450), ignored], "air"),
    row([:one_of(["us", "ca"]), :between(451, 30_000), ignored], "ship"),
  ]
}

test "groups with their own thresholds are found, with no seeds" {
  var study = Study.new(shipping_fields(), budget: 120, random_seed: u64(each(0..20)))
  run_to_the_end(edit study, shipping)
  expect study.report().table.rows == shipping_rows()
}

test "proposals can be run in batches, answered in any order, or lost" {
  var study = Study.new(shipping_fields(), budget: 600, random_seed: u64(each(0..20)))
  while study.budget_left() > 0 {
    batch: List<Input> = List.filled_by(10, _ => study.propose() else panic("budget is left"))
    for input in batch[1..].reversed() { study.record(input, shipping(input)) }
  }

  expect study.report().table.rows == shipping_rows()
}

test "a later counterexample is followed up" {
  var study = Study.new([Field.number("code", 0, 1_000_000)], budget: 100)
  run_for(edit study, 30, _ => "usual")
  expect study.report().table.rows.size == 1

  study.record([:number(777_100)], "odd")
  run_to_the_end(edit study, input => if 777_000 <= input[0].as_number() < 777_200 {
    "odd"
  } else {
    "usual"
  })

  expect study.report().table.rows[1] == row([:between(777_000, 777_199)], "odd")
}

test "a counterexample is followed up at once, even late in a long study" {
  var study = Study.new([Field.number("code", 0, 1_000_000_000)], budget: 5_070)
  run_for(edit study, 5_000, _ => "usual")
  study.record([:number(777_100)], "odd")
  run_to_the_end(edit study, input => if 777_000 <= input[0].as_number() < 777_200 {
    "odd"
  } else {
    "usual"
  })

  expect study.report().table.rows[1] == row([:between(777_000, 777_199)], "odd")
}

test "one odd name among 200 is found by trying each about once" {
  names = List.filled_by(200, n => "shop {n}")
  fields: List<Field> = [Field.category("shop", names), Field.number("amount", 0, 9_999)]
  var study = Study.new(fields, budget: 240, random_seed: u64(each(0..5)))
  run_to_the_end(edit study, input => if input[0].as_category() == "shop 123" {
    "odd"
  } else {
    "usual"
  })

  rows = study.report().table.rows
  expect rows.size == 2 and rows[1] == row([:one_of(["shop 123"]), :between(0, 9_999)], "odd")
}

test "a special case for zero is found" {
  var study = Study.new([Field.number("balance", -1_000_000_000, 1_000_000_000)], budget: 150)
  run_to_the_end(edit study, input => if input[0].as_number() == 0 { "settled" } else { "open" })
  expect study.report().table.rows[1] == row([:between(0, 0)], "settled")
}

test "a part that no table could describe doesn't use up the whole budget" {
  set_time_limit(120s)
  var study = Study.new(shipping_fields(), budget: 600, random_seed: u64(each(0..20)))
  run_to_the_end(edit study, input => {
    if input[0].as_category() == "uk" { "van {input[1].as_number() % 7}" } else { shipping(input) }
  })

  rows = study.report().table.rows
  expect rows.filter(row => row.region.conditions[0] != :one_of(["uk"])) == shipping_rows()[1..]
}

test "arithmetic for one name stays out of the others' rows, wherever their thresholds are" {
  set_time_limit(120s)
  var rng = random.new(u64(each(0..40)))
  (near, far, period) = (rng.between(1, 3_000), rng.between(1, 3_000), rng.between(2, 20))
  var study = Study.new(shipping_fields(), budget: 400, random_seed: rng.next())
  run_to_the_end(edit study, input => match input[0].as_category() {
    "fr" | "de" => "near {input[1].as_number() <= near}"
    "us" | "ca" => "far {input[1].as_number() <= far}"
    else => "van {input[1].as_number() % period}"
  })

  ignored = Condition.between(-500, 500)
  expect study.report().table.rows.filter(each => each.region.conditions[0] != :one_of(["uk"])) == [
    row([:one_of(["fr", "de"]), :between(1, near), ignored], "near true"),
    row([:one_of(["fr", "de"]), :between(near + 1, 30_000), ignored], "near false"),
    row([:one_of(["us", "ca"]), :between(1, far), ignored], "far true"),
    row([:one_of(["us", "ca"]), :between(far + 1, 30_000), ignored], "far false"),
  ]
}

test "each proposal halves the range between two seeds" {
  var study = Study.new([grams()], budget: 15)
  study.record([:number(1)], "post")
  study.record([:number(30_000)], "truck")
  run_to_the_end(edit study, post_or_truck)

  expect study.observations()[2..].map(seen => "{seen.input[0].as_number()}").join(" ")
    == "15000 7500 3750 1875 2812 2343 2109 1992 2050 2021 2006 1999 2002 2000 2001"

  report = study.report()
  expect report.table.rows
    == [row([:between(1, 2_000)], "post"), row([:between(2_001, 30_000)], "truck")]
  expect report.support.map(seen => seen.size) == [5, 12]
}

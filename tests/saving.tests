// Saves tables as JSON and reads them back, including ones that no study made.

import json
import random { Rng }
import unearth { Condition, Field, Row, Study, Table }
import ./shorthand { report_on_ages, row }
import ./world { Outcome, Spot }
import /test/support { UncheckedTable }

fn read_back(take fields: List<Field>, take rows: List<Row>) -> Table {
  json.decode<Table>(json.encode(UncheckedTable { fields, rows }))
}

// Returns "read", or why the table was refused.
fn verdict(take fields: List<Field>, regions: [List<Condition>]) -> Text {
  rows = regions.map(conditions => row(conditions, "yes"))
  _ = read_back(fields, rows) catch e { return "{e}" }
  "read"
}

fn ages() -> List<Field> { [Field.number("age", 0, 9)] }
fn plans() -> List<Field> { [Field.category("plan", ["a", "b"])] }

test "a table can be kept as JSON, and used with no study" {
  table = report_on_ages().table
  loaded = json.decode<Table>(json.encode(table))
  expect loaded == table and loaded.decide([:number(30), :category("basic")]) == :always("adult")
}

test "a table whose row lacks a condition isn't read" {
  text = `{"fields":[{"name":"age","values":{"between":[0,9]}}],"rows":[{"region":{"conditions":[COND]},"decision":{"always":"yes"}}]}`
  expect json.decode<Table>(text.replace("COND", `{"between":[0,9]}`)).rows.size == 1
  expect json.decode<Table>(text.replace("COND", "")) fails json.Error { .. }
}

test "rows that overlap, or leave an input out, aren't read" {
  expect verdict(ages(), [[:between(0, 6)], [:between(7, 9)]]) == "read"
  for refusal in [
    verdict(ages(), [[:between(0, 6)], [:between(4, 9)]]),
    verdict(ages(), [[:between(0, 3)]]),
    verdict(ages(), [[:between(0, 4)], [:between(4, 8)]]),  // The sizes add up.
    verdict(ages(), [[:between(0, 9)], [:between(0, 9)]]),
    verdict(ages(), []),
    verdict(plans(), [[:one_of(["a"])]]),
    verdict(plans(), [[:one_of(["a", "a"])]]),
    verdict(plans(), [[:one_of(["a", "b"])], [:one_of(["b"])]]),
    verdict([], []),
    verdict([], [[], []]),
  ] {
    expect refusal.contains("must be in exactly one row")
  }
}

test "a row that's empty, or goes beyond its fields, isn't read" {
  for refusal in [
    verdict(ages(), [[:between(0, 30)]]),
    verdict(ages(), [[:between(-1, 9)]]),
    verdict(ages(), [[:between(0, 9)], [:between(5, 4)]]),
    verdict(ages(), [[:one_of(["0"])]]),
    verdict(plans(), [[:one_of(["a", "b", "c"])]]),
    verdict(plans(), [[:one_of(["a", "b"])], [:one_of([])]]),
    verdict(plans(), [[:between(0, 1)]]),
  ] {
    expect refusal.contains("only ones that its field allows")
  }
}

test "fields that a study would refuse aren't read" {
  for refusal in [
    verdict(ages() + ages(), [[:between(0, 9), :between(0, 9)]]),
    verdict([Field.number("age", 1, 0)], []),
    verdict([Field.category("plan", ["a", "a"])], [[:one_of(["a"])]]),
  ] {
    expect refusal.contains("each field needs some values")
  }
}

test "a pinwheel is read, though no cut goes between its rows" {
  fields: List<Field> = [Field.number("x", 0, 2), Field.number("y", 0, 2)]
  regions: List<List<Condition>> = [
    [:between(0, 1), :between(0, 0)],
    [:between(2, 2), :between(0, 1)],
    [:between(1, 2), :between(2, 2)],
    [:between(0, 0), :between(1, 2)],
    [:between(1, 1), :between(1, 1)],
  ]
  expect verdict(fields, regions) == "read"
  expect verdict(fields, regions[..4]).contains("must be in exactly one row")
}

fn nudged(condition: Condition, edit rng: Rng) -> Condition {
  match condition {
    :between(low, high) if rng.chance(0.5) => :between(low, rng.between(low, min(high + 1, 2)))
    :between(low, high) => :between(rng.between(max(low - 1, -2), high), high)
    :one_of(names) => :one_of(rng.sample(world.Color.all, names.size).map(color => copy color.name))
  }
}

test "an edited table is read exactly if each input is still in one row" (
  seeds: List<(Spot, Outcome)>,
  random_seed: u64,
) {
  var study = Study.new(world.fields(), 0), rng = random.new(random_seed)
  for (spot, outcome) in seeds { study.record(spot.input(), outcome.name) }

  var rows = copy study.report().table.rows
  rng.shuffle(edit rows)
  for _ in 0..rng.below(3) {
    edit condition = rows[rng.below(rows.size)].region.conditions[rng.below(3)]
    condition = nudged(condition, edit rng)
  }

  if world.all_inputs().all(input => rows.count(each => world.is_inside(input, each.region)) == 1) {
    expect read_back(world.fields(), rows).rows == rows
  } else {
    expect read_back(world.fields(), rows) fails json.Error { .. }
  }
}

test "a table with no outcome is saved, and any row can be marked as varying" {
  var study = Study.new([Field.number("n", 1, 9)], 0)
  for outcome in ["yes", "no"] { study.record([:number(1)], outcome) }

  saved = json.encode(study.report().table)
  expect saved
    == `{"fields":[{"name":"n","values":{"between":[1,9]}}],"rows":[{"region":{"conditions":[{"between":[1,1]}]},"decision":{"varies":["yes","no"]}},{"region":{"conditions":[{"between":[2,9]}]},"decision":"unknown"}]}`

  edited = json.decode<Table>(saved.replace(`"unknown"`, `{"varies":["maybe"]}`))
  expect edited.decide([:number(5)]) == :varies(["maybe"])
  expect edited.decide([:number(10)]) is none
}

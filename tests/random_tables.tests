// Hides random tables of 12 rows behind a function, and expects to get them back.

import random { Rng }
import unearth { Comparison, Condition, Field, Input, Region, Row, Study, Table }
import ./shorthand { random_input }

fn fields() -> List<Field> {
  [
    Field.number("age", 16, 99),
    Field.category("region", List.filled_by(8, n => "region {n}")),
    Field.number("income", 0, 500_000),
    Field.category("member", ["yes", "no"]),
    Field.number("score", 300, 850),
  ]
}

fn divide(condition: Condition, edit rng: Rng) -> (Condition, Condition)? {
  match condition {
    :between(low, high) if high - low >= 10 => {
      margin = (high - low) / 10
      limit = rng.between(low + margin, high - margin)
      (:between(low, limit), :between(limit + 1, high))
    }
    :one_of(names) if names.size > 1 => {
      chosen = rng.sample(names, rng.between(1, names.size - 1))
      (:one_of(chosen), :one_of(names.filter(name => not chosen.has(name))))
    }
    else => none
  }
}

fn random_table(edit rng: Rng) -> Table {
  var regions: List<Region> = [Region { conditions: fields().map(field => field.values) }]
  while regions.size < 12 {
    (at, field) = (rng.below(regions.size), rng.below(fields().size))
    (first, second) = divide(regions[at].conditions[field], edit rng) else continue
    regions.push(regions[at])
    regions[at].conditions[field] = first
    regions[regions.size - 1].conditions[field] = second
  }

  Table {
    fields: fields(),
    rows: regions.map(region => Row { region, decision: :always("{rng.below(4)}") }),
  }
}

fn overlap(a: Region, b: Region) -> Bool {
  for field, condition in a.conditions {
    do_meet = match (condition, b.conditions[field]) {
      (:between(low, high), :between(start, end)) => low <= end and start <= high
      (:one_of(ours), :one_of(theirs)) => ours.any(name => theirs.has(name))
      else => panic("both regions have the same fields")
    }

    if not do_meet { return false }
  }

  true
}

fn answer(edit study: Study, input: Input, hidden: Table) {
  some(:always(outcome)) = hidden.decide(input) else panic("the hidden table is whole")
  study.record(input, outcome)
}

fn agree(rows: [Row], hidden: Table) -> Bool {
  rows.all(row => {
    hidden.rows.all(real => real.decision == row.decision or not overlap(real.region, row.region))
  })
}

test "the table is right for every input, and has no more rows than the hidden one" {
  set_time_limit(120s)
  var rng = random.new(u64(each(0..20)))
  hidden = random_table(edit rng)
  var study = Study.new(fields(), budget: 800)
  while study.propose() is some(input) { answer(edit study, input, hidden) }

  rows = study.report().table.rows
  expect rows.size <= hidden.rows.size and agree(rows, hidden)
}

test "many seeds don't waste a small budget, whenever they're recorded" {
  set_time_limit(120s)
  var rng = random.new(u64(each(0..3)))
  hidden = random_table(edit rng)
  seeded_at = each(0, 10, 100)

  var study = Study.new(fields(), budget: 400)
  for run in 0..400 {
    if run == seeded_at {
      for _ in 0..12_000 {
        answer(edit study, random_input(hidden.fields, edit rng), hidden)
      }
    }

    answer(edit study, study.propose() else panic("budget is left"), hidden)
  }

  expect agree(study.report().table.rows, hidden)
}

test "wrong guesses at comparisons leave the table as right, and stay out of it" {
  set_time_limit(120s)
  var rng = random.new(u64(each(0..10)))
  hidden = random_table(edit rng)
  guesses: List<Comparison> = [
    Comparison.sum("total", "age", "score"),
    Comparison.difference("lead", "income", "score"),
    Comparison.ratio("per year", "income", "age", 1),
    Comparison.ratio("share", "score", "age", 100),
  ]

  var study = Study.with_comparisons(fields(), guesses, budget: 1_200)
  while study.propose() is some(input) { answer(edit study, input, hidden) }

  rows = study.report().table.rows
  whole = guesses.map(guess => guess.values(fields()))
  expect rows.all(row => row.region.conditions[5..] == whole)
  expect rows.size <= hidden.rows.size and agree(rows, hidden)
}

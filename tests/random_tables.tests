// Hides random tables of 12 rows behind a function, and expects to get them back.

import random { Rng }
import unearth { Condition, Field, Region, Row, Study, Table }

fn fields() -> List<Field> {
  [
    Field.number("age", 16, 99),
    Field.category("region", List.filled_by(8, n => "region {n}")),
    Field.number("income", 0, 500_000),
    Field.category("member", ["yes", "no"]),
    Field.number("score", 300, 850),
  ]
}

fn divide(condition: Condition, edit rng: Rng) -> (Condition, Condition)? {
  match condition {
    :between(low, high) if high - low >= 10 => {
      margin = (high - low) / 10
      limit = rng.between(low + margin, high - margin)
      (:between(low, limit), :between(limit + 1, high))
    }
    :one_of(names) if names.size > 1 => {
      chosen = rng.sample(names, rng.between(1, names.size - 1))
      (:one_of(chosen), :one_of(names.filter(name => not chosen.has(name))))
    }
    else => none
  }
}

fn random_table(edit rng: Rng) -> Table {
  var regions: List<Region> = [Region { conditions: fields().map(field => field.values) }]
  while regions.size < 12 {
    (at, field) = (rng.below(regions.size), rng.below(fields().size))
    (first, second) = divide(regions[at].conditions[field], edit rng) else continue
    regions.push(regions[at])
    regions[at].conditions[field] = first
    regions[regions.size - 1].conditions[field] = second
  }

  Table {
    fields: fields(),
    rows: regions.map(region => Row { region, decision: :always("{rng.below(4)}") }),
  }
}

fn overlap(a: Region, b: Region) -> Bool {
  for field, condition in a.conditions {
    do_meet = match (condition, b.conditions[field]) {
      (:between(low, high), :between(start, end)) => low <= end and start <= high
      (:one_of(ours), :one_of(theirs)) => ours.any(name => theirs.has(name))
      else => panic("both regions have the same fields")
    }

    if not do_meet { return false }
  }

  true
}

test "the table is right for every input, and has no more rows than the hidden one" {
  set_time_limit(120s)
  var rng = random.new(u64(each(0..20)))
  hidden = random_table(edit rng)
  var study = Study.new(fields(), budget: 800)
  while study.propose() is some(input) {
    some(:always(outcome)) = hidden.decide(input) else panic("the hidden table is whole")
    study.record(input, outcome)
  }

  rows = study.report().table.rows
  expect rows.size <= hidden.rows.size
  for row in rows {
    expect hidden.rows.all(
      real => real.decision == row.decision or not overlap(real.region, row.region)
    )
  }
}

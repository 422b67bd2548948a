// The rules of NOTES.md for studies with comparisons, in a world that's small enough to check every
// input. The checks read the report as data, and work out the comparisons by multiplying.

import json
import sim
import unearth { Comparison, Condition, Field, Input, Observation, Region, Report, Table }
import ./sessions { Session }
import ./world { Outcome }

type Count = Int where 0 <= it <= 3
type Scale = Int where 1 <= it <= 12
type Pair = ab | ba | bc | ca
type Listed = sum(Pair) | difference(Pair) | ratio(Pair, Scale)
type Few = List<Listed> where it.size <= 3
type Budget = Int where 0 <= it <= 100

fn fields() -> List<Field> {
  [
    Field.number("a", 0, 3),
    Field.category("flag", ["0", "1"]),
    Field.number("b", 0, 3),
    Field.number("c", 2, 4),
  ]
}

fn Listed.comparison(self, name: Str) -> Comparison {
  match self {
    :sum(pair) => Comparison.sum(name, pair.name[..1], pair.name[1..])
    :difference(pair) => Comparison.difference(name, pair.name[..1], pair.name[1..])
    :ratio(pair, scale) => Comparison.ratio(name, pair.name[..1], pair.name[1..], scale)
  }
}

fn all_inputs() -> List<Input> {
  List.filled_by(96, n => [
    :number(n % 4),
    :category("{n / 4 % 2}"),
    :number(n / 8 % 4),
    :number(2 + n / 32),
  ])
}

fn field_named(name: Str) -> Size {
  fields().find_where(field => field.name == name) else panic("it's a field")
}

fn meets(comparison: Comparison, a: Int, b: Int, condition: Condition) -> Bool {
  :between(low, high) = condition else panic("a comparison is a number")
  match comparison.operation {
    :sum => low <= a + b <= high
    :difference => low <= a - b <= high

    // Only a condition with no upper limit has what's divided by 0.
    :ratio(scale) if b == 0 => high > 2 * scale * if comparison.first == "c" { 4 } else { 3 }
    :ratio(scale) => (if low % 2 == 0 { a * scale >= low / 2 * b } else { a * scale > low / 2 * b })
      and if high % 2 == 0 { a * scale <= high / 2 * b } else { a * scale < (high / 2 + 1) * b }
  }
}

fn is_inside(input: Input, region: Region, table: Table) -> Bool {
  for at, each in table.comparisons {
    (a, b) =
      (input[field_named(each.first)].as_number(), input[field_named(each.second)].as_number())
    if not meets(each, a, b, region.conditions[4 + at]) { return false }
  }

  world.is_inside(input, region)
}

fn check_rows(report: Report, log: [Observation]) {
  (table, inputs) = (json.decode<Table>(json.encode(report.table)), all_inputs())
  expect table == report.table
  for input in inputs {
    [row] = table.rows.filter(row => is_inside(input, row.region, table)) else panic("not one row")
    expect table.decide(input) == row.decision
    match log.filter(seen => seen.input == input).map(seen => seen.outcome) {
      [] => expect row.decision is not :varies(_)
      [outcome] => expect row.decision == :always(outcome)
      outcomes => {
        expect row.decision == :varies(outcomes)
        expect inputs.count(other => is_inside(other, row.region, table)) == 1
      }
    }
  }

  for at, row in table.rows {
    inside = log.filter(seen => is_inside(seen.input, row.region, table))
    expect report.support[at].size == inside.size
      and inside.all(seen => report.support[at].has(seen))
  }
}

fn check_gaps(report: Report, log: [Observation]) {
  (table, inputs) = (report.table, all_inputs())
  expect report.unexplored.reversed().is_sorted_by(gap => gap.share)
  for gap in report.unexplored {
    inside = inputs.filter(input => is_inside(input, gap.region, table))
    expect not log.any(seen => inside.has(seen.input))
    expect inside.all(input => is_inside(input, table.rows[gap.row].region, table))
    expect (gap.share - F64(inside.size) / 96.0).abs() < 1e-12

    // No comparison is wholly below or wholly above its condition.
    box = inputs.filter(input => world.is_inside(input, gap.region))
    points = box.filter_map(input => table.with_comparisons(input))
    for column in 4..gap.region.conditions.size {
      :between(low, high) = gap.region.conditions[column] else panic("a comparison is a number")
      expect points.any(point => point[column].as_number() >= low)
      expect points.any(point => point[column].as_number() <= high)
    }
  }

  untried = inputs.filter(input => not log.any(seen => seen.input == input))
  for at, row in table.rows {
    if untried.any(input => is_inside(input, row.region, table)) {
      expect report.unexplored.any(gap => gap.row == at and gap.share > 0.0)
    }
  }
}

// A number picks one of all the inputs, or one of the proposals or answers so far.
type Step = seed(u8, Outcome) | propose | answer(u8, Outcome) | run(Outcome) | withdraw(u8)

fn check(session: Session) {
  report = session.study.report()
  check_rows(report, session.log)
  check_gaps(report, session.log)
}

test "any calls keep the rules, whichever comparisons are listed" (
  listed: Few,
  budget: Budget,
  steps: List<Step>,
  limit: Count,
) {
  set_time_limit(120s)
  comparisons = List.filled_by(listed.size, at => listed[at].comparison("column {at}"))
  var session = Session.new(fields(), budget, comparisons: comparisons)
  for step in steps {
    match step {
      :seed(pick, outcome) => session.record(all_inputs()[pick % 96], outcome.name)
      :propose => _ = session.propose()
      :answer(pick, outcome) => session.answer_one(pick, outcome.name)
      :run(outcome) => session.run(outcome.name)
      :withdraw(pick) => session.withdraw_one(pick)
    }
  }

  check(session)

  // The rest of the answers are noise, or follow a rule that a comparison may describe.
  is_noise = sim.one_of([true, false])
  while session.propose() is some(input) {
    outcome: Text = if is_noise {
      sim.one_of(Outcome.all).name
    } else {
      "{input[0].as_number() > limit * input[2].as_number()}"
    }

    session.record(input, outcome)
  }

  check(session)
}

// The rules of NOTES.md for fields of any width. These checks count a region's inputs, where those
// in world.tests list them. They too call none of the package's own tests.

import big { Integer }
import json
import unearth { Condition, Conflict, Field, Observation, Region, Report, Row, Table }
import ./world { is_inside }

pub fn whole(fields: [Field]) -> Region { Region { conditions: fields.map(field => field.values) } }

// The number of inputs that are in both regions.
pub fn in_common(a: Region, b: Region) -> Integer {
  var total = Integer.from_int(1)
  for field, condition in a.conditions {
    total = total.mul(Integer.from_i128(values_in_common(condition, b.conditions[field])))
  }

  total
}

fn values_in_common(a: Condition, b: Condition) -> i128 {
  match (a, b) {
    (:between(low, high), :between(start, end)) => {
      max(i128(min(high, end)) - max(low, start) + 1, 0)
    }
    (:one_of(ours), :one_of(theirs)) => ours.count(name => theirs.has(name))
    else => panic("both regions have the same fields")
  }
}

pub fn volume(region: Region) -> Integer { in_common(region, region) }

fn is_part_of(inner: Region, outer: Region) -> Bool {
  not volume(inner).is_zero() and in_common(inner, outer) == volume(inner)
}

// `log` has each distinct observation that was recorded.
pub fn check_report(report: Report, fields: [Field], log: [Observation]) {
  rows = report.table.rows
  expect report.table.fields == fields and report.support.size == rows.size

  var covered = Integer.from_int(0)
  for at, row in rows {
    expect is_part_of(row.region, whole(fields))
    expect rows[..at].all(earlier => in_common(earlier.region, row.region).is_zero())
    covered = covered.add(volume(row.region))
  }

  expect covered == volume(whole(fields))
  expect json.decode<Table>(json.encode(report.table)) == report.table

  var conflicts = List<Conflict>(), undisputed = List<Text>()
  for input, answers in log.group_by(seen => seen.input) {
    outcomes = answers.map(seen => seen.outcome)
    if outcomes is [outcome] {
      expect report.table.decide(input) == :always(outcome)
      undisputed.push(outcome)
    } else {
      expect report.table.decide(input) == :varies(outcomes)
      conflicts.push(Conflict { input, outcomes })
    }
  }

  expect report.conflicts == conflicts

  for at, row in rows {
    inside = log.filter(seen => is_inside(seen.input, row.region))
    expect report.support[at].size == inside.size
      and inside.all(seen => report.support[at].has(seen))
    check_decision(row, inside, undisputed)

    // Only cutting out a conflict leaves a row with no support.
    expect not inside.is_empty() or not conflicts.is_empty() or log.is_empty()

    observed = Integer.from_int(Set.of(inside.map(seen => seen.input)).size)
    expect report.unexplored.any(gap => gap.row == at) == (observed != volume(row.region))
  }

  expect report.unexplored.reversed().is_sorted_by(gap => gap.share)
  for gap in report.unexplored {
    expect is_part_of(gap.region, rows[gap.row].region)
    expect not log.any(seen => is_inside(seen.input, gap.region))
    share = volume(gap.region).divide_to_float(covered) else panic("there are inputs")
    expect (gap.share / share - 1.0).abs() < 1e-12
  }
}

fn check_decision(row: Row, inside: [Observation], undisputed: [Text]) {
  match row.decision {
    :always(outcome) => expect undisputed.has(outcome)
    :varies(outcomes) => {
      expect volume(row.region) == Integer.from_int(1)
      expect outcomes.size > 1 and outcomes == inside.map(seen => seen.outcome)
    }
    :unknown => expect undisputed.is_empty()
  }
}

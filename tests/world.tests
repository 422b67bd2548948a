// A world that's small enough to check every input, and the rules of NOTES.md in plain terms. The
// checks read the report as data, and call none of the package's own tests.

import unearth { Conflict, Field, Input, Observation, Region, Report, Value }

pub type Coordinate = Int where -2 <= it <= 2
pub type Color = red | green | blue
pub type Outcome = a | b | c
pub data Spot { x: Coordinate, color: Color, y: Coordinate }

pub fn fields() -> List<Field> {
  [
    Field.number("x", -2, 2),
    Field.category("color", ["red", "green", "blue"]),
    Field.number("y", -2, 2),
  ]
}

pub fn Spot.input(self) -> Input { [:number(@x), :category(@color.name), :number(@y)] }

pub fn all_inputs() -> List<Input> {
  var inputs = List<Input>()
  for x in -2..=2 {
    for color in Color.all {
      for y in -2..=2 { inputs.push(Spot { x, color, y }.input()) }
    }
  }

  inputs
}

pub fn is_inside(input: [Value], region: Region) -> Bool {
  for field, value in input {
    is_met = match (region.conditions[field], value) {
      (:between(low, high), :number(number)) => number >= low and number <= high
      (:one_of(names), :category(name)) => names.count(each => each == name) == 1
      else => false
    }

    if not is_met { return false }
  }

  true
}

// `log` has each distinct observation that was recorded.
pub fn check_report(report: Report, log: [Observation]) {
  rows = report.table.rows
  inputs = all_inputs()
  for input in inputs { expect rows.count(row => is_inside(input, row.region)) == 1 }

  undisputed = log.filter(seen => log.count(other => other.input == seen.input) == 1)
  var conflicts = List<Conflict>()
  for input in inputs {
    outcomes = log.filter(seen => seen.input == input).map(seen => seen.outcome)
    decision = report.table.decide(input) else panic("an input has no row")
    match outcomes {
      [] if undisputed.is_empty() => expect decision == :unknown
      [] => expect undisputed.any(seen => decision == :always(seen.outcome))
      [outcome] => expect decision == :always(outcome)
      else => {
        expect decision == :varies(outcomes)
        conflicts.push(Conflict { input, outcomes })
      }
    }
  }

  expect report.conflicts.size == conflicts.size
    and conflicts.all(each => report.conflicts.has(each))

  check_gaps(report, log)

  expect report.support.size == rows.size
  for at, row in rows {
    expect inputs.any(input => is_inside(input, row.region))
    inside = log.filter(seen => is_inside(seen.input, row.region))
    expect report.support[at].size == inside.size
      and inside.all(seen => report.support[at].has(seen))
  }
}

fn check_gaps(report: Report, log: [Observation]) {
  inputs = all_inputs()
  expect report.unexplored.reversed().is_sorted_by(gap => gap.share)
  for gap in report.unexplored {
    inside = inputs.filter(input => is_inside(input, gap.region))
    expect not inside.is_empty() and not log.any(seen => inside.has(seen.input))
    expect inside.all(input => is_inside(input, report.table.rows[gap.row].region))
    expect (gap.share - F64(inside.size) / F64(inputs.size)).abs() < 1e-12
  }

  for at, row in report.table.rows {
    is_known =
      inputs.all(input => not is_inside(input, row.region) or log.any(seen => seen.input == input))
    expect report.unexplored.any(gap => gap.row == at) == not is_known
  }
}

// Reports on logs of past calls to a chart of names, and reads their tables back.

import json { Json }
import random
import unearth { Field, Row, Study, Table, Value }

const report_limit = 10s
const reading_limit = 5s

// This has a table's JSON, and none of its rules.
data Draft is Json { fields: List<Field>, rows: List<Row> }

fn categories(count: Size, names: Size) -> List<Field> {
  List.filled_by(count, at => Field.category("field {at}", List.filled_by(names, n => "n{n}")))
}

// Each pair of names in the first two fields has one of three zones.
fn log_of_chart(fields: Size, names: Size, draw: Int) -> Study {
  var study = Study.new(categories(fields, names), 0), rng = random.new(draw)
  zones = List.filled_by(names * names, _ => rng.below(3))
  for _ in 0..10_000 {
    picks = List.filled_by(fields, _ => rng.below(names))
    study.record(picks.map(p => Value.category("n{p}")), "{zones[picks[0] * names + picks[1]]}")
  }

  study
}

fn check_report(name: Str, study: Study, most_rows: Int) {
  start = Clock.monotonic()
  table = study.report().table
  time = Clock.monotonic() - start

  Console.print("{name}: {table.rows.size} rows, {time}")
  if time > report_limit { panic("the report on {name} took {time}") }
  is_right = table.rows.size <= most_rows
    and study.observations().all(seen => table.decide(seen.input) == :always(seen.outcome))
  if not is_right { panic("the table for {name} is wrong") }
  check_reading(name, table.fields, table.rows)
}

// The rows read back unchanged, but not if one is removed or given twice.
fn check_reading(name: Str, fields: [Field], rows: [Row]) {
  if read(name, fields, rows)?.rows != rows { panic("{name} didn't read back") }
  for at in [0, rows.size / 2, rows.size - 1] {
    for damaged in [rows[..at] + rows[at + 1..], rows[..at + 1] + rows[at..]] {
      if read(name, fields, damaged) is not none { panic("{name} was read with a wrong row {at}") }
    }
  }
}

fn read(name: Str, fields: [Field], rows: [Row]) -> Table? {
  saved = json.encode(Draft { fields: copy fields, rows: copy rows })
  start = Clock.monotonic()
  table = json.try_decode<Table>(saved)
  time = Clock.monotonic() - start
  if time > reading_limit { panic("reading {name} took {time}") }
  table
}

fn main() {
  // A quicker table mustn't be a longer one.
  for draw, rows in [738, 683, 896, 763, 1_127] {
    check_report("six fields of 30 names, draw {draw}", log_of_chart(6, 30, draw), rows)
  }

  for draw, rows in [1_757, 2_073, 2_097, 1_830, 2_087] {
    check_report("four fields of 50 names, draw {draw}", log_of_chart(4, 50, draw), rows)
  }
}

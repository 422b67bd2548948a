// Reports on logs of past calls to a chart of names, and reads their tables back.

import json
import random
import unearth { Field, Row, Study, Table, Value }
import ./support { UncheckedTable }

const report_limit = 10s
const reading_limit = 5s

fn categories(count: Size, names: Size) -> List<Field> {
  List.filled_by(count, at => Field.category("field {at}", List.filled_by(names, n => "n{n}")))
}

// Each pair of names in the first two fields has one of three zones.
fn log_of_chart(fields: Size, names: Size, draw: Int) -> Study {
  var study = Study.new(categories(fields, names), 0), rng = random.new(draw)
  zones = List.filled_by(names * names, _ => rng.below(3))
  for _ in 0..10_000 {
    picks = List.filled_by(fields, _ => rng.below(names))
    study.record(picks.map(p => Value.category("n{p}")), "{zones[picks[0] * names + picks[1]]}")
  }

  study
}

// Any number of fields and names, where the zone is looked up by any number of those fields.
fn check_drawn_log(draw: Int) {
  var rng = random.new(draw), zones = Map<List<Int>, Int>()
  (fields, names) = (rng.between(3, 8), rng.between(10, 60))
  charted = rng.between(2, fields)

  var study = Study.new(categories(fields, names), 0)
  for _ in 0..8_000 {
    picks = List.filled_by(fields, _ => rng.below(names))
    zone = zones.get_or_insert(copy picks[..charted], rng.below(3))
    study.record(picks.map(p => Value.category("n{p}")), "{zone}")
  }

  name = "{charted} of {fields} fields of {names} names"
  table = checked_table(name, study)
  var rows = copy table.rows
  rng.shuffle(edit rows)
  check_reading("{name}, shuffled", table.fields, rows)
}

fn check_report(name: Str, study: Study, most_rows: Int) {
  table = checked_table(name, study)
  if table.rows.size > most_rows { panic("the table for {name} is too long") }
  check_reading(name, table.fields, table.rows)
}

fn checked_table(name: Str, study: Study) -> Table {
  start = Clock.monotonic()
  table = study.report().table
  time = Clock.monotonic() - start

  Console.print("{name}: {table.rows.size} rows, {time}")
  if time > report_limit { panic("the report on {name} took {time}") }
  if study.observations().any(seen => table.decide(seen.input) != :always(seen.outcome)) {
    panic("the table for {name} is wrong")
  }

  table
}

// The rows read back unchanged, but not if one is removed or given twice.
fn check_reading(name: Str, fields: [Field], rows: [Row]) {
  if read(name, fields, rows)?.rows != rows { panic("{name} didn't read back") }
  for at in [0, rows.size / 2, rows.size - 1] {
    for damaged in [rows[..at] + rows[at + 1..], rows[..at + 1] + rows[at..]] {
      if read(name, fields, damaged) is not none { panic("{name} was read with a wrong row {at}") }
    }
  }
}

fn read(name: Str, fields: [Field], rows: [Row]) -> Table? {
  saved = json.encode(UncheckedTable { fields: copy fields, rows: copy rows })
  start = Clock.monotonic()
  table = json.try_decode<Table>(saved)
  time = Clock.monotonic() - start
  if time > reading_limit { panic("reading {name} took {time}") }
  table
}

fn main() {
  for draw in 0..8 { check_drawn_log(draw) }

  // A quicker table mustn't be a longer one.
  for draw, rows in [738, 683, 896, 763, 1_127] {
    check_report("six fields of 30 names, draw {draw}", log_of_chart(6, 30, draw), rows)
  }

  for draw, rows in [1_757, 2_073, 2_097, 1_830, 2_087] {
    check_report("four fields of 50 names, draw {draw}", log_of_chart(4, 50, draw), rows)
  }
}

// Makes, shows and reads back reports that are large in one way each. Each takes a few seconds at
// most, and the time limit is there to catch work that grows much faster than the report.

import json
import unearth { Comparison, Field, Study, Table, Value }

const time_limit = 20s

fn check(name: Str, study: Study, rows: Int) {
  start = Clock.monotonic()
  report = study.report()
  is_right = report.table.rows.size == rows
    and report.support.sum(seen => seen.size) == study.observations().size
    and "{report}".lines().size > rows
    and json.try_decode<Table>(json.encode(report.table)) == report.table
  time = Clock.monotonic() - start

  Console.print("{name}: {report.table.rows.size} rows, {time}")
  if not is_right { panic("the report on {name} is wrong") }
  if time > time_limit { panic("the report on {name} took {time}") }
}

const zip_codes = 20_000

fn zip_study() -> Study {
  names = List.filled_by(zip_codes, zip => zip.zero_pad(5))
  Study.new([Field.category("zip", names), Field.number("grams", 0, 99)], 0)
}

fn record(edit study: Study, zip: Int, grams: Int, outcome: Int) {
  study.record([:category(zip.zero_pad(5)), :number(grams)], "{outcome}")
}

fn names_that_never_matter() {
  var study = zip_study()
  for grams in 0..80 { record(edit study, 0, grams, grams) }
  check("names that never matter", study, 80)
}

fn names_in_groups(groups: Int) {
  var study = zip_study()
  for zip in 0..zip_codes { record(edit study, zip, 0, zip % groups) }
  check("names in {groups} groups", study, groups)
}

fn every_run_conflicts() {
  var study = Study.new([Field.number("n", 0, 999_999)], 0)
  for n in 0..1_000_000 by 16 {
    for outcome in ["first", "second"] { study.record([:number(n)], outcome) }
  }

  check("62,500 conflicts", study, 125_000)
}

// Each input has a row to itself.
fn checkerboard(fields: Size, side: Int) {
  var study = Study.new(List.filled_by(fields, at => Field.number("{at}", 0, side - 1)), 0)
  for cell in 0..side.pow(fields) {
    digits = List.filled_by(fields, at => cell / side.pow(at) % side)
    study.record(digits.map(digit => Value.number(digit)), "{digits.sum() % 2}")
  }

  check("a checkerboard of {fields} fields", study, side.pow(fields))
}

fn a_limit_among_many_seeds() {
  fields: List<Field> = [Field.number("a", 0, 279), Field.number("b", 1, 280)]
  guesses: List<Comparison> = [
    Comparison.sum("total", "a", "b"),
    Comparison.ratio("share", "a", "b", 100),
  ]
  var study = Study.with_comparisons(fields, guesses, 0)
  for a in 0..280 {
    for b in 1..=280 {
      study.record([:number(a), :number(b)], "{min(a * 100 / b / 25, 19)}")
    }
  }

  check("a ratio with many limits", study, 20)
}

fn main() {
  a_limit_among_many_seeds()
  checkerboard(1, 80_000)
  checkerboard(2, 280)
  checkerboard(4, 16)
  every_run_conflicts()
  for groups in [zip_codes, 5_000, 200, 1] { names_in_groups(groups) }
  names_that_never_matter()
}

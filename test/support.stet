// What the scripts here share, with each other and with tests/.

import json { Json }
import unearth { Comparison, Field, Row, Study, Table, Value }

// This has a table's JSON, and none of its rules.
pub data UncheckedTable { fields: List<Field>, rows: List<Row> }

pub UncheckedTable is Json

pub fn names(count: Size) -> List<Text> { List.filled_by(count, n => "name {n}") }

pub fn six_fields() -> List<Field> {
  [
    Field.number("income", 0, 1_000_000),
    Field.number("debt", 0, 1_000_000),
    Field.number("score", 300, 850),
    Field.category("state", names(50)),
    Field.category("product", names(8)),
    Field.category("member", names(2)),
  ]
}

pub fn hash(text: Str) -> u64 {
  var total: u64 = 0
  for byte in text.bytes { total = (total ^ u64(byte)) *% 0x100000001b3 }
  total
}

// Old code that no short table describes.
pub fn noise(input: [Value]) -> Text { "{(hash("{input}") >> 40) % 3}" }

// Runs a study to its end, prints the time, and panics if its table is wrong.
pub fn recover(
  name: Str,
  take fields: List<Field>,
  take comparisons: List<Comparison>,
  budget: Size,
  rows: Int?,
  old_code: fn([Value]) -> Text,
) {
  start = Clock.monotonic()
  var study = Study.with_comparisons(fields, comparisons, budget)
  while study.propose() is some(input) { study.record(input, old_code(input)) }
  report = study.report()
  Console.print("{name}: {budget} runs, {report.table.rows.size} rows, {Clock.monotonic() - start}")

  observations = study.observations()
  is_right = observations.size == budget
    and (rows is none or rows == report.table.rows.size)
    and report.support.sum(seen => seen.size) == budget
    and observations.all(seen => report.table.decide(seen.input) == :always(seen.outcome))
    and json.try_decode<Table>(json.encode(report.table)) == report.table
  if not is_right { panic("the table for {name} is wrong") }
}

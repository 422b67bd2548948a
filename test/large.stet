// Runs long studies, including some of code that no short table describes, and prints their times.

import json
import unearth { Field, Study, Table, Value }

fn names(count: Size) -> List<Text> { List.filled_by(count, n => "name {n}") }

fn six_fields() -> List<Field> {
  [
    Field.number("income", 0, 1_000_000),
    Field.number("debt", 0, 1_000_000),
    Field.number("score", 300, 850),
    Field.category("state", names(50)),
    Field.category("product", names(8)),
    Field.category("member", names(2)),
  ]
}

fn noise(input: [Value]) -> Text {
  var hash: u64 = 0
  for byte in "{input}".bytes { hash = (hash ^ u64(byte)) *% 0x100000001b3 }
  "{(hash >> 40) % 3}"
}

fn recover(
  name: Str,
  take fields: List<Field>,
  budget: Size,
  rows: Int?,
  old_code: fn([Value]) -> Text,
) {
  start = Clock.monotonic()
  var study = Study.new(fields, budget)
  while study.propose() is some(input) { study.record(input, old_code(input)) }
  report = study.report()
  Console.print("{name}: {budget} runs, {report.table.rows.size} rows, {Clock.monotonic() - start}")

  observations = study.observations()
  is_right = observations.size == budget
    and (rows is none or rows == report.table.rows.size)
    and report.support.sum(seen => seen.size) == budget
    and observations.all(seen => report.table.decide(seen.input) == :always(seen.outcome))
    and json.try_decode<Table>(json.encode(report.table)) == report.table
  if not is_right { panic("the table for {name} is wrong") }
}

// Every third input gives another answer when it's run again.
fn many_conflicts() {
  start = Clock.monotonic()
  var study = Study.new(six_fields(), 3_000)
  while study.propose() is some(input) { study.record(input, "first") }
  for at, seen in study.observations() {
    if at % 3 == 0 { study.record(seen.input, "second") }
  }

  rows = study.report().table.rows
  Console.print("1,000 conflicts: {rows.size} rows, {Clock.monotonic() - start}")
  if rows.count(row => row.decision is :varies(_)) != 1_000 { panic("a conflict has no row") }
}

fn main() {
  many_conflicts()
  recover("a short table", six_fields(), 100_000, 3, input => {
    if input[0].as_number() < 5_000 { "low" } else { input[5].as_category() }
  })

  recover(
    "a comparison",
    six_fields(),
    10_000,
    none,
    input => "{input[0].as_number() > input[1].as_number()}",
  )
  recover("noise", six_fields(), 10_000, none, noise)
  recover(
    "odd or even",
    [Field.number("n", 1, 10_000)],
    10_000,
    10_000,
    input => "{input[0].as_number() % 2}",
  )

  codes: List<Field> = [Field.category("code", names(5_000)), Field.number("n", 0, 99)]
  recover("5,000 names in groups", codes, 20_000, 3, input => noise(input[..1]))
  recover("5,000 names apart", codes, 20_000, 5_000, input => input[0].as_category())
}

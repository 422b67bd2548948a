// Runs long studies that have comparisons, and prints their times.

import json
import unearth { Comparison, Field, Study, Table, Value }

fn noise(input: [Value]) -> Text {
  var hash: u64 = 0
  for byte in "{input}".bytes { hash = (hash ^ u64(byte)) *% 0x100000001b3 }
  "{(hash >> 40) % 3}"
}

fn recover(name: Str, budget: Size, rows: Int?, old_code: fn([Value]) -> Text) {
  fields: List<Field> = [
    Field.number("income", 0, 1_000_000),
    Field.number("debt", 0, 1_000_000),
    Field.number("score", 300, 850),
    Field.category("state", List.filled_by(50, n => "state {n}")),
    Field.category("product", List.filled_by(8, n => "product {n}")),
    Field.category("member", ["yes", "no"]),
  ]
  comparisons: List<Comparison> = [
    Comparison.sum("total", "income", "debt"),
    Comparison.difference("left", "income", "debt"),
    Comparison.ratio("load", "debt", "income", 100),
  ]

  start = Clock.monotonic()
  var study = Study.with_comparisons(fields, comparisons, budget)
  while study.propose() is some(input) { study.record(input, old_code(input)) }
  report = study.report()
  Console.print("{name}: {budget} runs, {report.table.rows.size} rows, {Clock.monotonic() - start}")

  observations = study.observations()
  is_right = observations.size == budget
    and (rows is none or rows == report.table.rows.size)
    and report.support.sum(seen => seen.size) == budget
    and observations.all(seen => report.table.decide(seen.input) == :always(seen.outcome))
    and json.try_decode<Table>(json.encode(report.table)) == report.table
  if not is_right { panic("the table for {name} is wrong") }
}

fn main() {
  recover("a listed ratio", 30_000, 2, input => {
    "{input[1].as_number() * 100 >= 43 * input[0].as_number()}"
  })

  recover("a limit between steps", 10_000, none, input => {
    "{input[1].as_number() * 3 >= input[0].as_number()}"
  })

  recover("noise", 10_000, none, noise)
}

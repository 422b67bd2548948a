// Withdraws many answers from long studies, and prints the times.

import unearth { Field, Study, Value }
import ./support { names }

fn fields() -> List<Field> {
  [
    Field.number("income", 0, 1_000_000),
    Field.number("debt", 0, 1_000_000),
    Field.category("state", names(50)),
  ]
}

fn old_code(input: [Value]) -> Text {
  if input[0].as_number() < 5_000 { "low" } else { "high" }
}

fn withdraw(edit study: Study, input: [Value], outcome: Str) {
  if not study.withdraw(input, outcome) { panic("the study lost an answer") }
}

// Every input gains a conflict, and loses it again. Then the oldest lose their only answers.
fn after_a_long_study() {
  var study = Study.new(fields(), 100_000)
  while study.propose() is some(input) { study.record(input, old_code(input)) }
  (text, observations) = ("{study.report()}", study.observations())
  for seen in observations { study.record(seen.input, "timeout") }

  var start = Clock.monotonic()
  for seen in observations { withdraw(edit study, seen.input, "timeout") }
  Console.print("100,000 second answers: {Clock.monotonic() - start}")
  if "{study.report()}" != text { panic("the report has changed") }

  start = Clock.monotonic()
  for seen in observations[..1_000] { withdraw(edit study, seen.input, seen.outcome) }
  Console.print("1,000 only answers among 100,000: {Clock.monotonic() - start}")
  if study.observations() != observations[1_000..] { panic("the other answers have changed") }
}

fn after_every_run() {
  start = Clock.monotonic()
  var study = Study.new(fields(), 20_000)
  while study.propose() is some(input) {
    study.record(input, "timeout")
    withdraw(edit study, input, "timeout")
    study.record(input, old_code(input))
  }

  Console.print("20,000 runs, each corrected: {Clock.monotonic() - start}")
  incomes = study.report().table.rows.map(row => row.region.conditions[0])
  if incomes != [:between(0, 4_999), :between(5_000, 1_000_000)] { panic("the table is wrong") }
}

fn main() {
  after_a_long_study()
  after_every_run()
}

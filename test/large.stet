// Runs long studies, including some of code that no short table describes, and prints their times.

import unearth { Field, Study }
import ./support { names, noise, recover, six_fields }

// Every third input gives another answer when it's run again.
fn many_conflicts() {
  start = Clock.monotonic()
  var study = Study.new(six_fields(), 3_000)
  while study.propose() is some(input) { study.record(input, "first") }
  for at, seen in study.observations() {
    if at % 3 == 0 { study.record(seen.input, "second") }
  }

  rows = study.report().table.rows
  Console.print("1,000 conflicts: {rows.size} rows, {Clock.monotonic() - start}")
  if rows.count(row => row.decision is :varies(_)) != 1_000 { panic("a conflict has no row") }
}

fn main() {
  many_conflicts()
  recover("a short table", six_fields(), [], 100_000, 3, input => {
    if input[0].as_number() < 5_000 { "low" } else { input[5].as_category() }
  })

  recover("a comparison", six_fields(), [], 10_000, none, input => {
    "{input[0].as_number() > input[1].as_number()}"
  })

  recover("noise", six_fields(), [], 10_000, none, noise)
  recover("odd or even", [Field.number("n", 1, 10_000)], [], 10_000, 10_000, input => {
    "{input[0].as_number() % 2}"
  })

  codes: List<Field> = [Field.category("code", names(5_000)), Field.number("n", 0, 99)]
  recover("5,000 names in groups", codes, [], 20_000, 3, input => noise(input[..1]))
  recover("5,000 names apart", codes, [], 20_000, 5_000, input => input[0].as_category())
}

// Some inputs never get one answer, because the caller doesn't run them or their outcome varies.
// The rules for the other inputs still have to be found.

import random
import unearth { Field, Input, Study }

test "a threshold that moves between runs doesn't use up the whole budget" {
  var study = Study.new([Field.number("amount", 0, 999_999)], budget: 300)
  study.record([:number(300_000)], "middle")
  study.record([:number(700_000)], "high")
  while study.propose() is some(input) {
    amount = input[0].as_number()
    for limit in [500_000, 600_000] {
      study.record(
        input,
        if amount <= 100_000 { "low" } else if amount <= limit { "middle" } else { "high" },
      )
    }
  }

  table = study.report().table
  expect table.decide([:number(100_000)]) == :always("low")
  expect table.decide([:number(100_001)]) == :always("middle")
}

// Studies without comparisons have to go just as they did before there were any. These digests were
// taken from that version.

import json
import unearth { Field, Study, Value }

fn digest(text: Str) -> u64 {
  var hash: u64 = 0
  for byte in text.bytes { hash = (hash ^ u64(byte)) *% 0x100000001b3 }
  hash
}

// Covers the proposals, the text, the saved table and every unexplored region. Some proposals are
// lost, and some get a second answer.
fn digest_of_study(random_seed: u64, old_code: fn([Value]) -> Text) -> Text {
  fields: List<Field> = [
    Field.number("debt", -500, 90_000),
    Field.category("plan", ["a", "b", "c", "d"]),
    Field.number("income", 0, 200_000),
  ]

  var study = Study.new(fields, 400, random_seed), log = ""
  while study.propose() is some(input) {
    log.add("{input}")
    if study.budget_left() % 37 != 0 { study.record(input, old_code(input)) }
    if study.budget_left() % 101 == 0 { study.record(input, "again") }
  }

  report = study.report()
  for gap in report.unexplored { log.add("{gap}") }
  digest("{log}{report}{json.encode(report.table)}").hex(16)
}

test "without comparisons, the proposals, the text and the saved table are as they were" {
  digests: List<Text> = [
    digest_of_study(0, input => "{input[0].as_number() > 700 and input[1] != :category("c")}"),
    digest_of_study(1, input => "{input[0].as_number() * 2 > input[2].as_number()}"),
    digest_of_study(2, input => "{digest("{input}") % 3}"),
  ]

  expect digests == ["b96777184ff49967", "3e1f6531123aef6f", "ac0b2248e427a712"]
}

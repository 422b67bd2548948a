// The same calls always give the same proposals and reports, so each study here is pinned by a
// digest of all that it returned. A change that's only meant to tidy the code or speed it up has to
// leave these alone. One that's meant to alter the search needs new digests, and should say so.

import json
import random
import unearth { Comparison, Field, Input, Study, Value }
import ./sessions { resumed }
import ./shorthand { random_input }
import /test/support { hash }

fn fields() -> List<Field> {
  [
    Field.number("debt", -500, 90_000),
    Field.category("plan", ["a", "b", "c", "d"]),
    Field.number("income", 0, 200_000),
    Field.number("rent", 0, 50_000),
  ]
}

// Each kind of old code is studied with a random seed of its own.
type OldCode = thresholds | arithmetic | noise | ratio_and_sum

fn OldCode.random_seed(self) -> u64 { u64(Int(self)) }

fn OldCode.outcome(self, input: [Value]) -> Text {
  (debt, plan, income) = (input[0].as_number(), input[1].as_category(), input[2].as_number())
  match self {
    :thresholds => "{debt > 700 and plan != "c"}"
    :arithmetic => "{debt * 2 > income}"
    :noise => "{hash("{input}") % 3}"
    :ratio_and_sum if plan == "a" => "a {debt + income > 60_000}"
    :ratio_and_sum => "{min(input[3].as_number() * 10 / max(income, 1), 5)}"
  }
}

// A study, and the text of all that it has returned.
type Transcript { study: Study, old_code: OldCode, text: Text = "" }

fn Transcript.new(old_code: OldCode, take comparisons: List<Comparison> = []) -> Transcript {
  study = Study.with_comparisons(fields(), comparisons, 400, old_code.random_seed())
  Transcript { study, old_code }
}

// Takes this many proposals, or all that are left.
fn Transcript.propose(edit self, count: Size) -> List<Input> {
  var batch = List<Input>()
  while batch.size < count and @study.propose() is some(input) {
    @text.add("{input}")
    batch.push(input)
  }

  batch
}

fn Transcript.answer(edit self, inputs: [Input]) {
  for input in inputs { @study.record(input, @old_code.outcome(input)) }
}

// Some proposals are lost, and some get a second answer.
fn Transcript.run_unreliably(edit self) {
  while @propose(1) is [input] {
    if @study.budget_left() % 37 != 0 { @answer([input]) }
    if @study.budget_left() % 101 == 0 { @study.record(input, "again") }
  }
}

fn Transcript.seed(edit self, count: Size) {
  var rng = random.new(7)
  @answer(List.filled_by(count, _ => random_input(fields(), edit rng)))
}

// Covers the proposals, every unexplored region, the report's text and the saved table.
fn Transcript.digest(self) -> Text {
  report = @study.report()
  gaps = report.unexplored.map(gap => "{gap}").join("")
  hash("{@text}{gaps}{report}{json.encode(report.table)}").hex(16)
}

// Those of a study of each kind of old code.
fn digests(comparisons: List<Comparison>, run: fn(edit Transcript)) -> List<Text> {
  OldCode.all.map(old_code => {
    var transcript = Transcript.new(old_code, comparisons)
    run(edit transcript)
    transcript.digest()
  })
}

// The second can stand in for the first, and the last is a wrong guess.
fn guesses() -> List<Comparison> {
  [
    Comparison.ratio("burden", "rent", "income", 100),
    Comparison.ratio("cover", "income", "rent", 100),
    Comparison.sum("total", "debt", "income"),
    Comparison.difference("spare", "income", "rent"),
  ]
}

test "a study of fields alone, answered one at a time, is unchanged" {
  found = OldCode.all[..3].map(old_code => {
    study = Study.new(copy fields()[..3], 400, old_code.random_seed())
    var transcript = Transcript { study, old_code }
    transcript.run_unreliably()
    transcript.digest()
  })

  expect found == ["b96777184ff49967", "3e1f6531123aef6f", "ac0b2248e427a712"]
}

test "a study with seeds, before its proposals and among them, is unchanged" {
  found = digests([], (edit transcript) => {
    transcript.seed(150)
    transcript.answer(transcript.propose(30))
    transcript.seed(300)
    transcript.run_unreliably()
  })

  expect found == ["74fcb8f20837510f", "b4d73bda1a827805", "b989afa9a3545635", "3b70e929a6287489"]
}

test "a study with comparisons is unchanged" {
  expect digests(guesses(), (edit transcript) => transcript.run_unreliably())
    == ["f186526d5001b91e", "2a6d5a32146788df", "a35cb2e787e4c2f5", "415deb48c7f41a43"]
}

test "a study in batches, which overlap and are answered backward, is unchanged" {
  found = digests([], (edit transcript) => {
    var asked = transcript.propose(5)
    while not asked.is_empty() {
      earlier = replace(edit asked, transcript.propose(15))
      transcript.answer(earlier.reversed())
    }
  })

  expect found == ["4f68497eb2a95a44", "af3512a3a37c8c1e", "13692ec1ff02e1f1", "d05bb4bf280d235e"]
}

test "a study that's resumed is unchanged" {
  found = digests(copy guesses()[..1], (edit transcript) => {
    while transcript.study.budget_left() > 0 {
      for size in [1, 12, 3] { transcript.answer(transcript.propose(size)) }
      transcript.study = resumed(transcript.study, transcript.old_code.random_seed())
      transcript.answer(transcript.propose(20))
      transcript.study = resumed(transcript.study, transcript.old_code.random_seed())
    }
  })

  expect found == ["a5d62194259f23b5", "5780542362a65d20", "83111e428e77cef4", "6ae6ef19a77a88e3"]
}

test "a study with withdrawals, of seeds and of answers to its proposals, is unchanged" {
  found = digests([], (edit transcript) => {
    transcript.seed(20)
    var rng = random.new(1)
    while transcript.propose(1) is [mistaken] {
      transcript.study.record(mistaken, "timeout")
      if rng.chance(0.5) { transcript.answer([mistaken]) }
      for _ in 0..rng.below(25) { transcript.answer(transcript.propose(1)) }
      expect transcript.study.withdraw(mistaken, "timeout")

      seen = rng.choice(transcript.study.observations()) else panic("there are seeds")
      expect transcript.study.withdraw(seen.input, seen.outcome)
    }
  })

  expect found == ["730f03eaa3023f6f", "80d86442be947fd8", "b8ddfccf9384e216", "85455219c5ecd2b6"]
}

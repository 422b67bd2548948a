// Withdrawing an answer that was recorded by mistake.

import random
import unearth { Conflict, Field, Input, Observation, Study, Value }
import ./sessions { run_batch, run_for, run_to_the_end }
import ./shorthand { grams, lead, names, number_in, post_or_truck, up_to }

fn rows_of(study: Study) -> List<(unearth.Decision, Int)> {
  report = study.report()
  List.filled_by(
    report.support.size,
    at => (report.table.rows[at].decision, report.support[at].size),
  )
}

fn digit_study() -> Study { Study.new([Field.number("n", 1, 9)], budget: 0) }

fn answers(study: Study) -> List<Text> {
  study.observations().map(seen => "{seen.input[0].as_number()} {seen.outcome}")
}

test "withdrawing a mistake leaves the report as it was before" {
  var study = Study.new([grams()], budget: 100)
  run_to_the_end(edit study, post_or_truck)
  (text, observations) = ("{study.report()}", study.observations())
  expect study.report().table.rows.size == 2

  study.record([:number(2_000)], "timeout")
  expect study.conflicts().size == 1
  expect study.withdraw([:number(2_000)], "timeout")
  expect "{study.report()}" == text and study.observations() == observations
  expect study.budget_left() == 0
}

test "a conflict shrinks to one answer, and then to none" {
  var study = digit_study()
  for outcome in ["a", "b", "c"] { study.record([:number(5)], outcome) }

  expect study.withdraw([:number(5)], "b")
  expect study.report().table.decide([:number(5)]) == :varies(["a", "c"])
  expect study.conflicts() == [Conflict { input: [:number(5)], outcomes: ["a", "c"] }]

  expect study.withdraw([:number(5)], "a")
  expect study.conflicts().is_empty() and rows_of(study) == [(:always("c"), 1)]

  expect study.withdraw([:number(5)], "c")
  expect rows_of(study) == [(:unknown, 0)]
  expect study.report().unexplored.map(gap => (gap.region.conditions, gap.share))
    == [([:between(1, 9)], 1.0)]
}

test "only the answer that's named is withdrawn, and only once" {
  var study = digit_study()
  for _ in 0..2 { study.record([:number(5)], "ok") }

  expect not study.withdraw([:number(5)], "OK")
  expect not study.withdraw([:number(6)], "ok")
  expect study.withdraw([:number(10)], "ok") fails :not_allowed("n", :number(10))
  expect study.withdraw([:number(5), :number(5)], "ok") fails :wrong_size(1, 2)
  expect answers(study) == ["5 ok"]

  expect study.withdraw([:number(5)], "ok")
  expect study.observations().is_empty()
  expect not study.withdraw([:number(5)], "ok")
}

test "the other answers keep their order, and one that's recorded again is new" {
  var study = digit_study()
  for at, outcome in ["a", "b", "a", "a"] { study.record([:number(at + 1)], outcome) }

  expect study.withdraw([:number(2)], "b")
  expect answers(study) == ["1 a", "3 a", "4 a"] and rows_of(study) == [(:always("a"), 3)]

  study.record([:number(2)], "b")
  expect answers(study) == ["1 a", "3 a", "4 a", "2 b"]
  table = study.report().table
  for n in 1..=9 {
    expect table.decide([:number(n)]) == :always(if n == 2 { "b" } else { "a" })
  }
}

test "an input keeps its place when the first of its answers is withdrawn" {
  var study = digit_study()
  for (n, outcome) in [(1, "a"), (2, "b"), (1, "c"), (1, "d")] {
    study.record([:number(n)], outcome)
  }

  expect study.withdraw([:number(1)], "a")
  expect answers(study) == ["1 c", "1 d", "2 b"]
}

fn low_or_high(input: [Value]) -> Text {
  if input[0].as_number() <= 2 { "low" } else { "high" }
}

test "a withdrawn seed is proposed, even after the proposals had run out" {
  var study = Study.new([Field.number("n", 1, 4)], budget: 10)
  study.record([:number(2)], "typo")
  run_to_the_end(edit study, low_or_high)
  expect answers(study).sorted() == ["1 low", "2 typo", "3 high", "4 high"]

  expect study.withdraw([:number(2)], "typo")
  expect study.budget_left() == 7
  expect study.propose() is some([:number(2)])
  study.record([:number(2)], "low")
  expect study.propose() is none and study.budget_left() == 6
  expect rows_of(study) == [(:always("low"), 2), (:always("high"), 2)]
}

test "withdrawn seeds are found among too many inputs to meet them by chance" {
  var study = Study.new([Field.number("n", 1, 2_000)], budget: 10)
  for n in 1..=2_000 { study.record([:number(n)], "post") }
  expect study.propose() is none

  for n in [1_234, 777, 1_900] {
    expect study.withdraw([:number(n)], "post")
    expect study.propose() is some([:number(proposed)]) and proposed == n
  }

  expect study.propose() is none
}

test "an input isn't proposed twice, even if its only answer is withdrawn" {
  var study = Study.new([Field.number("n", 1, 4)], budget: 10)
  run_to_the_end(edit study, low_or_high)

  expect study.withdraw([:number(1)], "low")
  expect study.propose() is none and study.budget_left() == 6
  expect study.report().unexplored.map(gap => gap.region.conditions) == [[:between(1, 1)]]

  study.record([:number(1)], "low")
  expect rows_of(study) == [(:always("low"), 2), (:always("high"), 2)]
}

fn is_ahead(input: [Value]) -> Text {
  if input[0].as_number() > input[1].as_number() { "yes" } else { "no" }
}

const disputed: Input = [:number(2), :number(1)]

fn disputed_lead() -> Study {
  var study = Study.with_comparisons(up_to(3, 3), [lead()], budget: 100)
  run_to_the_end(edit study, is_ahead)
  expect study.observations().size == 16
  study.record(disputed, "no")
  study
}

test "a comparison's two rows come back when the mistake is withdrawn" {
  var study = disputed_lead()
  expect study.withdraw(disputed, "no")
  expect rows_of(study) == [(:always("no"), 10), (:always("yes"), 6)]
}

test "the answer that's left decides its input, even against a comparison" {
  var study = disputed_lead()
  expect study.withdraw(disputed, "yes")
  expect study.conflicts().is_empty()

  input: Input = [:number(each(0..4)), :number(each(0..4))]
  expect study.report().table.decide(input)
    == :always(if input == disputed { "no" } else { is_ahead(input) })
}

const shipping_table = "row  grams    outcome\n0    <= 2000  post\n1    >= 2001  truck\n"

test "the threshold is found after a misleading seed is withdrawn" {
  var study = Study.new([grams()], 200, u64(each(0..20)))
  study.record([:number(1_200)], "truck")
  run_for(edit study, each(50, 5, 10), post_or_truck)

  expect study.withdraw([:number(1_200)], "truck")
  run_to_the_end(edit study, post_or_truck)
  expect "{study.report().table}" == shipping_table and study.conflicts().is_empty()
}

test "withdrawing more seeds than there are runs left doesn't stall the search" {
  var study = Study.new([grams()], 40, u64(each(0..5)))
  for n in 1_001..=3_000 { study.record([:number(n)], "typo {n / 2 % 2}") }
  run_for(edit study, 1, post_or_truck)

  for n in 1_001..=3_000 { expect study.withdraw([:number(n)], "typo {n / 2 % 2}") }
  run_to_the_end(edit study, post_or_truck)
  expect "{study.report().table}" == shipping_table
}

test "an answer that a conflict was hiding is followed up at once, even among many seeds" {
  var study = Study.new([grams()], 30, u64(each(0..5)))
  for n in 3_000..=30_000 by 10 { study.record([:number(n)], "truck") }
  for outcome in ["post", "timeout"] { study.record([:number(1)], outcome) }
  run_for(edit study, 1, _ => "truck")

  expect study.withdraw([:number(1)], "timeout")
  expect study.propose() is some([:number(n)]) and n < 3_000
}

test "the other names aren't tried at the weight of a withdrawn seed" {
  var study = Study.new([Field.category("country", names(250)), grams()], 200, u64(each(0..5)))
  study.record([:category("n7"), :number(1_200)], "truck")
  run_for(edit study, 50, post_or_truck)

  expect study.withdraw([:category("n7"), :number(1_200)], "truck")
  run_to_the_end(edit study, post_or_truck)
  expect "{study.report().table}" == shipping_table
}

test "withdrawing the answer to a proposal doesn't start the proposals again" {
  var study = Study.new([Field.number("n", 1, 4)], budget: 10)
  run_for(edit study, 4, _ => "a")

  expect study.withdraw([:number(2)], "a")
  expect study.propose() is none and study.budget_left() == 6
}

type Remedy = withdraw | withdraw_then_record | record_then_withdraw

fn Remedy.apply(self, edit study: Study, mistake: Observation, right: Str) {
  if self == :record_then_withdraw { study.record(mistake.input, right) }
  expect study.withdraw(mistake.input, mistake.outcome)
  if self == :withdraw_then_record { study.record(mistake.input, right) }
}

test "few runs go on a mistake once it's withdrawn, wherever and whenever it was made" {
  set_time_limit(120s)
  var rng = random.new(each(0..15))
  (remedy, batch) = (each(Remedy.all), each(1, 5))
  fields: List<Field> = [Field.category("country", names(rng.between(400, 800))), grams()]
  var study = Study.new(fields, 400, rng.next())

  // It's a seed, or the answer to one of the first proposals.
  run_for(edit study, rng.below(10), post_or_truck)
  seed: Input = [:category("n{rng.below(400)}"), :number(rng.between(1, 30_000))]
  input = if rng.chance(0.5) { seed } else { study.propose() else panic("there's budget left") }
  study.record(input, "timeout")
  for _ in 0..rng.below(150) / batch { _ = run_batch(edit study, batch, post_or_truck) }

  remedy.apply(edit study, Observation { input, outcome: "timeout" }, post_or_truck(input))
  kept = study.observations().size
  while run_batch(edit study, batch, post_or_truck) > 0 {}

  // The ends of a row are tried often anyway, so this is well above chance.
  later = study.observations()[kept..]
  expect later.count(seen => seen.input[1] == input[1]) <= later.size / 4
  expect "{study.report().table}" == shipping_table
}

test "trying each name carries on if other answers still call for it" {
  remedy = each(Remedy.all)
  var study = Study.new([Field.category("country", names(250)), grams()], 248, u64(each(0..5)))
  study.record([:category("n0"), :number(1_200)], "0")
  study.record([:category("n2"), :number(1_200)], "timeout")
  run_for(edit study, 50, input => "{number_in(input[0]) % 2}")

  mistake = Observation { input: [:category("n2"), :number(1_200)], outcome: "timeout" }
  remedy.apply(edit study, mistake, "0")
  run_to_the_end(edit study, input => "{number_in(input[0]) % 2}")
  expect study.observations().all(seen => seen.input[1] == :number(1_200))
}

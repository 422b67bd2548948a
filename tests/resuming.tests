// Resuming a study: a new one has the same random seed, and the old one's observations as seeds.

import json
import random
import unearth { Conflict, Field, Input, Study, Value }
import ./sessions { resumed, resuming, run_batch }
import ./shorthand { amount_and_income, grams, load, names, number_in }

test "a study that's resumed after each answer finds a rule for a tenth of the inputs" {
  set_time_limit(120s)
  study = resuming([grams()], 300, u64(each(0..10)), 1, input => {
    if 14_000 <= input[0].as_number() <= 17_000 { "truck" } else { "post" }
  })

  expect "{study.report().table}" == """
    row  grams           outcome
    0    <= 13999        post
    1    14000 to 17000  truck
    2    >= 17001        post

    """
}

test "a study that's resumed after each batch goes on spreading its runs" {
  set_time_limit(120s)
  observations = resuming([grams()], 1_000, u64(each(0..5)), 10, _ => "post").observations()
  expect observations.size == 1_000
  expect observations.count(seen => seen.input[0].as_number() > 1_000) >= 700
}

test "a resumed study proposes each input once, and then stops" {
  study = resuming([Field.number("n", 1, 9)], 20, 0, 1, input => {
    if input[0].as_number() <= 4 { "low" } else { "high" }
  })

  expect study.observations().size == 9 and study.budget_left() == 11
  expect study.report().support.map(seen => seen.size) == [4, 5]
}

// Each needs something else that an unbroken study carries from one run to the next.
table Kind          | budget: Size {
  narrow_band       | 80   // Fresh random inputs.
  grid              | 180  // The thresholds that it has already found.
  beside_arithmetic | 300  // Turns for random inputs, though there's always more to bisect.
  groups            | 130  // The search that's under way.
}

// Old code of some kind, with its lowest threshold after `limit`.
data Hidden { kind: Kind, limit: Int }

fn Hidden.fields(self) -> List<Field> {
  match @kind {
    :narrow_band => [grams()]
    :grid | :beside_arithmetic => [grams(), Field.number("miles", 1, 30_000)]
    :groups => [grams(), Field.category("zip", names(50))]
  }
}

fn Hidden.outcome(self, input: [Value]) -> Text {
  weight = input[0].as_number()
  match @kind {
    :beside_arithmetic if weight <= 4_000 => "{weight % 7}"
    :narrow_band | :beside_arithmetic => "{@limit < weight <= @limit + 4_000}"
    :grid => "{(weight - 1) / @limit} {(input[1].as_number() - 1) / @limit}"
    :groups => "{number_in(input[1]) % 2 == 0 and weight > @limit}"
  }
}

// Whether the table is right on both sides of each threshold that isn't arithmetic.
fn Hidden.is_recovered_by(self, study: Study) -> Bool {
  table = study.report().table
  others: List<Input> = match @kind {
    :narrow_band => [[]]
    :grid | :beside_arithmetic => [1, @limit, @limit + 1, 30_000].map(miles => [:number(miles)])
    :groups => names(50).map(name => [:category(name)])
  }

  [@limit, @limit + 4_000, 2 * @limit, 3 * @limit].all(edge => [edge, edge + 1].all(weight => {
    others.all(rest => {
      input = [Value.number(weight)] + rest
      table.decide(input) == :always(@outcome(input))
    })
  }))
}

test "a resumed study recovers about as many rules as an unbroken one, on a tight budget" {
  set_time_limit(120s)
  (kind, batch) = (each(Kind.all), each(1, 10))
  budget = if batch == 1 { kind.budget } else { 2 * kind.budget }

  var rng = random.new(0), unbroken = 0, resumed = 0
  for _ in 0..12 {
    (hidden, random_seed) = (Hidden { kind, limit: rng.between(7_500, 9_999) }, rng.next())
    var study = Study.new(hidden.fields(), budget, random_seed)
    while run_batch(edit study, batch, input => hidden.outcome(input)) > 0 {}
    if hidden.is_recovered_by(study) { unbroken += 1 }

    study = resuming(hidden.fields(), budget, random_seed, batch, input => hidden.outcome(input))
    if hidden.is_recovered_by(study) { resumed += 1 }
  }

  expect unbroken >= 8 and resumed >= unbroken - 2
}

test "seeds that pin many thresholds don't hold up an earlier counterexample" {
  limit = each(1_000, 2_345)
  var study = Study.new([grams()], 14, u64(each(0..5)))
  study.record([:number(1)], "light")
  for edge in 4_000..=29_600 by 400 {
    for weight in [edge, edge + 1] { study.record([:number(weight)], "{(weight - 1) / 400}") }
  }

  while study.propose() is some(input) {
    weight = input[0].as_number()
    study.record(input, if weight <= limit { "light" } else { "{max((weight - 1) / 400, 9)}" })
  }

  expect study.report().table.rows[0].region.conditions == [:between(1, limit)]
}

test "a study that's resumed after each answer finds a ratio's limit" {
  set_time_limit(120s)
  random_seed = u64(each(0..5))
  var study = Study.with_comparisons(amount_and_income(), [load()], 300, random_seed)
  var proposals = Set<Input>()
  while study.propose() is some(input) {
    proposals.add(input)
    is_high = input[0].as_number() * 100 > input[1].as_number() * 43
    study.record(input, if is_high { "refer" } else { "ok" })
    study = resumed(study, random_seed)
  }

  table = study.report().table
  expect proposals.size == 300
  expect "{table}" == "row  load   outcome\n0    <= 43  ok\n1    > 43   refer\n"

  saved = json.encode(table)
  expect saved.contains(`{"between":[1,86]}]},"decision":{"always":"ok"}`)
  expect saved.contains(`{"between":[87,20000001]}]},"decision":{"always":"refer"}`)
}

test "a resumed study keeps a conflict, and asks again for a withdrawn answer" {
  var study = Study.new([Field.number("n", 1, 4)], budget: 10)
  expect run_batch(edit study, 10, _ => "a") == 4
  study.record([:number(3)], "b")
  expect study.withdraw([:number(2)], "a")
  expect study.propose() is none and study.budget_left() == 6

  study = resumed(study)
  expect study.propose() is some([:number(2)])
  expect study.propose() is none and study.budget_left() == 5
  study.record([:number(2)], "a")
  expect "{study.report()}".starts_with("""
    row  n     outcome       observations
    0    <= 2  a             2
    1    3     varies: a, b  2
    2    4     a             1

    """)
  expect study.conflicts() == [Conflict { input: [:number(3)], outcomes: ["a", "b"] }]
}

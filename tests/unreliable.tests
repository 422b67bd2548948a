// Some inputs never get one answer, because the caller doesn't run them or their outcome varies.
// The rules for the other inputs still have to be found.

import random
import unearth { Field, Input, Study }

test "a threshold that moves between runs doesn't use up the whole budget" {
  var study = Study.new([Field.number("amount", 0, 999_999)], budget: 300)
  study.record([:number(300_000)], "middle")
  study.record([:number(700_000)], "high")
  while study.propose() is some(input) {
    amount = input[0].as_number()
    for limit in [500_000, 600_000] {
      study.record(
        input,
        if amount <= 100_000 { "low" } else if amount <= limit { "middle" } else { "high" },
      )
    }
  }

  table = study.report().table
  expect table.decide([:number(100_000)]) == :always("low")
  expect table.decide([:number(100_001)]) == :always("middle")
}

test "the steady thresholds are found, whichever one moves, and however far" {
  var rng = random.new(u64(each(0..40)))
  limits = List.filled_by(4, at => at * 250_000 + rng.below(100_000))
  moving = rng.below(4)
  var later = copy limits
  later[moving] += rng.between(1, 100_000)

  var study = Study.new([Field.number("amount", 0, 999_999)], budget: 400, random_seed: rng.next())
  while study.propose() is some(input) {
    for today in [limits, later] {
      study.record(input, "{today.count(limit => limit < input[0].as_number())}")
    }
  }

  table = study.report().table
  for at, limit in limits {
    if at == moving { continue }
    expect table.decide([:number(limit)]) == :always("{at}")
    expect table.decide([:number(limit + 1)]) == :always("{at + 1}")
  }
}

fn shop_fields(shops: Size) -> List<Field> {
  [Field.category("shop", List.filled_by(shops, n => "{n}")), Field.number("amount", 0, 99_999)]
}

fn shop_of(input: Input) -> Int {
  input[0].as_category().to_int() else panic("shops are numbered")
}

test "a name that's never run doesn't hide the other names' thresholds" {
  var study = Study.new(shop_fields(20), budget: 400, random_seed: u64(each(0..5)))
  limits = [20_000, 45_000, 70_000]
  while study.propose() is some(input) {
    group = shop_of(input) % 3
    if shop_of(input) != 19 {
      study.record(input, "{group} {input[1].as_number() <= limits[group]}")
    }
  }

  table = study.report().table
  for shop, limit in limits {
    expect table.decide([:category("{shop}"), :number(limit)]) == :always("{shop} true")
    expect table.decide([:category("{shop}"), :number(limit + 1)]) == :always("{shop} false")
  }
}

test "a name that's never run goes with the larger group" {
  odd_day: Text = each("mon", "sun")
  var study = Study.new([Field.category("day", ["mon", "tue", "wed", "thu", "sun"])], budget: 5)
  while study.propose() is some(input) {
    day = input[0].as_category()
    if day != "wed" {
      study.record(input, if day == odd_day { "shut" } else { "open" })
    }
  }

  expect study.report().table.decide([:category("wed")]) == :always("open")
}

type Trouble = never_run | always_varies | some_are_lost

test "each group's threshold is found, whichever of the names lack an answer" {
  set_time_limit(120s)
  var rng = random.new(u64(each(0..10)))
  (trouble, shops) = (each(Trouble.all), each(20, 100))
  groups = List.filled_by(shops, _ => rng.below(3))
  limits = List.filled_by(3, _ => rng.below(99_999))
  odd_shop = rng.below(shops)

  var lost = List<Input>()
  var study = Study.new(shop_fields(shops), budget: 300 + 7 * shops, random_seed: rng.next())
  while study.propose() is some(input) {
    match trouble {
      :never_run => if shop_of(input) == odd_shop { continue }
      :always_varies => if shop_of(input) == odd_shop { study.record(input, "closed") }
      :some_are_lost => if rng.chance(0.05) {
        lost.push(input)
        continue
      }
    }

    group = groups[shop_of(input)]
    study.record(input, "{group} {input[1].as_number() <= limits[group]}")
  }

  table = study.report().table
  for shop, group in groups {
    if shop == odd_shop and trouble != :some_are_lost { continue }

    // A threshold can't be pinned down without the answers on both sides of it.
    if [0, 1].any(step => lost.has([:category("{shop}"), :number(limits[group] + step)])) {
      continue
    }

    for amount in [0, limits[group], limits[group] + 1, 99_999] {
      expect table.decide([:category("{shop}"), :number(amount)])
        == :always("{group} {amount <= limits[group]}")
    }
  }
}

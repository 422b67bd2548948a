// Resuming a study: a new one has the same random seed, and the old one's observations as seeds.

import unearth { Field }
import ./sessions { grams, resuming }

test "a study that's resumed after each answer finds a rule for a tenth of the inputs" {
  set_time_limit(120s)
  study = resuming([grams()], 300, u64(each(0..10)), 1, input => {
    if 14_000 <= input[0].as_number() <= 17_000 { "truck" } else { "post" }
  })

  expect "{study.report().table}" == """
    row  grams           outcome
    0    <= 13999        post
    1    14000 to 17000  truck
    2    >= 17001        post

    """
}

test "a study that's resumed after each batch goes on spreading its runs" {
  set_time_limit(120s)
  observations = resuming([grams()], 1_000, u64(each(0..5)), 10, _ => "post").observations()
  expect observations.size == 1_000
  expect observations.count(seen => seen.input[0].as_number() > 1_000) >= 700
}

test "a resumed study proposes each input once, and then stops" {
  study = resuming([Field.number("n", 1, 9)], 20, 0, 1, input => {
    if input[0].as_number() <= 4 { "low" } else { "high" }
  })

  expect study.observations().size == 9 and study.budget_left() == 11
  expect study.report().support.map(seen => seen.size) == [4, 5]
}

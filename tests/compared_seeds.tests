// Every answer is a seed here, so these only test how the answers are turned into rows.

import unearth { Study }
import ./shorthand { lead, pair, sum_difference_and_ratio, up_to }

fn seeded(a_most: Int, b_most: Int, old_code: fn(Int, Int) -> Text) -> Study {
  var study = Study.with_comparisons(up_to(a_most, b_most), sum_difference_and_ratio(), 0)
  for a in 0..=a_most {
    for b in 0..=b_most { study.record(pair(a, b), old_code(a, b)) }
  }

  study
}

test "thresholds that lie along a comparison's limit become that limit" {
  study = seeded(20, 20, (a, b) => if a + b > 30 { "large" } else { "{a - b >= 3}" })
  expect "{study.report().table}" == """
    row  total  lead  outcome
    0    <= 30  <= 2  false
    1    <= 30  >= 3  true
    2    >= 31  any   large

    """
}

test "a ratio's limit is the roundest that the answers allow, and of the right kind" {
  expect "{seeded(40, 10, (a, b) => "{a > 3 * b or b == 0}").report().table}"
    == "row  share   outcome\n0    <= 300  false\n1    > 300   true\n"
  expect "{seeded(40, 10, (a, b) => "{a >= 3 * b}").report().table}"
    == "row  share   outcome\n0    < 300   false\n1    >= 300  true\n"
}

test "a field's threshold isn't taken for a comparison's" {
  expect "{seeded(20, 20, (a, b) => "{a > 6 and b > 11}").report().table}".starts_with(
    "row  a     b      outcome\n"
  )
}

test "cutting out a conflict brings in no comparison" {
  var study = seeded(5, 5, (_, _) => "same")
  study.record(pair(2, 3), "other")
  table = study.report().table
  expect table.rows.size == 5 and "{table}".starts_with("row  a     b     outcome\n")
}

test "seeds suggest a comparison, and its fields aren't said to have no effect" {
  var study = Study.with_comparisons(up_to(9, 9), [lead()], 0)
  for n in 0..9 {
    study.record(pair(n + 1, n), "true")
    study.record(pair(n, n + 1), "false")
  }

  text = "{study.report()}"
  expect not text.contains("No effect") and text.starts_with("""
    row  lead  outcome  observations
    0    <= 0  false    9
    1    >= 1  true     9

    """)
  expect text.contains("row 0  36.00%  untried lead          lead <= -2\n")
}

// Tables with comparisons that are built by hand, or read back.

import json
import unearth { Comparison, Condition, Field, Input, Table }
import ./shorthand { load, pair, row, up_to }

// Each row has all of the fields' values, and a range of the one comparison.
fn banded(
  take fields: List<Field>,
  take comparison: Comparison,
  bands: [(Int, Int, Str)],
) -> Table {
  rows = bands.map(((low, high, outcome)) => {
    row(fields.map(field => field.values) + [Condition.between(low, high)], outcome)
  })

  Table { fields, comparisons: [comparison], rows }
}

fn stays() -> Table {
  banded(
    [Field.number("start", 0, 3_650), Field.number("end", 0, 3_650)],
    Comparison.difference("days", "end", "start"),
    [(-3_650, -1, "error"), (0, 30, "short"), (31, 3_650, "long")],
  )
}

test "a saved table works out its own comparisons" {
  table = json.decode<Table>(json.encode(stays()))
  expect table == stays()
  for (end, outcome) in [(99, "error"), (100, "short"), (130, "short"), (131, "long")] {
    expect table.decide(pair(100, end)) == :always(outcome)
  }

  with_days: Input = [:number(100), :number(130), :number(30)]
  expect table.with_comparisons(pair(100, 130)) == with_days
  for input in [pair(100, 3_651), with_days, [:number(100)], [:number(100), :category("130")]] {
    expect table.decide(input) is none and table.with_comparisons(input) is none
  }
}

test "a comparison's limit has to be moved in both of its rows" {
  overlapping = json.encode(stays()).replace("[0,30]", "[0,40]")
  expect json.decode<Table>(overlapping) fails json.Error { .. }
  expect json.decode<Table>(overlapping.replace("[31,", "[41,")).decide(pair(100, 140))
    == :always("short")
}

fn refusal(from: Str, to: Str) -> Text {
  _ = json.decode<Table>(json.encode(stays()).replace(from, to)) catch e { return "{e}" }
  "read"
}

test "a table with a bad comparison, or a row that doesn't fit one, isn't read" {
  expect refusal(`"first":"end"`, `"first":"finish"`).contains("one that a study accepts")
  expect refusal(`"name":"days"`, `"name":"end"`).contains("one that a study accepts")
  expect refusal(`"difference"`, `{"ratio":0}`).contains("one that a study accepts")
  expect refusal(`,{"between":[0,30]}`, "").contains("one condition for each")
  expect refusal("[31,3650]", "[31,3651]").contains("only ones that its field allows")
  expect refusal("[31,3650]", "[31,3649]").contains("must be in exactly one row")
}

test "rows have to fit together even where no input meets them" {
  fields = up_to(1, 1)
  rows = [(0, 0, 1), (0, 2, 2), (1, 0, 2)].map(((a, low, high)) => {
    row([:between(a, a), :between(0, 1), :between(low, high)], "{a} {low}")
  })

  text = json.encode(Table { fields, comparisons: [Comparison.sum("total", "a", "b")], rows })
  expect json.decode<Table>(text).decide(pair(0, 1)) == :always("0 0")

  // With an a of 0, no input has a total of 2.
  expect json.decode<Table>(text.replace("[2,2]", "[1,2]")) fails json.Error { .. }
}

test "the text shows which kind of limit a ratio has" {
  fields: List<Field> = [Field.number("amount", 0, 100), Field.number("income", 0, 1_000)]
  expect load().values(fields) == :between(0, 20_001)

  table = banded(fields, load(), [
    (0, 19, "a"),
    (20, 40, "b"),
    (41, 85, "c"),
    (86, 86, "d"),
    (87, 87, "e"),
    (88, 199, "f"),
    (200, 20_000, "g"),
    (20_001, 20_001, "h"),
  ])

  expect "{table}" == """
    row  load             outcome
    0    < 10             a
    1    10 to 20         b
    2    > 20 and < 43    c
    3    43               d
    4    > 43 and < 44    e
    5    >= 44 and < 100  f
    6    100 to 10000     g
    7    > 10000          h

    """

  for (amount, income, outcome) in [
    (0, 1, "a"),
    (42, 98, "c"),
    (43, 100, "d"),
    (43, 99, "e"),
    (100, 1, "g"),
    (1, 0, "h"),
    (0, 0, "h"),
  ] {
    expect table.decide(pair(amount, income)) == :always(outcome)
  }
}

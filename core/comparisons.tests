fn fields() -> List<Field> {
  [
    Field.category("kind", ["single", "joint"]),
    Field.number("income", 0, 100_000),
    Field.number("partner", 0, 100_000),
    Field.number("balance", -500, 500),
  ]
}

fn verdict(listed: [Comparison]) -> Text {
  check(fields(), listed) catch e { return "{e}" }
  "accepted"
}

test "a comparison that makes no sense is refused by name" {
  household = Comparison.sum("household", "income", "partner")
  expect verdict([household, Comparison.sum("pay", "income", "bonus")])
    == "the comparison pay names bonus, which isn't a field"
  expect verdict([Comparison.difference("odd", "income", "kind")])
    == "the comparison odd names kind, which is a category"
  expect verdict([Comparison.difference("zero", "income", "income")])
    == "the comparison zero names one field twice"
  expect verdict([Comparison.sum("partner", "income", "partner")])
    == "the comparison partner has the name of a field or another comparison"
  expect verdict([household, Comparison.difference("household", "income", "partner")])
    == "the comparison household has the name of a field or another comparison"
  expect verdict([Comparison.ratio("split", "income", "partner", 0)])
    == "the comparison split has a scale below 1"
  expect verdict([Comparison.ratio("cover", "balance", "income", 100)])
    == "the comparison cover is a ratio, but balance can be negative"
  expect verdict([Comparison.ratio("cover", "income", "balance", 100)])
    == "the comparison cover is a ratio, but balance can be negative"
  expect verdict([household, Comparison.sum("all", "household", "balance")])
    == "the comparison all names household, which isn't a field"
}

test "a difference may have negative fields, a scale may be 1, and fields may be shared" {
  expect verdict([
    Comparison.difference("left", "income", "balance"),
    Comparison.ratio("split", "income", "partner", 1),
  ]) == "accepted"
}

fn values_of(operation: Operation, low: Int, high: Int) -> Condition {
  Comparison { name: "c", operation, first: "a", second: "b" }.values([
    Field.number("a", low, high),
    Field.number("b", low, high),
  ])
}

test "a comparison is only too large if a value of its column wouldn't fit in an Int" {
  (large, most) = (1_000_000_000_000, Int.max_value())
  expect values_of(:sum, -large, large) == :between(-2 * large, 2 * large)
  expect values_of(:ratio(10_000), 0, large) == :between(0, 20_000 * large + 1)
  expect values_of(:difference, 0, most) == :between(-most, most)
  expect values_of(:ratio(1), 0, most / 2) == :between(0, most)

  expect values_of(:sum, 0, most / 2 + 1) fails BadComparison { name: "c", fault: :overflow }
  expect values_of(:difference, -1, most) fails BadComparison { fault: :overflow, .. }
  expect values_of(:ratio(1), 0, most / 2 + 1) fails BadComparison { fault: :overflow, .. }
  expect values_of(:ratio(most), 0, most) fails BadComparison { fault: :overflow, .. }
}

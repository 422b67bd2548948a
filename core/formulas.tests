type Small = Int where 0 <= it <= 12
type Scale = Int where 1 <= it <= 100

fn range(a: Int, b: Int) -> Range { Range { low: min(a, b), high: max(a, b) } }

fn formula(operation: Operation, firsts: Range, seconds: Range) -> Formula {
  Formula.new(operation, 0, firsts, 1, seconds) else panic("the numbers are small")
}

test "a ratio isn't rounded, and dividing by 0 is above every limit" {
  load = formula(:ratio(100), range(0, 9_000), range(0, 10_000))
  expect [4_299, 4_300, 4_301, 4_399, 4_400].map(a => load.value(a, 10_000)) == [85, 86, 87, 87, 88]
  expect load.value(0, 0) == load.value(9_000, 0) and load.value(0, 0) > load.value(9_000, 1)
}

test "a column reaches from the least value to the most" (ends: [Small; 4], scale: Scale) {
  (firsts, seconds) = (range(ends[0], ends[1]), range(ends[2], ends[3]))
  made = formula(each(Operation.sum, Operation.difference, Operation.ratio(scale)), firsts, seconds)
  var values = List<i128>()
  for a in firsts.low..=firsts.high {
    for b in seconds.low..=seconds.high { values.push(made.value(a, b)) }
  }

  expect values.min() == i128(made.values.low) and values.max() == i128(made.values.high)
}

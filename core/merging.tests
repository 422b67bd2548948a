fn row(low: Int, high: Int, take names: List<Text>, outcome: Str) -> Row {
  Row {
    region: Region { conditions: [:between(low, high), :one_of(names)] },
    decision: :always(outcome),
  }
}

fn whole() -> Region { row(0, 9, ["z", "y", "x"], "").region }

test "one join can lead to another, and names keep the field's order" {
  rows = [row(5, 9, ["x"], "a"), row(0, 4, ["z", "y", "x"], "a"), row(5, 9, ["z", "y"], "a")]
  expect merge(whole(), rows.list()) == [row(0, 9, ["z", "y", "x"], "a")]
}

test "rows aren't joined across another outcome, or around a corner" {
  all: List<Text> = ["z", "y", "x"]
  stripes = [row(0, 3, all, "a"), row(4, 4, all, "b"), row(5, 9, all, "a")]
  expect merge(whole(), stripes.list()).size == 3

  corner = [row(0, 4, all, "a"), row(5, 9, ["z"], "a"), row(5, 9, ["y", "x"], "b")]
  expect merge(whole(), corner.list()).size == 3
}

import /tests/shorthand { row }

fn whole() -> Region {
  Region { conditions: [:between(0, 9), :one_of(["z", "y", "x"])] }
}

test "one join can lead to another, and names keep the field's order" {
  rows = [
    row([:between(5, 9), :one_of(["x"])], "a"),
    row([:between(0, 4), :one_of(["z", "y", "x"])], "a"),
    row([:between(5, 9), :one_of(["z", "y"])], "a"),
  ]
  expect merge(whole(), rows.list()) == [row([:between(0, 9), :one_of(["z", "y", "x"])], "a")]
}

test "rows aren't joined across another outcome, or around a corner" {
  all: List<Text> = ["z", "y", "x"]
  stripes = [
    row([:between(0, 3), :one_of(all)], "a"),
    row([:between(4, 4), :one_of(all)], "b"),
    row([:between(5, 9), :one_of(all)], "a"),
  ]
  expect merge(whole(), stripes.list()).size == 3

  corner = [
    row([:between(0, 4), :one_of(all)], "a"),
    row([:between(5, 9), :one_of(["z"])], "a"),
    row([:between(5, 9), :one_of(["y", "x"])], "b"),
  ]
  expect merge(whole(), corner.list()).size == 3
}

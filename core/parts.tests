fn sample(x: Int, name: Str, label: Size) -> Sample {
  Sample { point: [:number(x), :category(name)], outcome: "{label}", label }
}

fn region(low: Int, high: Int, take names: List<Text>) -> Region {
  Region { conditions: [:between(low, high), :one_of(names)] }
}

fn regions(samples: [Sample], unexplained: Unexplained) -> List<Region> {
  var evidence = Evidence.new()
  for each in samples { evidence.add(each.point, each.outcome) }
  layout = Layout.new(region(0, 9, ["a", "b", "c"]), [])
  partition(layout, samples, evidence, unexplained, []).map(part => part.region)
}

test "samples that aren't neighbors are only divided by a guess" {
  samples = [sample(3, "a", 0), sample(5, "a", 1), sample(4, "b", 0)]
  expect regions(samples, :leave_mixed) == [region(0, 9, ["a", "b", "c"])]
  expect regions(samples, :guess).size == 2
}

test "a threshold is cut between two neighbors, even if a guess would be tidier" {
  samples = [
    sample(3, "a", 0),
    sample(4, "a", 1),
    sample(0, "b", 1),
    sample(1, "b", 1),
    sample(8, "c", 0),
    sample(9, "c", 0),
  ]
  expect regions(samples, :leave_mixed)
    == [region(0, 3, ["a", "b", "c"]), region(4, 9, ["a", "b", "c"])]
  expect regions(samples, :guess)
    .all(each => each.conditions[0] is :between(_, 0..=3) | :between(4..=9, _))
}

test "names are grouped by what they do when nothing else changes" {
  samples = [sample(3, "a", 0), sample(3, "b", 1), sample(3, "c", 0)]
  expect regions(samples, :leave_mixed) == [region(0, 9, ["b"]), region(0, 9, ["a", "c"])]
}

test "names aren't grouped by a boundary that lacks some of them" {
  expect regions([sample(3, "a", 0), sample(3, "b", 1)], :leave_mixed).size == 1
}

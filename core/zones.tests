import ./comparisons { Comparison }
import ./formulas { Operation }
import ./space { Field }

type Small = Int where 0 <= it <= 20
type Scale = Int where 1 <= it <= 100

fn layout_of(a: Condition, b: Condition, operations: [Operation]) -> Layout {
  comparisons.layout(
    [
      Field { name: "a", values: a },
      Field.category("plan", ["x", "y"]),
      Field { name: "b", values: b },
    ],
    operations.map(operation => Comparison {
      name: "{operation}",
      operation,
      first: "a",
      second: "b",
    }),
  )
}

// Each end of a range is as likely to be near its start as anywhere else.
fn random_part(whole: Region, edit rng: Rng) -> Region {
  Region {
    conditions: whole.conditions.map(condition => {
      :between(low, high) = condition else return condition
      ends = List
        .filled_by(
          2,
          _ => rng.choice([
            low,
            high,
            rng.between(low, high),
            rng.between(low, min(low + 200, high)),
          ]) else low,
        )
        .sorted()
      :between(ends[0], ends[1])
    }),
  }
}

fn true_share(region: Region, layout: Layout) -> F64 {
  [:between(a_low, a_high), _, :between(b_low, b_high)] = layout.inputs.conditions else {
    panic("the layout is layout_of's")
  }

  var inside = 0.0, all = 0.0
  for a in a_low..=a_high {
    for b in b_low..=b_high {
      all += 1.0
      if region.has(layout.point([:number(a), :category("x"), :number(b)])) { inside += 1.0 }
    }
  }

  inside / all
}

test "the share of a region with small ranges is exact" (
  a: Small,
  b: Small,
  scale: Scale,
  seed: u64,
) {
  var rng = random.new(seed)
  operations =
    rng.sample([Operation.sum, Operation.difference, Operation.ratio(scale)], each(1..=3))
  layout = layout_of(:between(0, a), :between(0, b), operations)
  region = random_part(layout.whole, edit rng)
  expect (share_of(region, layout, :fine) - true_share(region, layout)).abs() < 1e-12
}

fn is_close(share: F64, expected: F64) -> Bool { (share / expected - 1.0).abs() < 0.05 }

test "the share of a region with wide ranges is close, even if it's thin" {
  wide = Condition.between(0, 1_000_000_000_000)
  days = layout_of(wide, wide, [:difference])
  expect is_close(share_of(days.whole.replacing(3, :between(0, 30)), days, :fine), 31e-12)
  expect is_close(share_of(days.whole.replacing(3, wide), days, :fine), 0.5)

  load = layout_of(wide, wide, [:ratio(10_000)])
  expect is_close(share_of(load.whole.replacing(3, :between(0, 8_600)), load, :fine), 0.215)

  monthly = layout_of(wide, :between(1, 4), [:ratio(1)])
  expect is_close(share_of(monthly.whole.replacing(3, :between(86, 86)), monthly, :fine), 1e-12)
}

test "comparisons that share a field are weighed together" {
  layout = comparisons.layout(["a", "b", "c"].map(name => Field.number(name, 0, 1_000_000)), [
    Comparison.difference("ab", "b", "a"),
    Comparison.difference("bc", "c", "b"),
  ])

  rising = layout.whole.replacing(3, :between(0, 1_000_000)).replacing(4, :between(0, 1_000_000))
  expect is_close(share_of(rising, layout, :fine), 1.0 / 6.0)
}

test "an input is steered into the zone, and left alone if it's there" (
  a: Small,
  b: Small,
  scale: Scale,
  seed: u64,
) {
  var rng = random.new(seed)
  operation = each(Operation.sum, Operation.difference, Operation.ratio(scale))
  layout = layout_of(:between(0, a), :between(0, b), [operation])
  region = random_part(layout.whole, edit rng)
  wish = exploring.random_input(Region { conditions: copy region.conditions[..3] }, edit rng)

  steered = Zone.new(layout, region).steer(wish, edit rng)
  expect (steered is none) == (true_share(region, layout) == 0.0)
  if steered is some(input) {
    expect region.has(layout.point(input)) and input[1] == wish[1]
  }

  if region.has(layout.point(wish)) { expect steered == wish }
}

test "an exact ratio is found among wide ranges" (seed: u64) {
  var rng = random.new(seed)
  wide = Condition.between(0, 1_000_000_000_000)
  layout = layout_of(wide, wide, [:ratio(10_000)])
  limit = rng.below(100_000)
  zone = Zone.new(layout, layout.whole.replacing(3, :between(2 * limit, 2 * limit)))
  input = zone.steer(exploring.random_input(layout.inputs, edit rng), edit rng)
    else panic("none was found")
  expect input[0].as_number() * 10_000 == limit * input[2].as_number() and input[2] != :number(0)
}

test "0 is only above a limit of 0 if it's divided by 0" {
  var rng = random.new(u64(each(0..10)))
  layout = layout_of(:between(0, 0), :between(0, 99), [:ratio(1)])
  zone = Zone.new(layout, layout.whole.replacing(3, :between(1, 1)))
  expect zone.steer([:number(0), :category("x"), :number(50)], edit rng) is some([_, _, :number(0)])
}

// Finds regions where the table rests on no observation at all.

import ./layouts { Layout, Point }
import ./space { Condition, Field, Input, Region, Value, halfway }
import ./zones { Zone }

pub type Reason =
  | no_support            // The whole row has no observations.
  | untried_values(Text)  // The row was never tried with these values of the named column.
  | between_observations  // A large space that the row's observations leave empty.

// Some or all of a row, with no observation in it. The gaps in one row may overlap.
pub data Gap {
  row: Size,  // A position in the table's rows.
  region: Region,
  reason: Reason,
  // The fraction of all inputs that are in the region. Comparisons make it an estimate.
  share: F64,
}

// The gap is part of the region, and none of the observed points is in it.
pub spec fn is_empty_part(gap: Region, region: Region, support: [Point]) -> Bool {
  gap.is_part_of(region) and every seen in support { not gap.covers(seen) }
}

// It's a name that none of the values has, or a number below or above them all.
spec fn is_beyond(value: Value, values: [Value]) -> Bool {
  match value {
    :category(_) => not values.has(value)
    :number(number) => (every other in values { other is :number(n) and number < n })
      or every other in values { other is :number(n) and n < number }
  }
}

spec fn is_outlying(point: Point, column: Int, support: [Point]) -> Bool {
  0 <= column < point.size
    and (every seen in support { column < seen.size })
    and is_beyond(point[column], support.map(seen => seen[column]))
}

// An input of the region is in a gap if there's no support, or it lies beyond that in some column.
pub spec fn cover_the_outskirts(
  gaps: [Gap],
  layout: Layout,
  region: Region,
  support: [Point],
) -> Bool {
  every input: Input, column: Int {
    if layout.puts_in(input, region)
        and (support.size == 0 or is_outlying(layout.point_of(input), column, support)) {
      any gap in gaps { layout.puts_in(input, gap.region) }
    }
  }
}

// Returns a row's gaps, given its observations' points. It has some unless all of its inputs have
// been observed.
pub fn in_row(
  columns: [Field],
  layout: Layout,
  row: Size,
  region: Region,
  support: [Point],
) -> List<Gap> {
  proved require region.is_part_of(layout.whole) and region.conditions.size == columns.size
  proved require every seen in support { region.covers(seen) }
  claim every gap in result {
    gap.row == row and is_empty_part(gap.region, region, support)
  }

  claim cover_the_outskirts(result, layout, region, support)

  var found = List<Gap>()
  empty = empty_parts(columns, layout, region, support)
  for done, (part, reason) in empty {
    invariant every each in empty[..done] {
      every input: Input {
        if layout.puts_in(input, each.0) {
          any gap in found { gap.region == each.0 }
        }
      }
    }

    if layout.may_have_inputs(part) {
      found.push(Gap { row, region: part, reason, share: zones.share_of(part, layout, :fine) })
    }
  }

  found
}

// Some of these may only have points that no input gives.
fn empty_parts(
  columns: [Field],
  layout: Layout,
  region: Region,
  support: [Point],
) -> List<(Region, Reason)> {
  proved require region.is_part_of(layout.whole) and region.conditions.size == columns.size
  proved require every seen in support { region.covers(seen) }
  claim every each in result {
    is_empty_part(each.0, region, support) and each.0.is_part_of(layout.whole)
  }

  claim every point: Point, column: Int {
    if region.covers(point) and (support.size == 0 or is_outlying(point, column, support)) {
      any each in result { each.0.covers(point) }
    }
  }

  var found = List<(Region, Reason)>()
  if support.is_empty() {
    found.push((region, :no_support))
  } else {
    for at, column in columns {
      invariant every each in found { is_empty_part(each.0, region, support) }
      invariant every point: Point, done: Int {
        if done < at and region.covers(point) and is_outlying(point, done, support) {
          any each in found { each.0.covers(point) }
        }
      }

      found.append(
        outskirts(region, at, support).map(part => (part, Reason.untried_values(column.name)))
      )
    }

    if empty_space(layout, region, support) is some(empty)
        and not found.any(((known, _)) => known == empty) {
      found.push((empty, :between_observations))
    }
  }

  found
}

fn outskirts(region: Region, column: Size, support: [Point]) -> List<Region> {
  proved require column < region.conditions.size and region.has_inputs()
  proved require support.size > 0 and every seen in support { region.covers(seen) }
  claim every part in result { is_empty_part(part, region, support) }
  claim every point: Point {
    if region.covers(point) and is_outlying(point, column, support) {
      any part in result { part.covers(point) }
    }
  }

  untried(region.conditions[column], values_in(support, column))
    .map(values => region.replacing(column, values))
}

// The names that aren't among the values, or the numbers beyond them at either end.
fn untried(condition: Condition, values: [Value]) -> List<Condition> {
  proved require every value in values { condition.allows(value) }
  claim every part in result {
    part.is_part_of(condition) and every value in values { not part.allows(value) }
  }

  claim every value: Value {
    if values.size > 0 and condition.allows(value) and is_beyond(value, values) {
      any part in result { part.allows(value) }
    }
  }

  var found = List<Condition>()
  match condition {
    :between(low, high) => {
      numbers = values.map(value => value.as_number())
      if numbers.min() is some(least) and low < least { found.push(:between(low, least - 1)) }
      if numbers.max() is some(most) and most < high { found.push(:between(most + 1, high)) }
    }
    :one_of(names) => {
      missing = names_without(names, values)
      if not missing.is_empty() { found.push(:one_of(missing)) }
    }
  }

  found
}

fn names_without(names: [Text], values: [Value]) -> List<Text> {
  proved require every value in values { value is :category(_) }
  claim every name: Text {
    result.has(name) == (names.has(name) and not values.has(:category(name)))
  }

  space.without(names, values.map(value => copy value.as_category()))
}

// Keeps to the sparsest half of the region until it's empty, and then widens that as far as it can.
// Finding the very largest empty box would take time exponential in the number of fields.
fn empty_space(layout: Layout, region: Region, support: [Point]) -> Region? {
  proved require support.size > 0 and region.is_part_of(layout.whole)
  proved require every seen in support { region.covers(seen) }
  claim if result is some(empty) { is_empty_part(empty, region, support) }

  var box = copy region, inside = copy support

  // An input with a conflict has several observations, which are next to each other.
  inside.dedup()
  while not inside.is_empty() {
    decreases box.breadth()
    invariant is_empty_part(box, region, [])
    invariant every seen in support {
      if box.covers(seen) { inside.has(seen) }
    }

    (field, half) = try sparsest_half(layout, box, inside)
    inside.retain(point => half.allows(point[field]))
    box.conditions[field] = half
  }

  for column, limits in region.conditions {
    invariant is_empty_part(box, region, support)

    beam = box.replacing(column, limits)
    obstacles = values_in(support.filter(seen => beam.has(seen)), column)
    box.conditions[column] = widen(box.conditions[column], limits, obstacles)
  }

  box
}

fn values_in(support: [Point], column: Size) -> List<Value> {
  proved require every seen in support { column < seen.size }

  support.map(seen => seen[column])
}

spec fn narrows(box: Region, column: Size, half: Condition) -> Bool {
  column < box.conditions.size
    and half.is_part_of(box.conditions[column])
    and half.breadth() < box.conditions[column].breadth()
}

// Returns none if the box is a single input. It goes by real inputs, or it would head for the
// places that are only empty because no input meets their comparisons. So it only halves a field.
fn sparsest_half(layout: Layout, box: Region, inside: [Point]) -> (Size, Condition)? {
  proved require box.is_part_of(layout.whole)
  proved require inside.size > 0 and every point in inside { box.covers(point) }
  claim if result is some((field, half)) { narrows(box, field, half) }

  zone = Zone.new(layout, box)
  var options = List<(F64, Size, Condition)>()
  for field, condition in box.conditions[..layout.field_count()] {
    // The prover can find this, but only by a long search.
    invariant every option in options { narrows(box, option.1, option.2) }

    values = inside.map(point => point[field])
    for half in halves(condition, values) {
      // This one too. An importer has no saved proofs to fall back on.
      invariant every option in options { narrows(box, option.1, option.2) }

      fraction = F64(half.count()) / F64(condition.count()) * zone.fill_where(field, half, :rough)
      if fraction == 0.0 { continue }
      options.push((F64(values.count(value => half.allows(value))) / fraction, field, half))
    }
  }

  (_, field, half) = try options.min_by(option => option.0)
  (field, half)
}

// Both halves of a range, or the half of some names that the fewest of the values have.
fn halves(condition: Condition, values: [Value]) -> List<Condition> {
  proved require values.size > 0 and every value in values { condition.allows(value) }
  claim every half in result {
    half.is_part_of(condition) and half.breadth() < condition.breadth()
  }

  if condition.count() == 1 { return [] }
  match condition {
    :between(low, high) => [
      :between(low, halfway(low, high)),
      :between(halfway(low, high) + 1, high),
    ]
    :one_of(names) => {
      var counts = Map.of(names, name => (name, 0))
      for value in values { counts.increment(value.as_category()) }
      [:one_of(copy names.sorted_by(name => counts[name])[..names.size / 2])]
    }
  }
}

// Grows a condition within the limits, without taking in any of the obstacles.
fn widen(condition: Condition, limits: Condition, obstacles: [Value]) -> Condition {
  proved require condition.is_part_of(limits)
  proved require every value in obstacles { limits.allows(value) and not condition.allows(value) }
  claim every value in obstacles { not result.allows(value) }
  claim result.is_part_of(limits)

  match limits {
    :one_of(names) => :one_of(names_without(names, obstacles))
    :between(low, high) => {
      start = condition.first().as_number()
      numbers = obstacles.map(value => value.as_number())
      :between(
        numbers.filter(number => number < start).max().map(number => number + 1) else low,
        numbers.filter(number => number > start).min().map(number => number - 1) else high,
      )
    }
  }
}

// Shortens a table, by joining rows that have the same decision and only differ in one column.

import ./layouts { Point }
import ./ordering
import ./space { Condition, Region, Value }
import ./tables { Decision, Row, lie_in, only_decide, rows_covering }

// The same points are covered as often, and with no new decision.
pub spec fn say_the_same(before: [Row], after: [Row]) -> Bool {
  (every point: Point { rows_covering(after, point) == rows_covering(before, point) })
    and (every point: Point, decision: Decision {
      if only_decide(before, point, decision) { only_decide(after, point, decision) }
    })
    and add_no_decision(before, after)
}

pub spec fn add_no_decision(before: [Row], after: [Row]) -> Bool {
  every row in after {
    any was in before { was.decision == row.decision }
  }
}

pub fn merge(whole: Region, take rows: List<Row>) -> List<Row> {
  proved require lie_in(rows, whole)
  claim lie_in(result, whole)
  claim say_the_same(old rows, result)

  var merged = rows
  loop {
    decreases merged.size

    size_before = merged.size
    for column, _ in whole.conditions { merged = merge_along(merged, column, whole) }

    if merged.size == size_before { return merged }
  }
}

fn merge_along(take rows: List<Row>, column: Size, whole: Region) -> List<Row> {
  proved require lie_in(rows, whole) and column < whole.conditions.size
  claim lie_in(result, whole) and result.size <= old rows.size
  claim say_the_same(old rows, result)

  // In this order, a row can only extend the latest one that's the same in the other columns.
  ordered = ordering.sorted_along(rows, column, whole)

  var merged = List<Row>(), latest = Map<(Region, Decision), Size>()
  spec sorted = ordered
  prove say_the_same(old rows, sorted)
  for done, row in take ordered {
    invariant every point: Point {
      rows_covering(merged, point) == rows_covering(sorted[..done], point)
    }

    invariant merged.size <= done and lie_in(merged, whole)

    others = (row.region.replacing(column, :one_of([])), copy row.decision)
    if latest.get(others) is some(at) and join(merged[at], row, column, whole) is some(joined) {
      merged[at] = joined
    } else {
      latest[others] = merged.size
      merged.push(row)
    }
  }

  merged
}

// Returns one row for the points of both, if there is one.
fn join(first: Row, second: Row, column: Size, whole: Region) -> Row? {
  proved require first.region.is_part_of(whole) and second.region.is_part_of(whole)
  proved require column < whole.conditions.size
  claim if result is some(joined) { joined.region.is_part_of(whole) }
  claim if result is some(joined) {
    joined.decision == first.decision and joined.decision == second.decision
  }

  claim if result is some(joined) {
    every point: Point {
      joined.region.covers(point) == (first.region.covers(point) or second.region.covers(point))
        and not (first.region.covers(point) and second.region.covers(point))
    }
  }

  theirs = second.region.conditions[column]
  if first.decision != second.decision or first.region.replacing(column, theirs) != second.region {
    return none
  }

  both = try union(first.region.conditions[column], theirs, whole.conditions[column])
  Row { region: first.region.replacing(column, both), decision: first.decision }
}

fn union(first: Condition, second: Condition, values: Condition) -> Condition? {
  proved require first.is_part_of(values) and second.is_part_of(values)
  claim if result is some(both) { both.is_part_of(values) }
  claim if result is some(both) {
    every value: Value {
      both.allows(value) == (first.allows(value) or second.allows(value))
        and not (first.allows(value) and second.allows(value))
    }
  }

  match (first, second, values) {
    (:between(low, end), :between(start, high), _)
        if low <= end < start <= high and end + 1 == start => {
      :between(low, high)
    }
    (:one_of(ours), :one_of(theirs), :one_of(all)) if not have_any_in_common(ours, theirs) => {
      names = Set.of(ours + theirs)
      :one_of(all.filter(name => names.has(name)))
    }
    else => none
  }
}

fn have_any_in_common(ours: [Text], theirs: [Text]) -> Bool {
  claim result == any name in ours { theirs.has(name) }

  names = Set.of(theirs)
  ours.any(name => names.has(name))
}

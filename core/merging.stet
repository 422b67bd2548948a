// Shortens a table, by joining rows that have the same decision and only differ in one field.

import ./space { Condition, Region }
import ./tables { Decision, Row }

pub fn merge(whole: Region, take rows: List<Row>) -> List<Row> {
  var merged = rows
  loop {
    size_before = merged.size
    for field, values in whole.conditions { merged = merge_along(merged, field, values) }
    if merged.size == size_before { return merged }
  }
}

fn merge_along(take rows: List<Row>, field: Size, values: Condition) -> List<Row> {
  // In this order, a row can only extend the latest one that's the same in the other fields.
  var ordered = rows
  ordered.sort_by_int(row => values.position(row.region.conditions[field].first()))

  var merged = List<Row>(), latest = Map<(Region, Decision), Size>()
  for row in take ordered {
    others = (row.region.replacing(field, :one_of([])), copy row.decision)
    if latest.get(others) is some(at) and join(merged[at], row, field, values) is some(joined) {
      merged[at] = joined
    } else {
      latest[others] = merged.size
      merged.push(row)
    }
  }

  merged
}

// Returns one row for the inputs of both, if there is one. `values` is all of the field's values.
fn join(first: Row, second: Row, field: Size, values: Condition) -> Row? {
  theirs = second.region.conditions[field]
  if first.decision != second.decision or first.region.replacing(field, theirs) != second.region {
    return none
  }

  both = try union(first.region.conditions[field], theirs, values)
  Row { region: first.region.replacing(field, both), decision: first.decision }
}

fn union(first: Condition, second: Condition, values: Condition) -> Condition? {
  match (first, second) {
    (:between(low, end), :between(start, high))
        if low <= end < start <= high and end + 1 == start => {
      :between(low, high)
    }
    (:one_of(ours), :one_of(theirs)) if not ours.any(name => theirs.has(name)) => {
      :one_of((ours + theirs).sorted_by(name => values.position(:category(name))))
    }
    else => none
  }
}

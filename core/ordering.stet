// Sorts rows by where their values start.

import ./space { Region }
import ./tables { Row, lie_in }

// Sorts by the first column, and then by the second, and so on.
pub fn in_reading_order(take rows: List<Row>, whole: Region) -> List<Row> {
  proved require lie_in(rows, whole)
  claim is_permutation(result, old rows)

  var sorted = rows
  for column in reverse 0..whole.conditions.size { sorted = sorted_along(sorted, column, whole) }

  sorted
}

// Rows that start at the same value keep their order. They're moved and not copied, since each may
// have thousands of names.
pub fn sorted_along(take rows: List<Row>, column: Size, whole: Region) -> List<Row> {
  proved require lie_in(rows, whole) and column < whole.conditions.size
  claim is_permutation(result, old rows)

  var keyed = List<(Int, Row)>()
  for done, row in take rows {
    invariant keyed.map(each => each.1) == (old rows)[..done]

    keyed.push((row.region.start(column, whole), row))
  }

  keyed.sort_by_int(each => each.0)

  spec order = keyed.map(each => each.1)
  var sorted = List<Row>()
  for done, (_, row) in take keyed {
    invariant sorted == order[..done]

    sorted.push(row)
  }

  sorted
}

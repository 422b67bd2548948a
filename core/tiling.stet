// Checks that rows leave no point out, and never overlap.

import ./layouts { Point }
import ./pieces { Piece }
import ./space { Condition, Field, Region }
import ./tables { Row, rows_covering, tile }
import ./cuts

// Whether each point that the columns allow is in exactly one row, and the rows have no others.
// Each column is given as if it were a field.
pub fn is_exact(rows: [Row], columns: [Field]) -> Bool {
  claim result
    == (space.whole(columns).has_inputs()
      and (every row in rows { row.region.is_part_of(space.whole(columns)) })
      and tile(rows, space.whole(columns)))

  whole = space.whole(columns)

  // With no rows, this point would be left out.
  prove if whole.has_inputs() { whole.covers(whole.first()) }
  not rows.is_empty() and all_fit(rows, columns) and cover_once(rows, whole)
}

// Whether each row has some values of each column, and only ones that the column allows.
pub fn all_fit(rows: [Row], columns: [Field]) -> Bool {
  claim result == every row in rows { row.region.is_part_of(space.whole(columns)) }

  if rows.any(row => row.region.conditions.size != columns.size) { return false }
  for at, each in columns {
    if not column_fits(rows, at, each.values) { return false }
  }

  true
}

fn column_fits(rows: [Row], column: Size, values: Condition) -> Bool {
  proved require every row in rows { column < row.region.conditions.size }
  claim result == every row in rows { row.region.conditions[column].is_part_of(values) }

  match values {
    :between(least, most) => rows.all(row => {
      row.region.conditions[column] is :between(low, high) and least <= low <= high <= most
    })
    :one_of(all) => {
      allowed = Set.of(all)
      rows.all(row => {
        row.region.conditions[column] is :one_of(names)
          and not names.is_empty()
          and names.all(name => allowed.has(name))
      })
    }
  }
}

fn cover_once(rows: [Row], whole: Region) -> Bool {
  proved require whole.has_inputs()
  proved require every row in rows { row.region.is_part_of(whole) }
  claim result == tile(rows, whole)

  var todo: List<Piece> = [Piece.new(rows, whole)]
  while todo.pop() is some(piece) {
    decreases todo.sum(each => cuts.work_limit(each.region.breadth()))
    invariant every each in todo { each.fits(rows) and each.region.is_part_of(whole) }
    invariant every each in todo { each.lists_its_rows(rows) }

    // A point that's at fault stays in a piece that has yet to be checked.
    invariant every point: Point {
      if whole.covers(point) and rows_covering(rows, point) != 1 {
        todo.count(each => each.region.covers(point)) > 0
      }
    }

    if piece.next_cut(rows) is some(cut) {
      (passing, rest) = piece.divide(cut, rows)
      todo.push(rest)
      todo.push(passing)
    } else if not piece.has_one_row(rows) {
      return false
    }
  }

  true
}

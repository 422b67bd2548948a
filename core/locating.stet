// Sorts many inputs into their rows. Trying every row for each of them would be quadratic.

import ./cuts { Cut }
import ./layouts { Layout, Point }
import ./pieces { Piece, is_row_of }
import ./space { Input, Region }
import ./tables { Row, lie_in, tile }

// The positions of the inputs that are in each row, in order.
pub fn sort_inputs(rows: [Row], layout: Layout, inputs: [Input]) -> List<List<Size>> {
  proved require lie_in(rows, layout.whole) and tile(rows, layout.whole)
  proved require every input in inputs { layout.inputs.covers(input) }
  claim result.size == rows.size
  claim every place, row in rows {
    every at: Size {
      result[place].has(at) == (at < inputs.size and layout.puts_in(inputs[at], row.region))
    }
  }

  claim every positions in result { positions.all_distinct(at => at) }

  points = inputs.map(input => layout.point(input))
  var by_row = rows.map(_ => List<Size>())
  for done, found in locate(rows, layout.whole, points) {
    invariant every place, row in rows {
      every at: Size {
        by_row[place].has(at) == (at < done and row.region.covers(points[at]))
      }
    }

    by_row[found].push(done)
  }

  by_row
}

// The position of each point's row.
fn locate(rows: [Row], whole: Region, points: [Point]) -> List<Size> {
  proved require whole.has_inputs() and lie_in(rows, whole) and tile(rows, whole)
  proved require every point in points { whole.covers(point) }
  claim result.size == points.size
  claim every at, point in points { is_row_of(rows, result[at], point) }

  var found: List<Size> = List.filled(points.size, 0)
  var todo: List<Search> = [
    Search { piece: Piece.new(rows, whole), inside: List.filled_by(points.size, at => at) },
  ]
  while todo.pop() is some(search) {
    decreases todo.sum(each => cuts.work_limit(each.piece.region.breadth()))
    invariant found.size == points.size
    invariant every each in todo { each.is_valid(rows, whole, points) }
    invariant every at, point in points {
      is_row_of(rows, found[at], point) or todo.count(each => each.inside.has(at)) > 0
    }

    if search.piece.next_cut(rows) is some(cut) {
      (passing, rest) = search.piece.divide(cut, rows)
      todo.push(search.beside(cut, false, rest, points))
      todo.push(search.beside(cut, true, passing, points))
    } else {
      row = search.piece.sole_row(rows)
      spec before = found
      for done, at in search.inside {
        invariant found.size == before.size and every each in 0..found.size {
          found[each] == if search.inside[..done].has(each) { row } else { before[each] }
        }

        found[at] = row
      }
    }
  }

  found
}

// A piece, and the positions of the points that are in it.
type Search { piece: Piece, inside: List<Size> }

spec fn Search.is_valid(self, rows: [Row], whole: Region, points: [Point]) -> Bool {
  @piece.fits(rows)
    and @piece.region.is_part_of(whole)
    and @piece.lists_its_rows(rows)
    and every at in @inside { at < points.size and @piece.region.covers(points[at]) }
}

// The search's share of the piece that's on one side of a cut.
fn Search.beside(self, cut: Cut, passes: Bool, take piece: Piece, points: [Point]) -> Search {
  proved require every at in @inside { at < points.size }

  Search { piece, inside: @inside.filter(at => cut.passes(points[at]) == passes) }
}

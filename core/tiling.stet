// Checks that rows leave no point out, and never overlap. There may be far too many points to try,
// so it cuts along the rows' edges until one point can stand for a whole piece. The same cuts
// sort many points into their rows.

import ./cuts { Cut, Test }
import ./layouts { Layout, Point }
import ./space { Condition, Field, Input, Region, Value }
import ./tables { Row, lie_in, rows_covering, tile }

// A region, and the positions of the rows that may reach into it.
type Piece { region: Region, members: List<Size> }

// It's quick to go through this many rows one at a time.
const few_rows = 32

spec fn Piece.fits(self, rows: [Row]) -> Bool {
  (every member in @members { member < rows.size })
    and every row in rows { row.region.conditions.size == @region.conditions.size }
}

spec fn members_covering(rows: [Row], members: [Size], point: [Value]) -> Int {
  members.count(member => member < rows.size and rows[member].region.covers(point))
}

spec fn Piece.lists_its_rows(self, rows: [Row]) -> Bool {
  every point: Point {
    if @region.covers(point) {
      members_covering(rows, @members, point) == rows_covering(rows, point)
    }
  }
}

// Whether each point that the columns allow is in exactly one row, and the rows have no others.
// Each column is given as if it were a field.
pub fn is_exact(rows: [Row], columns: [Field]) -> Bool {
  claim result
    == (space.whole(columns).has_inputs()
      and (every row in rows { row.region.is_part_of(space.whole(columns)) })
      and tile(rows, space.whole(columns)))

  whole = space.whole(columns)

  // With no rows, this point would be left out.
  prove if whole.has_inputs() { whole.covers(whole.first()) }
  not rows.is_empty() and all_fit(rows, columns) and cover_once(rows, whole)
}

// Whether each row has some values of each column, and only ones that the column allows.
pub fn all_fit(rows: [Row], columns: [Field]) -> Bool {
  claim result == every row in rows { row.region.is_part_of(space.whole(columns)) }

  if rows.any(row => row.region.conditions.size != columns.size) { return false }
  for at, each in columns {
    if not column_fits(rows, at, each.values) { return false }
  }

  true
}

fn column_fits(rows: [Row], column: Size, values: Condition) -> Bool {
  proved require every row in rows { column < row.region.conditions.size }
  claim result == every row in rows { row.region.conditions[column].is_part_of(values) }

  match values {
    :between(least, most) => rows.all(row => {
      row.region.conditions[column] is :between(low, high) and least <= low <= high <= most
    })
    :one_of(all) => {
      allowed = Set.of(all)
      rows.all(row => {
        row.region.conditions[column] is :one_of(names)
          and not names.is_empty()
          and names.all(name => allowed.has(name))
      })
    }
  }
}

fn cover_once(rows: [Row], whole: Region) -> Bool {
  proved require whole.has_inputs()
  proved require every row in rows { row.region.is_part_of(whole) }
  claim result == tile(rows, whole)

  var todo: List<Piece> = [Piece.new(rows, whole)]
  while todo.pop() is some(piece) {
    decreases todo.sum(each => cuts.work_limit(each.region.breadth()))
    invariant every each in todo { each.fits(rows) and each.region.is_part_of(whole) }
    invariant every each in todo { each.lists_its_rows(rows) }

    // A point that's at fault stays in a piece that has yet to be checked.
    invariant every point: Point {
      if whole.covers(point) and rows_covering(rows, point) != 1 {
        todo.count(each => each.region.covers(point)) > 0
      }
    }

    if piece.next_cut(rows) is some(cut) {
      (passing, rest) = cut.divide(piece.region)
      todo.push(Piece { region: rest, members: piece.members_beside(cut, false, rows) })
      todo.push(Piece { region: passing, members: piece.members_beside(cut, true, rows) })
    } else if not piece.has_one_row(rows) {
      return false
    }
  }

  true
}

// The positions of the inputs that are in each row, in order.
pub fn sort_inputs(rows: [Row], layout: Layout, inputs: [Input]) -> List<List<Size>> {
  proved require lie_in(rows, layout.whole) and tile(rows, layout.whole)
  proved require every input in inputs { layout.inputs.covers(input) }
  claim result.size == rows.size
  claim every place, row in rows {
    every at: Size {
      result[place].has(at) == (at < inputs.size and layout.puts_in(inputs[at], row.region))
    }
  }

  claim every positions in result { positions.all_distinct(at => at) }

  sort_into(rows, layout.whole, inputs.map(input => layout.point(input)))
}

fn sort_into(rows: [Row], whole: Region, points: [Point]) -> List<List<Size>> {
  proved require whole.has_inputs() and lie_in(rows, whole) and tile(rows, whole)
  proved require every point in points { whole.covers(point) }
  claim result.size == rows.size
  claim every place, row in rows { lists_those_in(result[place], points, row.region) }
  claim every positions in result { positions.all_distinct(at => at) }

  places = locate(rows, whole, points)
  var by_row = rows.map(_ => List<Size>())
  for done, found in places {
    invariant every place, row in rows {
      every at: Size {
        by_row[place].has(at) == (at < done and row.region.covers(points[at]))
      }
    }

    by_row[found].push(done)
  }

  by_row
}

spec fn lists_those_in(positions: [Size], points: [Point], region: Region) -> Bool {
  every at: Size {
    positions.has(at) == (at < points.size and region.covers(points[at]))
  }
}

// The position of each point's row. Trying every row for each of them would be quadratic.
fn locate(rows: [Row], whole: Region, points: [Point]) -> List<Size> {
  proved require whole.has_inputs() and lie_in(rows, whole) and tile(rows, whole)
  proved require every point in points { whole.covers(point) }
  claim result.size == points.size
  claim every at, point in points { is_row_of(rows, result[at], point) }

  var found: List<Size> = List.filled(points.size, 0)
  var todo: List<Search> = [
    Search { piece: Piece.new(rows, whole), inside: List.filled_by(points.size, at => at) },
  ]
  while todo.pop() is some(search) {
    decreases todo.sum(each => cuts.work_limit(each.piece.region.breadth()))
    invariant found.size == points.size
    invariant every each in todo { each.is_valid(rows, whole, points) }
    invariant every at, point in points {
      is_row_of(rows, found[at], point) or todo.count(each => each.inside.has(at)) > 0
    }

    if search.piece.next_cut(rows) is some(cut) {
      (passing, rest) = cut.divide(search.piece.region)
      todo.push(search.beside(cut, false, rest, rows, points))
      todo.push(search.beside(cut, true, passing, rows, points))
    } else {
      row = search.piece.sole_row(rows)
      spec before = found
      for done, at in search.inside {
        invariant found.size == before.size and every each in 0..found.size {
          found[each] == if search.inside[..done].has(each) { row } else { before[each] }
        }

        found[at] = row
      }
    }
  }

  found
}

spec fn is_row_of(rows: [Row], at: Size, point: Point) -> Bool {
  at < rows.size and rows[at].region.covers(point)
}

// A piece, and the positions of the points that are in it.
type Search { piece: Piece, inside: List<Size> }

spec fn Search.is_valid(self, rows: [Row], whole: Region, points: [Point]) -> Bool {
  @piece.fits(rows)
    and @piece.region.is_part_of(whole)
    and @piece.lists_its_rows(rows)
    and every at in @inside { at < points.size and @piece.region.covers(points[at]) }
}

fn Search.beside(
  self,
  cut: Cut,
  passes: Bool,
  take region: Region,
  rows: [Row],
  points: [Point],
) -> Search {
  proved require @piece.fits(rows) and cut.column < @piece.region.conditions.size
  proved require every at in @inside { at < points.size }

  Search {
    piece: Piece { region, members: @piece.members_beside(cut, passes, rows) },
    inside: @inside.filter(at => cut.passes(points[at]) == passes),
  }
}

fn Piece.sole_row(self, rows: [Row]) -> Size {
  proved require @region.has_inputs() and @is_uniform(rows) and @lists_its_rows(rows)
  proved require every point: Point {
    if @region.covers(point) { rows_covering(rows, point) == 1 }
  }

  claim every point: Point {
    if @region.covers(point) { is_row_of(rows, result, point) }
  }

  first = @region.first()
  @members.first_where(member => rows[member].region.has(first)) else never
}

fn Piece.new(rows: [Row], whole: Region) -> Piece {
  proved require lie_in(rows, whole)
  claim result.region == whole and result.fits(rows) and result.lists_its_rows(rows)

  members: List<Size> = List.filled_by(rows.size, at => at)

  Piece { region: whole, members }
}

spec fn has_all_or_none(row: Region, region: Region) -> Bool {
  every a: Point, b: Point {
    if region.covers(a) and region.covers(b) { row.covers(a) == row.covers(b) }
  }
}

spec fn Piece.is_uniform(self, rows: [Row]) -> Bool {
  every member in @members {
    member < rows.size and has_all_or_none(rows[member].region, @region)
  }
}

fn Piece.has_one_row(self, rows: [Row]) -> Bool {
  proved require @region.has_inputs() and @is_uniform(rows) and @lists_its_rows(rows)
  claim if result {
    every point: Point {
      if @region.covers(point) { rows_covering(rows, point) == 1 }
    }
  } else {
    any point: Point { @region.covers(point) and rows_covering(rows, point) != 1 }
  }

  first = @region.first()
  @members.count(member => rows[member].region.has(first)) == 1
}

// Returns none if no row has an edge inside the piece. Which cut it is only affects the time, and
// the middle row halves a table that's in order.
fn Piece.next_cut(self, rows: [Row]) -> Cut? {
  proved require @fits(rows)
  claim if result is some(cut) { cut.splits(@region) } else { @is_uniform(rows) }

  middle = try @members.get(@members.size / 2)
  if @cut_along(rows[middle].region, rows) is some(cut) { return cut }
  for member in @members {
    if @cut_along(rows[member].region, rows) is some(cut) { return cut }
  }

  none
}

fn Piece.cut_along(self, row: Region, rows: [Row]) -> Cut? {
  proved require @fits(rows) and row.conditions.size == @region.conditions.size
  claim if result is some(cut) { cut.splits(@region) } else { has_all_or_none(row, @region) }

  var options = edges(row, @region)

  // If each row has its own names, cutting them off a row at a time is quadratic.
  if @members.size > few_rows and options.any(cut => cut.test is :among(_)) {
    halves = List.filled_by(@region.conditions.size, column => @half_of_names(column, rows))
    options.append(edges(Region { conditions: halves }, @region))
  }

  options.min_by(cut => @work_after(cut, rows))
}

// Gathers the rows' names until it has half as many as the piece. A range is returned as it is.
fn Piece.half_of_names(self, column: Size, rows: [Row]) -> Condition {
  proved require @fits(rows) and column < @region.conditions.size

  :one_of(all) = @region.conditions[column] else return @region.conditions[column]
  var gathered = Set<Text>()
  for member in @members {
    if gathered.size >= all.size / 2 { break }
    if rows[member].region.conditions[column] is :one_of(names) { gathered.extend(names) }
  }

  :one_of(gathered.keys())
}

// This is least for a cut that has as many rows on each side, and goes through few.
fn Piece.work_after(self, cut: Cut, rows: [Row]) -> F64 {
  proved require @fits(rows) and cut.column < @region.conditions.size

  F64(@members_beside(cut, true, rows).size).powi(2)
    + F64(@members_beside(cut, false, rows).size).powi(2)
}

fn Piece.members_beside(self, cut: Cut, passes: Bool, rows: [Row]) -> List<Size> {
  proved require @fits(rows) and cut.column < @region.conditions.size
  claim every member in result { member < rows.size }

  // A row whose names all miss this side of the piece would still have it cut along its other
  // edges, and that takes exponential time.
  claim every member in result {
    if rows[member].region.conditions[cut.column] is :one_of(names)
        and @region.conditions[cut.column] is :one_of(all)
        and cut.test is :among(chosen) {
      any name in names { all.has(name) and chosen.has(name) == passes }
    }
  }

  claim every point: Point {
    if @region.covers(point) and cut.passes(point) == passes {
      members_covering(rows, result, point) == members_covering(rows, @members, point)
    }
  }

  if cut.test is :among(chosen) and @region.conditions[cut.column] is :one_of(all) {
    side: Test = :among(Set.of(all.filter(name => chosen.has(name) == passes)))
    return @members.filter(
      member => reaches(rows[member].region.conditions[cut.column], side, true)
    )
  }

  @members.filter(member => reaches(rows[member].region.conditions[cut.column], cut.test, passes))
}

// Whether the condition has a value on this side of the test.
fn reaches(condition: Condition, test: Test, passes: Bool) -> Bool {
  claim every value: Value {
    if condition.allows(value) and test.passes(value) == passes { result }
  }

  match (condition, test) {
    (:between(low, high), :at_most(limit)) => if passes { low <= limit } else { limit < high }
    (:one_of(names), :among(chosen)) => names.any(name => chosen.has(name) == passes)
    else => not passes
  }
}

// The cuts along a row's edges that go through the region.
fn edges(row: Region, region: Region) -> List<Cut> {
  proved require row.conditions.size == region.conditions.size
  claim every cut in result { cut.splits(region) }
  claim if result.is_empty() { has_all_or_none(row, region) }

  var found = List<Cut>()
  for column, condition in row.conditions {
    invariant if found.is_empty() {
      every done in 0..column {
        allows_all_or_none(row.conditions[done], region.conditions[done])
      }
    }

    found.append(edge_tests(condition, region.conditions[column]).map(test => Cut { column, test }))
  }

  found
}

spec fn allows_all_or_none(condition: Condition, limits: Condition) -> Bool {
  every a: Value, b: Value {
    if limits.allows(a) and limits.allows(b) { condition.allows(a) == condition.allows(b) }
  }
}

fn edge_tests(condition: Condition, limits: Condition) -> List<Test> {
  claim every test in result { test.splits(limits) }
  claim if result.is_empty() { allows_all_or_none(condition, limits) }

  var found = List<Test>()
  match (condition, limits) {
    (:between(low, high), :between(least, most)) => {
      if least < low <= most { found.push(:at_most(low - 1)) }
      if least <= high < most { found.push(:at_most(high)) }
    }
    (:one_of(names), :one_of(all)) => {
      chosen = Set.of(names)
      if all.any(name => chosen.has(name)) and all.any(name => not chosen.has(name)) {
        found.push(:among(chosen))
      }
    }
    else => {}
  }

  found
}

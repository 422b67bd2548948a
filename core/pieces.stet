// A table may have far too many points to try. So this cuts them up along the rows' edges, until
// one point can stand for a whole piece.

import ./cuts { Cut, Test }
import ./layouts { Point }
import ./space { Condition, Region, Value }
import ./tables { Row, lie_in, rows_covering }

// A region, and the positions of the rows that may reach into it.
pub data Piece { region: Region, members: List<Size> }

// It's quick to go through this many rows one at a time.
const few_rows = 32

pub spec fn Piece.fits(self, rows: [Row]) -> Bool {
  (every member in @members { member < rows.size })
    and every row in rows { row.region.conditions.size == @region.conditions.size }
}

spec fn members_covering(rows: [Row], members: [Size], point: [Value]) -> Int {
  members.count(member => member < rows.size and rows[member].region.covers(point))
}

pub spec fn Piece.lists_its_rows(self, rows: [Row]) -> Bool {
  every point: Point {
    if @region.covers(point) {
      members_covering(rows, @members, point) == rows_covering(rows, point)
    }
  }
}

pub fn Piece.new(rows: [Row], whole: Region) -> Piece {
  proved require lie_in(rows, whole)
  claim result.region == whole and result.fits(rows) and result.lists_its_rows(rows)

  members: List<Size> = List.filled_by(rows.size, at => at)

  Piece { region: whole, members }
}

spec fn has_all_or_none(row: Region, region: Region) -> Bool {
  every a: Point, b: Point {
    if region.covers(a) and region.covers(b) { row.covers(a) == row.covers(b) }
  }
}

pub spec fn Piece.is_uniform(self, rows: [Row]) -> Bool {
  every member in @members {
    member < rows.size and has_all_or_none(rows[member].region, @region)
  }
}

pub fn Piece.has_one_row(self, rows: [Row]) -> Bool {
  proved require @region.has_inputs() and @is_uniform(rows) and @lists_its_rows(rows)
  claim if result {
    every point: Point {
      if @region.covers(point) { rows_covering(rows, point) == 1 }
    }
  } else {
    any point: Point { @region.covers(point) and rows_covering(rows, point) != 1 }
  }

  first = @region.first()
  @members.count(member => rows[member].region.has(first)) == 1
}

pub spec fn is_row_of(rows: [Row], at: Size, point: Point) -> Bool {
  at < rows.size and rows[at].region.covers(point)
}

pub fn Piece.sole_row(self, rows: [Row]) -> Size {
  proved require @region.has_inputs() and @is_uniform(rows) and @lists_its_rows(rows)
  proved require every point: Point {
    if @region.covers(point) { rows_covering(rows, point) == 1 }
  }

  claim every point: Point {
    if @region.covers(point) { is_row_of(rows, result, point) }
  }

  first = @region.first()
  @members.first_where(member => rows[member].region.has(first)) else never
}

// Returns none if no row has an edge inside the piece. Which cut it is only affects the time, and
// the middle row halves a table that's in order.
pub fn Piece.next_cut(self, rows: [Row]) -> Cut? {
  proved require @fits(rows)
  claim if result is some(cut) { cut.splits(@region) } else { @is_uniform(rows) }

  middle = try @members.get(@members.size / 2)
  if @cut_along(rows[middle].region, rows) is some(cut) { return cut }
  for member in @members {
    if @cut_along(rows[member].region, rows) is some(cut) { return cut }
  }

  none
}

fn Piece.cut_along(self, row: Region, rows: [Row]) -> Cut? {
  proved require @fits(rows) and row.conditions.size == @region.conditions.size
  claim if result is some(cut) { cut.splits(@region) } else { has_all_or_none(row, @region) }

  var options = edges(row, @region)

  // If each row has its own names, cutting them off a row at a time is quadratic.
  if @members.size > few_rows and options.any(cut => cut.test is :among(_)) {
    halves = List.filled_by(@region.conditions.size, column => @half_of_names(column, rows))
    options.append(edges(Region { conditions: halves }, @region))
  }

  options.min_by(cut => @work_after(cut, rows))
}

// Gathers the rows' names until it has half as many as the piece. A range is returned as it is.
fn Piece.half_of_names(self, column: Size, rows: [Row]) -> Condition {
  proved require @fits(rows) and column < @region.conditions.size

  :one_of(all) = @region.conditions[column] else return @region.conditions[column]
  var gathered = Set<Text>()
  for member in @members {
    if gathered.size >= all.size / 2 { break }
    if rows[member].region.conditions[column] is :one_of(names) { gathered.extend(names) }
  }

  :one_of(gathered.keys())
}

// This is least for a cut that has as many rows on each side, and goes through few.
fn Piece.work_after(self, cut: Cut, rows: [Row]) -> F64 {
  proved require @fits(rows) and cut.splits(@region)

  (passing, rest) = cut.test.divide(@region.conditions[cut.column])
  F64(@members_meeting(cut.column, passing, rows).size).powi(2)
    + F64(@members_meeting(cut.column, rest, rows).size).powi(2)
}

// Returns the piece that passes the cut, and the rest.
pub fn Piece.divide(self, cut: Cut, rows: [Row]) -> (Piece, Piece) {
  proved require @fits(rows) and @lists_its_rows(rows)
  proved require @region.has_inputs() and cut.splits(@region)
  claim (result.0.region, result.1.region) == cut.divide(@region)
  claim result.0.fits(rows) and result.0.lists_its_rows(rows)
  claim result.1.fits(rows) and result.1.lists_its_rows(rows)

  (passing, rest) = cut.divide(@region)
  (@narrowed_to(passing, cut.column, rows), @narrowed_to(rest, cut.column, rows))
}

// The region is narrower than the piece's in just this column.
fn Piece.narrowed_to(self, take region: Region, column: Size, rows: [Row]) -> Piece {
  proved require @fits(rows) and @lists_its_rows(rows)
  proved require region.is_part_of(@region) and column < @region.conditions.size
  claim result.region == old region and result.fits(rows) and result.lists_its_rows(rows)

  members = @members_meeting(column, region.conditions[column], rows)
  Piece { region, members }
}

// The members whose rows have some of these values in the column.
fn Piece.members_meeting(self, column: Size, values: Condition, rows: [Row]) -> List<Size> {
  proved require @fits(rows) and column < @region.conditions.size
  claim every member in result { member < rows.size }

  // A row that has none of the names would still have the piece cut along its other edges, and that
  // takes exponential time.
  claim every member in result {
    if rows[member].region.conditions[column] is :one_of(names) and values is :one_of(wanted) {
      any name in names { wanted.has(name) }
    }
  }

  claim every point: Point {
    if @region.covers(point) and values.allows(point[column]) {
      members_covering(rows, result, point) == members_covering(rows, @members, point)
    }
  }

  match values {
    :between(least, most) => @members.filter(member => {
      rows[member].region.conditions[column] is :between(low, high)
        and low <= most
        and least <= high
    })
    :one_of(all) => {
      wanted = Set.of(all)
      @members.filter(member => {
        rows[member].region.conditions[column] is :one_of(names)
          and names.any(name => wanted.has(name))
      })
    }
  }
}

// The cuts along a row's edges that go through the region.
fn edges(row: Region, region: Region) -> List<Cut> {
  proved require row.conditions.size == region.conditions.size
  claim every cut in result { cut.splits(region) }
  claim if result.is_empty() { has_all_or_none(row, region) }

  var found = List<Cut>()
  for column, condition in row.conditions {
    invariant if found.is_empty() {
      every done in 0..column {
        allows_all_or_none(row.conditions[done], region.conditions[done])
      }
    }

    found.append(edge_tests(condition, region.conditions[column]).map(test => Cut { column, test }))
  }

  found
}

spec fn allows_all_or_none(condition: Condition, limits: Condition) -> Bool {
  every a: Value, b: Value {
    if limits.allows(a) and limits.allows(b) { condition.allows(a) == condition.allows(b) }
  }
}

fn edge_tests(condition: Condition, limits: Condition) -> List<Test> {
  claim every test in result { test.splits(limits) }
  claim if result.is_empty() { allows_all_or_none(condition, limits) }

  var found = List<Test>()
  match (condition, limits) {
    (:between(low, high), :between(least, most)) => {
      if least < low <= most { found.push(:at_most(low - 1)) }
      if least <= high < most { found.push(:at_most(high)) }
    }
    (:one_of(names), :one_of(all)) => {
      chosen = Set.of(names)
      if all.any(name => chosen.has(name)) and all.any(name => not chosen.has(name)) {
        found.push(:among(chosen))
      }
    }
    else => {}
  }

  found
}

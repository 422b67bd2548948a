// Chooses which comparisons a report's table uses, by how many rows each one saves.

import ./evidence { Evidence }
import ./fitting { fit_the_undisputed, merged_rows }
import ./formulas { Formula, Range }
import ./layouts { Layout }
import ./tables { Row }

// A comparison that makes the table this many times shorter is always used. Chance doesn't save
// that much, and one with many limits could never pass the bar.
const decisive_shrinkage = 10

// Any limit may save this many rows by chance, as a sum of 0 does for two fields that are both 0.
const lowest_bar = 2.0

// Chance saves more where other arithmetic takes many rows. But a real limit's saving grows in step
// with the runs, so the bar is only this much of the square root of the rows.
const bar_per_root = 0.5

// A comparison that fails gets a second hearing if it saves over one row in this many.
const rows_per_doubtful_saving = 4

// Leaves out each comparison that the table can do without, starting with the last.
pub fn plainest_rows(layout: Layout, evidence: Evidence) -> List<Row> {
  proved require evidence.is_all_in(layout.inputs)
  claim fit_the_undisputed(result, layout, evidence)

  var rows = merged_rows(layout, evidence, []), doubtful = List<Size>()
  for at in reverse 0..layout.formulas.size {
    without = rows_if_dropped(at, rows, layout, evidence) else continue
    if without.size - rows.size > without.size / rows_per_doubtful_saving {
      doubtful.push(at)
    } else {
      rows = without
    }
  }

  // A real one saves less beside another that can stand in for it, such as its inverse. So these
  // are judged again, now that the others have gone.
  for at in doubtful {
    rows = rows_if_dropped(at, rows, layout, evidence) else continue
  }

  rows
}

// The rows without the comparison at this position, or none if it's unused or pays its way.
fn rows_if_dropped(at: Size, rows: [Row], layout: Layout, evidence: Evidence) -> List<Row>? {
  proved require evidence.is_all_in(layout.inputs) and at < layout.formulas.size
  claim if result is some(without) { fit_the_undisputed(without, layout, evidence) }

  column = Size(layout.field_count() + at)
  unused = unused_comparisons(rows, layout)
  if unused.has(column) { return none }
  without = merged_rows(layout, evidence, unused + [column])
  if pays_its_way(layout.formulas[at], column, rows, without) { none } else { without }
}

// Whether a comparison saves more rows than it might by chance.
fn pays_its_way(formula: Formula, column: Size, rows: [Row], without: [Row]) -> Bool {
  if rows.size <= without.size / decisive_shrinkage { return true }

  ranges = rows.filter_map(row => Range.of_numbers(try row.region.conditions.get(column)))
  limits = Set.of(ranges.map(range => range.low)).size - 1

  // Setting apart the step that holds a ratio's true limit saves no rows, but gets the rest right.
  saved = without.size - ranges.count(range => not formula.is_between_steps(range))
  F64(saved) > F64(limits) * bar(without.size)
}

// The rows that a comparison has to save for each of its limits, in a table of this many.
fn bar(rows: Size) -> F64 { max(lowest_bar, F64(rows).sqrt() * bar_per_root) }

// The columns of those that no row depends on.
fn unused_comparisons(rows: [Row], layout: Layout) -> List<Size> {
  var unused = List<Size>()
  for column, values in layout.whole.conditions {
    if column >= layout.field_count()
        and rows.all(row => row.region.conditions.get(column) == values) {
      unused.push(column)
    }
  }

  unused
}

// The rule table, as plain data.

import json { Json }
import ./comparisons as comparing { Comparison }
import ./layouts { Point }
import ./showing
import ./space { Field, Input, Region, Value }
import ./tiling

pub type Decision =
  | always(Text)
  | varies(List<Text>)  // The row is a single input, which has given each of these outcomes.
  | unknown             // Nothing has been observed that could suggest an outcome.

pub data Row { region: Region, decision: Decision }

pub spec fn rows_covering(rows: [Row], point: [Value]) -> Int {
  rows.count(row => row.region.covers(point))
}

// Each point in the whole is in exactly one row, and no other point is in any.
pub spec fn tile(rows: [Row], whole: Region) -> Bool {
  every point: Point {
    rows_covering(rows, point) == if whole.covers(point) { 1 } else { 0 }
  }
}

pub spec fn lie_in(rows: [Row], whole: Region) -> Bool {
  every row in rows { row.region.is_part_of(whole) }
}

// No row decides anything else for this point.
pub spec fn only_decide(rows: [Row], point: [Value], decision: Decision) -> Bool {
  every row in rows {
    if row.region.covers(point) { row.decision == decision }
  }
}

pub spec fn never_vary(rows: [Row]) -> Bool {
  every row in rows { row.decision is not :varies(_) }
}

// Each row has a condition for each field, and then for each comparison. These rules are tested on
// a table that's read or built by hand.
pub data Table { fields: List<Field>, rows: List<Row>, comparisons: List<Comparison> = [] }
  where every row in rows { row.region.conditions.size == fields.size + comparisons.size },
    "each row needs one condition for each field and comparison",
    space.are_valid(fields), "each field needs some values, and no name may be repeated",
    comparing.are_valid(fields, comparisons), "each comparison must be one that a study accepts",
    tiling.all_fit(rows, comparing.columns(fields, comparisons)),
    "each condition needs some values, and only ones that its field allows",
    tiling.is_exact(rows, comparing.columns(fields, comparisons)),
    "each input that the fields allow must be in exactly one row"

pub Table is Json { omits_defaults = true }

pub Table is Shown {
  fn text(self) -> Text { showing.table_text(self) }
}

pub spec fn Table.allows(self, input: [Value]) -> Bool { space.whole(@fields).covers(input) }

// Whether the fields allow the input, and it meets the conditions of a row or a gap.
pub spec fn Table.puts_in(self, input: [Value], region: Region) -> Bool {
  @allows(input)
    and region.covers(layouts.point_of(comparing.formulas_of(@fields, @comparisons), input))
}

// The input followed by the values of its comparisons, which is what `Region.has` takes. Returns
// none for an input that the fields don't allow.
pub fn Table.with_comparisons(self, input: [Value]) -> Point? {
  claim (result is not none) == @allows(input)
  claim if result is some(point) {
    point == layouts.point_of(comparing.formulas_of(@fields, @comparisons), input)
      and space.whole(comparing.columns(@fields, @comparisons)).covers(point)
  }

  space.check_input(@fields, input) catch _ { return none }
  formulas = comparing.formulas_of(@fields, @comparisons)
  proof layouts.all_take(formulas, space.whole(@fields), input)
  layouts.point(formulas, input)
}

// Returns none for an input that the fields don't allow.
pub fn Table.decide(self, input: [Value]) -> Decision? {
  claim (result is not none) == @allows(input)

  // The order of the rows can't change a decision.
  claim every row in @rows {
    if @puts_in(input, row.region) { result == row.decision }
  }

  claim if result is some(decision) {
    any row in @rows { @puts_in(input, row.region) and row.decision == decision }
  }

  if @comparisons.is_empty() { return @decision_at(input) }
  @decision_at(try @with_comparisons(input))
}

fn Table.decision_at(self, point: [Value]) -> Decision? {
  claim (result is not none) == space.whole(comparing.columns(@fields, @comparisons)).covers(point)
  claim every row in @rows {
    if row.region.covers(point) { result == row.decision }
  }

  claim result is none or any row in @rows { row.region.covers(point) }

  (try @rows.first_where(row => row.region.has(point))).decision
}

pub proof fn has_one_row(table: Table, input: Input) {
  require input.size <= Size.max_items()
  claim table.rows.count(row => table.puts_in(input, row.region))
    == if table.allows(input) { 1 } else { 0 }

  if table.with_comparisons(input) is some(point) {
    prove every row in table.rows { table.puts_in(input, row.region) == row.region.covers(point) }
    prove rows_covering(table.rows, point) == 1
  }
}

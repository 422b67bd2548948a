// The rule table, as plain data.

import json { Json }
import ./showing
import ./space { Field, Input, Region, Value }
import ./tiling

pub type Decision =
  | always(Text)
  | varies(List<Text>)  // The row is a single input, which has given each of these outcomes.
  | unknown             // Nothing has been observed that could suggest an outcome.

pub data Row { region: Region, decision: Decision }

pub spec fn rows_covering(rows: [Row], input: [Value]) -> Int {
  rows.count(row => row.region.covers(input))
}

// Each input in the whole is in exactly one row, and no other input is in any.
pub spec fn tile(rows: [Row], whole: Region) -> Bool {
  every input: Input {
    rows_covering(rows, input) == if whole.covers(input) { 1 } else { 0 }
  }
}

pub spec fn lie_in(rows: [Row], whole: Region) -> Bool {
  every row in rows { row.region.is_part_of(whole) }
}

// No row decides anything else for this input.
pub spec fn only_decide(rows: [Row], input: [Value], decision: Decision) -> Bool {
  every row in rows {
    if row.region.covers(input) { row.decision == decision }
  }
}

pub spec fn never_vary(rows: [Row]) -> Bool {
  every row in rows { row.decision is not :varies(_) }
}

// These rules are tested on a table that's read or built by hand.
pub data Table { fields: List<Field>, rows: List<Row> }
  where every row in rows { row.region.conditions.size == fields.size },
    "each row needs one condition for each field",
    space.are_valid(fields), "each field needs some values, and no name may be repeated",
    tiling.all_fit(rows, fields),
    "each condition needs some values, and only ones that its field allows",
    tiling.is_exact(rows, fields), "each input that the fields allow must be in exactly one row"

pub Table is Json

pub Table is Shown {
  fn text(self) -> Text { showing.table_text(self) }
}

// Returns none for an input that the fields don't allow.
pub fn Table.decide(self, input: [Value]) -> Decision? {
  claim (result is not none) == space.whole(@fields).covers(input)

  // The order of the rows can't change a decision.
  claim every row in @rows {
    if row.region.covers(input) { result == row.decision }
  }

  (try @rows.first_where(row => row.region.has(input))).decision
}

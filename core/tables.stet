// The rule table, as plain data.

import json { Json }
import ./showing
import ./space { Field, Region, Value }

pub type Decision =
  | always(Text)
  | varies(List<Text>)  // The row is a single input, which has given each of these outcomes.
  | unknown             // Nothing has been observed that could suggest an outcome.

pub data Row { region: Region, decision: Decision }

pub data Table { fields: List<Field>, rows: List<Row> }

pub Table is Json

pub Table is Shown {
  fn text(self) -> Text { showing.table_text(self) }
}

// Returns none for an input that the fields don't allow.
pub fn Table.decide(self, input: [Value]) -> Decision? {
  (try @rows.first_where(row => row.region.has(input))).decision
}

// The table, together with the reasons to trust or doubt it.

import ./evidence { Conflict, Evidence, Observation }
import ./fitting
import ./space { Field }
import ./tables { Table }

pub data Report {
  table: Table,
  support: List<List<Observation>>,  // support[n] has the observations in table.rows[n].
  conflicts: List<Conflict>,
}

pub fn report(fields: [Field], evidence: Evidence) -> Report {
  rows = fitting.fit(space.whole(fields), evidence)
  observations = evidence.observations()
  support = rows.map(row => observations.filter(seen => row.region.has(seen.input)))
  Report { table: Table { fields: copy fields, rows }, support, conflicts: evidence.conflicts() }
}

// The table, together with the reasons to trust or doubt it.

import ./evidence { Conflict, Evidence, Observation }
import ./fitting
import ./gaps { Gap }
import ./showing
import ./space { Field, Region }
import ./tables { Row, Table, lie_in, tile }
import ./tiling

pub data Report {
  table: Table,
  support: List<List<Observation>>,  // support[n] has the observations in table.rows[n].
  unexplored: List<Gap>,             // The largest is first.
  conflicts: List<Conflict>,
}
  where support.size == table.rows.size,
    unexplored.all(gap => gap.region.conditions.size == table.fields.size + table.comparisons.size),
    conflicts.all(conflict => conflict.input.size == table.fields.size)

pub Report is Shown {
  fn text(self) -> Text { showing.report_text(self) }
}

pub fn report(fields: [Field], evidence: Evidence) -> Report {
  proved require space.are_valid(fields)
    and space.whole(fields).has_inputs()
    and evidence.is_all_in(space.whole(fields))
  claim result.table.fields == fields and tile(result.table.rows, space.whole(fields))
  claim fitting.agree(result.table.rows, evidence)
    and fitting.vary_with_cause(result.table.rows, evidence)
  claim fitting.are_grounded(result.table.rows, evidence)
  claim result.conflicts == evidence.conflicts()
  claim every each in result.support { each.all_distinct(seen => seen) }
  claim every at, row in result.table.rows {
    every seen: Observation {
      result.support[at].has(seen)
        == (evidence.has_seen(seen.input, seen.outcome) and row.region.covers(seen.input))
    }
  }

  claim every gap in result.unexplored {
    gap.row < result.support.size
      and gaps.is_empty_part(gap.region, result.table.rows[gap.row].region, result.support[gap.row])
  }

  claim every at, row in result.table.rows {
    gaps.cover_the_outskirts(result.unexplored, row.region, result.support[at])
  }

  whole = space.whole(fields)
  rows = fitting.fit(whole, evidence)
  support = support_of(rows, whole, evidence.observations())
  unexplored = gaps_of(fields, rows, support)

  Report {
    table: Table { fields: copy fields, rows },
    support,
    unexplored,
    conflicts: evidence.conflicts(),
  }
}

fn support_of(rows: [Row], whole: Region, observations: [Observation]) -> List<List<Observation>> {
  proved require whole.has_inputs() and lie_in(rows, whole) and tile(rows, whole)
  proved require every seen in observations { whole.covers(seen.input) }
  proved require observations.all_distinct(seen => seen)
  claim result.size == rows.size
  claim every each in result { each.all_distinct(seen => seen) }
  claim every at, row in rows {
    every seen: Observation {
      result[at].has(seen) == (observations.has(seen) and row.region.covers(seen.input))
    }
  }

  by_row = tiling.sort_into(rows, whole, observations.map(seen => seen.input))
  by_row.map(inside => inside.map(at => observations[at]))
}

fn gaps_of(fields: [Field], rows: [Row], support: [List<Observation>]) -> List<Gap> {
  proved require support.size == rows.size and lie_in(rows, space.whole(fields))
  proved require every at, row in rows {
    every seen in support[at] { row.region.covers(seen.input) }
  }

  claim every gap in result {
    gap.row < rows.size and gaps.is_empty_part(gap.region, rows[gap.row].region, support[gap.row])
  }

  claim every at, row in rows { gaps.cover_the_outskirts(result, row.region, support[at]) }

  whole = space.whole(fields)
  var found = List<Gap>()
  for at, row in rows {
    invariant every done in 0..at {
      gaps.cover_the_outskirts(found, rows[done].region, support[done])
    }

    found.append(gaps.in_row(fields, whole, at, row.region, support[at]))
  }

  found.sort_by(gap => -gap.share)
  found
}

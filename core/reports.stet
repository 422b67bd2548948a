// The table, together with the reasons to trust or doubt it.

import ./comparisons as comparing { Comparison }
import ./evidence { Conflict, Evidence, Observation }
import ./fitting
import ./gaps { Gap }
import ./layouts { Layout, Point }
import ./locating
import ./showing
import ./space { Field, Input }
import ./tables { Row, Table, lie_in, tile }

pub data Report {
  table: Table,
  support: List<List<Observation>>,  // support[n] has the observations in table.rows[n].
  unexplored: List<Gap>,             // The largest is first.
  conflicts: List<Conflict>,
}
  where support.size == table.rows.size,
    unexplored.all(gap => gap.region.conditions.size == table.fields.size + table.comparisons.size),
    conflicts.all(conflict => conflict.input.size == table.fields.size)

pub Report is Shown {
  fn text(self) -> Text { showing.report_text(self) }
}

// The points of some observations.
pub spec fn are_points(points: [Point], layout: Layout, observations: [Observation]) -> Bool {
  points.size == observations.size
    and every at, seen in observations { points[at] == layout.point_of(seen.input) }
}

pub fn points_of(layout: Layout, observations: [Observation]) -> List<Point> {
  proved require every seen in observations { layout.inputs.covers(seen.input) }
  claim are_points(result, layout, observations)

  observations.map(seen => layout.point(seen.input))
}

pub fn report(
  fields: [Field],
  comparisons: [Comparison],
  layout: Layout,
  evidence: Evidence,
) -> Report {
  proved require space.are_valid(fields) and comparing.are_valid(fields, comparisons)
  proved require comparing.is_laid_out(layout, fields, comparisons)
  proved require evidence.is_all_in(layout.inputs)
  claim result.table.fields == fields and result.table.comparisons == comparisons
  claim every input: Input { decides_as_seen(result.table, evidence, input) } by {
    decides_by_its_rows(result.table, layout, evidence, input)
  }

  claim fitting.are_grounded(result.table.rows, evidence)
  claim result.conflicts == evidence.conflicts()
  claim every each in result.support { each.all_distinct(seen => seen) }
  claim every at, row in result.table.rows {
    every seen: Observation {
      result.support[at].has(seen)
        == (evidence.has_seen(seen.input, seen.outcome) and layout.puts_in(seen.input, row.region))
    }
  }

  claim every gap in result.unexplored {
    gap.row < result.support.size
      and gaps.is_empty_part(
        gap.region,
        result.table.rows[gap.row].region,
        points_of(layout, result.support[gap.row]),
      )
  }

  claim every gap in result.unexplored {
    every seen: Observation {
      if evidence.has_seen(seen.input, seen.outcome) { not layout.puts_in(seen.input, gap.region) }
    }
  }

  claim every at, row in result.table.rows {
    gaps.cover_the_outskirts(
      result.unexplored,
      layout,
      row.region,
      points_of(layout, result.support[at]),
    )
  }

  rows = fitting.fit(layout, evidence)
  support = support_of(rows, layout, evidence.observations())
  unexplored = gaps_of(comparing.columns(fields, comparisons), layout, rows, support)

  prove layout.whole.conditions.size == fields.size + comparisons.size
  prove every gap in unexplored { gap.region.conditions.size == layout.whole.conditions.size }
  prove every gap in unexplored {
    every seen in support[gap.row] { not layout.puts_in(seen.input, gap.region) }
  }

  prove every gap in unexplored {
    every seen: Observation {
      if evidence.has_seen(seen.input, seen.outcome) { not layout.puts_in(seen.input, gap.region) }
    }
  }

  Report {
    table: table_of(fields, comparisons, layout, rows),
    support,
    unexplored,
    conflicts: evidence.conflicts(),
  }
}

// An observed input gets its one outcome, or all of them, and no other input is said to vary.
pub spec fn decides_as_seen(table: Table, evidence: Evidence, input: Input) -> Bool {
  match evidence.outcomes.get(input) {
    some(seen) => table.decide(input)
      == if seen.size == 1 { :always(seen[0]) } else { :varies(seen) }
    none => table.decide(input) is not some(:varies(_))
  }
}

proof fn decides_by_its_rows(table: Table, layout: Layout, evidence: Evidence, input: Input) {
  require input.size <= Size.max_items()
  require comparing.is_laid_out(layout, table.fields, table.comparisons)
    and evidence.is_all_in(layout.inputs)
  require fitting.agree(table.rows, layout, evidence)
    and fitting.vary_with_cause(table.rows, layout, evidence)
  claim decides_as_seen(table, evidence, input)
}

fn table_of(
  fields: [Field],
  comparisons: [Comparison],
  layout: Layout,
  take rows: List<Row>,
) -> Table {
  proved require space.are_valid(fields) and comparing.are_valid(fields, comparisons)
  proved require comparing.is_laid_out(layout, fields, comparisons)
  proved require lie_in(rows, layout.whole) and tile(rows, layout.whole)
  claim result.fields == fields and result.comparisons == comparisons and result.rows == old rows

  Table { fields: copy fields, rows, comparisons: copy comparisons }
}

fn support_of(rows: [Row], layout: Layout, observations: [Observation]) -> List<List<Observation>> {
  proved require lie_in(rows, layout.whole) and tile(rows, layout.whole)
  proved require every seen in observations { layout.inputs.covers(seen.input) }
  proved require observations.all_distinct(seen => seen)
  claim result.size == rows.size
  claim every each in result { each.all_distinct(seen => seen) }
  claim every at, row in rows {
    every seen: Observation {
      result[at].has(seen) == (observations.has(seen) and layout.puts_in(seen.input, row.region))
    }
  }

  by_row = locating.sort_inputs(rows, layout, observations.map(seen => seen.input))
  by_row.map(inside => inside.map(at => observations[at]))
}

fn gaps_of(
  columns: [Field],
  layout: Layout,
  rows: [Row],
  support: [List<Observation>],
) -> List<Gap> {
  proved require columns.size == layout.whole.conditions.size
  proved require support.size == rows.size and lie_in(rows, layout.whole)
  proved require every at, row in rows {
    every seen in support[at] { layout.puts_in(seen.input, row.region) }
  }

  claim every gap in result {
    gap.row < rows.size
      and gaps.is_empty_part(gap.region, rows[gap.row].region, points_of(layout, support[gap.row]))
  }

  claim every at, row in rows {
    gaps.cover_the_outskirts(result, layout, row.region, points_of(layout, support[at]))
  }

  var found = List<Gap>()
  for at, row in rows {
    found.append(gaps.in_row(columns, layout, at, row.region, points_of(layout, support[at])))
  }

  found.sort_by(gap => -gap.share)
  found
}

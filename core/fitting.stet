// Makes the rows that agree with the evidence.

import ./evidence { Evidence }
import ./isolating
import ./judging
import ./layouts { Layout }
import ./merging
import ./ordering
import ./parts { Part }
import ./samples { Sample, undisputed }
import ./space { Input, Region, Value }
import ./tables { Decision, Row, lie_in, never_vary, only_decide, tile }

pub spec fn agree(rows: [Row], layout: Layout, evidence: Evidence) -> Bool {
  every input, outcomes in evidence.outcomes {
    only_decide(
      rows,
      layout.point_of(input),
      if outcomes.size == 1 { :always(outcomes[0]) } else { :varies(outcomes) },
    )
  }
}

pub spec fn vary_at(rows: [Row], point: [Value]) -> Bool {
  any row in rows { row.region.covers(point) and row.decision is :varies(_) }
}

// A row only says that the outcome varies if each of its inputs has had several.
pub spec fn vary_with_cause(rows: [Row], layout: Layout, evidence: Evidence) -> Bool {
  every input: Input {
    if layout.inputs.covers(input) and vary_at(rows, layout.point_of(input)) {
      evidence.outcomes.get(input) is some(seen) and seen.size > 1
    }
  }
}

// The observations without a conflict supply each outcome, and `unknown` means that there are none.
pub spec fn is_grounded(decision: Decision, evidence: Evidence) -> Bool {
  match decision {
    :always(outcome) => any input: Input { evidence.has_only_seen(input, outcome) }
    :unknown => every _, seen in evidence.outcomes { seen.size > 1 }
    :varies(_) => true
  }
}

pub spec fn are_grounded(rows: [Row], evidence: Evidence) -> Bool {
  every row in rows { is_grounded(row.decision, evidence) }
}

pub fn fit(layout: Layout, evidence: Evidence) -> List<Row> {
  proved require evidence.is_all_in(layout.inputs)
  claim tile(result, layout.whole) and lie_in(result, layout.whole)
  claim agree(result, layout, evidence) and vary_with_cause(result, layout, evidence)
  claim are_grounded(result, evidence)

  rows = judging.plainest_rows(layout, evidence)
  ordering.in_reading_order(isolating.isolate_conflicts(rows, layout, evidence), layout.whole)
}

pub spec fn fit_the_undisputed(rows: [Row], layout: Layout, evidence: Evidence) -> Bool {
  lie_in(rows, layout.whole)
    and tile(rows, layout.whole)
    and never_vary(rows)
    and are_grounded(rows, evidence)
    and every input, outcomes in evidence.outcomes {
      if outcomes.size == 1 {
        only_decide(rows, layout.point_of(input), :always(outcomes[0]))
      }
    }
}

// The rows for the inputs that have no conflict. `ignored` has the columns of the comparisons that
// they mustn't use.
pub fn merged_rows(layout: Layout, evidence: Evidence, ignored: [Size]) -> List<Row> {
  proved require evidence.is_all_in(layout.inputs)
  claim fit_the_undisputed(result, layout, evidence)

  merging.merge(layout.whole, undisputed_rows(layout, evidence, ignored))
}

fn undisputed_rows(layout: Layout, evidence: Evidence, ignored: [Size]) -> List<Row> {
  proved require evidence.is_all_in(layout.inputs)
  claim lie_in(result, layout.whole)
  claim tile(result, layout.whole) and never_vary(result) and are_grounded(result, evidence)
  claim every input, outcomes in evidence.outcomes {
    if outcomes.size == 1 {
      only_decide(result, layout.point_of(input), :always(outcomes[0]))
    }
  }

  known = undisputed(layout, evidence)
  rows = parts.partition(layout, known, evidence, :guess, ignored).map(part => row_of(part, known))

  // Without this it takes a long search, and an importer has no saved proofs to fall back on.
  prove every sample in known { only_decide(rows, sample.point, :always(sample.outcome)) }

  // This one too.
  prove every sample in known { is_grounded(:always(sample.outcome), evidence) }
  rows
}

fn row_of(part: Part, known: [Sample]) -> Row {
  proved require every member in part.members { member < known.size }

  first = part.members.first() else return Row { region: part.region, decision: :unknown }
  Row { region: part.region, decision: :always(known[first].outcome) }
}

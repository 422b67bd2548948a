// Makes the rows that agree with the evidence.

import ./cuts
import ./evidence { Conflict, Evidence }
import ./merging
import ./parts { Part }
import ./samples { Sample, undisputed }
import ./space { Input, Region }
import ./tables { Decision, Row, lie_in, never_vary, only_decide, rows_covering, tile }

pub spec fn agree(rows: [Row], evidence: Evidence) -> Bool {
  every input, outcomes in evidence.outcomes {
    only_decide(
      rows,
      input,
      if outcomes.size == 1 { :always(outcomes[0]) } else { :varies(outcomes) },
    )
  }
}

pub spec fn vary_at(rows: [Row], input: Input) -> Bool {
  any row in rows { row.region.covers(input) and row.decision is :varies(_) }
}

// A row only says that the outcome varies if each of its inputs has had several.
pub spec fn vary_with_cause(rows: [Row], evidence: Evidence) -> Bool {
  every input: Input {
    if vary_at(rows, input) { evidence.outcomes.get(input) is some(seen) and seen.size > 1 }
  }
}

// The observations without a conflict supply each outcome, and `unknown` means that there are none.
pub spec fn is_grounded(decision: Decision, evidence: Evidence) -> Bool {
  match decision {
    :always(outcome) => any input: Input { evidence.has_only_seen(input, outcome) }
    :unknown => every _, seen in evidence.outcomes { seen.size > 1 }
    :varies(_) => true
  }
}

pub spec fn are_grounded(rows: [Row], evidence: Evidence) -> Bool {
  every row in rows { is_grounded(row.decision, evidence) }
}

pub fn fit(whole: Region, evidence: Evidence) -> List<Row> {
  proved require whole.has_inputs() and evidence.is_all_in(whole)
  claim tile(result, whole) and agree(result, evidence) and vary_with_cause(result, evidence)
  claim are_grounded(result, evidence) and lie_in(result, whole)

  var rows = merging.merge(whole, undisputed_rows(whole, evidence))
  conflicts = evidence.conflicts()
  for done, conflict in conflicts {
    invariant tile(rows, whole) and vary_with_cause(rows, evidence)
    invariant are_grounded(rows, evidence) and lie_in(rows, whole)
    invariant every input, outcomes in evidence.outcomes {
      if outcomes.size == 1 { only_decide(rows, input, :always(outcomes[0])) }
    }

    invariant every earlier in conflicts[..done] {
      only_decide(rows, earlier.input, :varies(earlier.outcomes))
    }

    isolate(edit rows, conflict)
  }

  in_reading_order(rows, whole)
}

fn undisputed_rows(whole: Region, evidence: Evidence) -> List<Row> {
  proved require whole.has_inputs() and evidence.is_all_in(whole)
  claim lie_in(result, whole)
  claim tile(result, whole) and never_vary(result) and are_grounded(result, evidence)
  claim every input, outcomes in evidence.outcomes {
    if outcomes.size == 1 { only_decide(result, input, :always(outcomes[0])) }
  }

  known = undisputed(evidence)
  parts.partition(whole, known, evidence, :guess).map(part => row_of(part, known))
}

// Sorts by where the first field's values start, and then by the second's, and so on.
fn in_reading_order(rows: [Row], whole: Region) -> List<Row> {
  proved require lie_in(rows, whole)
  claim is_permutation(result, rows)

  var keyed = rows.map(row => (starts(row.region, whole), row))
  prove keyed.map(each => each.1) == rows
  keyed.sort_with((a, b) => a.0 < b.0)
  keyed.map(each => each.1)
}

fn starts(region: Region, whole: Region) -> List<Int> {
  proved require region.is_part_of(whole)

  List.filled_by(whole.conditions.size, field => region.start(field, whole))
}

fn row_of(part: Part, known: [Sample]) -> Row {
  proved require every member in part.members { member < known.size }

  first = part.members.first() else return Row { region: part.region, decision: :unknown }
  Row { region: part.region, decision: :always(known[first].outcome) }
}

// Gives a conflict's input a row of its own. The rest of the row that it was in keeps its decision.
fn isolate(edit rows: List<Row>, conflict: Conflict) {
  proved require rows_covering(rows, conflict.input) > 0
  proved require every row in rows { row.region.has_inputs() }
  claim every whole: Region {
    if lie_in(old rows, whole) { lie_in(rows, whole) }
  }

  claim every row in rows {
    row.decision is :varies(_) or any was in old rows { was.decision == row.decision }
  }

  claim every input: Input { rows_covering(rows, input) == rows_covering(old rows, input) }
  claim if rows_covering(old rows, conflict.input) == 1 {
    only_decide(rows, conflict.input, :varies(conflict.outcomes))
  }

  claim every input: Input, kept: Decision {
    if input != conflict.input and only_decide(old rows, input, kept) {
      only_decide(rows, input, kept)
    }
  }

  claim every input: Input {
    if input != conflict.input and vary_at(rows, input) { vary_at(old rows, input) }
  }

  at = rows.find_where(row => row.region.has(conflict.input)) else never
  rows.append(pieces(rows.swap_remove(at), conflict))
}

fn pieces(row: Row, conflict: Conflict) -> List<Row> {
  require row.region.has(conflict.input)

  proved require row.region.has_inputs()
  claim tile(result, row.region) and lie_in(result, row.region)
  claim every piece in result {
    piece.decision == row.decision or piece.decision is :varies(_)
  }

  claim only_decide(result, conflict.input, :varies(conflict.outcomes))
  claim every input: Input {
    if input != conflict.input { only_decide(result, input, row.decision) }
  }

  var found = List<Row>(), around = copy row.region
  while cuts.beside(conflict.input, around) is some(cut) {
    decreases around.breadth()
    invariant around.is_part_of(row.region) and lie_in(found, row.region)

    // `around` closes in on the input.
    invariant around.covers(conflict.input)

    // What's cut off it becomes the other pieces.
    invariant every input: Input {
      rows_covering(found, input) + (if around.covers(input) { 1 } else { 0 })
        == if row.region.covers(input) { 1 } else { 0 }
    }

    (passing, rest) = cut.divide(around)
    (near, far) = if cut.passes(conflict.input) { (passing, rest) } else { (rest, passing) }
    found.push(Row { region: far, decision: row.decision })
    around = near
  }

  found.push(Row { region: around, decision: :varies(conflict.outcomes) })
  found
}

// Makes the rows that agree with the evidence.

import ./cuts
import ./evidence { Conflict, Evidence }
import ./merging
import ./parts { Part }
import ./samples { Sample, undisputed }
import ./space { Region }
import ./tables { Row }

pub fn fit(whole: Region, evidence: Evidence) -> List<Row> {
  known = undisputed(evidence)
  var rows =
    merging.merge(whole, parts.partition(whole, known, :guess).map(part => row_of(part, known)))
  for conflict in evidence.conflicts() { isolate(edit rows, conflict) }
  rows.sort_by(row => reading_order(whole, row.region))
  rows
}

// Sorts by where the first field's values start, and then by the second's, and so on.
fn reading_order(whole: Region, region: Region) -> List<Int> {
  List.filled_by(
    whole.conditions.size,
    field => whole.conditions[field].position(region.conditions[field].first()),
  )
}

fn row_of(part: Part, known: [Sample]) -> Row {
  first = part.members.first() else return Row { region: part.region, decision: :unknown }
  Row { region: part.region, decision: :always(known[first].outcome) }
}

// Gives a conflict's input a row of its own. The rest of the row that it was in keeps its decision.
fn isolate(edit rows: List<Row>, conflict: Conflict) {
  at = rows.find_where(row => row.region.has(conflict.input))
    else panic("the rows cover every input")
  Row { region, decision } = rows.swap_remove(at)
  var around = region
  while cuts.beside(conflict.input, around) is some(cut) {
    (passing, rest) = cut.divide(around)
    (near, far) = if cut.passes(conflict.input) { (passing, rest) } else { (rest, passing) }
    rows.push(Row { region: far, decision })
    around = near
  }

  rows.push(Row { region: around, decision: :varies(conflict.outcomes) })
}

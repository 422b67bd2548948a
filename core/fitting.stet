// Makes the rows that agree with the evidence.

import ./evidence { Evidence }
import ./merging
import ./parts { Part }
import ./samples { Sample, undisputed }
import ./space { Region }
import ./tables { Row }

pub fn fit(whole: Region, evidence: Evidence) -> List<Row> {
  known = undisputed(evidence)
  var rows = merging.merge(whole, parts.partition(whole, known).map(part => row_of(part, known)))
  rows.sort_by(row => reading_order(whole, row.region))
  rows
}

// Sorts by where the first field's values start, and then by the second's, and so on.
fn reading_order(whole: Region, region: Region) -> List<Int> {
  List.filled_by(
    whole.conditions.size,
    field => whole.conditions[field].position(region.conditions[field].first()),
  )
}

fn row_of(part: Part, known: [Sample]) -> Row {
  first = part.members.first() else return Row { region: part.region, decision: :unknown }
  Row { region: part.region, decision: :always(known[first].outcome) }
}

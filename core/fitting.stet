// Makes the rows that agree with the evidence.

import ./evidence { Evidence }
import ./parts { Part }
import ./samples { Sample, undisputed }
import ./space { Region }
import ./tables { Row }

pub fn fit(whole: Region, evidence: Evidence) -> List<Row> {
  known = undisputed(evidence)
  parts.partition(whole, known).map(part => row_of(part, known))
}

fn row_of(part: Part, known: [Sample]) -> Row {
  first = part.members.first() else return Row { region: part.region, decision: :unknown }
  Row { region: part.region, decision: :always(known[first].outcome) }
}

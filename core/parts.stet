// Divides the inputs into parts, until the samples in each part have one outcome.

import ./choosing
import ./cuts { Cut }
import ./samples { Sample }
import ./space { Region }

// A region, and the positions of the samples that are in it.
pub data Part { region: Region, members: List<Size> }

pub fn Part.is_uniform(self, samples: [Sample]) -> Bool {
  @members.all(member => samples[member].outcome == samples[@members[0]].outcome)
}

fn Part.divide(self, cut: Cut, samples: [Sample]) -> (Part, Part) {
  (passing, rest) = cut.divide(@region)
  (
    Part { region: passing, members: @members.filter(at => cut.passes(samples[at].input)) },
    Part { region: rest, members: @members.filter(at => not cut.passes(samples[at].input)) },
  )
}

pub fn partition(whole: Region, samples: [Sample]) -> List<Part> {
  var done = List<Part>()
  var todo: List<Part> = [Part { region: whole, members: List.filled_by(samples.size, at => at) }]
  while todo.pop() is some(part) {
    if part.is_uniform(samples) {
      done.push(part)
      continue
    }

    (passing, rest) = part.divide(choosing.guess_cut(samples, part.members, part.region), samples)
    todo.push(rest)
    todo.push(passing)
  }

  done
}

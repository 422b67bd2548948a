// Divides the inputs into parts, until the samples in each part have one outcome.

import ./boundaries { Boundary }
import ./choosing
import ./cuts { Cut }
import ./samples { Sample, is_uniform }
import ./space { Region }

// A region, the positions of the samples that are in it, and the boundaries between those.
pub data Part { region: Frozen<Region>, members: List<Size>, boundaries: List<Boundary> }

// What to do with a part that has several outcomes, but no boundary to show where they change.
pub type Unexplained = guess | leave_mixed

pub fn partition(whole: Region, samples: [Sample], unexplained: Unexplained) -> List<Part> {
  members: List<Size> = List.filled_by(samples.size, at => at)
  var todo: List<Part> = [
    Part { region: Frozen.of(whole), members, boundaries: boundaries.find_all(whole, samples) },
  ]
  var done = List<Part>()
  while todo.pop() is some(part) {
    if part.next_cut(samples, unexplained) is some(cut) {
      (passing, rest) = cut.divide(part.region)
      todo.push(part.beside(cut, false, rest, samples))
      todo.push(part.beside(cut, true, passing, samples))
    } else {
      done.push(part)
    }
  }

  done
}

fn Part.next_cut(self, samples: [Sample], unexplained: Unexplained) -> Cut? {
  if is_uniform(samples, @members) { return none }
  complete = @boundaries.filter(boundary => boundary.is_complete(@region))
  if not complete.is_empty() {
    return choosing.boundary_cut(samples, @members, @region, complete)
  }

  match unexplained {
    :guess => choosing.guess_cut(samples, @members, @region)
    :leave_mixed => none
  }
}

// The part's share of one side of a cut.
fn Part.beside(self, cut: Cut, passes: Bool, take region: Region, samples: [Sample]) -> Part {
  Part {
    region: Frozen.of(region),
    members: @members.filter(member => cut.passes(samples[member].input) == passes),
    boundaries: @boundaries.filter_map(boundary => boundary.beside(cut, passes, samples)),
  }
}

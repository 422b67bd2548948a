// Divides the inputs into parts, until the samples in each part have one outcome.

import ./boundaries { Boundary }
import ./choosing
import ./cuts { Cut }
import ./samples { Sample, is_uniform, share_an_outcome }
import ./space { Input, Region }

// A region, the positions of the samples that are in it, and the boundaries between those.
pub data Part { region: Frozen<Region>, members: List<Size>, boundaries: List<Boundary> }

pub spec fn Part.lists_its_samples(self, samples: [Sample]) -> Bool {
  every at, sample in samples {
    if @region.covers(sample.input) { @members.has(at) }
  }
}

pub spec fn parts_covering(parts: [Part], input: Input) -> Int {
  parts.count(part => part.region.covers(input))
}

// What to do with a part that has several outcomes, but no boundary to show where they change.
pub type Unexplained = guess | leave_mixed

pub fn partition(whole: Region, samples: [Sample], unexplained: Unexplained) -> List<Part> {
  claim every input: Input {
    parts_covering(result, input) == if whole.covers(input) { 1 } else { 0 }
  }

  claim every part in result { part.lists_its_samples(samples) }
  claim if unexplained == :guess {
    every part in result { share_an_outcome(samples, part.members) }
  }

  members: List<Size> = List.filled_by(samples.size, at => at)
  var todo: List<Part> = [
    Part { region: Frozen.of(whole), members, boundaries: boundaries.find_all(whole, samples) },
  ]
  var done = List<Part>()
  while todo.pop() is some(part) {
    invariant every input: Input {
      parts_covering(done, input) + parts_covering(todo, input)
        == if whole.covers(input) { 1 } else { 0 }
    }

    invariant every each in todo { each.lists_its_samples(samples) }
    invariant every each in done { each.lists_its_samples(samples) }
    invariant if unexplained == :guess {
      every each in done { share_an_outcome(samples, each.members) }
    }

    if part.next_cut(samples, unexplained) is some(cut) {
      (passing, rest) = cut.divide(part.region)
      todo.push(part.beside(cut, false, rest, samples))
      todo.push(part.beside(cut, true, passing, samples))
    } else {
      done.push(part)
    }
  }

  done
}

fn Part.next_cut(self, samples: [Sample], unexplained: Unexplained) -> Cut? {
  claim if result is none and unexplained == :guess { share_an_outcome(samples, @members) }

  if is_uniform(samples, @members) { return none }
  complete = @boundaries.filter(boundary => boundary.is_complete(@region))
  if not complete.is_empty() {
    return choosing.boundary_cut(samples, @members, @region, complete)
  }

  match unexplained {
    :guess => choosing.guess_cut(samples, @members, @region)
    :leave_mixed => none
  }
}

// The part's share of one side of a cut.
fn Part.beside(self, cut: Cut, passes: Bool, take region: Region, samples: [Sample]) -> Part {
  Part {
    region: Frozen.of(region),
    members: @members.filter(member => cut.passes(samples[member].input) == passes),
    boundaries: @boundaries.filter_map(boundary => boundary.beside(cut, passes, samples)),
  }
}

// The observations that the table is learned from.

import ./evidence { Evidence }
import ./layouts { Layout, Point }
import ./space { Input, Region, Value }

// The point of an input that has given just one outcome. The label numbers that outcome, for
// counting.
pub data Sample { point: Point, outcome: Text, label: Size }

// Labels stand for outcomes, and no point has two outcomes.
pub spec fn are_consistent(samples: [Sample]) -> Bool {
  every a in samples {
    every b in samples {
      (a.label == b.label) == (a.outcome == b.outcome)
        and (a.point != b.point or a.label == b.label)
    }
  }
}

pub spec fn are_all_in(samples: [Sample], region: Region) -> Bool {
  every sample in samples { region.covers(sample.point) }
}

// Each member is the position of a sample that's in the region.
pub spec fn are_in(samples: [Sample], members: [Size], region: Region) -> Bool {
  every member in members {
    member < samples.size and region.covers(samples[member].point)
  }
}

pub spec fn value_of(samples: [Sample], member: Size, column: Size) -> Value? {
  if member < samples.size and column < samples[member].point.size {
    samples[member].point[column]
  } else {
    none
  }
}

pub spec fn are_numbers(samples: [Sample], members: [Size], column: Size) -> Bool {
  every member in members { value_of(samples, member, column) is some(:number(_)) }
}

pub spec fn are_names(samples: [Sample], members: [Size], column: Size) -> Bool {
  every member in members { value_of(samples, member, column) is some(:category(_)) }
}

pub spec fn Sample.was_seen(self, layout: Layout, evidence: Evidence) -> Bool {
  any input: Input {
    @point == layout.point_of(input) and evidence.has_only_seen(input, @outcome)
  }
}

// Leaves out the conflicts, which say nothing reliable about the inputs around them.
pub fn undisputed(layout: Layout, evidence: Evidence) -> List<Sample> {
  proved require evidence.is_all_in(layout.inputs)
  claim are_consistent(result) and are_all_in(result, layout.whole)
  claim every sample in result { sample.was_seen(layout, evidence) }
  claim every input, outcomes in evidence.outcomes {
    if outcomes.size == 1 {
      any sample in result {
        sample.point == layout.point_of(input) and sample.outcome == outcomes[0]
      }
    }
  }

  var samples = List<Sample>(), labels = Map<Text, Size>()
  for input, outcomes in evidence.outcomes {
    invariant every sample in samples {
      labels.get(sample.outcome) == sample.label and sample.was_seen(layout, evidence)
    }

    invariant every _, label in labels { label < labels.size }
    invariant every a: Text, b: Text {
      if labels.has(a) and labels.get(a) == labels.get(b) { a == b }
    }

    [outcome] = outcomes else continue
    label = labels.get_or_insert(outcome, labels.size)
    samples.push(Sample { point: layout.point(input), outcome, label })
  }

  samples
}

// Whether the samples at these positions all have the same outcome.
pub fn is_uniform(samples: [Sample], members: [Size]) -> Bool {
  proved require every member in members { member < samples.size }
  claim result == share_an_outcome(samples, members)

  members.all(member => samples[member].outcome == samples[members[0]].outcome)
}

pub spec fn share_an_outcome(samples: [Sample], members: [Size]) -> Bool {
  every member in members {
    samples.get(member)?.outcome == samples.get(members[0])?.outcome
  }
}

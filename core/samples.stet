// The observations that the table is learned from.

import ./evidence { Evidence }
import ./space { Input }

// An input that has given just one outcome. The label numbers that outcome, for counting.
pub data Sample { input: Input, outcome: Text, label: Size }

// Leaves out the conflicts, which say nothing reliable about the inputs around them.
pub fn undisputed(evidence: Evidence) -> List<Sample> {
  claim every input, outcomes in evidence.outcomes {
    if outcomes.size == 1 {
      any sample in result { sample.input == input and sample.outcome == outcomes[0] }
    }
  }

  var samples = List<Sample>(), labels = Map<Text, Size>()
  for input, outcomes in evidence.outcomes {
    [outcome] = outcomes else continue
    label = labels.get_or_insert(outcome, labels.size)
    samples.push(Sample { input, outcome, label })
  }

  samples
}

// Whether the samples at these positions all have the same outcome.
pub fn is_uniform(samples: [Sample], members: [Size]) -> Bool {
  claim if result { share_an_outcome(samples, members) }

  members.all(member => samples[member].outcome == samples[members[0]].outcome)
}

pub spec fn share_an_outcome(samples: [Sample], members: [Size]) -> Bool {
  every member in members {
    samples.get(member)?.outcome == samples.get(members[0])?.outcome
  }
}

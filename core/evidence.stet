// What the old code has been asked, and what it has answered.

import ./space { Input, Region, Value }

pub data Observation { input: Input, outcome: Text }

// An input that gave different outcomes, so the old code depends on something besides the fields.
// The outcomes are in the order that they were first seen.
pub data Conflict { input: Input, outcomes: List<Text> }

pub type Evidence {
  pub readonly outcomes: Map<Input, List<Text>>,
  pub readonly proposed: Set<Input>,
}
  claim every _, seen in @outcomes { seen.size > 0 and has_no_repeats(seen) }

spec fn has_no_repeats(seen: [Text]) -> Bool {
  every i in 0..seen.size {
    every j in 0..i { seen[i] != seen[j] }
  }
}

pub spec fn Evidence.has_seen(self, input: Input, outcome: Text) -> Bool {
  @outcomes.get(input) is some(seen) and seen.has(outcome)
}

pub spec fn Evidence.has_only_seen(self, input: Input, outcome: Text) -> Bool {
  @outcomes.get(input) is some(seen) and seen.size == 1 and seen[0] == outcome
}

pub spec fn Evidence.has_tried(self, input: Input) -> Bool {
  @proposed.has(input) or @outcomes.has(input)
}

pub spec fn Evidence.is_all_in(self, region: Region) -> Bool {
  every input, _ in @outcomes { region.covers(input) }
}

pub fn Evidence.new() -> Evidence { Evidence { outcomes: Map(), proposed: Set() } }

pub fn Evidence.is_untried(self, input: [Value]) -> Bool {
  not @proposed.has(input) and not @outcomes.has(input)
}

// Returns none if the input has no answer yet, or has a conflict.
pub fn Evidence.sole_outcome(self, input: [Value]) -> Str? {
  [outcome] = try @outcomes.get(input) else return none
  outcome
}

pub fn Evidence.note_proposal(edit self, take input: Input) { @proposed.add(input) }

pub fn Evidence.add(edit self, input: [Value], outcome: Str) {
  @outcomes.get_or_insert(copy input, []).push_unique(outcome)
}

// Returns whether it had that answer. The others keep their order.
pub fn Evidence.remove(edit self, input: [Value], outcome: Str) -> Bool {
  claim result == (old self).has_seen(input, outcome)
  claim every other: Input, answer: Text {
    @has_seen(other, answer)
      == ((old self).has_seen(other, answer) and not (other == input and answer == outcome))
  }

  claim every other: Input {
    other == input or @outcomes.get(other) == (old @outcomes).get(other)
  }

  claim identical(@proposed, old @proposed) and (result or identical(self, old self))

  seen = @outcomes.get(input) else return false
  at = seen.find(outcome) else return false
  if seen.size == 1 {
    @outcomes.retain((other, _) => other != input)
  } else {
    @outcomes[input].remove(at)
  }

  true
}

// Every distinct observation, in the order that their inputs were first seen.
pub fn Evidence.observations(self) -> List<Observation> {
  claim every seen: Observation { result.has(seen) == @has_seen(seen.input, seen.outcome) }
  claim result.all_distinct(seen => seen)

  var found = List<Observation>()
  for input, outcomes in @outcomes {
    invariant every seen: Observation {
      found.has(seen) == (@has_seen(seen.input, seen.outcome) and not _rest.has(seen.input))
    }

    found.append(outcomes.map(outcome => Observation { input, outcome }))
  }

  found
}

pub fn Evidence.conflicts(self) -> List<Conflict> {
  claim result.all_distinct(conflict => conflict.input)
  claim every conflict in result {
    conflict.outcomes.size > 1 and @outcomes.get(conflict.input) == conflict.outcomes
  }

  claim every input, outcomes in @outcomes {
    if outcomes.size > 1 {
      any conflict in result { conflict.input == input }
    }
  }

  var found = List<Conflict>()
  for input, outcomes in @outcomes {
    if outcomes.size > 1 { found.push(Conflict { input, outcomes }) }
  }

  found
}

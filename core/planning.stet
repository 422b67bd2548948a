// Decides which input is most worth running next.

import random { Rng }
import ./evidence { Evidence }
import ./exploring
import ./space { Input, Region }

// After this many random inputs that were all tried before, few are likely to be left.
const random_attempts = 16

pub type Planner {
  whole: Region,
  rng: Rng,
  cursor: Input?,  // Every input before this one has been tried. It's none once they all have.
}

pub fn Planner.new(take whole: Region, random_seed: u64) -> Planner {
  cursor = whole.conditions.map(condition => condition.first())
  Planner { whole, rng: random.new(random_seed), cursor }
}

// Returns an input that's neither proposed nor answered, or none if there's no such input.
pub fn Planner.next(edit self, evidence: Evidence) -> Input? {
  for _ in 0..random_attempts {
    input = exploring.random_input(@whole, edit @rng)
    if evidence.is_untried(input) { return input }
  }

  @first_untried(evidence)
}

fn Planner.first_untried(edit self, evidence: Evidence) -> Input? {
  loop {
    input = try @cursor
    if evidence.is_untried(input) { return input }
    @cursor = exploring.next_in_order(@whole, input)
  }
}

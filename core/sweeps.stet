// Tries each name of a category, with the other fields held still.

import ./evidence { Evidence }
import ./space { Input, Value }

pub type Sweep {
  line: Set<Input> = Set(),  // One input for each name.
  pub readonly ahead: Deque<Input> = Deque(),  // Those that it has yet to reach.
  busy_at: Size = 0,  // The number of proposals when it began, or when it last got an answer.
}

pub fn Sweep.new(take line: List<Input>, evidence: Evidence) -> Sweep {
  claim every input in result.ahead { (old line).has(input) }

  var sweep = Sweep { line: Set.of(line), busy_at: evidence.proposed.size }
  for input in take line { sweep.ahead.push_back(input) }
  sweep
}

// Returns none once each name has been tried.
pub fn Sweep.next(edit self, evidence: Evidence) -> Input? {
  while @ahead.pop_front() is some(input) {
    if evidence.is_untried(input) { return input }
  }

  none
}

pub fn Sweep.note_answer(edit self, input: [Value], evidence: Evidence) {
  if @line.has(input) { @busy_at = evidence.proposed.size }
}

// The evidence has just lost one of this input's answers. The sweep ends, unless two names still
// have different outcomes.
pub fn Sweep.note_withdrawal(edit self, input: [Value], evidence: Evidence) {
  if not @ahead.is_empty() and @line.has(input) and not @is_called_for(evidence) { @ahead.clear() }
}

fn Sweep.is_called_for(self, evidence: Evidence) -> Bool {
  var first: Str? = none
  for input in @line {
    outcome = evidence.sole_outcome(input) else continue
    if first is some(other) and other != outcome { return true }
    first = outcome
  }

  false
}

// Whether it has had nothing to ask or to hear since there were this many proposals.
pub fn Sweep.was_over_by(self, proposals: Size) -> Bool {
  @ahead.is_empty() and @busy_at <= proposals
}

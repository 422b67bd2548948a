// The leads that the planner has yet to finish. A lead starts on the agenda. Once it has asked a
// question it waits, and when that's answered it's ready to go on.

import ./leads { Lead }
import ./space { Input, Region, Value }

pub type Backlog {
  agenda: Deque<Lead> = Deque(),
  waiting: Map<Input, Lead> = Map(),  // By the question that they've asked.
  ready: Deque<Lead> = Deque(),
}

pub fn Backlog.new() -> Backlog { Backlog {} }

pub spec fn Backlog.stays_in(self, region: Region) -> Bool {
  (every lead in @agenda { lead.region.is_part_of(region) })
    and (every _, lead in @waiting { lead.region.is_part_of(region) })
    and every lead in @ready { lead.region.is_part_of(region) }
}

// How many leads it can hand out before there's another answer.
pub spec fn Backlog.available(self) -> Int { @agenda.size + @ready.size }

pub fn Backlog.has_agenda(self) -> Bool { not @agenda.is_empty() }

pub fn Backlog.has_ready(self) -> Bool { not @ready.is_empty() }

// The leads that have been started are kept.
pub fn Backlog.replace_agenda(edit self, take found: List<Lead>) {
  @agenda.clear()
  for lead in take found { @agenda.push_back(lead) }
}

pub fn Backlog.next_on_agenda(edit self) -> Lead? { @agenda.pop_front() }

pub fn Backlog.next_ready(edit self) -> Lead? { @ready.pop_front() }

pub fn Backlog.wait_for(edit self, question: Input, take lead: Lead) { @waiting[question] = lead }

// Returns whether a lead was waiting for this input's answer.
pub fn Backlog.note_answer(edit self, input: [Value]) -> Bool {
  @ready.push_back(@waiting.swap_remove(input) else return false)
  true
}

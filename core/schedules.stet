// Decides when the planner should make a new draft.

import ./evidence { Evidence }

// A new draft takes a pass over all the answers, so it waits until they've grown by one part in
// this many. That keeps a long study from taking quadratic time. When there's news, only the
// proposals since the last lull count, or many seeds or a long quiet spell would delay it.
const growth_between_drafts = 32

pub type Schedule {
  answers_at_draft: Size = 0,   // Less one for each withdrawal since.
  proposals_at_lull: Size = 0,  // A lull is a draft that led to no news.
  // There's been a boundary, a counterexample or a withdrawal since the draft.
  pub readonly has_news: Bool = false,
}

pub fn Schedule.new() -> Schedule { Schedule {} }

pub spec fn Schedule.is_up_to_date(self, evidence: Evidence) -> Bool {
  @answers_at_draft == evidence.outcomes.size
}

// Without news, the old draft serves for as long as it has leads left to start.
pub fn Schedule.is_due(self, evidence: Evidence, has_leads_left: Bool) -> Bool {
  growth = evidence.outcomes.size - @answers_at_draft
  if @has_news {
    growth > 0 and growth > (evidence.proposed.size - @proposals_at_lull) / growth_between_drafts
  } else {
    not has_leads_left and growth > @answers_at_draft / growth_between_drafts
  }
}

pub fn Schedule.note_news(edit self) { @has_news = true }

pub fn Schedule.note_withdrawal(edit self) {
  @has_news = true

  // Otherwise the next draft would wait until the answers had grown back.
  if @answers_at_draft > 0 { @answers_at_draft -= 1 }
}

pub fn Schedule.note_draft(edit self, evidence: Evidence) {
  @answers_at_draft = evidence.outcomes.size
  if not @has_news { @proposals_at_lull = evidence.proposed.size }
  @has_news = false
}

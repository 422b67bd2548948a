// Decides which input is most worth running next. In order, the planner:
//
// 1. goes on with a lead whose question has been answered,
// 2. tries the next name in its sweep of a category,
// 3. makes a new draft if one is due, and resumes an earlier study if it has only seeds so far,
// 4. tries a random input, if a lead has just made a discovery,
// 5. retraces the earlier study's latest answers, if it has just resumed,
// 6. starts a lead that the draft suggests,
// 7. tries a random input,
// 8. and takes the first input that's untried, if the random ones were all tried before.

import random { Rng }
import ./backlogs { Backlog }
import ./cursors { Cursor }
import ./drafts { Draft }
import ./evidence { Evidence }
import ./layouts { Layout }
import ./leads { Lead, Turn }
import ./resuming { Retrace }
import ./schedules { Schedule }
import ./space { Input, Value }
import ./sweeps { Sweep }

// After this many random inputs that were all tried before, few are likely to be left.
const random_attempts = 16

pub type Planner {
  pub readonly layout: Layout,
  rng: Rng,
  draft: Draft,
  schedule: Schedule = Schedule.new(),
  limits: List<List<Int>>,  // The thresholds that have been found in each field.
  backlog: Backlog = Backlog.new(),
  sweep: Sweep? = none,  // The latest one, which may be over.
  is_random_due: Bool = false,
  retrace: Retrace? = none,
  cursor: Cursor,
}
  // Nothing that could become a proposal is outside the fields.
  claim @limits.size == @layout.inputs.conditions.size and @draft.layout == @layout
  claim @backlog.stays_in(@layout.inputs) and @cursor.inputs == @layout.inputs
  claim if @retrace is some(retrace) { retrace.suits(@draft) }
  claim if @sweep is some(sweep) {
    every input in sweep.ahead { @layout.inputs.covers(input) }
  }

pub spec fn Planner.has_skipped_nothing(self, evidence: Evidence) -> Bool {
  @cursor.has_skipped_nothing(evidence)
}

pub fn Planner.new(take layout: Layout, random_seed: u64) -> Planner {
  proved require every condition in layout.inputs.conditions { condition.has_no_repeats() }
  claim result.layout == old layout
    and every evidence: Evidence { result.has_skipped_nothing(evidence) }

  Planner {
    layout,
    rng: random.new(random_seed),
    draft: Draft.new(layout, Evidence.new()),
    limits: layout.inputs.conditions.map(_ => List<Int>()),
    cursor: Cursor.new(layout.inputs),
  }
}

pub fn Planner.note_answer(edit self, input: [Value], outcome: Str, evidence: Evidence) {
  proved require @layout.inputs.covers(input)

  @retrace = none
  if edit @sweep is some(sweep) { sweep.note_answer(input, evidence) }
  was_awaited = @backlog.note_answer(input)
  if not was_awaited and not @schedule.has_news and @draft.is_surprised_by(input, outcome) {
    @schedule.note_news()
  }
}

// The evidence has just lost one of this input's answers.
pub fn Planner.note_withdrawal(edit self, input: [Value], evidence: Evidence) {
  claim @layout == old @layout
  claim if evidence.is_untried(input) {
    @has_skipped_nothing(evidence)
  } else {
    @cursor == old @cursor
  }

  @schedule.note_withdrawal()
  if edit @sweep is some(sweep) { sweep.note_withdrawal(input, evidence) }
  if evidence.is_untried(input) { @cursor.rewind() }
}

// Returns an input that's neither proposed nor answered, or none if there's no such input.
pub fn Planner.next(edit self, evidence: Evidence) -> Input? {
  proved require evidence.is_all_in(@layout.inputs)
  proved require @has_skipped_nothing(evidence)
  claim if result is some(input) { evidence.is_untried(input) and @layout.inputs.covers(input) }
  claim if result is none {
    every input: Input {
      if @layout.inputs.covers(input) { evidence.has_tried(input) }
    }
  }

  claim @layout == old @layout and @has_skipped_nothing(evidence)

  var attempts = 0
  while attempts < random_attempts {
    // A pass uses up an attempt or a lead. A new draft adds leads, but there's at most one.
    decreases (
      random_attempts - attempts,
      if @schedule.is_up_to_date(evidence) { 0 } else { 1 },
      @turns_left(),
    )

    // A bisection takes one run from each batch, so it shouldn't wait for a sweep to fill many.
    if not @backlog.has_ready() {
      if edit @sweep is some(sweep) and sweep.next(evidence) is some(input) { return input }
      if @schedule.is_due(evidence, @backlog.has_agenda()) {
        if resuming.is_resuming(evidence) { @resume(evidence) } else { @redraft(evidence) }
      }
    }

    lead = match take @next_turn(evidence) {
      :follow(chosen) => chosen
      :explore => {
        attempts += 1
        @draft.random_lead(edit @rng)
      }
    }

    if @follow(lead, evidence) is some(input) { return input }
  }

  @cursor.first_untried(evidence)
}

spec fn Planner.turns_left(self) -> Int {
  @backlog.available() + if @retrace is some(retrace) { retrace.members.size } else { 0 }
}

fn Planner.next_turn(edit self, evidence: Evidence) -> Turn {
  claim result.stays_in(@layout.inputs)
  claim result is :explore or @turns_left() < (old self).turns_left()

  if @backlog.next_ready() is some(lead) { return :follow(lead) }

  // Discoveries never end if the old code does arithmetic, so without a random input after each,
  // the rest of its inputs would go unexplored.
  if replace(edit @is_random_due, false) { return :explore }
  if edit @retrace is some(retrace) and retrace.next(@draft, evidence) is some(turn) { return turn }
  if @backlog.next_on_agenda() is some(lead) { :follow(lead) } else { :explore }
}

fn Planner.redraft(edit self, evidence: Evidence) {
  proved require evidence.is_all_in(@layout.inputs)
  claim @schedule.is_up_to_date(evidence)

  @retrace = none
  @draft = Draft.new(@layout, evidence)
  @schedule.note_draft(evidence)
  @backlog.replace_agenda(@draft.leads(edit @rng))
}

fn Planner.resume(edit self, evidence: Evidence) {
  proved require evidence.is_all_in(@layout.inputs)
  claim @schedule.is_up_to_date(evidence)

  resuming.reseed(edit @rng, evidence)
  @redraft(evidence)
  @limits = resuming.known_limits(@draft)
  @retrace = Retrace.new(@draft)
}

// Returns the lead's next question, or none if it has ended.
fn Planner.follow(edit self, take start: Lead, evidence: Evidence) -> Input? {
  proved require start.region.is_part_of(@layout.inputs)
  claim if result is some(input) { evidence.is_untried(input) and @layout.inputs.covers(input) }
  claim @layout == old @layout

  var lead = start
  match take lead.advance(evidence, @limits, edit @rng) {
    :ask(input) => {
      @backlog.wait_for(input, lead)
      return input
    }

    // In a batch, many leads find the same grouping, and one sweep does for them all. If this one
    // found another, the next draft will take it up again.
    :sweep(line) => if not @has_swept_since(lead.first_asked_at else evidence.proposed.size) {
      @sweep = Sweep.new(line, evidence)
    }
    :threshold(field, limit) => @limits[field].push_unique(limit)
    :blocked => {}  // The next draft can take it up again, once other leads have had a turn.
    :dead_end => return none
  }

  @schedule.note_news()
  @is_random_due = true
  none
}

fn Planner.has_swept_since(self, proposals: Size) -> Bool {
  @sweep is some(sweep) and not sweep.was_over_by(proposals)
}

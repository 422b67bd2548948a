// Decides which input is most worth running next. In order, it finishes the leads that it has
// started, sweeps a category, starts the leads that its draft suggests, and explores at random.

import random { Rng }
import ./backlogs { Backlog }
import ./cursors { Cursor }
import ./evidence { Evidence }
import ./drafts { Draft }
import ./layouts { Layout }
import ./leads { Lead }
import ./schedules { Schedule }
import ./space { Input, Value }
import ./sweeps { Sweep }

// After this many random inputs that were all tried before, few are likely to be left.
const random_attempts = 16

// A resumed study looks this far back for the leads that were under way, so it covers a batch of
// this size. Each takes a pass over the answers.
const answers_to_retrace = 100

pub type Planner {
  pub readonly layout: Layout,
  rng: Rng,
  draft: Draft,
  schedule: Schedule = Schedule.new(),
  is_random_due: Bool = false,
  limits: List<List<Int>>,  // The thresholds that have been found in each field.
  backlog: Backlog = Backlog.new(),
  sweep: Sweep? = none,        // The latest one, which may be over.
  retracing: List<Size> = [],  // The draft's latest samples, if it was made from seeds alone.
  cursor: Cursor,
}
  // Nothing that could become a proposal is outside the fields.
  claim @limits.size == @layout.inputs.conditions.size and @draft.layout == @layout
  claim @backlog.stays_in(@layout.inputs)
  claim if @sweep is some(sweep) {
    every input in sweep.ahead { @layout.inputs.covers(input) }
  }

  claim every member in @retracing { @draft.has_sample(member) }
  claim @cursor.inputs == @layout.inputs

pub spec fn Planner.has_skipped_nothing(self, evidence: Evidence) -> Bool {
  @cursor.has_skipped_nothing(evidence)
}

pub fn Planner.new(take layout: Layout, random_seed: u64) -> Planner {
  proved require every condition in layout.inputs.conditions { condition.has_no_repeats() }
  claim result.layout == old layout
    and every evidence: Evidence { result.has_skipped_nothing(evidence) }

  Planner {
    layout,
    rng: random.new(random_seed),
    draft: Draft.new(layout, Evidence.new()),
    limits: layout.inputs.conditions.map(_ => List<Int>()),
    cursor: Cursor.new(layout.inputs),
  }
}

pub fn Planner.note_answer(edit self, input: [Value], outcome: Str, evidence: Evidence) {
  proved require @layout.inputs.covers(input)

  @retracing.clear()  // The earlier study's last batch was presumably no larger than this one.
  if edit @sweep is some(sweep) { sweep.note_answer(input, evidence) }
  was_awaited = @backlog.note_answer(input)
  if not was_awaited and not @schedule.has_news and @draft.is_surprised_by(input, outcome) {
    @schedule.note_news()
  }
}

// The evidence has just lost one of this input's answers.
pub fn Planner.note_withdrawal(edit self, input: [Value], evidence: Evidence) {
  claim @layout == old @layout
  claim if evidence.is_untried(input) {
    @has_skipped_nothing(evidence)
  } else {
    @cursor == old @cursor
  }

  @schedule.note_withdrawal()
  if edit @sweep is some(sweep) { sweep.note_withdrawal(input, evidence) }
  if evidence.is_untried(input) { @cursor.rewind() }
}

// Returns an input that's neither proposed nor answered, or none if there's no such input.
pub fn Planner.next(edit self, evidence: Evidence) -> Input? {
  proved require evidence.is_all_in(@layout.inputs)
  proved require @has_skipped_nothing(evidence)
  claim if result is some(input) { evidence.is_untried(input) and @layout.inputs.covers(input) }
  claim if result is none {
    every input: Input {
      if @layout.inputs.covers(input) { evidence.has_tried(input) }
    }
  }

  claim @layout == old @layout and @has_skipped_nothing(evidence)

  var attempts = 0
  while attempts < random_attempts {
    // A pass uses up an attempt or a lead. A new draft adds leads, but there's at most one.
    decreases (
      random_attempts - attempts,
      if @schedule.is_up_to_date(evidence) { 0 } else { 1 },
      @backlog.available() + @retracing.size,
    )

    // A bisection takes one run from each batch, so it shouldn't wait for a sweep to fill many.
    if not @backlog.has_ready() {
      if edit @sweep is some(sweep) and sweep.next(evidence) is some(input) { return input }
      if @schedule.is_due(evidence, @backlog.has_agenda()) { @redraft(evidence) }
    }

    lead = @backlog.next_ready() else @next_on_agenda(evidence) else {
      attempts += 1
      @draft.random_lead(edit @rng)
    }

    if @follow(lead, evidence) is some(input) { return input }
  }

  @cursor.first_untried(evidence)
}

// Returns none when it's time for a random lead. One follows each discovery, since those never end
// if the old code does arithmetic, and the rest of its inputs would then go unexplored.
fn Planner.next_on_agenda(edit self, evidence: Evidence) -> Lead? {
  if replace(edit @is_random_due, false) { return none }

  // A resumed study does what an unbroken one would have done after each of the latest answers.
  if @retracing.pop() is some(member) {
    if @draft.pins_threshold(member, evidence) { return none }
    if @draft.lead_from(member) is some(lead) { return lead }
  }

  @backlog.next_on_agenda()
}

fn Planner.redraft(edit self, evidence: Evidence) {
  proved require evidence.is_all_in(@layout.inputs)

  @retracing.clear()
  @draft = Draft.new(@layout, evidence)
  @schedule.note_draft(evidence)
  if evidence.proposed.is_empty() { @resume(evidence) }
  @backlog.replace_agenda(@draft.leads(edit @rng))
}

// The seeds may be the answers of an earlier study with the same random seed, so this works out
// what that one knew, and takes random inputs that it didn't.
fn Planner.resume(edit self, evidence: Evidence) {
  @rng = random.stream(@rng.next(), evidence.outcomes.size)
  @limits = @draft.limits()
  @retracing = @draft.latest(answers_to_retrace)
}

// Returns the lead's next question, or none if it has ended.
fn Planner.follow(edit self, take start: Lead, evidence: Evidence) -> Input? {
  proved require start.region.is_part_of(@layout.inputs)
  claim if result is some(input) { evidence.is_untried(input) and @layout.inputs.covers(input) }
  claim @layout == old @layout

  var lead = start
  match take lead.advance(evidence, @limits, edit @rng) {
    :ask(input) => {
      @backlog.wait_for(input, lead)
      return input
    }

    // In a batch, many leads find the same grouping, and one sweep does for them all. If this one
    // found another, the next draft will take it up again.
    :sweep(line) => if not @has_swept_since(lead.first_asked_at else evidence.proposed.size) {
      @sweep = Sweep.new(line, evidence)
    }
    :threshold(field, limit) => @limits[field].push_unique(limit)
    :blocked => {}  // The next draft can take it up again, once other leads have had a turn.
    :dead_end => return none
  }

  @schedule.note_news()
  @is_random_due = true
  none
}

fn Planner.has_swept_since(self, proposals: Size) -> Bool {
  @sweep is some(sweep) and not sweep.was_over_by(proposals)
}

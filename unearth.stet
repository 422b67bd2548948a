// Recovers a readable rule table from decision code that can only be called.

pub module

// A panic or an endless loop would lose all of a study's runs.
must not panic
must terminate

import ./core/comparisons as comparing
import ./core/evidence { Evidence }
import ./core/formulas
import ./core/gaps
import ./core/layouts
import ./core/planning { Planner }
import ./core/reports
import ./core/space
import ./core/tables

pub type Field = space.Field
pub type Value = space.Value
pub type Input = space.Input
pub type Point = layouts.Point
pub type Condition = space.Condition
pub type Region = space.Region
pub type BadField = space.BadField
pub type BadInput = space.BadInput
pub type Comparison = comparing.Comparison
pub type Operation = formulas.Operation
pub type BadComparison = comparing.BadComparison
pub type Fault = comparing.Fault
pub type Observation = evidence.Observation
pub type Conflict = evidence.Conflict
pub type Decision = tables.Decision
pub type Row = tables.Row
pub type Table = tables.Table
pub type Gap = gaps.Gap
pub type Reason = gaps.Reason
pub type Report = reports.Report

// One attempt to recover a table. It never calls the old code itself.
pub type Study {
  pub readonly fields: List<Field>,
  pub readonly comparisons: List<Comparison>,
  pub readonly budget: Size,
  evidence: Evidence,
  planner: Planner,
}
  claim @evidence.proposed.size <= @budget
  claim space.are_valid(@fields) and comparing.are_valid(@fields, @comparisons)
  claim comparing.is_laid_out(@planner.layout, @fields, @comparisons)
  claim @planner.has_skipped_nothing(@evidence)
  claim every input, _ in @evidence.outcomes { @allows(input) }

pub spec fn Study.allows(self, input: [Value]) -> Bool {
  input.size == @fields.size and every at, field in @fields { field.values.allows(input[at]) }
}

pub spec fn Study.has_conflict(self, input: Input) -> Bool {
  any first: Text, second: Text {
    first != second and @has_seen(input, first) and @has_seen(input, second)
  }
}

pub spec fn Study.has_proposed(self, input: Input) -> Bool { @evidence.proposed.has(input) }

pub spec fn Study.has_seen(self, input: Input, outcome: Text) -> Bool {
  @evidence.has_seen(input, outcome)
}

pub spec fn Study.has_tried_all(self) -> Bool {
  every input: Input {
    if @allows(input) {
      @has_proposed(input) or any outcome: Text { @has_seen(input, outcome) }
    }
  }
}

// The budget is the most inputs that will be proposed. The same calls always lead to the same
// proposals, and another random_seed explores in another order.
pub fn Study.new(take fields: List<Field>, budget: Size, random_seed: u64 = 0) -> Study
    fails BadField {
  claim succeeds
    == (old fields.all_distinct(field => field.name)
      and every field in old fields { field.values.has_values() and field.values.has_no_repeats() })

  claim if succeeds {
    result.budget_left() == budget and result.fields == old fields and result.comparisons == []
  }

  claim if succeeds {
    every input: Input, outcome: Text {
      not result.has_seen(input, outcome) and not result.has_proposed(input)
    }
  }

  space.check_fields(fields)
  Study.checked(fields, [], budget, random_seed)
}

// The same as `new`, with comparisons that the old code may be making. Each is a column of the
// table, after the fields.
pub fn Study.with_comparisons(
  take fields: List<Field>,
  take comparisons: List<Comparison>,
  budget: Size,
  random_seed: u64 = 0,
) -> Study fails BadField | BadComparison {
  claim succeeds
    == (space.are_valid(old fields) and comparing.are_valid(old fields, old comparisons))
  claim if succeeds {
    result.budget_left() == budget
      and result.fields == old fields
      and result.comparisons == old comparisons
  }

  claim if succeeds {
    every input: Input, outcome: Text {
      not result.has_seen(input, outcome) and not result.has_proposed(input)
    }
  }

  space.check_fields(fields)
  comparing.check(fields, comparisons)
  Study.checked(fields, comparisons, budget, random_seed)
}

fn Study.checked(
  take fields: List<Field>,
  take comparisons: List<Comparison>,
  budget: Size,
  random_seed: u64,
) -> Study {
  proved require space.are_valid(fields) and comparing.are_valid(fields, comparisons)

  planner = Planner.new(comparing.layout(fields, comparisons), random_seed)
  Study { fields, comparisons, budget, evidence: Evidence.new(), planner }
}

// Returns an input to run, which has never been proposed and has no answer. Returns none when the
// budget is spent, or there's no such input.
pub fn Study.propose(edit self) -> Input? {
  claim if result is some(input) { @allows(input) }
  claim if result is some(input) {
    not (old self).has_proposed(input) and every outcome: Text { not @has_seen(input, outcome) }
  }

  claim every input: Input {
    @has_proposed(input) == ((old self).has_proposed(input) or result == input)
  }

  // It only stops short of the budget if no input is left.
  claim (result is none) == ((old self).budget_left() == 0 or (old self).has_tried_all())

  claim @budget_left() == (old self).budget_left() - if result is none { 0 } else { 1 }
  claim @fields == old @fields and @comparisons == old @comparisons
  claim identical(@evidence.outcomes, old @evidence.outcomes)

  if @budget_left() == 0 { return none }
  input = try @planner.next(@evidence)
  @evidence.note_proposal(input)
  input
}

pub fn Study.budget_left(self) -> Size { @budget - @evidence.proposed.size }

// Records what the old code answered, for a seed or a proposal, and uses none of the budget.
// Recording the same answer again changes nothing, and a different answer is kept beside the first
// as a conflict.
pub fn Study.record(edit self, input: [Value], outcome: Str) fails BadInput {
  claim succeeds == @allows(input)
  claim every other: Input, answer: Text {
    @has_seen(other, answer)
      == ((old self).has_seen(other, answer) or (succeeds and other == input and answer == outcome))
  }

  claim @fields == old @fields
    and @comparisons == old @comparisons
    and @budget == old @budget
    and identical(@evidence.proposed, old @evidence.proposed)

  space.check_input(@fields, input)
  @evidence.add(input, outcome)
  @planner.note_answer(input, outcome, @evidence)
}

// Takes back an answer, which then counts as never given, and returns whether the study had it. An
// input that's left with no answer can be proposed, unless it already has been. The budget stays as
// it is.
pub fn Study.withdraw(edit self, input: [Value], outcome: Str) -> Bool fails BadInput {
  claim succeeds == @allows(input)
  claim if succeeds { result == (old self).has_seen(input, outcome) }
  claim if not (old self).has_seen(input, outcome) { identical(self, old self) }

  // It removes that answer, and no other.
  claim every other: Input, answer: Text {
    @has_seen(other, answer)
      == ((old self).has_seen(other, answer) and not (other == input and answer == outcome))
  }

  claim @fields == old @fields
    and @comparisons == old @comparisons
    and @budget == old @budget
    and identical(@evidence.proposed, old @evidence.proposed)

  space.check_input(@fields, input)
  if not @evidence.remove(input, outcome) { return false }
  @planner.note_withdrawal(input, @evidence)
  true
}

// Every distinct observation, in the order that their inputs were first recorded.
pub fn Study.observations(self) -> List<Observation> {
  claim every seen: Observation { result.has(seen) == @has_seen(seen.input, seen.outcome) }
  claim result.all_distinct(seen => seen)

  @evidence.observations()
}

// The inputs that have given more than one outcome.
pub fn Study.conflicts(self) -> List<Conflict> {
  claim result.all_distinct(conflict => conflict.input)
  claim every input: Input {
    @has_conflict(input) == any conflict in result { conflict.input == input }
  }

  claim every conflict in result {
    every outcome: Text {
      conflict.outcomes.has(outcome) == @has_seen(conflict.input, outcome)
    }
  }

  @evidence.conflicts()
}

// Works out the best table for what has been recorded so far. It can be called at any time.
pub fn Study.report(self) -> Report {
  spec rows = result.table.rows

  // Rows never overlap, and leave nothing out.
  claim every input: Input {
    rows.count(row => result.table.puts_in(input, row.region)) == if @allows(input) { 1 } else { 0 }
  } by {
    tables.has_one_row(result.table, input)
  }

  // The table agrees with every observation.
  claim every input: Input, outcome: Text {
    if @has_seen(input, outcome) {
      if @has_conflict(input) {
        result.table.decide(input) is some(:varies(outcomes)) and outcomes.has(outcome)
      } else {
        result.table.decide(input) == :always(outcome)
      }
    }
  } by {
    conflicts_have_several(self, input)
  }

  // Nobody is sent looking for a hidden dependency that was never seen.
  claim every input: Input {
    if result.table.decide(input) is some(:varies(outcomes)) {
      @has_conflict(input) and every outcome in outcomes { @has_seen(input, outcome) }
    }
  }

  // No outcome is made up, or taken from a conflict.
  claim every row in rows {
    if row.decision is :always(outcome) {
      any input: Input { @has_seen(input, outcome) and not @has_conflict(input) }
    }
  }

  // One observation without a conflict is enough to give every row an outcome.
  claim every input: Input, outcome: Text {
    if @has_seen(input, outcome) and not @has_conflict(input) {
      every row in rows { row.decision is not :unknown }
    }
  }

  claim result.conflicts == @conflicts()
  claim result.table.fields == @fields and result.table.comparisons == @comparisons

  claim every at, row in rows {
    every seen: Observation {
      result.support[at].has(seen)
        == (@has_seen(seen.input, seen.outcome) and result.table.puts_in(seen.input, row.region))
    }
  }

  // No row looks better supported than it is.
  claim every support in result.support { support.all_distinct(seen => seen) }

  claim every gap in result.unexplored {
    every input: Input, outcome: Text {
      if @has_seen(input, outcome) { not result.table.puts_in(input, gap.region) }
    }
  }

  claim every gap in result.unexplored {
    gap.row < rows.size and gap.region.is_part_of(rows[gap.row].region)
  }

  // The table never reaches past a row's observations without saying so.
  claim every at, row in rows {
    gaps.cover_the_outskirts(
      result.unexplored,
      @planner.layout,
      row.region,
      reports.points_of(@planner.layout, result.support[at]),
    )
  }

  reports.report(@fields, @comparisons, @planner.layout, @evidence)
}

proof fn conflicts_have_several(study: Study, input: Input) {
  claim study.has_conflict(input)
    == (study.evidence.outcomes.get(input) is some(seen) and seen.size > 1)
}

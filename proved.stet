// Laws about every table, or a whole series of calls. This file is only here for its proofs.

import json
import ./core/space
import ./core/tables
import ./unearth { Comparison, Field, Input, Observation, Region, Report, Study, Table, Value }

// The code and its claims both ask `allows`, so these two say what it has to answer.
pub proof fn a_range_has_both_ends(name: Str, low: Int, high: Int, value: Value) {
  claim Field.number(name, low, high).values.allows(value)
    == any number in low..=high { value == :number(number) }
}

pub proof fn a_category_has_just_its_names(name: Str, names: List<Text>, value: Value) {
  claim Field.category(name, names).values.allows(value)
    == any each in names { value == :category(each) }
}

// This is about any table, including one that was read from JSON or built by hand.
pub proof fn an_allowed_input_has_one_row(table: Table, input: Input) {
  spec is_allowed = space.whole(table.fields).covers(input)

  claim table.rows.count(row => table.puts_in(input, row.region)) == if is_allowed { 1 } else { 0 }
  claim if table.comparisons.is_empty() {
    table.rows.count(row => row.region.covers(input)) == if is_allowed { 1 } else { 0 }
  }

  tables.has_one_row(table, input)
}

// The claims all ask `puts_in` whether a row or a gap has an input, so this law and the next say
// what it has to answer.
pub proof fn a_region_goes_by_the_comparisons(table: Table, input: Input, region: Region) {
  claim table.puts_in(input, region)
    == (table.with_comparisons(input) is some(point) and region.covers(point))
  claim if table.with_comparisons(input) is some(point) {
    point.size == input.size + table.comparisons.size and point[..input.size] == input
  }
}

pub proof fn a_comparison_has_its_true_value(
  table: Table,
  input: Input,
  at: Size,
  first: Size,
  second: Size,
  limit: Int,
) {
  require at < table.comparisons.size and first < table.fields.size and second < table.fields.size
  require table.fields[first].name == table.comparisons[at].first
  require table.fields[second].name == table.comparisons[at].second
  claim if table.with_comparisons(input) is some(point) {
    input[first] is :number(a)
      and input[second] is :number(b)
      and point[input.size + at] is :number(value)
      and match table.comparisons[at].operation {
        :sum => value == a + b
        :difference => value == a - b

        // No row's condition reaches higher, so the row that has it has no upper limit.
        :ratio(_) if b == 0 => every row in table.rows {
          row.region.conditions[input.size + at] is :between(_, high) and high <= value
        }
        :ratio(scale) => (value <= 2 * limit) == (a * scale <= limit * b)
          and (value < 2 * limit) == (a * scale < limit * b)
      }
  }
}

pub proof fn a_saved_table_reads_back(table: Table) {
  claim json.try_decode<Table>(json.encode(table)) == table
}

pub type Call = propose | record(Input, Text) | withdraw(Input, Text)

fn start(
  take fields: List<Field>,
  take comparisons: List<Comparison>,
  budget: Size,
  random_seed: u64,
) -> Study {
  if comparisons.is_empty() { return Study.new(fields, budget, random_seed) }
  Study.with_comparisons(fields, comparisons, budget, random_seed)
}

// However the calls are interleaved, no input is proposed twice or beyond the budget.
pub fn all_proposals(
  take fields: List<Field>,
  take comparisons: List<Comparison>,
  budget: Size,
  random_seed: u64,
  calls: [Call],
) -> List<Input> {
  claim if succeeds { result.size <= budget }
  claim if succeeds {
    every i in 0..result.size {
      every j in 0..i { result[i] != result[j] }
    }
  }

  var study = start(fields, comparisons, budget, random_seed), proposals = List<Input>()
  for call in calls {
    invariant proposals.size + study.budget_left() == budget
    invariant every input in proposals { study.has_proposed(input) }

    match call {
      :propose => if study.propose() is some(input) { proposals.push(input) }
      :record(input, outcome) => study.record(input, outcome) catch _ { continue }
      :withdraw(input, outcome) => _ = study.withdraw(input, outcome) catch _ { continue }
    }
  }

  proposals
}

// A caller who asks until there's none gets the whole budget, or every input that wasn't a seed.
pub fn proposals_to_the_end(
  fields: [Field],
  take comparisons: List<Comparison>,
  budget: Size,
  random_seed: u64,
  seeds: [Observation],
  answers: Map<Input, Text>,
) -> List<Input> {
  claim if succeeds {
    every input in result { space.whole(fields).covers(input) }
  }

  claim if succeeds and result.size != budget {
    every input: Input {
      if space.whole(fields).covers(input) {
        result.has(input) or any seed in seeds { seed.input == input }
      }
    }
  }

  var study = start(copy fields, comparisons, budget, random_seed), proposals = List<Input>()
  for seed in seeds {
    invariant has_only_tried(study, seeds, proposals)

    study.record(seed.input, seed.outcome)
  }

  while study.propose() is some(input) {
    decreases study.budget_left()
    invariant study.fields == fields and proposals.size + study.budget_left() == budget
    invariant has_only_tried(study, seeds, proposals)

    if answers.get(input) is some(outcome) { study.record(input, outcome) }
    proposals.push(input)
  }

  proposals
}

spec fn has_only_tried(study: Study, seeds: [Observation], proposals: [Input]) -> Bool {
  (every input: Input { study.has_proposed(input) == proposals.has(input) })
    and every input: Input, outcome: Text {
      if study.has_seen(input, outcome) {
        proposals.has(input) or any seed in seeds { seed.input == input }
      }
    }
}

// A withdrawn answer shows nowhere in the report.
pub fn report_without(edit study: Study, mistake: Observation) -> Report {
  spec input = mistake.input
  spec outcome = mistake.outcome

  claim succeeds == study.allows(input)
  claim if succeeds {
    every support in result.support { not support.has(mistake) }
  }

  claim if succeeds {
    every conflict in result.conflicts {
      conflict.input != input or not conflict.outcomes.has(outcome)
    }
  }

  claim if succeeds and result.table.decide(input) is some(:varies(outcomes)) {
    not outcomes.has(outcome)
  }

  // A row only has its outcome if another input gave that too.
  claim if succeeds {
    every row in result.table.rows {
      if row.decision == :always(outcome) {
        any other: Input { other != input and study.has_seen(other, outcome) }
      }
    }
  }

  _ = study.withdraw(mistake.input, mistake.outcome)
  study.report()
}

// Withdrawing a seed's only answer starts the proposals again, if there's any budget left.
pub fn proposal_without(edit study: Study, seed: Observation) -> Input? {
  claim if succeeds
      and (old study).budget_left() > 0
      and (old study).has_seen(seed.input, seed.outcome)
      and not (old study).has_conflict(seed.input)
      and not (old study).has_proposed(seed.input) {
    result is some(input) and (input == seed.input or not (old study).has_tried_all())
  }

  _ = study.withdraw(seed.input, seed.outcome)
  study.propose()
}

// Gives each input that has a conflict a row of its own. The rest of the row that it was in keeps
// its decision.

import ./cuts { Cut }
import ./evidence { Evidence }
import ./fitting { agree, are_grounded, is_grounded, vary_with_cause }
import ./space { Input, Region }
import ./tables { Row, lie_in, never_vary, only_decide, rows_covering, tile }
import ./tiling

spec fn is_disputed(input: Input, evidence: Evidence) -> Bool {
  evidence.outcomes.get(input) is some(seen) and seen.size > 1
}

// It's right for the inputs that have no conflict.
spec fn is_sound(row: Row, whole: Region, evidence: Evidence) -> Bool {
  row.region.is_part_of(whole)
    and is_grounded(row.decision, evidence)
    and row.decision is not :varies(_)
    and every input, outcomes in evidence.outcomes {
      if outcomes.size == 1 and row.region.covers(input) { row.decision == :always(outcomes[0]) }
    }
}

// A row, and its inputs that have a conflict.
type Pending { row: Row, disputed: List<Input> }

spec fn Pending.is_valid(self, whole: Region, evidence: Evidence) -> Bool {
  is_sound(@row, whole, evidence) and every input: Input {
    @disputed.has(input) == (@row.region.covers(input) and is_disputed(input, evidence))
  }
}

pub fn isolate_conflicts(rows: [Row], whole: Region, evidence: Evidence) -> List<Row> {
  proved require whole.has_inputs() and evidence.is_all_in(whole)
  proved require tile(rows, whole) and every row in rows { is_sound(row, whole, evidence) }
  claim tile(result, whole) and agree(result, evidence) and vary_with_cause(result, evidence)
  claim are_grounded(result, evidence) and lie_in(result, whole)

  var todo = all_pending(rows, whole, evidence), done = List<Row>()
  while todo.pop() is some(pending) {
    decreases todo.sum(each => cuts.work_limit(each.row.region.breadth()))
    invariant every each in todo { each.is_valid(whole, evidence) }
    invariant every row in done { is_final(row, whole, evidence) }
    invariant every input: Input {
      rows_covering(done, input) + todo.count(each => each.row.region.covers(input))
        == if whole.covers(input) { 1 } else { 0 }
    }

    if pending.next_cut() is some(cut) {
      (passing, rest) = pending.divide(cut)
      todo.push(rest)
      todo.push(passing)
    } else {
      done.push(pending.final_row(evidence))
    }
  }

  done
}

fn all_pending(rows: [Row], whole: Region, evidence: Evidence) -> List<Pending> {
  proved require whole.has_inputs() and evidence.is_all_in(whole)
  proved require tile(rows, whole) and every row in rows { is_sound(row, whole, evidence) }
  claim every each in result { each.is_valid(whole, evidence) }
  claim every input: Input {
    result.count(each => each.row.region.covers(input)) == rows_covering(rows, input)
  }

  disputed = evidence.conflicts().map(conflict => conflict.input)
  prove every input: Input { disputed.has(input) == is_disputed(input, evidence) }
  by_row = tiling.sort_into(rows, whole, disputed)
  List.filled_by(rows.size, at => Pending {
    row: rows[at],
    disputed: by_row[at].map(each => disputed[each]),
  })
}

// Going by the middle conflict halves them if they were recorded in order.
fn Pending.next_cut(self) -> Cut? {
  proved require every input in @disputed { @row.region.covers(input) }
  claim if result is some(cut) { cut.splits(@row.region) } else { @needs_no_cut() }

  cuts.beside(try @disputed.get(@disputed.size / 2), @row.region)
}

spec fn Pending.needs_no_cut(self) -> Bool {
  @disputed.size == 0 or every input: Input {
    if @row.region.covers(input) { input == @disputed[0] }
  }
}

fn Pending.divide(self, cut: Cut) -> (Pending, Pending) {
  proved require cut.splits(@row.region) and @row.region.has_inputs()
  claim every whole: Region, evidence: Evidence {
    if @is_valid(whole, evidence) {
      result.0.is_valid(whole, evidence) and result.1.is_valid(whole, evidence)
    }
  }

  claim (result.0.row.region, result.1.row.region) == cut.divide(@row.region)

  (passing, rest) = cut.divide(@row.region)
  (@beside(cut, true, passing), @beside(cut, false, rest))
}

fn Pending.beside(self, cut: Cut, passes: Bool, take region: Region) -> Pending {
  Pending {
    row: Row { region, decision: @row.decision },
    disputed: @disputed.filter(input => cut.passes(input) == passes),
  }
}

spec fn is_final(row: Row, whole: Region, evidence: Evidence) -> Bool {
  row.region.is_part_of(whole) and is_grounded(row.decision, evidence) and every input: Input {
    if row.region.covers(input) {
      match evidence.outcomes.get(input) {
        some(seen) => row.decision == if seen.size == 1 { :always(seen[0]) } else { :varies(seen) }
        none => row.decision is not :varies(_)
      }
    }
  }
}

fn Pending.final_row(self, evidence: Evidence) -> Row {
  proved require @needs_no_cut() and every input in @disputed { is_disputed(input, evidence) }
  claim result.region == @row.region
  claim every whole: Region {
    if @is_valid(whole, evidence) { is_final(result, whole, evidence) }
  }

  input = @disputed.first() else return @row
  Row { region: @row.region, decision: :varies(evidence.outcomes[input]) }
}

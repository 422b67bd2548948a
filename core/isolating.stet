// Gives each input that has a conflict a row of its own. The rest of the row that it was in keeps
// its decision.

import ./cuts { Cut }
import ./evidence { Evidence }
import ./fitting { agree, are_grounded, is_grounded, vary_with_cause }
import ./layouts { Layout, Point }
import ./locating
import ./space { Input, Region }
import ./tables { Row, lie_in, never_vary, only_decide, rows_covering, tile }

spec fn is_disputed(input: Input, evidence: Evidence) -> Bool {
  evidence.outcomes.get(input) is some(seen) and seen.size > 1
}

// It's right for the inputs that have no conflict.
spec fn is_sound(row: Row, layout: Layout, evidence: Evidence) -> Bool {
  row.region.is_part_of(layout.whole)
    and is_grounded(row.decision, evidence)
    and row.decision is not :varies(_)
    and every input, outcomes in evidence.outcomes {
      if outcomes.size == 1 and layout.puts_in(input, row.region) {
        row.decision == :always(outcomes[0])
      }
    }
}

// A row, and its inputs that have a conflict.
type Pending { row: Row, disputed: List<Input> }

spec fn Pending.is_valid(self, layout: Layout, evidence: Evidence) -> Bool {
  is_sound(@row, layout, evidence) and every input: Input {
    @disputed.has(input) == (layout.puts_in(input, @row.region) and is_disputed(input, evidence))
  }
}

pub fn isolate_conflicts(rows: [Row], layout: Layout, evidence: Evidence) -> List<Row> {
  proved require evidence.is_all_in(layout.inputs)
  proved require tile(rows, layout.whole) and every row in rows { is_sound(row, layout, evidence) }
  claim tile(result, layout.whole)
    and agree(result, layout, evidence)
    and vary_with_cause(result, layout, evidence)
  claim are_grounded(result, evidence) and lie_in(result, layout.whole)

  var todo = all_pending(rows, layout, evidence), done = List<Row>()
  while todo.pop() is some(pending) {
    decreases todo.sum(each => cuts.work_limit(each.row.region.breadth()))
    invariant every each in todo { each.is_valid(layout, evidence) }
    invariant every row in done { is_final(row, layout, evidence) }
    invariant every point: Point {
      rows_covering(done, point) + todo.count(each => each.row.region.covers(point))
        == if layout.whole.covers(point) { 1 } else { 0 }
    }

    if pending.next_cut() is some(cut) {
      (passing, rest) = pending.divide(cut)
      todo.push(rest)
      todo.push(passing)
    } else {
      done.push(pending.final_row(evidence))
    }
  }

  done
}

fn all_pending(rows: [Row], layout: Layout, evidence: Evidence) -> List<Pending> {
  proved require evidence.is_all_in(layout.inputs)
  proved require tile(rows, layout.whole) and every row in rows { is_sound(row, layout, evidence) }
  claim every each in result { each.is_valid(layout, evidence) }
  claim every point: Point {
    result.count(each => each.row.region.covers(point)) == rows_covering(rows, point)
  }

  disputed = evidence.conflicts().map(conflict => conflict.input)
  prove every input: Input { disputed.has(input) == is_disputed(input, evidence) }
  by_row = locating.sort_inputs(rows, layout, disputed)
  by_place = by_row.map(inside => inside.map(at => disputed[at]))

  // The prover can do without this, but only by a long search.
  prove every at, row in rows {
    every input: Input {
      by_place[at].has(input) == (disputed.has(input) and layout.puts_in(input, row.region))
    }
  }

  List.filled_by(rows.size, at => Pending { row: rows[at], disputed: by_place[at] })
}

// Going by the middle conflict halves them if they were recorded in order.
fn Pending.next_cut(self) -> Cut? {
  proved require every input in @disputed {
    @row.region.begins_with(input) and input.size == @disputed[0].size
  }

  claim if result is some(cut) { @can_take(cut) } else { @needs_no_cut() }

  cuts.beside(try @disputed.get(@disputed.size / 2), @row.region)
}

spec fn Pending.can_take(self, cut: Cut) -> Bool {
  cut.splits(@row.region) and @disputed.size > 0 and cut.column < @disputed[0].size
}

spec fn Pending.needs_no_cut(self) -> Bool {
  @disputed.size == 0 or every input: Input {
    if input.size == @disputed[0].size and @row.region.begins_with(input) { input == @disputed[0] }
  }
}

fn Pending.divide(self, cut: Cut) -> (Pending, Pending) {
  proved require @can_take(cut) and @row.region.has_inputs()
  claim every layout: Layout, evidence: Evidence {
    if @is_valid(layout, evidence) {
      result.0.is_valid(layout, evidence) and result.1.is_valid(layout, evidence)
    }
  }

  claim (result.0.row.region, result.1.row.region) == cut.divide(@row.region)

  (passing, rest) = cut.divide(@row.region)
  (@beside(cut, true, passing), @beside(cut, false, rest))
}

fn Pending.beside(self, cut: Cut, passes: Bool, take region: Region) -> Pending {
  Pending {
    row: Row { region, decision: @row.decision },
    disputed: @disputed.filter(input => cut.passes(input) == passes),
  }
}

spec fn is_final(row: Row, layout: Layout, evidence: Evidence) -> Bool {
  row.region.is_part_of(layout.whole)
    and is_grounded(row.decision, evidence)
    and every input: Input {
      if layout.puts_in(input, row.region) {
        match evidence.outcomes.get(input) {
          some(seen) => row.decision
            == if seen.size == 1 { :always(seen[0]) } else { :varies(seen) }
          none => row.decision is not :varies(_)
        }
      }
    }
}

fn Pending.final_row(self, evidence: Evidence) -> Row {
  proved require @needs_no_cut() and every input in @disputed { is_disputed(input, evidence) }
  claim result.region == @row.region
  claim every layout: Layout {
    if @is_valid(layout, evidence) { is_final(result, layout, evidence) }
  }

  input = @disputed.first() else return @row
  Row { region: @row.region, decision: :varies(evidence.outcomes[input]) }
}

// A step in one field also moves the comparisons of that field, so a threshold that's found there
// may really be a comparison's limit. Each goes to the limit that would explain the most of them. A
// real limit is crossed in many places, and a false one only by chance.

import ./boundaries { Boundary }
import ./formulas { Formula }
import ./layouts { Layout }
import ./samples { Sample, are_all_in }

// A comparison's value, and how far a ratio is past the whole number below it. That keeps the
// thresholds that merely share a step of a coarse scale from seeming to agree.
type Place = (Int, F64)

// A limit anywhere from `low` up to `high` would explain the boundary at this position.
type Crossing { boundary: Size, low: Place, high: Place }

// A limit anywhere in this stretch of a column would explain this many boundaries.
type Cause { column: Size, low: Place, high: Place, votes: Int }

// Moves the thresholds that are better explained by a comparison to its column.
pub fn explain(take found: List<Boundary>, layout: Layout, samples: [Sample]) -> List<Boundary> {
  proved require are_all_in(samples, layout.whole)
  proved require every boundary in found { boundary.is_valid(samples) }
  claim every boundary in result { boundary.is_valid(samples) }

  if layout.formulas.is_empty() { return found }

  var own_votes = Map<(Size, Int?), Int>()
  for boundary in found { own_votes.increment((boundary.field, boundary.limit)) }

  // A tie goes to the field, or else to the comparison that was listed first.
  var best = Map<Size, Cause>()
  for at, formula in layout.formulas {
    column = layout.field_count() + at
    for (boundary, cause) in causes(column, crossings(formula, column, found, samples)) {
      to_beat =
        best.get(boundary)?.votes else own_votes[(found[boundary].field, found[boundary].limit)]
      if cause.votes > to_beat { best[boundary] = cause }
    }
  }

  var explained = List<Boundary>()
  for at, boundary in take found {
    if best.get(at) is some(cause) {
      for limit in cause.limits() {
        explained.push(Boundary { field: cause.column, members: boundary.members, limit })
      }
    } else {
      explained.push(boundary)
    }
  }

  explained
}

fn crossings(
  formula: Formula,
  column: Size,
  found: [Boundary],
  samples: [Sample],
) -> List<Crossing> {
  var crossed = List<Crossing>()
  for at, boundary in found {
    if not formula.reads(boundary.field) { continue }
    [a, b] = boundary.members.map(member => place(formula, column, samples[member])) else continue
    if a != b {
      crossed.push(Crossing { boundary: at, low: min(a, b), high: max(a, b) })
    }
  }

  crossed
}

fn place(formula: Formula, column: Size, sample: Sample) -> Place {
  (a, b) = (sample.input[formula.first].as_number(), sample.input[formula.second].as_number())
  (sample.input[column].as_number(), formula.fraction(a, b))
}

// Finds the stretch of each crossing that the most others overlap, in one sweep up the column.
fn causes(column: Size, crossed: [Crossing]) -> List<(Size, Cause)> {
  starts = crossed.map(each => each.low).sorted()
  var started = 0, found = List<(Size, Cause)>()

  // The stretches so far that no later one outvotes, so the first has the most votes.
  var leaders = List<Cause>()
  for ended, crossing in crossed.sorted_by(each => each.high) {
    while starts.get(started) is some(start) and start < crossing.high { started += 1 }
    cause = Cause { column, low: starts[started - 1], high: crossing.high, votes: started - ended }
    leaders.truncate(leaders.partition_point(leader => leader.votes >= cause.votes))
    leaders.push(cause)
    found.push(
      (crossing.boundary, leaders[leaders.partition_point(leader => leader.high <= crossing.low)])
    )
  }

  found
}

// Where to cut. If the stretch is between two steps of a ratio's scale, the best that can be done
// is to set that step apart.
fn Cause.limits(self) -> List<Int> {
  (low, high) = (@low.0, @high.0)
  if low >= high { return [low - 1, low] }
  if low + 1 == high { return [low] }

  // Only a ratio skips values. Its limit is `<= n` or `< n`, for a whole number that it skipped.
  [min(2 * roundest(low - low / 2, high / 2), high - 1)]
}

// The number in this range that ends in the most zeros.
fn roundest(low: Int, high: Int) -> Int {
  var number = high
  for zeros in 1..=18 {
    rounded = high - high % Int(10).pow(zeros)
    if rounded >= low { number = rounded }
  }

  number
}

// A step in one field also moves the comparisons of that field, so a threshold that's found there
// may really be a comparison's limit. A real limit is crossed at another threshold each time, so it
// can stand in for many. A false one only meets a few boundaries of each real threshold.

import ./boundaries { Boundary, Threshold, are_pinned }
import ./formulas { Formula }
import ./layouts { Layout }
import ./samples { Sample, are_all_in }

// A comparison's value, and how far a ratio is past the whole number below it. That keeps the
// thresholds that merely share a step of a coarse scale from seeming to agree.
type Place = (Int, F64)

// A limit anywhere from `low` up to `high` would explain the boundary at this position.
type Crossing { boundary: Size, low: Place, high: Place, votes: F64 }

// A stretch of a column, and the votes of the boundaries that a limit there would explain.
type Cause { column: Size, low: Place, high: Place, votes: F64 }

// The boundaries at one threshold share this many votes. They're whole, so that ties are exact.
const votes_per_threshold = 1_000_000.0

// A limit has to stand in for about two thresholds.
const votes_to_beat = 1_750_000.0

// Moves the thresholds that are better explained by a comparison to its column.
pub fn explain(
  take found: List<Boundary>,
  layout: Layout,
  samples: [Sample],
  ignored: [Size],
) -> List<Boundary> {
  proved require are_all_in(samples, layout.whole)
  proved require every boundary in found { boundary.is_valid(samples) }
  proved require are_pinned(found, layout, samples)
  claim every boundary in result { boundary.is_valid(samples) }
  claim are_pinned(result, layout, samples)

  if layout.formulas.is_empty() { return found }

  // A tie goes to the comparison that was listed first.
  var best = Map<Size, Cause>()
  for at, formula in layout.formulas {
    invariant every _, cause in best { is_comparison(cause.column, layout) }

    column = layout.field_count() + at
    if ignored.has(column) { continue }
    for (boundary, cause) in causes(column, crossings(formula, column, found, samples)) {
      if cause.votes > (best.get(boundary)?.votes else votes_to_beat) { best[boundary] = cause }
    }
  }

  var explained = List<Boundary>()
  for at, boundary in take found {
    if boundary is :threshold(threshold) and best.get(at) is some(cause) {
      for limit in cause.limits() {
        explained.push(:threshold(Threshold { ..threshold, column: cause.column, limit }))
      }
    } else {
      explained.push(boundary)
    }
  }

  explained
}

spec fn is_comparison(column: Size, layout: Layout) -> Bool {
  layout.field_count() <= column < layout.whole.conditions.size
    and layout.whole.conditions[column] is :between(_, _)
}

fn crossings(
  formula: Formula,
  column: Size,
  found: [Boundary],
  samples: [Sample],
) -> List<Crossing> {
  proved require every boundary in found { boundary.is_valid(samples) }
  proved require every sample in samples { has_numbers(sample, formula, column) }

  var sizes = Map<(Size, Int), F64>()
  for done, boundary in found {
    invariant every earlier in found[..done] {
      if earlier is :threshold(each) { sizes.has((each.column, each.limit)) }
    }

    :threshold(threshold) = boundary else continue
    sizes.get_or_insert((threshold.column, threshold.limit), 0.0) += 1.0
  }

  var crossed = List<Crossing>()
  for at, boundary in found {
    :threshold(threshold) = boundary else continue
    if not formula.reads(threshold.column) { continue }
    a = place(formula, column, samples[threshold.lower])
    b = place(formula, column, samples[threshold.upper])
    votes = (votes_per_threshold / sizes[(threshold.column, threshold.limit)]).floor()
    if a != b {
      crossed.push(Crossing { boundary: at, low: min(a, b), high: max(a, b), votes })
    }
  }

  crossed
}

spec fn has_numbers(sample: Sample, formula: Formula, column: Size) -> Bool {
  sample.point.get(formula.first) is some(:number(_))
    and sample.point.get(formula.second) is some(:number(_))
    and sample.point.get(column) is some(:number(_))
}

fn place(formula: Formula, column: Size, sample: Sample) -> Place {
  proved require has_numbers(sample, formula, column)

  (a, b) = (sample.point[formula.first].as_number(), sample.point[formula.second].as_number())
  (sample.point[column].as_number(), formula.fraction(a, b))
}

// Finds the stretch of each crossing that has the most votes, in one sweep up the column.
fn causes(column: Size, crossed: [Crossing]) -> List<(Size, Cause)> {
  claim every each in result { each.1.column == column }

  starts = crossed.sorted_by(each => each.low)
  var started = 0, low: Place = (0, 0.0), votes = 0.0, found = List<(Size, Cause)>()

  // The stretches so far that no later one outvotes, so the first has the most votes.
  var leaders = List<Cause>()
  for crossing in crossed.sorted_by(each => each.high) {
    invariant (every leader in leaders { leader.column == column })
      and every each in found { each.1.column == column }

    while starts.get(started) is some(next) and next.low < crossing.high {
      low = next.low
      votes += next.votes
      started += 1
    }

    cause = Cause { column, low, high: crossing.high, votes }
    votes -= crossing.votes
    leaders.truncate(leaders.partition_point(leader => leader.votes >= cause.votes))
    first = leaders.partition_point(leader => leader.high <= crossing.low)
    found.push((crossing.boundary, leaders.get(first) else cause))
    leaders.push(cause)
  }

  found
}

// Where to cut. If the stretch is between two steps of a ratio's scale, the best that can be done
// is to set that step apart.
fn Cause.limits(self) -> List<Int> {
  (low, high) = (@low.0, @high.0)
  if low == high and low > 0 { return [low - 1, low] }
  if i128(high) - low <= 1 { return [low] }

  // Only a ratio skips values. Its limit is `<= n` or `< n`, for a whole number that it skipped.
  [min(2 * roundest(low - low / 2, high / 2), high - 1)]
}

// The number in this range that ends in the most zeros.
fn roundest(low: Int, high: Int) -> Int {
  var number = high
  for zeros in 1..=18 {
    rounded = high - high % Int(10).pow(zeros)
    if rounded >= low { number = rounded }
  }

  number
}

// Divides the points into parts, until the samples in each part have one outcome.

import ./boundaries { Boundary, are_pinned, keeps_side }
import ./choosing
import ./cuts { Cut }
import ./evidence { Evidence }
import ./explaining
import ./layouts { Layout, Point }
import ./samples { Sample, are_all_in, are_consistent, are_in, is_uniform, share_an_outcome }
import ./space { Region }
import ./weighing { separates }

// A region, the positions of the samples that are in it, and the boundaries between those.
pub data Part { region: Frozen<Region>, members: List<Size>, boundaries: List<Boundary> }

pub spec fn Part.lists_its_samples(self, samples: [Sample]) -> Bool {
  every at, sample in samples {
    if @region.covers(sample.point) { @members.has(at) }
  }
}

pub spec fn Part.is_valid(self, samples: [Sample], whole: Region) -> Bool {
  @region.is_part_of(whole)
    and @lists_its_samples(samples)
    and @holds_its_boundaries(samples)
    and are_in(samples, @members, @region)
    and (@members.size > 0 or samples.size == 0)
}

spec fn Part.holds_its_boundaries(self, samples: [Sample]) -> Bool {
  every boundary in @boundaries { boundary.is_among(samples, @members) }
}

spec fn Part.has_no_new_threshold(self, outer: Part) -> Bool {
  every boundary in @boundaries { boundary is :grouping(_) or outer.boundaries.has(boundary) }
}

pub spec fn parts_covering(parts: [Part], point: Point) -> Int {
  parts.count(part => part.region.covers(point))
}

// What to do with a part that has several outcomes, but no boundary to show where they change.
pub type Unexplained = guess | leave_mixed

// `ignored` has the columns of the comparisons that it mustn't cut.
pub fn partition(
  layout: Layout,
  samples: [Sample],
  evidence: Evidence,
  unexplained: Unexplained,
  ignored: [Size],
) -> List<Part> {
  proved require are_consistent(samples) and are_all_in(samples, layout.whole)
  claim result.size > 0 and every part in result { part.is_valid(samples, layout.whole) }
  claim every part in result { are_pinned(part.boundaries, layout, samples) }
  claim every point: Point {
    parts_covering(result, point) == if layout.whole.covers(point) { 1 } else { 0 }
  }

  claim if unexplained == :guess {
    every part in result { share_an_outcome(samples, part.members) }
  }

  whole = layout.whole
  members: List<Size> = List.filled_by(samples.size, at => at)
  found = explaining.explain(boundaries.find_all(layout, samples), layout, samples, ignored)
  var todo: List<Part> = [Part { region: Frozen.of(whole), members, boundaries: found }]
  var done = List<Part>()
  while todo.pop() is some(part) {
    decreases todo.sum(each => cuts.work_limit(each.region.breadth()))
    invariant every each in todo { each.is_valid(samples, whole) }
    invariant every each in todo { are_pinned(each.boundaries, layout, samples) }

    invariant todo.size + done.size > 0
    invariant every point: Point {
      parts_covering(done, point) + parts_covering(todo, point)
        == if whole.covers(point) { 1 } else { 0 }
    }

    if part.next_cut(layout, samples, evidence, unexplained, ignored) is some(cut) {
      (passing, rest) = part.divide(cut, samples)
      prove passing.region.is_part_of(whole) and rest.region.is_part_of(whole)
      todo.push(rest)
      todo.push(passing)
    } else {
      done.push(part)
    }
  }

  done
}

fn Part.next_cut(
  self,
  layout: Layout,
  samples: [Sample],
  evidence: Evidence,
  unexplained: Unexplained,
  ignored: [Size],
) -> Cut? {
  proved require are_consistent(samples)
    and are_in(samples, @members, @region)
    and @holds_its_boundaries(samples)
  proved require @region.is_part_of(layout.whole) and are_all_in(samples, layout.whole)
  proved require are_pinned(@boundaries, layout, samples)
  claim if result is some(cut) { separates(cut, samples, @members) and cut.splits(@region) }

  claim if result is none and unexplained == :guess { share_an_outcome(samples, @members) }

  if is_uniform(samples, @members) { return none }
  complete = @boundaries.filter(boundary => match boundary {
    :threshold(threshold) => threshold.divides(@region, samples, @members)
    :grouping(grouping) => grouping.is_complete(@region, layout, samples, evidence)
  })

  if not complete.is_empty() {
    return choosing.boundary_cut(samples, @members, @region, complete)
  }

  match unexplained {
    :guess => choosing.guess_cut(samples, @members, @region, ignored)
    :leave_mixed => none
  }
}

fn Part.divide(self, cut: Cut, samples: [Sample]) -> (Part, Part) {
  proved require @region.has_inputs() and @lists_its_samples(samples)
  proved require are_in(samples, @members, @region) and @holds_its_boundaries(samples)
  proved require cut.splits(@region) and separates(cut, samples, @members)
  proved require every sample in samples { cut.column < sample.point.size }
  claim result.0.is_valid(samples, @region) and result.1.is_valid(samples, @region)
  claim result.0.has_no_new_threshold(self) and result.1.has_no_new_threshold(self)
  claim cuts.work_limit(result.0.region.breadth()) + cuts.work_limit(result.1.region.breadth())
    < cuts.work_limit(@region.breadth())
  claim every point: Point {
    @region.covers(point) == (result.0.region.covers(point) or result.1.region.covers(point))
      and not (result.0.region.covers(point) and result.1.region.covers(point))
  }

  (passing, rest) = cut.divide(@region)
  (@beside(cut, true, passing, samples), @beside(cut, false, rest, samples))
}

// The part's share of one side of a cut.
fn Part.beside(self, cut: Cut, passes: Bool, take region: Region, samples: [Sample]) -> Part {
  proved require are_in(samples, @members, @region) and @holds_its_boundaries(samples)
  proved require every sample in samples { cut.column < sample.point.size }
  proved require @lists_its_samples(samples)
  proved require every sample in samples {
    region.covers(sample.point)
      == (@region.covers(sample.point) and cut.passes(sample.point) == passes)
  }

  claim result.region == old region and result.holds_its_boundaries(samples)
  claim result.lists_its_samples(samples) and are_in(samples, result.members, result.region)
  claim result.has_no_new_threshold(self)
  claim if separates(cut, samples, @members) { result.members.size > 0 }

  members = @members.filter(member => cut.passes(samples[member].point) == passes)

  // The prover only finds this by a long search, and an importer has no saved proofs.
  prove keeps_side(members, @members, cut, passes, samples)
  Part {
    region: Frozen.of(region),
    members,
    boundaries: @boundaries.filter_map(boundary => boundary.beside(cut, passes, samples)),
  }
}

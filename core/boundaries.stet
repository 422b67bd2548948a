// Finds direct evidence that a field matters: samples that are the same in every other field, and
// have different outcomes.

import ./cuts { Cut }
import ./evidence { Evidence }
import ./layouts { Layout }
import ./samples {
  Sample, are_all_in, are_consistent, are_in, are_names, are_numbers, is_uniform, share_an_outcome,
  value_of,
}
import ./space { Region, Value }
import ./weighing { separates }

pub type Boundary = threshold(Threshold) | grouping(Grouping)

// The positions of two samples that are neighbors in a number, and the column's highest value below
// the threshold that parts them.
pub data Threshold { column: Size, limit: Int, lower: Size, upper: Size }

// The positions of the samples that differ only in a category, one for each name that was tried.
pub data Grouping { column: Size, members: List<Size> }

pub fn Boundary.column(self) -> Size {
  match self {
    :threshold(threshold) => threshold.column
    :grouping(grouping) => grouping.column
  }
}

pub spec fn Boundary.is_valid(self, samples: [Sample]) -> Bool {
  match self {
    :threshold(threshold) => threshold.is_valid(samples)
    :grouping(grouping) => grouping.is_valid(samples)
  }
}

pub spec fn Boundary.is_among(self, samples: [Sample], members: [Size]) -> Bool {
  match self {
    :threshold(threshold) => threshold.is_among(samples, members)
    :grouping(grouping) => grouping.is_among(samples, members)
  }
}

pub spec fn Threshold.is_valid(self, samples: [Sample]) -> Bool {
  value_of(samples, @lower, @column) is some(:number(_))
    and value_of(samples, @upper, @column) is some(:number(_))
}

pub spec fn Threshold.is_among(self, samples: [Sample], members: [Size]) -> Bool {
  @is_valid(samples) and members.has(@lower) and members.has(@upper)
}

// If it's a field's threshold, its two samples are exactly one apart, and the lower is at the
// limit. That isn't asked of a comparison, since one step in a field can move a ratio by any
// amount.
pub spec fn Threshold.is_pinned(self, layout: Layout, samples: [Sample]) -> Bool {
  if @column < layout.field_count() {
    value_of(samples, @lower, @column) is some(:number(below))
      and value_of(samples, @upper, @column) is some(:number(above))
      and below == @limit
      and below + 1 == above
  } else {
    true
  }
}

pub spec fn are_pinned(found: [Boundary], layout: Layout, samples: [Sample]) -> Bool {
  every boundary in found {
    if boundary is :threshold(threshold) { threshold.is_pinned(layout, samples) }
  }
}

// Among the members, this column's value settles the outcome.
pub spec fn is_line(samples: [Sample], members: [Size], column: Size) -> Bool {
  (every member in members { value_of(samples, member, column) is not none })
    and every a in members {
      every b in members {
        if value_of(samples, a, column) == value_of(samples, b, column) {
          samples[a].label == samples[b].label
        }
      }
    }
}

pub spec fn Grouping.is_valid(self, samples: [Sample]) -> Bool {
  are_names(samples, @members, @column)
    and is_line(samples, @members, @column)
    and not share_an_outcome(samples, @members)
}

pub spec fn Grouping.is_among(self, samples: [Sample], members: [Size]) -> Bool {
  @is_valid(samples) and every member in @members { members.has(member) }
}

pub fn find_all(layout: Layout, samples: [Sample]) -> List<Boundary> {
  proved require are_consistent(samples) and are_all_in(samples, layout.whole)
  claim every boundary in result { boundary.is_valid(samples) }
  claim are_pinned(result, layout, samples)

  var found = List<Boundary>()
  for field, condition in layout.inputs.conditions {
    // The comparisons change along with a number, but not with a name.
    columns = if condition is :one_of(_) {
      layout.whole.conditions.size
    } else {
      layout.field_count()
    }

    for _, line in lines_along(field, columns, samples) {
      prove condition is :between(_, _)
        or (is_line(samples, line, field) and are_names(samples, line, field))
      if is_uniform(samples, line) { continue }
      match condition {
        :between(_, _) => found.append(thresholds(field, line, samples))
        :one_of(_) => found.push(:grouping(Grouping { column: field, members: line }))
      }
    }
  }

  found
}

// Groups the samples by their other values in this many columns.
fn lines_along(field: Size, columns: Size, samples: [Sample]) -> Map<List<Value>, List<Size>> {
  proved require are_consistent(samples) and field < columns
  proved require every sample in samples { columns <= sample.point.size }
  claim every _, line in result {
    every member in line { member < samples.size }
  }

  claim if (every sample in samples { columns == sample.point.size }) {
    every _, line in result { is_line(samples, line, field) }
  }

  var lines = Map<List<Value>, List<Size>>()
  for at, sample in samples {
    invariant every others, line in lines {
      every member in line {
        member < samples.size
          and others == samples[member].point[..field] + samples[member].point[field + 1..columns]
      }
    }

    lines.get_or_insert(sample.point[..field] + sample.point[field + 1..columns], []).push(at)
  }

  lines
}

fn thresholds(field: Size, line: [Size], samples: [Sample]) -> List<Boundary> {
  proved require are_numbers(samples, line, field)
  claim every boundary in result {
    boundary is :threshold(threshold) and threshold.is_valid(samples)
  }

  claim every layout: Layout { are_pinned(result, layout, samples) }

  order = line.map(member => (samples[member].point[field].as_number(), member)).sorted()
  var found = List<Boundary>()
  for at in 1..order.size {
    (below, lower) = order[at - 1]
    (above, upper) = order[at]
    if below < above and below + 1 == above and samples[lower].label != samples[upper].label {
      found.push(:threshold(Threshold { column: field, limit: below, lower, upper }))
    }
  }

  found
}

// Those of the members that are on this side of the cut are all kept.
pub spec fn keeps_side(
  kept: [Size],
  members: [Size],
  cut: Cut,
  passes: Bool,
  samples: [Sample],
) -> Bool {
  every member in members {
    if member < samples.size and cut.passes(samples[member].point) == passes { kept.has(member) }
  }
}

// Returns what's left of the boundary on one side of a cut, unless that has just one outcome.
pub fn Boundary.beside(self, cut: Cut, passes: Bool, samples: [Sample]) -> Boundary? {
  proved require @is_valid(samples) and every sample in samples { cut.column < sample.point.size }
  claim if result is some(rest) {
    every members: List<Size>, kept: List<Size> {
      if @is_among(samples, members) and keeps_side(kept, members, cut, passes, samples) {
        rest.is_among(samples, kept)
      }
    }
  }

  // A threshold is kept whole, or not at all.
  claim if result is some(rest) { rest is :grouping(_) or rest == self }

  match self {
    :threshold(threshold) => if threshold.is_beside(cut, passes, samples) { self } else { none }
    :grouping(grouping) => :grouping(try grouping.beside(cut, passes, samples))
  }
}

fn Threshold.is_beside(self, cut: Cut, passes: Bool, samples: [Sample]) -> Bool {
  proved require @is_valid(samples)

  cut.passes(samples[@lower].point) == passes and cut.passes(samples[@upper].point) == passes
}

fn Grouping.beside(self, cut: Cut, passes: Bool, samples: [Sample]) -> Grouping? {
  proved require @is_valid(samples)
  claim if result is some(rest) {
    rest.is_among(samples, @members)
      and every member in rest.members { cut.passes(samples[member].point) == passes }
  }

  members = @members.filter(member => cut.passes(samples[member].point) == passes)
  if is_uniform(samples, members) { none } else { Grouping { column: @column, members } }
}

// Whether the grouping shows all that it can. While some of a category's names have yet to be
// tried, cutting along it would part names that behave alike. It doesn't wait for a name that was
// tried, since that may never get one answer.
pub fn Grouping.is_complete(
  self,
  region: Region,
  layout: Layout,
  samples: [Sample],
  evidence: Evidence,
) -> Bool {
  proved require @column < region.conditions.size and @is_valid(samples)
  proved require region.is_part_of(layout.whole) and are_all_in(samples, layout.whole)

  :one_of(names) = region.conditions[@column] else return true
  if @members.size == names.size { return true }

  var input = copy layout.input_of(samples[@members[0]].point)
  for name in names {
    input[@column] = :category(name)
    if evidence.is_untried(input) { return false }
  }

  true
}

pub fn Threshold.cut(self) -> Cut { Cut { column: @column, test: :at_most(@limit) } }

// Whether some of these samples are on each side of it. Its own two are, unless it's a side of the
// step that a ratio's true limit lies in.
pub fn Threshold.divides(self, region: Region, samples: [Sample], members: [Size]) -> Bool {
  proved require @is_among(samples, members) and are_in(samples, members, region)
  claim if result { separates(@cut(), samples, members) }

  cut = @cut()
  region.conditions[@column] is :between(low, high)
    and low <= @limit < high
    and [true, false].all(side => {
      [@lower, @upper].any(member => cut.passes(samples[member].point) == side)
        or members.any(member => cut.passes(samples[member].point) == side)
    })
}

pub spec fn is_named(samples: [Sample], member: Size, column: Size, names: Set<Text>) -> Bool {
  value_of(samples, member, column) is some(:category(name)) and names.has(name)
}

// A category's names, grouped by their outcomes.
pub fn Grouping.groups(self, samples: [Sample]) -> List<Set<Text>> {
  proved require are_consistent(samples) and @is_valid(samples)
  claim result.size > 1
  claim every names in result {
    any member in @members { is_named(samples, member, @column, names) }
  }

  claim every i in 0..result.size {
    every j in 0..i {
      every member in @members {
        not (is_named(samples, member, @column, result[i])
          and is_named(samples, member, @column, result[j]))
      }
    }
  }

  var by_label = Map<Size, Set<Text>>()
  for done, member in @members {
    invariant every earlier in @members[..done] { by_label.has(samples[earlier].label) }
    invariant every label, names in by_label {
      every each in @members {
        if is_named(samples, each, @column, names) { samples[each].label == label }
      }
    }

    invariant every _, names in by_label {
      any each in @members { is_named(samples, each, @column, names) }
    }

    sample = samples[member]
    by_label.get_or_insert(sample.label, Set()).add(sample.point[@column].as_category())
  }

  by_label.values()
}

// Boundaries that probably come from the same test in the old code have the same rule. A group is
// known by its least name, since the lines through two parts needn't have all the same names.
pub type Rule =
  | threshold(column: Size, limit: Int)
  | grouping(column: Size, least_names: List<Text>)

pub fn Boundary.rule(self, samples: [Sample]) -> Rule {
  proved require are_consistent(samples) and @is_valid(samples)

  match self {
    :threshold(threshold) => :threshold(threshold.column, threshold.limit)
    :grouping(grouping) => {
      least_names = grouping.groups(samples).filter_map(names => names.keys().min())
      :grouping(grouping.column, least_names.sorted())
    }
  }
}

// Finds direct evidence that a field matters: samples that are the same in every other field, and
// have different outcomes.

import ./cuts { Cut }
import ./samples { Sample, is_uniform }
import ./space { Input, Region }

// The members are positions of samples, which have more than one outcome. For a number they're two
// neighbors, with the lower one first. For a category they're all the names that were tried.
pub data Boundary { field: Size, members: List<Size> }

pub fn find_all(whole: Region, samples: [Sample]) -> List<Boundary> {
  var found = List<Boundary>()
  for field, condition in whole.conditions {
    for _, line in lines_along(field, samples) {
      if is_uniform(samples, line) { continue }
      match condition {
        :between(_, _) => found.append(thresholds(field, line, samples))
        :one_of(_) => found.push(Boundary { field, members: line })
      }
    }
  }

  found
}

// Groups the samples by their values in the other fields.
fn lines_along(field: Size, samples: [Sample]) -> Map<Input, List<Size>> {
  var lines = Map<Input, List<Size>>()
  for at, sample in samples {
    lines.get_or_insert(sample.input[..field] + sample.input[field + 1..], []).push(at)
  }

  lines
}

fn thresholds(field: Size, line: [Size], samples: [Sample]) -> List<Boundary> {
  order = line.map(member => (samples[member].input[field].as_number(), member)).sorted()
  var found = List<Boundary>()
  for at in 1..order.size {
    (below, lower) = order[at - 1]
    (above, upper) = order[at]
    if below + 1 == above and samples[lower].label != samples[upper].label {
      found.push(Boundary { field, members: [lower, upper] })
    }
  }

  found
}

// Returns what's left of the boundary on one side of a cut, unless that has just one outcome.
pub fn Boundary.beside(self, cut: Cut, passes: Bool, samples: [Sample]) -> Boundary? {
  members = @members.filter(member => cut.passes(samples[member].input) == passes)
  if is_uniform(samples, members) { none } else { Boundary { field: @field, members } }
}

// Whether the boundary shows which side each of the region's values belongs on. One that lacks some
// of a category's names doesn't, and cutting along it would part names that behave alike.
pub fn Boundary.is_complete(self, region: Region) -> Bool {
  match region.conditions[@field] {
    :between(_, _) => true
    :one_of(names) => @members.size == names.size
  }
}

// The highest number below a threshold.
pub fn Boundary.limit(self, samples: [Sample]) -> Int {
  samples[@members[0]].input[@field].as_number()
}

// A category's names, grouped by their outcomes.
pub fn Boundary.groups(self, samples: [Sample]) -> List<Set<Text>> {
  var by_label = Map<Size, Set<Text>>()
  for member in @members {
    sample = samples[member]
    by_label.get_or_insert(sample.label, Set()).add(sample.input[@field].as_category())
  }

  by_label.values()
}

// Boundaries that probably come from the same test in the old code have the same rule. A group is
// known by its least name, since the lines through two parts needn't have all the same names.
pub type Rule = threshold(field: Size, limit: Int) | grouping(field: Size, least_names: List<Text>)

pub fn Boundary.rule(self, samples: [Sample]) -> Rule {
  match samples[@members[0]].input[@field] {
    :number(limit) => :threshold(@field, limit)
    :category(_) =>
      :grouping(@field, @groups(samples).filter_map(names => names.keys().min()).sorted())
  }
}

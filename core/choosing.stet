// Chooses where to divide samples that have different outcomes. A poor choice only makes the table
// longer, and never makes it disagree with a sample.

import ./boundaries { Boundary, Grouping, Rule, Threshold, is_named }
import ./cuts { Cut }
import ./samples { Sample, are_consistent, are_in, are_names, are_numbers, share_an_outcome }
import ./space { Region }
import ./weighing {
  Candidate, Tally, all_separate, are_alike, category_candidates, number_candidates, separates,
  tally, weigh, weigh_limits,
}

pub spec fn can_cut(boundary: Boundary, samples: [Sample], members: [Size]) -> Bool {
  boundary.is_among(samples, members)
    and if boundary is :threshold(threshold) {
      separates(threshold.cut(), samples, members)
    } else {
      true
    }
}

// Returns the best cut along one of the boundaries. There must be some, and all must be complete.
pub fn boundary_cut(
  samples: [Sample],
  members: [Size],
  region: Region,
  boundaries: [Boundary],
) -> Cut {
  proved require are_consistent(samples) and are_in(samples, members, region)
  proved require every sample in samples { sample.point.size == region.conditions.size }
  proved require boundaries.size > 0
    and every boundary in boundaries { can_cut(boundary, samples, members) }
  claim separates(result, samples, members)

  var candidates = List<Candidate>()
  by_column = boundaries.group_by(boundary => boundary.column())
  for column, along in by_column {
    // The first boundary's column gives some.
    invariant candidates.size > 0 or _rest.has(boundaries[0].column())

    candidates.append(candidates_along(samples, members, region, column, along))
  }

  // The prover only finds this by a long search, and an importer has no saved proofs.
  prove candidates.size > 0
  all = tally(samples, members)
  if cut_for_noise(candidates, all) is some(cut) { return cut }

  // Entropy alone favors the boundaries that happen to have the most samples. A cut that's made too
  // early shows itself by leaving the same rule on both sides, where it takes twice the rows.
  rules = by_rule(samples, boundaries)
  candidates.sort_by(each => each.disorder)
  prove all_separate(candidates, samples, members)
  prove every each in candidates { each.cut.column < region.conditions.size }
  chosen = candidates.first_items(cuts_to_compare).max_by(each => {
    repeats = rules.count(rule => is_on_both_sides(rule, each.cut, samples))
    cost = max(rules.size, few_rules) + repeats * few_rules
    (all.disorder() - each.disorder) / F64(cost).powi(repeat_penalty)
  })

  (chosen else never).cut
}

fn candidates_along(
  samples: [Sample],
  members: [Size],
  region: Region,
  column: Size,
  along: [Boundary],
) -> List<Candidate> {
  proved require are_consistent(samples) and are_in(samples, members, region) and along.size > 0
  proved require every boundary in along {
    boundary.column() == column and can_cut(boundary, samples, members)
  }

  claim result.size > 0 and all_separate(result, samples, members)

  var thresholds = List<Threshold>(), groupings = List<Grouping>()
  for boundary in along {
    match boundary {
      :threshold(threshold) => thresholds.push(threshold)
      :grouping(grouping) => groupings.push(grouping)
    }
  }

  match region.conditions[column] {
    :between(_, _) => threshold_candidates(samples, members, column, thresholds)
    :one_of(_) => grouping_candidates(samples, members, column, groupings)
  }
}

fn threshold_candidates(
  samples: [Sample],
  members: [Size],
  column: Size,
  along: [Threshold],
) -> List<Candidate> {
  proved require are_numbers(samples, members, column) and along.size > 0
  proved require every threshold in along {
    threshold.column == column and separates(threshold.cut(), samples, members)
  }

  claim result.size > 0 and all_separate(result, samples, members)

  var limits = along.map(threshold => threshold.limit).sorted()
  limits.dedup()
  weigh_limits(limits, samples, members, column)
}

fn grouping_candidates(
  samples: [Sample],
  members: [Size],
  column: Size,
  along: [Grouping],
) -> List<Candidate> {
  proved require are_consistent(samples) and are_names(samples, members, column) and along.size > 0
  proved require every grouping in along {
    grouping.column == column and grouping.is_among(samples, members)
  }

  claim result.size > 0 and all_separate(result, samples, members)

  var found = List<Candidate>()
  for names in take distinct_groups(samples, along) {
    found.push(weigh(Cut { column, test: :among(names) }, samples, members))
  }

  found
}

// Comparing a cut takes a pass over the boundaries, so only this many of the tidiest are compared.
const cuts_to_compare = 24

// On random hidden tables, this power gave shorter tables than 1 or 2. Ignoring the gain altogether
// was worse, since a thin slice has too few samples to show the rules that it repeats.
const repeat_penalty = 4

// Among more rules than this, one repeat matters less. Arithmetic has a threshold everywhere, so it
// seems to repeat its neighbors' rules, and the cut that sets it apart would otherwise be put off.
const few_rules = 16

fn by_rule(samples: [Sample], boundaries: [Boundary]) -> List<List<Boundary>> {
  proved require are_consistent(samples)
    and every boundary in boundaries { boundary.is_valid(samples) }
  claim every rule in result {
    every boundary in rule { boundary.is_valid(samples) }
  }

  var rules = Map<Rule, List<Boundary>>()
  for boundary in boundaries {
    rules.get_or_insert(boundary.rule(samples), []).push(boundary)
  }

  rules.values()
}

fn is_on_both_sides(rule: [Boundary], cut: Cut, samples: [Sample]) -> Bool {
  proved require every boundary in rule { boundary.is_valid(samples) }
  proved require every sample in samples { cut.column < sample.point.size }

  [true, false].all(side => rule.any(boundary => boundary.beside(cut, side, samples) is not none))
}

// Weighing a group takes a pass over the members, so only this many are weighed for each column.
const groups_to_weigh = 16

spec fn has_only_some(names: Set<Text>, samples: [Sample], members: [Size], column: Size) -> Bool {
  (any member in members { is_named(samples, member, column, names) })
    and any member in members { not is_named(samples, member, column, names) }
}

fn distinct_groups(samples: [Sample], groupings: [Grouping]) -> List<Set<Text>> {
  proved require are_consistent(samples)
    and every grouping in groupings { grouping.is_valid(samples) }
  claim groupings.size == 0 or result.size > 0
  claim every names in result {
    any grouping in groupings {
      has_only_some(names, samples, grouping.members, grouping.column)
    }
  }

  var found = List<Set<Text>>()
  for grouping in groupings {
    for at, names in take few_groups(samples, grouping) {
      invariant at == 0 or found.size > 0

      found.push_unique(names)
      if found.size == groups_to_weigh { return found }
    }
  }

  found
}

fn few_groups(samples: [Sample], grouping: Grouping) -> List<Set<Text>> {
  proved require are_consistent(samples) and grouping.is_valid(samples)
  claim result.size > 0
  claim every names in result {
    has_only_some(names, samples, grouping.members, grouping.column)
  }

  groups = grouping.groups(samples)

  // A tie goes to the first group, and a name with no answer goes with the rest.
  if groups.size <= groups_to_weigh { return groups.sorted_by(names => names.size) }

  // If most names have an outcome of their own, taking one group at a time is quadratic.
  var half = copy groups[0]
  for at in 1..groups.size / 2 {
    invariant every member in grouping.members {
      if is_named(samples, member, grouping.column, half) {
        not is_named(samples, member, grouping.column, groups[groups.size - 1])
      } else {
        not is_named(samples, member, grouping.column, groups[0])
      }
    }

    half.add_all(groups[at])
  }

  [half]
}

// Returns the best cut that the members suggest, for when they show no boundary. They must have
// more than one outcome.
pub fn guess_cut(samples: [Sample], members: [Size], region: Region, ignored: [Size]) -> Cut {
  proved require are_consistent(samples) and are_in(samples, members, region)
  proved require not share_an_outcome(samples, members)
  claim separates(result, samples, members)

  var candidates = List<Candidate>()
  for column, condition in region.conditions {
    invariant all_separate(candidates, samples, members)
    invariant candidates.size > 0 or every done in 0..column { are_alike(samples, members, done) }

    // The fields come first, and the members differ in one of those.
    if ignored.has(column) and not candidates.is_empty() { continue }
    candidates.append(match condition {
      :between(_, _) => number_candidates(samples, members, column)
      :one_of(_) => category_candidates(samples, members, column)
    })
  }

  if cut_for_noise(candidates, tally(samples, members)) is some(cut) { return cut }
  (candidates.min_by(each => each.disorder) else never).cut
}

// A cut that removes less than this share of the disorder has found no pattern.
const least_useful_gain = 0.01

// Returns the most even cut if none finds a pattern. The tidiest one would then tend to peel off a
// sample at a time, in quadratic time.
fn cut_for_noise(candidates: [Candidate], all: Tally) -> Cut? {
  claim if result is some(cut) {
    any each in candidates { identical(each.cut, cut) }
  }

  if candidates.any(each => each.disorder < all.disorder() * (1.0 - least_useful_gain)) {
    return none
  }

  (try candidates.max_by(each => each.smaller_side)).cut
}

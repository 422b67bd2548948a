// Chooses where to divide samples that have different outcomes. A poor choice only makes the table
// longer, and never makes it disagree with a sample.

import ./boundaries { Boundary }
import ./cuts { Cut }
import ./samples { Sample }
import ./space { Region, halfway }

// Counts outcomes, and keeps their entropy up to date.
type Tally { counts: Map<Size, Int> = Map(), total: Int = 0, sum_of_logs: F64 = 0.0 }

fn n_log_n(n: Int) -> F64 {
  if n == 0 { 0.0 } else { F64(n) * F64(n).ln() }
}

fn Tally.change(edit self, label: Size, step: Int) {
  edit count = @counts.get_or_insert(label, 0)
  @sum_of_logs += n_log_n(count + step) - n_log_n(count)
  count += step
  @total += step
}

// The entropy of all the outcomes together, which is 0 if they're the same.
fn Tally.disorder(self) -> F64 { n_log_n(@total) - @sum_of_logs }

fn tally(samples: [Sample], members: [Size]) -> Tally {
  var result = Tally {}
  for member in members { result.change(samples[member].label, 1) }
  result
}

// A cut that has samples on both sides, and the disorder that it leaves.
type Candidate { cut: Cut, disorder: F64, smaller_side: Int }

fn candidate(take cut: Cut, passing: Tally, rest: Tally) -> Candidate {
  disorder = passing.disorder() + rest.disorder()
  Candidate { cut, disorder, smaller_side: min(passing.total, rest.total) }
}

// Returns the best cut along one of the boundaries. There must be some, and all must be complete.
pub fn boundary_cut(
  samples: [Sample],
  members: [Size],
  region: Region,
  boundaries: [Boundary],
) -> Cut {
  var candidates = List<Candidate>()
  for field, along in boundaries.group_by(boundary => boundary.field) {
    match region.conditions[field] {
      :between(_, _) => {
        limits = Set.of(along.map(boundary => boundary.limit(samples)))
        for each in take number_candidates(samples, members, field) {
          if each.cut.test is :at_most(limit) and limits.has(limit) { candidates.push(each) }
        }
      }
      :one_of(_) => for names in take distinct_groups(samples, along) {
        candidates.push(weigh(Cut { field, test: :among(names) }, samples, members))
      }
    }
  }

  all = tally(samples, members)
  if cut_for_noise(candidates, all) is some(cut) { return cut }

  // Entropy alone favors the boundaries that happen to have the most samples. A cut that's made too
  // early shows itself by leaving the same rule on both sides, where it takes twice the rows.
  rules = boundaries.group_by(boundary => boundary.rule(samples)).values()
  candidates.sort_by(each => each.disorder)
  chosen = candidates.first_items(cuts_to_compare).max_by(each => {
    repeats = rules.count(rule => is_on_both_sides(rule, each.cut, samples))
    (all.disorder() - each.disorder) / F64(1 + repeats).powi(repeat_penalty)
  })

  (chosen else panic("a boundary has samples on both sides")).cut
}

// Comparing a cut takes a pass over the boundaries, so only this many of the tidiest are compared.
const cuts_to_compare = 24

// On random hidden tables, this power gave shorter tables than 1 or 2. Ignoring the gain altogether
// was worse, since a thin slice has too few samples to show the rules that it repeats.
const repeat_penalty = 4

fn is_on_both_sides(rule: [Boundary], cut: Cut, samples: [Sample]) -> Bool {
  [true, false].all(
    passes => rule.any(boundary => boundary.beside(cut, passes, samples) is not none)
  )
}

// Weighing a group takes a pass over the members, so only this many are weighed for each field.
const groups_to_weigh = 16

fn distinct_groups(samples: [Sample], boundaries: [Boundary]) -> List<Set<Text>> {
  var found = List<Set<Text>>()
  for boundary in boundaries {
    var groups = boundary.groups(samples)

    // If most names have an outcome of their own, taking one group at a time is quadratic.
    if groups.size > groups_to_weigh {
      groups = [Set.of(groups[..groups.size / 2].flat_map(names => names.keys()))]
    }

    for names in take groups {
      found.push_unique(names)
      if found.size == groups_to_weigh { return found }
    }
  }

  found
}

fn weigh(take cut: Cut, samples: [Sample], members: [Size]) -> Candidate {
  passing = tally(samples, members.filter(member => cut.passes(samples[member].input)))
  rest = tally(samples, members.filter(member => not cut.passes(samples[member].input)))
  candidate(cut, passing, rest)
}

// Returns the best cut that the members suggest, for when they show no boundary. They must have
// more than one outcome.
pub fn guess_cut(samples: [Sample], members: [Size], region: Region) -> Cut {
  var candidates = List<Candidate>()
  for field, condition in region.conditions {
    candidates.append(match condition {
      :between(_, _) => number_candidates(samples, members, field)
      :one_of(_) => category_candidates(samples, members, field)
    })
  }

  if cut_for_noise(candidates, tally(samples, members)) is some(cut) { return cut }
  (candidates.min_by(each => each.disorder)
    else panic("different samples differ in some field")).cut
}

// A cut that removes less than this share of the disorder has found no pattern.
const least_useful_gain = 0.01

// Returns the most even cut if none finds a pattern. The tidiest one would then tend to peel off a
// sample at a time, in quadratic time.
fn cut_for_noise(candidates: [Candidate], all: Tally) -> Cut? {
  if candidates.any(each => each.disorder < all.disorder() * (1.0 - least_useful_gain)) {
    return none
  }

  (try candidates.max_by(each => each.smaller_side)).cut
}

// A cut halfway between each two neighboring numbers.
fn number_candidates(samples: [Sample], members: [Size], field: Size) -> List<Candidate> {
  var order =
    members.map(member => (samples[member].input[field].as_number(), samples[member].label))
  order.sort_by_int(((number, _)) => number)

  var found = List<Candidate>(), passing = Tally {}, rest = tally(samples, members)
  for at in 1..order.size {
    (below, label) = order[at - 1]
    (above, _) = order[at]
    passing.change(label, 1)
    rest.change(label, -1)
    if below < above {
      found.push(candidate(Cut { field, test: :at_most(halfway(below, above)) }, passing, rest))
    }
  }

  found
}

// Orders the names by their commonest outcome and how common it is. Returns the tidiest cut of that
// order, and the one in its middle.
fn category_candidates(samples: [Sample], members: [Size], field: Size) -> List<Candidate> {
  by_name = members.group_by(member => copy samples[member].input[field].as_category())
  order = by_name.entry_list().sorted_by(entry => {
    counts = tally(samples, entry.value).counts.entry_list()
    commonest = counts.max_by(each => (each.value, each.key)) else panic("a group isn't empty")
    (commonest.key, F64(commonest.value) / F64(entry.value.size))
  })

  var disorders = List<F64>(), passing = Tally {}, rest = tally(samples, members)
  for entry in order[..order.size - 1] {
    for member in entry.value {
      passing.change(samples[member].label, 1)
      rest.change(samples[member].label, -1)
    }

    disorders.push(passing.disorder() + rest.disorder())
  }

  tidiest = disorders.find_min_by(disorder => disorder) else return []
  [tidiest + 1, order.size / 2].map(at => {
    // A name with no samples fails the test, so it goes with the larger group.
    smaller = if 2 * at <= order.size { order[..at] } else { order[at..] }
    weigh(Cut { field, test: :among(Set.of(smaller.map(entry => entry.key))) }, samples, members)
  })
}

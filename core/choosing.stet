// Chooses where to divide samples that have different outcomes. A poor choice only makes the table
// longer, and never makes it disagree with a sample.

import ./boundaries { Boundary }
import ./cuts { Cut }
import ./samples { Sample }
import ./space { Region, halfway }

// Counts outcomes, and keeps their entropy up to date.
type Tally { counts: Map<Size, Int> = Map(), total: Int = 0, sum_of_logs: F64 = 0.0 }

fn n_log_n(n: Int) -> F64 {
  if n == 0 { 0.0 } else { F64(n) * F64(n).ln() }
}

fn Tally.change(edit self, label: Size, step: Int) {
  edit count = @counts.get_or_insert(label, 0)
  @sum_of_logs += n_log_n(count + step) - n_log_n(count)
  count += step
  @total += step
}

// The entropy of all the outcomes together, which is 0 if they're the same.
fn Tally.disorder(self) -> F64 { n_log_n(@total) - @sum_of_logs }

fn tally(samples: [Sample], members: [Size]) -> Tally {
  var result = Tally {}
  for member in members { result.change(samples[member].label, 1) }
  result
}

// A cut that has samples on both sides, and the disorder that it leaves.
type Candidate { cut: Cut, disorder: F64, smaller_side: Int }

fn candidate(take cut: Cut, passing: Tally, rest: Tally) -> Candidate {
  disorder = passing.disorder() + rest.disorder()
  Candidate { cut, disorder, smaller_side: min(passing.total, rest.total) }
}

// Returns the best cut along one of the boundaries. There must be at least one.
pub fn boundary_cut(
  samples: [Sample],
  members: [Size],
  region: Region,
  boundaries: [Boundary],
) -> Cut {
  var candidates = List<Candidate>()
  for field, along in boundaries.group_by(boundary => boundary.field) {
    match region.conditions[field] {
      :between(_, _) => {
        limits = Set.of(along.map(boundary => boundary.limit(samples)))
        for each in take number_candidates(samples, members, field) {
          if each.cut.test is :at_most(limit) and limits.has(limit) { candidates.push(each) }
        }
      }
      :one_of(_) => for names in take likeliest_groups(samples, along) {
        candidates.push(weigh(Cut { field, test: :among(names) }, samples, members))
      }
    }
  }

  best(candidates, tally(samples, members)) else panic("a boundary has samples on both sides")
}

// Weighing a group takes a pass over the members, so only this many are weighed for each field.
const groups_to_weigh = 16

// Prefers the boundaries where the most names were tried, since their groups are the most complete.
fn likeliest_groups(samples: [Sample], boundaries: [Boundary]) -> List<Set<Text>> {
  var found = List<Set<Text>>()
  for boundary in boundaries.sorted_by(each => -each.members.size) {
    for names in take boundary.groups(samples) {
      found.push_unique(names)
      if found.size == groups_to_weigh { return found }
    }
  }

  found
}

fn weigh(take cut: Cut, samples: [Sample], members: [Size]) -> Candidate {
  passing = tally(samples, members.filter(member => cut.passes(samples[member].input)))
  rest = tally(samples, members.filter(member => not cut.passes(samples[member].input)))
  candidate(cut, passing, rest)
}

// Returns the best cut that the members suggest, for when they show no boundary. They must have
// more than one outcome.
pub fn guess_cut(samples: [Sample], members: [Size], region: Region) -> Cut {
  var candidates = List<Candidate>()
  for field, condition in region.conditions {
    candidates.append(match condition {
      :between(_, _) => number_candidates(samples, members, field)
      :one_of(_) => category_candidates(samples, members, field)
    })
  }

  best(candidates, tally(samples, members)) else panic("different samples differ in some field")
}

// A cut that removes less than this share of the disorder has found no pattern.
const least_useful_gain = 0.01

fn best(candidates: [Candidate], all: Tally) -> Cut? {
  tidiest = try candidates.min_by(each => each.disorder)
  if tidiest.disorder < all.disorder() * (1.0 - least_useful_gain) { return tidiest.cut }

  // With no pattern, the tidiest cut tends to peel off one sample at a time, in quadratic time.
  (try candidates.max_by(each => each.smaller_side)).cut
}

// A cut halfway between each two neighboring numbers.
fn number_candidates(samples: [Sample], members: [Size], field: Size) -> List<Candidate> {
  var order =
    members.map(member => (samples[member].input[field].as_number(), samples[member].label))
  order.sort_by_int(((number, _)) => number)

  var found = List<Candidate>(), passing = Tally {}, rest = tally(samples, members)
  for at in 1..order.size {
    (below, label) = order[at - 1]
    (above, _) = order[at]
    passing.change(label, 1)
    rest.change(label, -1)
    if below < above {
      found.push(candidate(Cut { field, test: :at_most(halfway(below, above)) }, passing, rest))
    }
  }

  found
}

// Orders the names by their commonest outcome and how common it is, and cuts between each two.
fn category_candidates(samples: [Sample], members: [Size], field: Size) -> List<Candidate> {
  by_name = members.group_by(member => copy samples[member].input[field].as_category())
  order = by_name.entry_list().sorted_by(entry => {
    counts = tally(samples, entry.value).counts.entry_list()
    commonest = counts.max_by(each => (each.value, each.key)) else panic("a group isn't empty")
    (commonest.key, F64(commonest.value) / F64(entry.value.size))
  })

  var found = List<Candidate>(), passing = Tally {}, rest = tally(samples, members)
  var names = Set<Text>()
  for entry in order[..order.size - 1] {
    names.add(entry.key)
    for member in entry.value {
      passing.change(samples[member].label, 1)
      rest.change(samples[member].label, -1)
    }

    found.push(candidate(Cut { field, test: :among(names) }, passing, rest))
  }

  found
}

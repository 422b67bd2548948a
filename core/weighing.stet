// Lists the cuts of one column that would separate some samples, and weighs how well each does.

import ./cuts { Cut }
import ./samples { Sample, are_names, are_numbers, value_of }
import ./space { Value, halfway }

pub spec fn passes(samples: [Sample], member: Size, cut: Cut) -> Bool {
  value_of(samples, member, cut.column) is some(value) and cut.test.passes(value)
}

// The cut has members on both sides.
pub spec fn separates(cut: Cut, samples: [Sample], members: [Size]) -> Bool {
  (any member in members { passes(samples, member, cut) })
    and any member in members { not passes(samples, member, cut) }
}

// Counts outcomes, and keeps their entropy up to date. A float holds any count of samples exactly.
pub type Tally { counts: Map<Size, F64> = Map(), total: F64 = 0.0, sum_of_logs: F64 = 0.0 }

fn n_log_n(n: F64) -> F64 {
  if n == 0.0 { 0.0 } else { n * n.ln() }
}

fn Tally.change(edit self, label: Size, step: F64) {
  edit count = @counts.get_or_insert(label, 0.0)
  @sum_of_logs += n_log_n(count + step) - n_log_n(count)
  count += step
  @total += step
}

// The entropy of all the outcomes together, which is 0 if they're the same.
pub fn Tally.disorder(self) -> F64 { n_log_n(@total) - @sum_of_logs }

pub fn tally(samples: [Sample], members: [Size]) -> Tally {
  proved require every member in members { member < samples.size }
  claim members.size == 0 or result.counts.size > 0

  var result = Tally {}
  for member in members { result.change(samples[member].label, 1.0) }
  result
}

// A cut that has samples on both sides, and the disorder that it leaves.
pub data Candidate { cut: Cut, disorder: F64, smaller_side: F64 }

pub spec fn all_separate(candidates: [Candidate], samples: [Sample], members: [Size]) -> Bool {
  every each in candidates { separates(each.cut, samples, members) }
}

fn candidate(take cut: Cut, passing: Tally, rest: Tally) -> Candidate {
  disorder = passing.disorder() + rest.disorder()
  Candidate { cut, disorder, smaller_side: min(passing.total, rest.total) }
}

pub fn weigh(take cut: Cut, samples: [Sample], members: [Size]) -> Candidate {
  proved require every member in members { value_of(samples, member, cut.column) is not none }
  claim identical(result.cut, old cut)

  passing = tally(samples, members.filter(member => cut.passes(samples[member].point)))
  rest = tally(samples, members.filter(member => not cut.passes(samples[member].point)))
  candidate(cut, passing, rest)
}

pub spec fn are_alike(samples: [Sample], members: [Size], column: Size) -> Bool {
  every a in members {
    every b in members { value_of(samples, a, column) == value_of(samples, b, column) }
  }
}

pub spec fn has_cut_between(candidates: [Candidate], a: Value, b: Value) -> Bool {
  if a is :number(below) and b is :number(above) and below < above {
    any each in candidates { each.cut.test is :at_most(limit) and below <= limit < above }
  } else {
    true
  }
}

// A cut halfway between each two neighboring numbers.
pub fn number_candidates(samples: [Sample], members: [Size], column: Size) -> List<Candidate> {
  proved require are_numbers(samples, members, column)
  claim all_separate(result, samples, members)
  claim every a in members {
    every b in members {
      has_cut_between(result, samples[a].point[column], samples[b].point[column])
    }
  }

  claim result.size > 0 or are_alike(samples, members, column)

  order = in_order(samples, members, column)
  var found = List<Candidate>(), passing = Tally {}, rest = tally(samples, members)
  for at in 1..order.size {
    invariant every j in 0..min(at, order.size) {
      every i in 0..j {
        has_cut_between(found, :number(order[i].0), :number(order[j].0))
      }
    }

    (below, label) = order[at - 1]
    (above, _) = order[at]
    passing.change(label, 1.0)
    rest.change(label, -1.0)
    if below < above {
      found.push(candidate(Cut { column, test: :at_most(halfway(below, above)) }, passing, rest))
    }
  }

  found
}

// A cut at each of these limits, which are in order.
pub fn weigh_limits(
  limits: [Int],
  samples: [Sample],
  members: [Size],
  column: Size,
) -> List<Candidate> {
  proved require are_numbers(samples, members, column)
  claim result.size == limits.size and every at, each in result {
    each.cut.column == column and each.cut.test is :at_most(limit) and limit == limits[at]
  }

  order = in_order(samples, members, column)
  var found = List<Candidate>(), passing = Tally {}, rest = tally(samples, members), passed = 0
  for limit in limits {
    while order.get(passed) is some((number, label)) and number <= limit {
      passing.change(label, 1.0)
      rest.change(label, -1.0)
      passed += 1
    }

    found.push(candidate(Cut { column, test: :at_most(limit) }, passing, rest))
  }

  found
}

// Each member's number and label, with the least number first.
fn in_order(samples: [Sample], members: [Size], column: Size) -> List<(Int, Size)> {
  proved require are_numbers(samples, members, column)

  var order =
    members.map(member => (samples[member].point[column].as_number(), samples[member].label))
  order.sort_by_int(((number, _)) => number)
  order
}

// Orders the names by their commonest outcome and how common it is. Returns the tidiest cut of that
// order, and the one in its middle.
pub fn category_candidates(samples: [Sample], members: [Size], column: Size) -> List<Candidate> {
  proved require are_names(samples, members, column) and members.size > 0
  claim all_separate(result, samples, members)
  claim result.size > 0 or are_alike(samples, members, column)

  var order = by_name(samples, members, column)
  order.sort_by(group => group.commonest)

  var disorders = List<F64>(), passing = Tally {}, rest = tally(samples, members)
  for group in order[..order.size - 1] {
    for member in group.members {
      passing.change(samples[member].label, 1.0)
      rest.change(samples[member].label, -1.0)
    }

    disorders.push(passing.disorder() + rest.disorder())
  }

  tidiest = disorders.find_min_by(disorder => disorder) else return []
  [
    cut_before(tidiest + 1, order, samples, members, column),
    cut_before(order.size / 2, order, samples, members, column),
  ]
}

// A name, and the members that have it.
type NameGroup { name: Text, members: List<Size>, commonest: (Size, F64) }

spec fn are_name_groups(
  groups: [NameGroup],
  samples: [Sample],
  members: [Size],
  column: Size,
) -> Bool {
  (every group in groups {
    group.members.size > 0 and every member in group.members {
      members.has(member) and value_of(samples, member, column) == :category(group.name)
    }
  })
    and every i in 0..groups.size {
      every j in 0..i { groups[i].name != groups[j].name }
    }
}

fn by_name(samples: [Sample], members: [Size], column: Size) -> List<NameGroup> {
  proved require are_names(samples, members, column) and members.size > 0
  claim result.size > 0 and are_name_groups(result, samples, members, column)
  claim result.size > 1 or are_alike(samples, members, column)

  entries =
    members.group_by(member => copy samples[member].point[column].as_category()).entry_list()
  prove every entry in entries {
    entry.value.size > 0 and every member in entry.value {
      members.has(member) and value_of(samples, member, column) == :category(entry.key)
    }
  }

  entries.map(entry => NameGroup {
    name: entry.key,
    members: entry.value,
    commonest: commonest_outcome(samples, entry.value),
  })
}

// Returns its label, and the share of the members that have it.
fn commonest_outcome(samples: [Sample], members: [Size]) -> (Size, F64) {
  proved require members.size > 0 and every member in members { member < samples.size }

  counts = tally(samples, members).counts.entry_list()
  commonest = counts.max_by(each => (each.value, each.key)) else never
  (commonest.key, commonest.value / F64(members.size))
}

fn cut_before(
  at: Size,
  order: [NameGroup],
  samples: [Sample],
  members: [Size],
  column: Size,
) -> Candidate {
  proved require 0 < at < order.size and are_name_groups(order, samples, members, column)
  proved require are_names(samples, members, column)
  claim separates(result.cut, samples, members)

  // A name with no samples fails the test, so it goes with the larger group.
  smaller = if 2 * at <= order.size { order[..at] } else { order[at..] }
  cut = Cut { column, test: :among(Set.of(smaller.map(group => group.name))) }
  prove passes(samples, order[0].members[0], cut) != passes(samples, order[at].members[0], cut)
  prove members.has(order[0].members[0]) and members.has(order[at].members[0])
  weigh(cut, samples, members)
}

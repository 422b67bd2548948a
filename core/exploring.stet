// Picks inputs to try when there's no particular question to settle.

import random { Rng }
import ./space { Condition, Input, Region, Value }

// The values that are most worth trying: every name, or a range's ends and its zero.
pub fn landmarks(condition: Condition) -> List<Value> {
  proved require condition.has_values()
  claim every value in result { condition.allows(value) }

  match condition {
    :one_of(names) => names.map(name => :category(name))
    :between(low, high) => {
      var found: List<Value> = [:number(low)]
      if low < 0 < high { found.push(:number(0)) }
      if low < high { found.push(:number(high)) }
      found
    }
  }
}

// Old rules tend to turn on extremes and on small numbers, which an even spread would rarely hit.
type Style = even | near_zero | lowest | highest

// Half of the inputs avoid the region's edges, or a rule about its middle would seldom be met.
const inner_styles: List<Style> = [:even, :even, :near_zero]
const outer_styles: List<Style> = [:even, :near_zero, :lowest, :highest]

pub fn random_input(region: Region, edit rng: Rng) -> Input {
  proved require region.has_inputs()
  claim region.covers(result)

  styles = if rng.chance(0.5) { inner_styles } else { outer_styles }
  region.conditions.map(
    condition => random_value(condition, styles[rng.below(styles.size)], edit rng)
  )
}

fn random_value(condition: Condition, style: Style, edit rng: Rng) -> Value {
  proved require condition.has_values()
  claim condition.allows(result)

  match condition {
    :one_of(names) => :category(names[rng.below(names.size)])
    :between(low, high) => :number(match style {
      :even => random_number(low, high, edit rng)
      :near_zero => random_near_zero(low, high, edit rng)
      :lowest => low
      :highest => high
    })
  }
}

// Unlike Rng.between, this takes a range as wide as an Int's.
pub fn random_number(low: Int, high: Int, edit rng: Rng) -> Int {
  proved require low <= high
  claim low <= result <= high

  Int(i128(low) + i128(rng.next()) % (i128(high) - low + 1))
}

// Each order of magnitude is about as likely as the next.
fn random_near_zero(low: Int, high: Int, edit rng: Rng) -> Int {
  proved require low <= high
  claim low <= result <= high

  center = i128(Int(0).clamp(low, high))
  width = i128(high) - low
  var bits = 0
  while width >> bits > 0 {
    invariant bits <= 64

    bits += 1
  }

  radius = i128(1) << rng.below(bits + 1)
  random_number(
    Int(max(center - radius, i128(low))),
    Int(min(center + radius, i128(high))),
    edit rng,
  )
}

pub spec fn rank(condition: Condition, value: Value) -> Int {
  match value {
    :number(number) => number
    :category(name) => if condition is :one_of(names) {
      names.find_where(each => each == name) else 0
    } else {
      0
    }
  }
}

// The inputs first differ in this field, where `a` has the earlier value.
pub spec fn is_earlier_at(region: Region, a: [Value], b: [Value], field: Int) -> Bool {
  0 <= field < region.conditions.size
    and field < a.size
    and field < b.size
    and rank(region.conditions[field], a[field]) < rank(region.conditions[field], b[field])
    and every before in 0..field { a[before] == b[before] }
}

pub spec fn is_earlier(region: Region, a: [Value], b: [Value]) -> Bool {
  any field in 0..region.conditions.size { is_earlier_at(region, a, b, field) }
}

// Counts through a region's inputs like an odometer, from its first values. Returns none at the
// end.
pub fn next_in_order(region: Region, take input: Input) -> Input? {
  proved require region.covers(input)
  proved require every condition in region.conditions { condition.has_no_repeats() }
  claim if result is some(later) { region.covers(later) }

  claim if result is some(later) {
    is_earlier(region, old input, later) and every other: Input {
      if is_earlier(region, other, old input) { is_earlier(region, other, later) }
    }
  }

  // It skips no input, and only returns none after the last.
  claim every other: Input {
    if region.covers(other)
        and (if result is some(later) { is_earlier(region, other, later) } else { true }) {
      other == old input or is_earlier(region, other, old input)
    }
  }

  spec start = input
  var next = input
  for field, condition in reverse region.conditions {
    invariant region.covers(next) and every before in 0..field { next[before] == start[before] }
    invariant every after in field..region.conditions.size {
      every value: Value {
        if region.conditions[after].allows(value) {
          rank(region.conditions[after], next[after]) <= rank(region.conditions[after], value)
        }
      }
    }

    invariant every other: Input {
      if region.covers(other) and (every before in 0..field { other[before] == start[before] }) {
        other == start or is_earlier(region, other, start)
      }
    }

    if value_after(condition, next[field]) is some(value) {
      next[field] = value
      return next
    }

    next[field] = condition.first()
  }

  none
}

fn value_after(condition: Condition, value: Value) -> Value? {
  proved require condition.allows(value) and condition.has_no_repeats()
  claim if result is some(next) {
    condition.allows(next) and rank(condition, next) == rank(condition, value) + 1
  } else {
    every other: Value {
      if condition.allows(other) and other != value {
        rank(condition, other) < rank(condition, value)
      }
    }
  }

  at = condition.position(value)
  match condition {
    :between(_, high) => if at < high { :number(at + 1) } else { none }
    :one_of(names) => :category(try names.get(at + 1))
  }
}

// Picks inputs to try when there's no particular question to settle.

import random { Rng }
import ./space { Condition, Input, Region, Value }

// The values that are most worth trying: every name, or a range's ends and its zero.
pub fn landmarks(condition: Condition) -> List<Value> {
  proved require condition.has_values()
  claim every value in result { condition.allows(value) }

  match condition {
    :one_of(names) => names.map(name => :category(name))
    :between(low, high) => {
      var found: List<Value> = [:number(low)]
      if low < 0 < high { found.push(:number(0)) }
      if low < high { found.push(:number(high)) }
      found
    }
  }
}

// Old rules tend to turn on extremes and on small numbers, which an even spread would rarely hit.
type Style = even | near_zero | lowest | highest

// Half of the inputs avoid the region's edges, or a rule about its middle would seldom be met.
const inner_styles: List<Style> = [:even, :even, :near_zero]
const outer_styles: List<Style> = [:even, :near_zero, :lowest, :highest]

pub fn random_input(region: Region, edit rng: Rng) -> Input {
  proved require region.has_inputs()
  claim region.covers(result)

  styles = if rng.chance(0.5) { inner_styles } else { outer_styles }
  region.conditions.map(
    condition => random_value(condition, styles[rng.below(styles.size)], edit rng)
  )
}

fn random_value(condition: Condition, style: Style, edit rng: Rng) -> Value {
  proved require condition.has_values()
  claim condition.allows(result)

  match condition {
    :one_of(names) => :category(names[rng.below(names.size)])
    :between(low, high) => :number(match style {
      :even => random_number(low, high, edit rng)
      :near_zero => random_near_zero(low, high, edit rng)
      :lowest => low
      :highest => high
    })
  }
}

// Unlike Rng.between, this takes a range as wide as an Int's.
pub fn random_number(low: Int, high: Int, edit rng: Rng) -> Int {
  proved require low <= high
  claim low <= result <= high

  Int(i128(low) + i128(rng.next()) % (i128(high) - low + 1))
}

// Each order of magnitude is about as likely as the next.
fn random_near_zero(low: Int, high: Int, edit rng: Rng) -> Int {
  proved require low <= high
  claim low <= result <= high

  center = i128(Int(0).clamp(low, high))
  width = i128(high) - low
  var bits = 0
  while width >> bits > 0 {
    invariant bits <= 64

    bits += 1
  }

  radius = i128(1) << rng.below(bits + 1)
  random_number(
    Int(max(center - radius, i128(low))),
    Int(min(center + radius, i128(high))),
    edit rng,
  )
}

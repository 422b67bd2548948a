// The arithmetic of a comparison. A ratio is counted in half steps, which keeps it a whole number
// without rounding it: 2n is exactly n, and 2n + 1 is anything between n and n + 1.

import ./space { Condition, Region, Value }

// The numbers from low to high, including both.
pub data Range { low: Int, high: Int } where low <= high

// Returns none for names.
pub fn Range.of_numbers(condition: Condition) -> Range? {
  :between(low, high) = condition else return none
  if low <= high { Range { low, high } } else { none }
}

pub fn Range.only(number: Int) -> Range { Range { low: number, high: number } }

pub fn Range.condition(self) -> Condition { :between(@low, @high) }

pub fn Range.has(self, number: i128) -> Bool { @low <= number <= @high }

pub fn Range.count(self) -> i128 { i128(@high) - @low + 1 }

pub spec fn Range.is_part_of(self, outer: Range) -> Bool {
  outer.low <= @low and @high <= outer.high
}

// Its numbers from least to most, or none if it has no such number.
pub fn Range.within(self, least: i128, most: i128) -> Range? {
  claim if result is some(part) { part.is_part_of(self) }
  claim (result is none) == (most < least or most < @low or @high < least)

  (low, high) = (max(least, i128(@low)), min(most, i128(@high)))
  if low <= high { Range { low: Int(low), high: Int(high) } } else { none }
}

// Divides it evenly, into no more than this many parts.
pub fn Range.stretches(self, parts: u16) -> List<Range> {
  claim every stretch in result { stretch.is_part_of(self) }

  var found = List<Range>()
  for at in 0..Int(parts) {
    (from, to) = (@count() * at / parts, @count() * (at + 1) / parts)
    if @within(@low + from, @low + to - 1) is some(stretch) { found.push(stretch) }
  }

  found
}

pub type Operation = sum | difference | ratio(scale: Int)

internal spec fn Operation.has_scale(self) -> Bool {
  if self is :ratio(scale) { scale >= 1 } else { true }
}

// A ratio can't have negative numbers.
internal spec fn Operation.suits(self, firsts: Range, seconds: Range) -> Bool {
  self is not :ratio(_) or (firsts.low >= 0 and seconds.low >= 0)
}

// Returns none for dividing by 0.
fn Operation.apply(self, a: Int, b: Int) -> i128? {
  proved require @has_scale()

  match self {
    :sum => i128(a) + b
    :difference => i128(a) - b
    :ratio(_) if b <= 0 => none
    :ratio(scale) => half_steps(i128(a) * scale, b)
  }
}

// No Int times a scale is further from zero.
const largest_product: i128 = (i128(1) << 126) - (i128(1) << 63)

fn half_steps(dividend: i128, divisor: Int) -> i128 {
  proved require divisor > 0 and -largest_product <= dividend <= largest_product
  claim result <= 2 * largest_product + 1
  claim every limit: Int {
    if dividend >= 0 {
      (result <= 2 * limit) == (dividend <= limit * divisor)
        and (result < 2 * limit) == (dividend < limit * divisor)
    }
  }

  2 * (dividend / divisor) + if dividend % divisor == 0 { 0 } else { 1 }
}

proof fn half_steps_keep_order(less: i128, by_more: Int, more: i128, by_less: Int) {
  require 0 <= less <= more <= largest_product and 0 < by_less <= by_more <= Int.max_value()
  claim half_steps(less, by_more) <= half_steps(more, by_less)
}

proof fn lies_between_extremes(
  operation: Operation,
  firsts: Range,
  seconds: Range,
  a: Int,
  b: Int,
) {
  require operation.has_scale()
  claim if operation.suits(firsts, seconds)
      and firsts.low <= a <= firsts.high
      and seconds.low <= b <= seconds.high
      and operation.apply(a, b) is some(value) {
    operation.extremes(firsts, seconds) is some((least, most)) and least <= value <= most
  }

  if operation is :ratio(scale)
      and operation.suits(firsts, seconds)
      and firsts.low <= a <= firsts.high
      and seconds.low <= b <= seconds.high
      and b > 0 {
    half_steps_keep_order(i128(firsts.low) * scale, seconds.high, i128(a) * scale, b)
    half_steps_keep_order(i128(a) * scale, b, i128(firsts.high) * scale, max(seconds.low, 1))
  }
}

// The least and the most that it gives for these ranges, apart from dividing by 0.
fn Operation.extremes(self, firsts: Range, seconds: Range) -> (i128, i128)? {
  proved require @has_scale()

  (for_least, for_most) = match self {
    :sum => (seconds.low, seconds.high)
    :difference => (seconds.high, seconds.low)
    :ratio(_) => (seconds.high, max(seconds.low, 1))
  }

  (try @apply(firsts.low, for_least), try @apply(firsts.high, for_most))
}

fn Operation.may_divide_by_zero(self, seconds: Range) -> Bool {
  self is :ratio(_) and seconds.low <= 0
}

// A comparison, with the positions of its fields and the range of its column.
pub type Formula {
  pub readonly operation: Operation,
  pub readonly first: Size,
  pub readonly second: Size,
  pub readonly values: Range,
}
  claim @operation.has_scale()

// Returns none if a value might not fit in an Int.
pub fn Formula.new(
  operation: Operation,
  first: Size,
  firsts: Range,
  second: Size,
  seconds: Range,
) -> Formula? {
  proved require operation.has_scale() and operation.suits(firsts, seconds)
  claim if result is some(made) {
    made.operation == operation
      and made.first == first
      and made.second == second
      and made.has_room_for(firsts, seconds)
  }

  // Dividing by 0 gives the top of the column, which is half a step above any other ratio.
  (least, most) = match operation.extremes(firsts, seconds) {
    some((low, high)) if operation.may_divide_by_zero(seconds) => (low, i128(try Int.of(high)) + 1)
    some(ends) => ends
    none => (i128(1), i128(1))
  }

  values = Range { low: try Int.of(least), high: try Int.of(most) }
  Formula { operation, first, second, values }
}

pub fn Formula.value(self, a: Int, b: Int) -> i128 { @operation.apply(a, b) else @values.high }

// How far a ratio is past the whole number below it, from 0 to 1.
pub fn Formula.fraction(self, a: Int, b: Int) -> F64 {
  if @operation is :ratio(scale) and b > 0 { F64(i128(a) * scale % b) / F64(b) } else { 0.0 }
}

// Whether the range is just the ratios between one whole number and the next.
pub fn Formula.is_between_steps(self, range: Range) -> Bool {
  @operation is :ratio(_) and range.low == range.high and range.low % 2 == 1
}

pub fn Formula.reads(self, field: Size) -> Bool { field == @first or field == @second }

// The least and the most that it gives for these ranges of its fields.
pub fn Formula.reach(self, firsts: Range, seconds: Range) -> (i128, i128) {
  top = i128(@values.high)
  (least, most) = @operation.extremes(firsts, seconds) else (top, top)
  (least, if @operation.may_divide_by_zero(seconds) { top } else { most })
}

// False if these ranges of its fields put it wholly outside the wanted values.
pub fn Formula.may_give(self, firsts: Range, seconds: Range, wanted: Range) -> Bool {
  claim every a: Int, b: Int {
    if @operation.suits(firsts, seconds)
        and firsts.has(a)
        and seconds.has(b)
        and wanted.has(@value(a, b)) {
      result
    }
  } by {
    lies_between_extremes(@operation, firsts, seconds, a, b)
  }

  (@operation.may_divide_by_zero(seconds) and wanted.has(@values.high))
    or (@operation.extremes(firsts, seconds) is some((least, most))
      and wanted.within(least, most) is not none)
}

// Drops numbers from the ends of its fields' ranges if they can't give a wanted value. Returns none
// if it finds that no numbers can.
pub fn Formula.narrow(self, firsts: Range, seconds: Range, wanted: Range) -> (Range, Range)? {
  claim if result is some((a, b)) { a.is_part_of(firsts) and b.is_part_of(seconds) }

  (least, most) = @reach(firsts, seconds)
  values = try wanted.within(least, most)
  (low, high) = (i128(values.low), i128(values.high))
  match @operation {
    :sum => (
      try firsts.within(low - seconds.high, high - seconds.low),
      try seconds.within(low - firsts.high, high - firsts.low),
    )
    :difference => (
      try firsts.within(low + seconds.low, high + seconds.high),
      try seconds.within(firsts.low - high, firsts.high - low),
    )
    :ratio(scale) => {
      divisors = if low == high { try exact_divisors(values.low, scale, seconds) } else { seconds }
      (a, b) = try ratio_at_least(values.low, scale, firsts, divisors)
      if high == most { (a, b) } else { ratio_at_most(values.high, scale, a, b) }
    }
  }
}

// A ratio can only be exactly 43 in 100 if it divides by a multiple of 100.
fn exact_divisors(value: Int, scale: Int, b: Range) -> Range? {
  proved require scale >= 1
  claim if result is some(y) { y.is_part_of(b) }

  if value % 2 != 0 { return b }
  step = scale / scale.gcd(value / 2)
  b.within((i128(b.low) + step - 1) / step * step, b.high / step * step)
}

// Narrows to `a * scale >= n * b`, or `>` if the limit is an odd number of half steps, or `b == 0`.
fn ratio_at_least(limit: Int, scale: Int, a: Range, b: Range) -> (Range, Range)? {
  proved require scale >= 1
  claim if result is some((x, y)) { x.is_part_of(a) and y.is_part_of(b) }

  (n, excess) = (i128(limit / 2), limit % 2)
  least_a = if b.low > 0 { (n * b.low + excess + scale - 1) / scale } else { 0 }
  room = i128(a.high) * scale - excess
  most_b = if room < 0 { 0 } else if n > 0 { room / n } else { i128(b.high) }
  (try a.within(least_a, a.high), try b.within(b.low, most_b))
}

// Narrows to `a * scale <= n * b`, or `<` if the limit is an odd number of half steps, and `b > 0`.
fn ratio_at_most(limit: Int, scale: Int, a: Range, b: Range) -> (Range, Range)? {
  proved require scale >= 1
  claim if result is some((x, y)) { x.is_part_of(a) and y.is_part_of(b) }

  (n, shortfall) = (i128(limit / 2) + limit % 2, limit % 2)
  most_a = (n * b.high - shortfall).floor_div(scale)
  least_b = if n > 0 { max((i128(a.low) * scale + shortfall + n - 1) / n, 1) } else { 1 }
  (try a.within(a.low, most_a), try b.within(least_b, b.high))
}

// The input has numbers for its two fields, and their value is in its column.
pub spec fn Formula.takes(self, input: [Value]) -> Bool {
  input.get(@first) is some(:number(a))
    and input.get(@second) is some(:number(b))
    and @values.has(@value(a, b))
}

// Its column has all that it gives for these ranges, and keeps the top for dividing by 0.
pub spec fn Formula.has_room_for(self, firsts: Range, seconds: Range) -> Bool {
  @operation.suits(firsts, seconds)
    and if @operation.extremes(firsts, seconds) is some((least, most)) {
      @values.low <= least
        and most + (if @operation.may_divide_by_zero(seconds) { 1 } else { 0 }) <= @values.high
    } else {
      true
    }
}

pub proof fn takes_what_it_suits(formula: Formula, inputs: Region, input: [Value]) {
  claim if formula.suits(inputs) and inputs.covers(input) { formula.takes(input) }

  if formula.suits(inputs)
      and inputs.covers(input)
      and Range.of_numbers(inputs.conditions[formula.first]) is some(firsts)
      and Range.of_numbers(inputs.conditions[formula.second]) is some(seconds) {
    (a, b) = (input[formula.first].as_number(), input[formula.second].as_number())
    lies_between_extremes(formula.operation, firsts, seconds, a, b)
  }
}

pub spec fn Formula.suits(self, inputs: Region) -> Bool {
  @first < inputs.conditions.size
    and @second < inputs.conditions.size
    and Range.of_numbers(inputs.conditions[@first]) is some(firsts)
    and Range.of_numbers(inputs.conditions[@second]) is some(seconds)
    and @has_room_for(firsts, seconds)
}

// Its value for the input. No column allows what it gives for an input that it doesn't take.
pub spec fn Formula.cell(self, input: [Value]) -> Value {
  if @takes(input) { :number(@value_for(input)) } else { :category("") }
}

pub fn Formula.value_for(self, input: [Value]) -> Int {
  proved require @takes(input)

  Int(@value(input[@first].as_number(), input[@second].as_number()))
}

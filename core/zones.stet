// The real inputs of a region that has conditions on comparisons. They don't form a box, so this
// narrows the fields' ranges by each condition in turn, and fixes one field at a time.

import random { Rng }
import ./exploring
import ./formulas { Formula, Range }
import ./layouts { Layout }
import ./space { Condition, Input, Region, Value }

// A condition on a comparison.
pub data Bound { formula: Formula, values: Range }

// Each field's range. No bound reads a category's.
pub type Ranges = List<Range>

spec fn Bound.fits(self, fields: Int) -> Bool {
  @formula.first < fields and @formula.second < fields
}

spec fn all_fit(bounds: [Bound], fields: Int) -> Bool {
  every bound in bounds { bound.fits(fields) }
}

// Whether it could rule out some input in these ranges.
fn Bound.cuts(self, ranges: [Range]) -> Bool {
  proved require @fits(ranges.size)

  (least, most) = @formula.reach(ranges[@formula.first], ranges[@formula.second])
  not (@values.has(least) and @values.has(most))
}

pub type Zone { pub readonly ranges: Ranges, pub readonly bounds: List<Bound> }
  claim all_fit(@bounds, @ranges.size)

// Each range is within the region's, if the field is a number.
pub spec fn Zone.lies_in(self, region: Region) -> Bool {
  @ranges.size <= region.conditions.size and every field, range in @ranges {
    if region.conditions[field] is :between(low, high) { low <= range.low and range.high <= high }
  }
}

pub fn Zone.new(layout: Layout, region: Region) -> Zone {
  proved require region.is_part_of(layout.whole)
  claim result.ranges.size == layout.field_count() and result.lies_in(region)

  fields = layout.field_count()
  ranges = region.conditions[..fields].map(each => Range.of_numbers(each) else Range.only(0))
  var bounds = List<Bound>()
  for at, formula in layout.formulas {
    bound = Bound { formula, values: layouts.range_at(region, fields + at) }
    if bound.cuts(ranges) { bounds.push(bound) }
  }

  Zone { ranges, bounds }
}

spec fn are_within(inner: [Range], outer: [Range]) -> Bool {
  inner.size == outer.size and every field, range in inner { range.is_part_of(outer[field]) }
}

// Two bounds can go on narrowing each other a step at a time, so it stops after this many passes.
const narrowing_passes = 32

// Returns none if it finds that no input in the ranges meets the bounds.
fn narrowed(take start: Ranges, bounds: [Bound]) -> Ranges? {
  proved require all_fit(bounds, start.size)
  claim if result is some(ranges) { are_within(ranges, old start) }

  var ranges = start
  for _ in 0..narrowing_passes {
    var has_changed = false
    for bound in bounds {
      (first, second) = (bound.formula.first, bound.formula.second)
      (firsts, seconds) = try bound.formula.narrow(ranges[first], ranges[second], bound.values)
      if firsts != ranges[first] or seconds != ranges[second] { has_changed = true }
      ranges[first] = firsts
      ranges[second] = seconds
    }

    if not has_changed { break }
  }

  ranges
}

fn narrowed_to(ranges: [Range], field: Size, range: Range, bounds: [Bound]) -> Ranges? {
  proved require all_fit(bounds, ranges.size) and field < ranges.size
  proved require range.is_part_of(ranges[field])
  claim if result is some(found) { are_within(found, ranges) }

  var changed = copy ranges
  changed[field] = range
  narrowed(changed, bounds)
}

// A size that's only compared with others needs fewer probes than one that's reported.
pub table Precision | probes: u16 {
  rough             | 16
  fine              | 256
}

// The fraction of all real inputs that are in the region.
pub fn share_of(region: Region, layout: Layout, precision: Precision) -> F64 {
  proved require region.is_part_of(layout.whole)

  region.share_of(layout.inputs) * Zone.new(layout, region).fill(precision)
}

// The fraction of the inputs in its fields' ranges that meet its bounds.
fn Zone.fill(self, precision: Precision) -> F64 {
  if @bounds.is_empty() { return 1.0 }

  // A slice stands for as many others like it as its weight says.
  var slices: List<(Ranges, F64)> = [(narrowed(@ranges, @bounds) else return 0.0, 1.0)]
  var rng = random.new(0)

  // The last field of a bound needs no probes, so it should be the widest.
  for field in @bound_fields().sorted_by(field => @ranges[field].count()) {
    invariant every slice in slices { slice.0.size == @ranges.size }

    probes = u16(max(precision.probes / max(slices.size, 1), 1))
    slices = slices.flat_map(((ranges, weight)) => @sliced(ranges, weight, field, probes, edit rng))
  }

  slices.sum(((ranges, weight)) => {
    var share = weight
    for field, range in ranges { share *= F64(range.count()) / F64(@ranges[field].count()) }
    share
  })
}

// The same, among the inputs that also meet this condition.
pub fn Zone.fill_where(self, field: Size, condition: Condition, precision: Precision) -> F64 {
  proved require field < @ranges.size

  if @bounds.is_empty() { return 1.0 }
  var part = copy self
  if Range.of_numbers(condition) is some(range) { part.ranges[field] = range }
  part.fill(precision)
}

fn Zone.bound_fields(self) -> List<Size> {
  claim every field in result { field < @ranges.size }

  var fields = List<Size>()
  for bound in @bounds {
    fields.push_unique(bound.formula.first)
    fields.push_unique(bound.formula.second)
  }

  fields
}

// Divides a field's range into stretches, and lets one number stand for each.
fn Zone.sliced(
  self,
  ranges: Ranges,
  weight: F64,
  field: Size,
  probes: u16,
  edit rng: Rng,
) -> List<(Ranges, F64)> {
  proved require ranges.size == @ranges.size and field < ranges.size
  claim every slice in result { slice.0.size == ranges.size }

  if not @bounds.any(bound => bound.formula.reads(field) and bound.cuts(ranges)) {
    return [(ranges, weight)]
  }

  ranges[field].stretches(probes).filter_map(stretch => {
    number = exploring.random_number(stretch.low, stretch.high, edit rng)
    (try narrowed_to(ranges, field, Range.only(number), @bounds), weight * F64(stretch.count()))
  })
}

// Whether the input's comparisons meet its bounds.
pub fn all_allow(bounds: [Bound], input: [Value]) -> Bool {
  bounds.all(bound => {
    input.get(bound.formula.first) is some(:number(a))
      and input.get(bound.formula.second) is some(:number(b))
      and bound.values.has(bound.formula.value(a, b))
  })
}

// The same zone, without the numbers at the ends of its ranges that it finds no input for.
pub fn Zone.tightened(self) -> Zone {
  claim are_within(result.ranges, @ranges)

  Zone { ranges: narrowed(@ranges, @bounds) else @ranges, bounds: @bounds }
}

// No input of the zone gives the formula a value outside this range.
pub fn Zone.values_of(self, formula: Formula) -> Range? {
  proved require formula.first < @ranges.size and formula.second < @ranges.size

  (least, most) = formula.reach(@ranges[formula.first], @ranges[formula.second])
  allowed = @bounds.first_where(bound => bound.formula == formula)?.values else formula.values
  allowed.within(least, most)
}

pub fn Zone.limited_to(self, formula: Formula, values: Range) -> Zone {
  proved require formula.first < @ranges.size and formula.second < @ranges.size
  claim result.ranges == @ranges

  Zone { ranges: @ranges, bounds: @bounds + [Bound { formula, values }] }
}

// Each value that differs was a number, and is now one in its range.
pub spec fn Zone.only_moves_within(self, before: [Value], after: [Value]) -> Bool {
  after.size == before.size and after.size == @ranges.size and every field, value in after {
    value == before[field]
      or (before[field] is :number(_) and value is :number(number) and @ranges[field].has(number))
  }
}

// Changes the input's numbers where that's needed to meet the bounds. Returns none if it finds no
// way, though there may be one.
pub fn Zone.steer(self, take wish: Input, edit rng: Rng) -> Input? {
  proved require wish.size == @ranges.size
  claim if result is some(input) { @only_moves_within(old wish, input) }

  if @bounds.is_empty() { return wish }
  var input = wish, ranges = try narrowed(@ranges, @bounds), fields = @bound_fields()
  rng.shuffle(edit fields)
  for field in fields {
    invariant are_within(ranges, @ranges) and @only_moves_within(old wish, input)

    :number(wanted) = input[field] else continue
    range = ranges[field]
    is_extreme = wanted == @ranges[field].low or wanted == @ranges[field].high
    number = if range.has(wanted) or is_extreme {
      wanted.clamp(range.low, range.high)
    } else {
      exploring.random_number(range.low, range.high, edit rng)
    }

    ranges = try fixed_near(ranges, field, number, @bounds)
    input[field] = :number(ranges[field].low)
  }

  input
}

// Fixes a field at this number, or at the next one up or down that the bounds seem to allow.
fn fixed_near(ranges: [Range], field: Size, number: Int, bounds: [Bound]) -> Ranges? {
  proved require all_fit(bounds, ranges.size) and field < ranges.size and ranges[field].has(number)
  claim if result is some(found) { are_within(found, ranges) }

  if narrowed_to(ranges, field, Range { low: number, high: ranges[field].high }, bounds)
        is some(above)
      and narrowed_to(above, field, Range.only(above[field].low), bounds) is some(fixed) {
    return fixed
  }

  below = try narrowed_to(ranges, field, Range { low: ranges[field].low, high: number }, bounds)
  narrowed_to(below, field, Range.only(below[field].high), bounds)
}

// The fields that the old code reads, its inputs, and regions of those inputs.

pub type Value = number(Int) | category(Text)

// Panics if the value is a category.
pub fn Value.as_number(self) -> Int {
  require self is :number(_), "the value is a category, and not a number"

  :number(number) = self else never
  number
}

// Panics if the value is a number.
pub fn Value.as_category(self) -> Str {
  require self is :category(_), "the value is a number, and not a category"

  :category(name) = self else never
  name
}

// Rounds down, so the result is less than high unless the two are equal.
pub fn halfway(low: Int, high: Int) -> Int { Int((i128(low) + i128(high)) >> 1) }

pub fn without(names: [Text], unwanted: [Text]) -> List<Text> {
  claim every name: Text {
    result.has(name) == (names.has(name) and not unwanted.has(name))
  }

  dropped = Set.of(unwanted)
  names.filter(name => not dropped.has(name))
}

// One value for each field, in the order of the fields.
pub type Input = List<Value>

// Some of the values of one field, or of one comparison. A range includes both of its ends.
pub type Condition = between(Int, Int) | one_of(List<Text>)

pub fn Condition.allows(self, value: Value) -> Bool {
  match self {
    :between(low, high) => value is :number(number) and low <= number <= high
    :one_of(names) => value is :category(name) and names.has(name)
  }
}

pub spec fn Condition.has_values(self) -> Bool {
  match self {
    :between(low, high) => low <= high
    :one_of(names) => names.size > 0
  }
}

pub spec fn Condition.has_no_repeats(self) -> Bool {
  if self is :one_of(names) { names.all_distinct(name => name) } else { true }
}

pub spec fn Condition.breadth(self) -> Int {
  claim result >= 0

  match self {
    :between(low, high) => max(high - low + 1, 0)
    :one_of(names) => names.size
  }
}

// It has some values, and the outer condition allows them all.
pub spec fn Condition.is_part_of(self, outer: Condition) -> Bool {
  @has_values() and match self {
    :between(low, high) => outer is :between(least, most) and least <= low and high <= most
    :one_of(names) => outer is :one_of(all) and every name in names { all.has(name) }
  }
}

// The number of values, which may be too many for an Int.
internal fn Condition.count(self) -> i128 {
  match self {
    :between(low, high) => i128(high) - low + 1
    :one_of(names) => names.size
  }
}

internal fn Condition.first(self) -> Value {
  proved require @has_values()

  match self {
    :between(low, _) => :number(low)
    :one_of(names) => :category(names[0])
  }
}

// A number that puts this condition's values in order.
internal fn Condition.position(self, value: Value) -> Int {
  proved require @allows(value)

  match self {
    :between(_, _) => value.as_number()
    :one_of(names) => names.find(value.as_category()) else never
  }
}

// With a condition for each field, it's a set of inputs. A row's or a gap's has one for each
// comparison too, and so is a set of points. Its methods serve for both.
pub data Region { conditions: List<Condition> }

pub spec fn Region.covers(self, input: [Value]) -> Bool {
  input.size == @conditions.size
    and every at, condition in @conditions { condition.allows(input[at]) }
}

// Its first conditions allow these values.
pub spec fn Region.begins_with(self, values: [Value]) -> Bool {
  values.size <= @conditions.size and every at, value in values { @conditions[at].allows(value) }
}

pub spec fn Region.has_inputs(self) -> Bool {
  every condition in @conditions { condition.has_values() }
}

pub spec fn Region.is_part_of(self, outer: Region) -> Bool {
  @conditions.size == outer.conditions.size
    and every at, condition in @conditions { condition.is_part_of(outer.conditions[at]) }
}

// This falls whenever a condition is narrowed.
pub spec fn Region.breadth(self) -> Int {
  claim result >= 0

  @conditions.sum(condition => condition.breadth())
}

internal fn Region.first(self) -> Input {
  proved require @has_inputs()
  claim @covers(result)

  @conditions.map(condition => condition.first())
}

pub fn Region.has(self, input: [Value]) -> Bool {
  claim result == @covers(input)

  if input.size != @conditions.size { return false }
  for at, condition in @conditions {
    if not condition.allows(input[at]) { return false }
  }

  true
}

// Where its values of this column start, among those of a larger region.
internal fn Region.start(self, column: Size, whole: Region) -> Int {
  proved require @is_part_of(whole) and column < whole.conditions.size

  whole.conditions[column].position(@conditions[column].first())
}

// The fraction of a larger region's inputs that are in this one, going by that region's fields.
internal fn Region.share_of(self, whole: Region) -> F64 {
  proved require @conditions.size >= whole.conditions.size

  var share = 1.0
  for field, condition in whole.conditions {
    share *= F64(@conditions[field].count()) / F64(condition.count())
  }

  share
}

internal fn Region.replacing(self, column: Size, take condition: Condition) -> Region {
  proved require column < @conditions.size

  var conditions = copy @conditions
  conditions[column] = condition
  Region { conditions }
}

pub data Field { name: Text, values: Condition }

// A whole number from low to high, including both.
pub fn Field.number(name: Str, low: Int, high: Int) -> Field {
  Field { name, values: :between(low, high) }
}

// One of a list of names. Any of them can be grouped together, whatever their order.
pub fn Field.category(name: Str, take values: List<Text>) -> Field {
  Field { name, values: :one_of(values) }
}

// Every input that the fields allow.
pub fn whole(fields: [Field]) -> Region { Region { conditions: fields.map(field => field.values) } }

pub type BadField = repeated_name(Text) | no_values(Text) | repeated_value(field: Text, value: Text)

pub BadField is Shown {
  fn text(self) -> Text {
    match self {
      :repeated_name(field) => "two fields are named {field}"
      :no_values(field) => "the field {field} has no values"
      :repeated_value(field, value) => "the field {field} lists {value} twice"
    }
  }
}

pub fn check_fields(fields: [Field]) fails BadField {
  claim succeeds
    == (fields.all_distinct(field => field.name)
      and every field in fields { field.values.has_values() and field.values.has_no_repeats() })

  if first_repeat(fields.map(field => field.name)) is some(name) { fail :repeated_name(name) }
  for field in fields {
    match field.values {
      :between(low, high) => if low > high { fail :no_values(field.name) }
      :one_of(names) => {
        if names.is_empty() { fail :no_values(field.name) }
        if first_repeat(names) is some(name) { fail :repeated_value(field.name, name) }
      }
    }
  }
}

pub fn are_valid(fields: [Field]) -> Bool {
  check_fields(fields) catch _ { return false }
  true
}

fn first_repeat(names: [Text]) -> Text? {
  claim (result is none) == names.all_distinct(name => name)

  var seen = Set<Text>()
  for done, name in names {
    invariant every each: Text { seen.has(each) == names[..done].has(each) }

    if seen.has(name) { return name }
    seen.add(name)
  }

  none
}

pub type BadInput = wrong_size(expected: Int, found: Int) | not_allowed(field: Text, value: Value)

pub BadInput is Shown {
  fn text(self) -> Text {
    match self {
      :wrong_size(expected, found) => "an input needs {expected} values, but this one has {found}"
      :not_allowed(field, :number(number)) => "the field {field} can't be the number {number}"
      :not_allowed(field, :category(name)) => "the field {field} can't be the category {name}"
    }
  }
}

pub fn check_input(fields: [Field], input: [Value]) fails BadInput {
  if input.size != fields.size { fail :wrong_size(fields.size, input.size) }
  for at, field in fields {
    if not field.values.allows(input[at]) { fail :not_allowed(field.name, input[at]) }
  }
}

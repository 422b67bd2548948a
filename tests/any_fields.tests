// Makes calls in any order, on fields that may have one value, or be as wide as an Int.

import sim
import unearth { Comparison, Field, Input, Operation, Value }
import ./boxes
import ./sessions { Session }
import ./world { Outcome }

type Few = Int where 1 <= it <= 5
type Shape = fixed(Int) | range(Int, Int) | lowest(Few) | highest(Few) | every_int | names(Few)
type Shapes = List<Shape> where it.size <= 5
type Budget = Int where 0 <= it <= 150

fn Shape.field(self, name: Str) -> Field {
  (least, most) = (Int.min_value(), Int.max_value())
  match self {
    :fixed(number) => Field.number(name, number, number)
    :range(a, b) => Field.number(name, min(a, b), max(a, b))
    :lowest(count) => Field.number(name, least, least + (count - 1))
    :highest(count) => Field.number(name, most - (count - 1), most)
    :every_int => Field.number(name, least, most)
    :names(count) => Field.category(name, List.filled_by(count, n => "x".repeat(n)))
  }
}

// Numbers come from a few places, so that seeds are often neighbors, or the same.
fn some_value(field: Field) -> Value {
  match field.values {
    :one_of(names) => :category(sim.one_of(names))
    :between(low, high) => {
      number = i128(sim.one_of([low, high, 0, low / 2 + high / 2])) + Sim.below(3) - 1
      :number(Int(min(max(number, i128(low)), i128(high))))
    }
  }
}

type Step = seed(Outcome) | propose | answer(Outcome) | run(Outcome) | withdraw

fn fields_of(shapes: [Shape]) -> List<Field> {
  List.filled_by(shapes.size, at => shapes[at].field("field {at}"))
}

fn some_input(fields: [Field]) -> Input { fields.map(field => some_value(field)) }

fn check(session: Session) {
  boxes.check_report(session.study.report(), session.fields, session.log)
}

test "any calls keep the rules, whatever the fields" (
  shapes: Shapes,
  budget: Budget,
  random_seed: u64,
  steps: List<Step>,
) {
  set_time_limit(120s)
  var session = Session.new(fields_of(shapes), budget, random_seed)
  for step in steps {
    match step {
      :seed(outcome) => session.record(some_input(session.fields), outcome.name)
      :propose => _ = session.propose()
      :answer(outcome) => session.answer_one(Sim.below(1_000), outcome.name)
      :run(outcome) => session.run(outcome.name)
      :withdraw => session.withdraw_one(Sim.below(1_000))
    }
  }

  check(session)
  while session.propose() is some(input) { session.record(input, sim.one_of(Outcome.all).name) }
  check(session)
}

test "the last input is found at the ends of an Int, and past fields of one value" {
  shapes: List<Shape> = [:highest(5), :fixed(7), :names(4), :names(1), :lowest(5)]
  var session = Session.new(fields_of(shapes), 150, 0)
  is_answered = each(true, false)
  while session.propose() is some(input) {
    if is_answered {
      session.record(input, Outcome.all[session.proposals.size % 3].name)
    }
  }

  expect session.proposals.size == 100
  check(session)
}

type Guesses = List<(Operation, u8, u8)> where it.size <= 12

// Most of these are refused, and the rest come close to the ends of an Int.
fn accepted(fields: [Field], guesses: Guesses) -> List<Comparison> {
  var listed = List<Comparison>()
  if fields.is_empty() { return listed }
  for at, (operation, first, second) in guesses {
    comparison = Comparison {
      name: "guess {at}",
      operation,
      first: fields[first % fields.size].name,
      second: fields[second % fields.size].name,
    }

    _ = comparison.values(fields) catch _ { continue }
    listed.push(comparison)
  }

  listed
}

test "the table agrees with every answer, whatever the fields and comparisons" (
  shapes: Shapes,
  guesses: Guesses,
  budget: Budget,
  random_seed: u64,
) {
  set_time_limit(120s)
  fields = fields_of(shapes)
  var session = Session.new(fields, budget, random_seed, accepted(fields, guesses))
  while session.propose() is some(input) {
    session.record(input, sim.one_of(Outcome.all).name)
    if Sim.below(8) == 7 { session.record(some_input(session.fields), "a") }
  }

  report = session.study.report()
  expect "{report}".lines().size > report.table.rows.size
  for input, answers in session.log.group_by(seen => seen.input) {
    outcomes = answers.map(seen => seen.outcome)
    expect report.table.decide(input)
      == if outcomes is [outcome] { :always(outcome) } else { :varies(outcomes) }
    point = report.table.with_comparisons(input) else panic("the input was recorded")
    expect not report.unexplored.any(gap => gap.region.has(point))
  }
}

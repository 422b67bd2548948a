// Recovers the rules of a car insurer's old quoting code, and then catches it reading something
// that isn't one of its inputs.

import unearth { Field, Input, Study }

// This stands in for code that can only be called.
fn old_quote(input: Input, is_month_end: Bool = false) -> Text {
  [:number(age), :category(car), :number(value), _] = input else panic("the input fits the fields")
  if age < 21 { return "decline" }
  if car == "coupe" or car == "roadster" {
    return if age < 30 { "decline" } else { "high" }
  }

  if value > 85_000 { return "refer" }
  if age >= 75 and not is_month_end { "high" } else { "standard" }
}

fn main() {
  fields: List<Field> = [
    Field.number("age", 17, 99),
    Field.category("car", ["hatchback", "coupe", "estate", "van", "roadster"]),
    Field.number("value", 500, 250_000),
    Field.category("paint", ["red", "black", "silver"]),
  ]

  var study = Study.new(fields, budget: 200)
  study.record([:number(40), :category("estate"), :number(18_000), :category("red")], "standard")
  study.record([:number(19), :category("coupe"), :number(9_000), :category("black")], "decline")
  while study.propose() is some(input) { study.record(input, old_quote(input)) }
  Console.print("{study.report()}")

  // No input is proposed twice, so it's up to the caller to run some again, such as on another day.
  for seen in study.observations() {
    study.record(seen.input, old_quote(seen.input, is_month_end: true))
  }

  conflicts = study.conflicts()
  Console.print("Run again at the end of the month, {conflicts.size} inputs gave another answer.")
  if conflicts.first() is some(first) {
    Console.print("One is {first.input}, which gave {first.outcomes}.")
  }
}

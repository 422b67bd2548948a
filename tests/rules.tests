// The rules of NOTES.md, for any calls on a world that's small enough to check every input.

import sim
import unearth { Observation, Study }
import ./sessions { Session }
import ./world { Outcome, Spot }

// A number picks one of the proposals or answers so far.
type Step =
  | seed(Spot, Outcome)
  | propose
  | answer(u8, Outcome)
  | run(Outcome)
  | withdraw(u8)
  | withdraw_any(Spot, Outcome)

type Budget = Int where 0 <= it <= 80

test "any calls, in any order, keep the rules" (budget: Budget, steps: List<Step>) {
  var session = Session.new(world.fields(), budget)
  for step in steps {
    match step {
      :seed(spot, outcome) => session.record(spot.input(), outcome.name)
      :propose => _ = session.propose()
      :answer(pick, outcome) => session.answer_one(pick, outcome.name)
      :run(outcome) => session.run(outcome.name)
      :withdraw(pick) => session.withdraw_one(pick)
      :withdraw_any(spot, outcome) =>
        session.withdraw(Observation { input: spot.input(), outcome: outcome.name })
    }
  }

  world.check_report(session.study.report(), session.log)

  // The report is that of a study which never had the withdrawn answers.
  var fresh = Study.new(world.fields(), 0)
  for seen in session.log { fresh.record(seen.input, seen.outcome) }
  if session.proposals.all(input => session.log.any(seen => seen.input == input)) {
    expect "{session.study.report()}" == "{fresh.report()}"
  }

  // Whatever has happened, the rest of the budget can be spent.
  while session.propose() is some(input) { session.record(input, sim.one_of(Outcome.all).name) }
  world.check_report(session.study.report(), session.log)
}

test "cutting out a conflict adds at most two rows for each field" (spots: List<Spot>) {
  var study = Study.new(world.fields(), 0)
  for spot in spots {
    for outcome in ["a", "b"] { study.record(spot.input(), outcome) }
  }

  expect study.report().table.rows.size <= 1 + study.conflicts().size * 2 * world.fields().size
}

import sim
import unearth { Input, Observation, Study }
import ./world { Outcome, Spot }

// A number picks one of the proposals so far. It may have been answered already, or never be. In
// `withdraw` it picks one of the answers.
type Step =
  | seed(Spot, Outcome)
  | propose
  | answer(u8, Outcome)
  | run(Outcome)
  | withdraw(u8)
  | withdraw_any(Spot, Outcome)

type Budget = Int where 0 <= it <= 80

type Session { study: Study, log: List<Observation> = [], proposals: List<Input> = [] }

fn Session.record(edit self, input: Input, outcome: Outcome) {
  @study.record(input, outcome.name)
  answer = Observation { input, outcome: outcome.name }
  if @log.has(answer) { return }

  // An input's answers are listed together.
  last = @log.find_last_where(seen => seen.input == input) else (@log.size - 1)
  @log.insert(last + 1, answer)
}

fn Session.withdraw(edit self, take named: Observation) {
  expect @study.withdraw(named.input, named.outcome) == @log.has(named)
  @log.retain(seen => seen != named)
  expect @study.observations() == @log
  expect @study.budget_left() == @study.budget - @proposals.size
}

fn Session.propose(edit self, budget: Budget) -> Input? {
  untried = world.all_inputs().filter(input => {
    not @proposals.has(input) and not @log.any(seen => seen.input == input)
  })

  proposal = @study.propose()
  expect (proposal is none) == (@proposals.size == budget or untried.is_empty())
  input = try proposal
  expect untried.has(input)
  @proposals.push(input)
  input
}

test "any calls, in any order, keep the rules" (budget: Budget, steps: List<Step>) {
  var session = Session { study: Study.new(world.fields(), budget) }
  for step in steps {
    match step {
      :seed(spot, outcome) => session.record(spot.input(), outcome)
      :propose => _ = session.propose(budget)
      :answer(pick, outcome) => if not session.proposals.is_empty() {
        session.record(session.proposals[pick % session.proposals.size], outcome)
      }
      :run(outcome) => if session.propose(budget) is some(input) { session.record(input, outcome) }
      :withdraw(pick) => if not session.log.is_empty() {
        session.withdraw(session.log[pick % session.log.size])
      }
      :withdraw_any(spot, outcome) =>
        session.withdraw(Observation { input: spot.input(), outcome: outcome.name })
    }
  }

  world.check_report(session.study.report(), session.log)

  // The report is that of a study which never had the withdrawn answers.
  var fresh = Study.new(world.fields(), 0)
  for seen in session.log { fresh.record(seen.input, seen.outcome) }
  if session.proposals.all(input => session.log.any(seen => seen.input == input)) {
    expect "{session.study.report()}" == "{fresh.report()}"
  }

  // Whatever has happened, the rest of the budget can be spent.
  while session.propose(budget) is some(input) { session.record(input, sim.one_of(Outcome.all)) }
  world.check_report(session.study.report(), session.log)
}

test "cutting out a conflict adds at most two rows for each field" (spots: List<Spot>) {
  var study = Study.new(world.fields(), 0)
  for spot in spots {
    for outcome in ["a", "b"] { study.record(spot.input(), outcome) }
  }

  expect study.report().table.rows.size <= 1 + study.conflicts().size * 2 * world.fields().size
}

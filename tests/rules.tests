import unearth { Observation, Study }
import ./world { Outcome, Spot }

test "any seeds give a table that keeps the rules" (seeds: List<(Spot, Outcome)>) {
  var study = Study.new(world.fields()), log = List<Observation>()
  for (spot, outcome) in seeds {
    if log.any(seen => seen.input == spot.input() and seen.outcome == outcome.name) { continue }
    study.record(spot.input(), outcome.name)
    log.push(Observation { input: spot.input(), outcome: outcome.name })
  }

  world.check_report(study.report(), log)
}

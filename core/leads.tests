fn line() -> Region { Region { conditions: [:between(0, 1023)] } }

// Follows a lead from 0 to 1023, where the outcome changes after 700, and counts the runs.
fn follow(edit evidence: Evidence, take limits: List<Int>) -> (Progress, Int) {
  evidence.add([:number(0)], "low")
  var lead = Lead.new(Frozen.of(line()), [:number(0)], [:number(1023)])
  var rng = random.new(0)
  var runs = 0
  loop {
    progress = lead.advance(evidence, [limits], edit rng)
    :ask(input) = progress else return (progress, runs)
    evidence.add(input, if input[0].as_number() <= 700 { "low" } else { "high" })
    runs += 1
  }
}

test "a threshold takes one run for each halving, or two if it's known from elsewhere" {
  var first = Evidence.new(), second = Evidence.new()
  expect follow(edit first, []) == (:threshold(0, 700), 1 + 10)
  expect follow(edit second, [700]) == (:threshold(0, 700), 1 + 2)
}

test "a lead goes around an input that has a conflict or was never answered" {
  var evidence = Evidence.new()
  if each(true, false) {
    evidence.note_proposal([:number(511)])
  } else {
    for outcome in ["high", "low"] { evidence.add([:number(511)], outcome) }
  }

  expect follow(edit evidence, []).0 == :threshold(0, 700)
}

test "a lead gives up if the threshold is hidden behind such an input" {
  var evidence = Evidence.new()
  evidence.note_proposal([:number(700)])
  expect follow(edit evidence, []).0 == :dead_end
}

test "a lead finds the field that matters, and then tries its other names" {
  region = Region { conditions: [:between(0, 9), :one_of(["a", "b", "c"])] }
  var evidence = Evidence.new(), rng = random.new(0)
  evidence.add([:number(0), :category("a")], "no")
  evidence.add([:number(9), :category("b")], "yes")

  var lead = Lead.new(Frozen.of(region), [:number(0), :category("a")], [:number(9), :category("b")])
  expect lead.advance(evidence, [[], []], edit rng) == :ask([:number(9), :category("a")])
  evidence.add([:number(9), :category("a")], "no")
  expect lead.advance(evidence, [[], []], edit rng)
    == :sweep(["a", "b", "c"].map(name => [:number(9), :category(name)]))
}

test "a lead ends if the answer at one end is withdrawn, or corrected to that of the other" {
  var evidence = Evidence.new(), rng = random.new(0)
  evidence.add([:number(0)], "low")
  evidence.add([:number(1023)], "typo")
  var lead = Lead.new(Frozen.of(line()), [:number(0)], [:number(1023)])
  expect lead.advance(evidence, [[]], edit rng) == :ask([:number(511)])
  evidence.add([:number(511)], "low")

  expect evidence.remove([:number(1023)], "typo")
  if each(true, false) { evidence.add([:number(1023)], "low") }
  expect lead.advance(evidence, [[]], edit rng) == :dead_end
}

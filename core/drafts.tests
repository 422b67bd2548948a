// Each number has its own outcome, so it has a part to itself, which was tried with one name.
fn leads_for(names: Size, numbers: Int) -> Int {
  whole = Region { conditions: [:one_of(List.filled_by(names, n => "{n}")), :between(1, numbers)] }
  var evidence = Evidence.new(), rng = random.new(0)
  for number in 1..=numbers { evidence.add([:category("0"), :number(number)], "{number}") }
  Draft.new(Layout.new(whole, []), evidence).leads(edit rng).size
}

test "there isn't a lead for each of many names in each of many parts" {
  expect leads_for(500, 200) < 1_000
}

type Few = Int where 1 <= it <= 60

test "the leads cover a part's names, and don't outnumber the names and answers" (
  names: Few,
  numbers: Few,
) {
  expect names - 1 <= leads_for(names, numbers) <= names + numbers
}

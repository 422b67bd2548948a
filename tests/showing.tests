// How tables and reports are written for people to read.

import unearth { Field, Row, Study, Table }
import unicode
import ./shorthand { report_on_ages, row }

test "a report shows the rows, the conflicts and the gaps" {
  expect "{report_on_ages()}" == """
    row  age       outcome               observations
    0    <= 17     child                 2
    1    18 to 64  adult                 2
    2    65 to 98  senior                1
    3    99        varies: senior, free  2

    No effect was seen from:
    plan

    Hidden dependency, since one input gave different outcomes:
    age 99; plan basic  senior, free

    Largest unexplored regions:
    row 1  45.00%  between observations  age 19 to 63
    row 2  33.00%  untried age           age 66 to 98
    row 0  16.00%  between observations  age 1 to 16

    """
}

test "names that could mislead are quoted, and a long list is given by what it lacks" {
  names: List<Text> = ["any", "a, b", "c", "d", "e", "f", "g"]
  var study = Study.new([Field.category("kind", names)], 0)
  for name in names {
    study.record([:category(name)], if name.starts_with("a") { "two\nlines" } else { "" })
  }

  expect "{study.report().table}" == """
    row  kind                   outcome
    0    "any", "a, b"          "two\\nlines"
    1    all but "any", "a, b"  ""

    """
}

test "a report with no observations says so" {
  expect "{Study.new([Field.number("age", 0, 99)], 0).report()}" == """
    row  outcome    observations
    0    (unknown)  0

    No effect was seen from:
    age

    Largest unexplored regions:
    row 0  100.00%  no observations  every input

    """
}

test "a report lists the five largest gaps, and doesn't round a small one to nothing" {
  var study = Study.new([Field.number("n", 0, 999_999)], 0)
  for n in [0, 10, 20, 30] { study.record([:number(n)], "{n}") }

  expect "{study.report()}".ends_with("""
    Largest unexplored regions:
    row 3  100.00%  untried n  n >= 31
    row 0  <0.01%   untried n  n 1 to 5
    row 1  <0.01%   untried n  n 11 to 15
    row 2  <0.01%   untried n  n 21 to 25
    row 1  <0.01%   untried n  n 6 to 9
    and 2 more

    """)
}

test "outcomes that differ by an invisible character don't look the same" {
  var study = Study.new([Field.number("n", 0, 0)], 0)
  for outcome in ["ok", "ok\u{a0}", "\u{feff}ok", "ok\u{200e}", "ok\u{200f}", "né"] {
    study.record([:number(0)], outcome)
  }

  expect "{study.report().table}".lines()[1]
    == `0    varies: ok, "ok\u{a0}", "\u{feff}ok", "ok\u{200e}", "ok\u{200f}", né`
}

// All spaces look alike, and some characters don't show at all.
fn appearance(text: Str) -> Text {
  var seen = ""
  for c in text.chars {
    if c.is_space() {
      seen.push(' ')
    } else if not unicode.is_default_ignorable(c) {
      seen.push_char(c)
    }
  }

  seen.trim()
}

test "no character is lost from a name, or shown as another" {
  set_time_limit(120s)
  var names: List<Text> = ["a"]
  for (first, last) in [(0, 0x3200), (0xfe00, 0xffff), (0xe0000, 0xe0200)] {
    for code in first..=last {
      names.push("a{Char.of(u32(code)) else panic("it's no surrogate")}")
    }
  }

  var looks = Map<Text, Text>()
  for name in names {
    var study = Study.new([], 0)
    study.record([], name)
    expect looks.get_or_insert(appearance("{study.report().table}"), name).bytes == name.bytes
  }
}

test "a row that has every name, in another order, doesn't depend on them" {
  table = Table {
    fields: [Field.category("plan", ["a", "b"])],
    rows: [row([:one_of(["b", "a"])], "yes")],
  }

  expect "{table}" == "row  outcome\n0    yes\n"
}

type Plan = a | b | c | d

fn plan_row(take names: List<Text>, n: Int) -> Row { row([:one_of(names), :between(n, n)], "x") }

test "a row's names read back from its text, in any order and with repeats" (
  first: Plan,
  others: List<Plan>,
) {
  all = Plan.all.map(plan => copy plan.name)
  names = ([first] + others).map(plan => copy plan.name)
  var rows: List<Row> = [plan_row(names, 0)]
  for name in all {
    rows.push(plan_row([name], 1))
    if not names.has(name) { rows.push(plan_row([name], 0)) }
  }

  text = "{Table { fields: [Field.category("plan", all), Field.number("n", 0, 1)], rows }}"
  cell = text.lines()[1][1..].cut('0').0.trim()
  listed = cell.trim_prefix("all but ").split(',').map(name => copy name.trim())
  for name in all {
    expect names.has(name) == (cell == "any" or listed.has(name) != cell.starts_with("all but "))
  }
}

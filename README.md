# unearth

This package recovers a readable rule table from decision code that can only be called, so that you can replace that code with data. You describe the input fields, the package proposes inputs, and you run the old code on them and record its answers. You get back a table, the observations behind each row, and the regions that haven't been explored. The package never calls the old code itself, so that can be anywhere.

## Replacing old code with a table

Add the package to a project with `stet add DIR legacy/unearth`, where DIR is this folder. That takes a minute or two, and so does your first `stet prove`, since they prove that the package can't panic.

This program studies some old shipping code, saves the table, reads it back, and decides with it.

```stet
import json
import legacy/unearth { Field, Input, Study, Table }

// This stands in for the old code. An input has one value for each field, in order.
fn old_shipping(input: Input) -> Text {
  grams = input[1].as_number()
  match input[0].as_category() {
    "fr" | "de" => if grams <= 2_000 { "post" } else { "truck" }
    else => "van"
  }
}

// This replaces it.
fn new_shipping(table: Table, country: Text, grams: Int) -> Text {
  match table.decide([:category(country), :number(grams)]) {
    some(:always(outcome)) => outcome
    some(:varies(_)) | some(:unknown) => "ask a person"
    none => "not a valid parcel"
  }
}

fn main() {
  fields: List<Field> = [
    Field.category("country", ["uk", "fr", "de", "ie"]),
    Field.number("grams", 1, 30_000),
  ]

  // Record a case that you already know, which is called a seed, and then run up to 60 more.
  var study = Study.new(fields, budget: 60)
  study.record([:category("uk"), :number(500)], "van")
  while study.propose() is some(input) { study.record(input, old_shipping(input)) }

  report = study.report()
  Console.print("{report}")

  // Save the table as JSON, which you can keep in a file or a database.
  saved = json.encode(report.table)

  // Read it back. From here on, neither the study nor the old code is needed.
  table = json.decode<Table>(saved)
  Console.print("2,000 g to fr: {new_shipping(table, "fr", 2_000)}")
  Console.print("2,001 g to fr: {new_shipping(table, "fr", 2_001)}")
  Console.print("2,001 g to us: {new_shipping(table, "us", 2_001)}")
}
```
```text
row  country  grams    outcome  observations
0    uk, ie   any      van      22
1    fr, de   <= 2000  post     12
2    fr, de   >= 2001  truck    27

Largest unexplored regions:
row 0  18.17%  between observations  country ie; grams 6178 to 27977
row 2  9.56%   between observations  country fr; grams 16100 to 27569
row 1  1.94%   between observations  country fr, de; grams 696 to 1862

2,000 g to fr: post
2,001 g to fr: truck
2,001 g to us: not a valid parcel
```

Between its observations the table is a guess, so read the report before you rely on it.

- **Fields** are whole numbers or categories. Use cents for money, day numbers for dates, and a category of two names for a flag. If the old code throws an error, record that as an outcome.
- **The budget** is the most inputs that will be proposed. Allow 50 to 100 for each row that you expect. A threshold costs about one run for each halving of its range, and a grouping costs one for each name.
- **A hidden dependency** shows when you record two different answers for one input. That input is listed in `conflicts`, and gets a row of its own that says `varies`. No input is proposed twice, so to look for one, run some again yourself, as demo/main.stet does.
- **A saved table** can be edited. Reading it back fails if its rows overlap or leave an input out, if a row is empty or goes beyond its fields, or if a study would refuse those fields or comparisons.

`stet doc legacy/unearth` lists all of the calls. NOTES.md has the finer rules, such as which comparisons are refused.

## Comparing two fields

Old code that does arithmetic comes out as many small rows. If you can guess which fields it compares, list their sum, their difference or their ratio. Each becomes a column after the fields, and the study finds its limits. Your inputs stay the same. A wrong guess stays out of the table once there are enough runs.

```stet
import legacy/unearth { Comparison, Field, Input, Study }

fn old_lender(input: Input) -> Text {
  (amount, income) = (input[0].as_number(), input[1].as_number())
  if amount > 80_000 { return "decline" }
  if amount * 100 > income * 43 { "refer" } else { "ok" }
}

fn main() {
  fields: List<Field> = [Field.number("amount", 500, 100_000), Field.number("income", 0, 500_000)]
  comparisons: List<Comparison> = [
    Comparison.ratio("load", "amount", "income", scale: 100),
    Comparison.difference("spare", "income", "amount"),  // A wrong guess.
  ]

  var study = Study.with_comparisons(fields, comparisons, budget: 300)
  while study.propose() is some(input) { study.record(input, old_lender(input)) }

  Console.print("{study.report().table}")
}
```
```text
row  amount    load   outcome
0    <= 80000  <= 43  ok
1    <= 80000  > 43   refer
2    >= 80001  any    decline
```

Ratios are never rounded, so `> 43` differs from `>= 43`, and dividing by 0 is above every limit. In a `Condition`, and so in JSON, a ratio counts half steps: 86 is exactly 43, and 87 is anything between 43 and 44.

## Correcting an answer

Withdraw the mistake and record the right answer. If you only record the right one, the two are reported as a conflict.

```stet
import legacy/unearth { Field, Study }

fn main() {
  var study = Study.new([Field.number("grams", 1, 30_000)], budget: 0)
  study.record([:number(2_000)], "timeout")  // A mistake.
  study.record([:number(2_001)], "truck")

  if not study.withdraw([:number(2_000)], "timeout") { Console.print("There was no such answer.") }
  study.record([:number(2_000)], "post")

  Console.print("{study.report().table}")
}
```
```text
row  grams    outcome
0    <= 2000  post
1    >= 2001  truck
```

A withdrawn answer counts as never given, but its run isn't given back. An input that's left with no answer can be proposed, unless it already has been.

## Batches and resuming

You can take many proposals at once, and answer them in any order, or never. One at a time gets the most from a budget, since each step of a bisection takes a batch. A grouping of 2,000 names and a threshold take under 50 batches of 100.

To resume in another process, start a new study with the same fields, comparisons and random seed, and the budget that was left. Then record the old observations as seeds, in their order. It explores about as well as an unbroken study, even if you resume after each answer, but it may repeat proposals that had no answer.

## Limits

- **A rule that covers very few inputs,** such as one account number, is only likely to be found if a seed meets it.
- **A rule on two categories being equal is slow, and can be missed.** With 50 names each, 15 to 22 of the 50 equal pairs were still wrong after 10,000 runs.
- **Seeds alone can give a poor table.** On 10,000 seeds, a chart of 30 names by 30, beside four ignored fields, was wrong on about a quarter of fresh inputs. Such a table's length varies widely, and a real comparison may be left out. Even with proposals, a table needn't be the shortest.
- **A real comparison is left out if it saves too few rows,** and the report then says that no effect was seen from it. One that cuts the table to a tenth is always used.
- **A ratio's scale has to suit its limit.** A third falls between two steps at a scale of 100, and that step becomes many small rows. A scale of 3 or 300 avoids this.

These times are for programs made by `stet build`, on two machines.

| Job | Seconds | On a slower machine |
|-|-:|-:|
| 100,000 runs on six fields, for a short table | 7 | 17 |
| 10,000 runs of pure noise on those fields | 3 | 8 |
| The same, with three comparisons | 5 | |
| 500 runs on top of 20,000 seeds of noise | 2 | |
| 1,000 runs on 100 fields | 3 | |
| 10,000 runs on two categories being equal, with 20 names each | 17 | 38 |
| 20,000 such runs, with 50 names each | 41 | 100 |
| A report on 3,000 runs of noise, with 30 comparisons | 3 | |
| A report on those 10,000 seeds of a chart | 0.5 | |
| A report of 900 rows that each have 5,000 names, which takes 350 MB | 2 | |
| Withdrawing 50,000 of 100,000 seeds | 34 | 76 |

Time grows with the square of the number of fields. Resuming takes a pass over the answers, and so does withdrawing an input's only answer.

## What's proved

These rules are about the data that the calls return. How a table or a report is printed is only tested.

Of any table, whether it came from a report, from JSON or from your own code:

- Every input that its fields allow is in exactly one row, and no other input is in any. `decide` gives that row's decision.
- An input meets a condition on a comparison by its true sum, difference or ratio. One that divides by 0 is only in a row that has no upper limit on that ratio.
- It reads back from its own JSON unchanged.

Of a study, where an answer that's been withdrawn counts as never given:

- A report's table agrees with every recorded answer, whichever comparisons are listed. For an input with several, it lists just those.
- No outcome is made up. If a row always gives one outcome, some input gave that answer and no other. Once any input has just one answer, no row is `unknown`.
- Every proposal is an input that the fields allow. None is made twice, or while its input has an answer, or beyond the budget.
- `propose` returns none exactly when the budget is spent, or every input has been proposed or answered.
- An input is reported as a conflict, and the table says that it varies, exactly if it gave different answers.
- Every answer for an allowed input is kept until it's withdrawn, and a row's support has just the observations in that row. No observation or conflict is listed twice.
- A region that's reported as unexplored lies inside its row and holds no observation. It has some values in each column, so without comparisons it has some inputs.
- Whatever lies beyond a row's observations is reported as unexplored: a name that none of them has, a number or a comparison below or above all of theirs, or the whole row if it has none.
- `Study.new` refuses just the fields that are empty or repeat a name, and `record` and `withdraw` refuse just the inputs that they don't allow.
- `withdraw` removes the answer that you name and no other, and returns whether the study had it. If it didn't, nothing changes. The budget that's left is the same either way.
- A withdrawn answer is in no row's support and no conflict, and isn't listed if its input still varies. No row says `:always` with that outcome unless another input gave it too.

Of the search, with or without comparisons. It works from a draft table of its own, whose rows may differ from a report's:

- A search that starts in a draft row stays within that row's conditions on the fields, though it may step outside one on a comparison. That `propose` follows these searches is only tested.
- Two runs only count as pinning a field's threshold if they're exactly one apart in that field. That the search finds such runs, and that the table's threshold goes between them, is only tested. A report also guesses thresholds, and its table doesn't mark which are guesses.

Every call of the package ends, and none panics, apart from the four mistakes below.

### Where the proofs stop

- They don't limit time or memory, and a program can still run out of memory. They rely on the claims of Stet's own libraries.
- Four mistakes of your own are checked at run time, and panic: passing a budget that isn't a `Size`, such as a negative one, calling `as_number` or `as_category` on the other kind of value, building or editing a `Table` so that it would be refused as JSON, and editing a `Report` so that it lacks one list of support for each row, or a gap or conflict has the wrong number of columns. Other edits of a `Report` aren't checked.
- `stet add` still counts 10 loops that may not end, since their proofs use the package's claims. A function of yours that calls the package can say `claim never panics` and `claim terminates`, but Stet doesn't accept `must not panic` or `must terminate` on its file. slow/importer.sh tries those two claims, and the examples above, from a new project.
- A table that's read back holds no observations. An edit that changes an outcome, or moves a threshold in both of its rows, isn't noticed. Nor is a `varies` row that has several inputs, or fewer than two outcomes.

## What's only tested

The tests recover hand-written rules and random tables, also with many seeds, lost answers and outcomes that vary. They also make random calls in any order, on fields that range from one value to every Int. They're the only check of these:

- The right thresholds, limits and groups are found, wrong guesses stay out, a comparison that cuts the table to a tenth is used, and the table is short. So it's only tested which of the seen outcomes an unobserved input gets.
- A row has an unexplored region if its only unobserved inputs lie between its observations. The regions have the right sizes and order, and none is listed whose fields' ranges put a comparison outside its condition.
- The right comparisons are refused, and dividing by 0 is above the largest other ratio. It's proved that an accepted one can't overflow.
- The same calls give the same proposals, text and JSON. tests/unchanged.tests has digests of studies with seeds, comparisons, batches, resuming and withdrawals.
- A resumed study recovers about as much as an unbroken one, and batches cost what's said above.
- The search recovers from a mistake once it's withdrawn, and stops chasing it.
- A `varies` row has a single input, and rows and lists are in order, including the answers after a withdrawal.
- Tables and reports are printed correctly, the JSON keeps its layout, and a refusal gives the right reason.

The times above were measured by hand, and the scripts in test/ run some of those jobs.

# unearth

Recovers a readable rule table from decision code that can only be called. You describe the input fields and record some seed cases. The package proposes inputs, you run the old code on them, and it returns a table, the observations behind each row, and the regions that it hasn't explored. It never calls the old code itself, so that can be anywhere.

Add it to a project with `stet add DIR legacy/unearth`, where DIR is this folder. That takes a minute or two, and so does your first `stet prove`, since they prove that the package can't panic.

```stet
import legacy/unearth { Field, Input, Study }

// This stands in for the old code. An input has one value for each field, in order.
fn old_shipping(input: Input) -> Text {
  grams = input[1].as_number()
  match input[0].as_category() {
    "fr" | "de" => if grams <= 2_000 { "post" } else { "truck" }
    else => "van"
  }
}

fn main() {
  fields: List<Field> = [
    Field.category("country", ["uk", "fr", "de", "ie"]),
    Field.number("grams", 1, 30_000),
  ]

  var study = Study.new(fields, budget: 60)
  study.record([:category("uk"), :number(500)], "van")  // A seed.
  while study.propose() is some(input) { study.record(input, old_shipping(input)) }

  Console.print("{study.report()}")
}
```
```text
row  country  grams    outcome  observations
0    uk, ie   any      van      22
1    fr, de   <= 2000  post     12
2    fr, de   >= 2001  truck    27

Largest unexplored regions:
row 0  18.17%  between observations  country ie; grams 6178 to 27977
row 2  9.56%   between observations  country fr; grams 16100 to 27569
row 1  1.94%   between observations  country fr, de; grams 696 to 1862
```

demo/main.stet is a longer example, which also catches a hidden dependency.

## Comparing two fields

If you can guess which fields the old code compares, list their sum, their difference or their ratio. Each becomes a column after the fields, and the study finds its limits. An input still has one value for each field.

```stet
import legacy/unearth { Comparison, Field, Input, Study }

fn old_lender(input: Input) -> Text {
  (amount, income) = (input[0].as_number(), input[1].as_number())
  if amount > 80_000 { return "decline" }
  if amount * 100 > income * 43 { "refer" } else { "ok" }
}

fn main() {
  fields: List<Field> = [Field.number("amount", 500, 100_000), Field.number("income", 0, 500_000)]
  comparisons: List<Comparison> = [
    Comparison.ratio("load", "amount", "income", scale: 100),
    Comparison.difference("spare", "income", "amount"),  // A wrong guess.
  ]

  var study = Study.with_comparisons(fields, comparisons, budget: 300)
  while study.propose() is some(input) { study.record(input, old_lender(input)) }

  Console.print("{study.report().table}")
}
```
```text
row  amount    load   outcome
0    <= 80000  <= 43  ok
1    <= 80000  > 43   refer
2    >= 80001  any    decline
```

- **Ratios are never rounded.** A limit is a whole number at the scale, and `> 43` differs from `>= 43`. Dividing by 0, even 0 by 0, is above every limit.
- **If the true limit falls between two steps of the scale,** as a third does at 100, the study sets that step apart, as `> 33 and < 34`. The rows on either side are right. The step itself is cut into many small rows, which are only guesses, and more runs add more. A finer scale narrows it, and one that has the limit, such as 3 or 300, removes it.
- **A wrong guess** costs a few runs for each row, and stays out of the table once there are enough runs.
- **A real comparison can be left out too,** and the report then says that no effect was seen from it. One that cuts the table to a tenth of its rows or fewer is used, however many limits it has. Otherwise it has to save more than two rows for each limit, and more in a long table. It may not if there are only a few seeds, if its fields have two or three values, or if it has many limits and too few runs: 100 bands of a sum are left out after 3,000 runs, and used after 5,000. Each comparison is judged by what it saves beside the others, so one may also give way to another that does the same job, or be left out of a table that's long for other reasons.
- **A comparison is refused** if it names a missing field, a category or one field twice, or has the name of a field or another comparison. So is a ratio whose scale is below 1, or whose fields allow a negative number.
- **It's also refused if it could overflow:** if a sum or a difference might not fit in an Int, or a ratio times its scale might reach 2^62. Fields within a million million of zero are always accepted, at scales up to 10,000.
- **A row may hold no input.** Rows fit together as if each comparison were a field of its own, so one may ask for `start >= 100`, `end <= 50` and `days >= 0`. That happens beside a conflict, and in a table of your own.
- **An unexplored region may hold no input,** if its conditions on several comparisons rule each other out, or no two whole numbers in its ranges give its ratio. One isn't listed if the ranges of a comparison's two fields put it wholly outside its condition. Its size is a share of real inputs. With conditions on comparisons that's an estimate, usually within a few percent, and a thin region's may be 0.
- **In a `Condition`, and so in JSON, a ratio counts half steps.** 86 is exactly 43, and 87 is anything between 43 and 44. So `<= 43` ends at 86 and `> 43` starts at 87, while `< 43` ends at 85. The top of the column is for dividing by 0, if the second field allows that. Sums and differences are ordinary numbers.

## Correcting an answer

Withdraw the mistake, by its input and its outcome, and record the right answer. If you only record the right one, the two are reported as a conflict.

```stet
import legacy/unearth { Field, Study }

fn main() {
  var study = Study.new([Field.number("grams", 1, 30_000)], budget: 0)
  study.record([:number(2_000)], "timeout")  // A mistake.
  study.record([:number(2_001)], "truck")

  if not study.withdraw([:number(2_000)], "timeout") { Console.print("There was no such answer.") }
  study.record([:number(2_000)], "post")

  Console.print("{study.report().table}")
}
```
```text
row  grams    outcome
0    <= 2000  post
1    >= 2001  truck
```

- **A withdrawn answer counts as never given.** It leaves the observations, the conflicts and every later report. The other answers keep their order.
- **An input that's left with no answer is open again,** even if the proposals had run out, though it needn't be proposed next. But no input is proposed twice, so if the study has already proposed it, record its right answer yourself.
- **The budget stays as it is.** Runs that went on chasing the mistake aren't given back, and their answers are kept. The study drops a search that only the mistake called for, such as trying each name of a category.

## The calls

| Call | What it does |
|-|-|
| `Study.new(fields, budget)` | Starts a study. It fails with `BadField` if a field is empty, or a name is repeated. |
| `Study.with_comparisons(fields, comparisons, budget)` | The same, with comparisons. It also fails with `BadComparison`, which has the `name` and the `fault`. |
| `record(input, outcome)` | Records an answer, for a seed, a proposal or a repeated run. It fails with `BadInput` if the fields don't allow the input. |
| `withdraw(input, outcome)` | Removes that answer, and returns whether the study had it. It fails with `BadInput` as `record` does. |
| `propose()` | Returns the next input to run, or none once the budget is spent or every input has been proposed or has an answer. |
| `report()` | Returns the `table`, each row's `support`, the `unexplored` regions and the `conflicts`. Call it at any time. |
| `observations()`, `conflicts()`, `budget_left()` | Return those, without the work of a report. |
| `table.decide(input)` | Returns `:always(outcome)`, `:varies(outcomes)` or `:unknown`, or none if the fields don't allow the input. |
| `table.with_comparisons(input)` | Returns the input followed by its comparisons' values, which is what a row's or a gap's `region.has` takes. |
| `comparison.values(fields)` | Returns the whole range of its column, for building a table by hand. |

A table is plain data. `json.encode(report.table)` saves it, and `json.decode<unearth.Table>(text)` reads it back. That fails if the rows overlap or leave an input out, if a row is empty or goes beyond its fields, or if a study would refuse those fields or comparisons. A table without comparisons is saved as it always was.

- **Fields** are whole numbers or categories. Use cents for money, day numbers for dates, and a category of two names for a flag. If the old code throws an error, record that as an outcome.
- **A hidden dependency** shows when you record two different answers for one input. That input is listed in `conflicts`, and gets a row of its own that says `varies`. No input is proposed twice, so to look for one, run some again yourself.
- **Batches** work: propose many, and answer them in any order, or never. Answering one at a time gets the most from a budget, since each step of a bisection needs the last, and so takes a batch. A grouping of 2,000 names and a threshold take under 50 batches of 100. A threshold may be a little off if an input right beside it has no answer.
- **To resume** in another process, record the old observations as seeds, in their order, and start with the budget that was left. The random seed can stay the same. It explores about as well as an unbroken study, even if you resume after each answer, though each resume takes a pass over the answers. The new study doesn't know of proposals that had no answer, and may make them again.

## What to expect

Between its observations the table is a guess. A rule that covers very few inputs, such as one account number, is only likely to be found if a seed meets it. A threshold costs about one run for each halving of its range, and a grouping costs one for each name. Allow 50 to 100 runs for each row that you expect. A rule that does arithmetic, other than a comparison that you listed, comes out as many small rows. The table is usually short, but needn't be the shortest.

With six fields and a short table, a study of 100,000 runs takes about 10 seconds. One of 10,000 runs on pure noise takes about 5, and 500 runs on top of 20,000 seeds of noise take about 10.

- Time grows with the square of the number of fields. With 100, a thousand runs take about 5 seconds.
- Three comparisons make a study of noise take about half as long again. A report is worked out again without each comparison that it would use, so with 30 of them, one on 3,000 runs of noise takes about 10 seconds.
- A report on 10,000 seeds over six categories of 30 names takes about a second, and its table reads back in a fraction of that.
- Withdrawing an input's only answer takes a pass over the others, which is about 2 ms among 100,000. Withdrawing one of several doesn't.
- Each row holds its own list of names, and `record` searches the field's list. A report of 900 rows that each have 5,000 names takes about 4 seconds and 600 MB.

## What's proved

These rules are about the data that the calls return. How a table or a report is printed is only tested.

Of any table, whether it came from a report, from JSON or from your own code:

- Every input that its fields allow is in exactly one row, and no other input is in any. `decide` gives that row's decision.
- An input meets a condition on a comparison by its true sum, difference or ratio. One that divides by 0 is only in a row that has no upper limit on that ratio.
- It reads back from its own JSON unchanged.

Of a study, where an answer that's been withdrawn counts as never given:

- A report's table agrees with every recorded answer, whichever comparisons are listed. For an input with several, it lists just those.
- No outcome is made up. If a row always gives one outcome, some input gave that answer and no other. Once any input has just one answer, no row is `unknown`.
- Every proposal is an input that the fields allow. None is made twice, or while its input has an answer, or beyond the budget.
- `propose` returns none exactly when the budget is spent, or every input has been proposed or answered.
- An input is reported as a conflict, and the table says that it varies, exactly if it gave different answers.
- Every answer for an allowed input is kept until it's withdrawn, and a row's support has just the observations in that row. No observation or conflict is listed twice.
- A region that's reported as unexplored lies inside its row and holds no observation. It has some values in each column, so without comparisons it has some inputs.
- Whatever lies beyond a row's observations is reported as unexplored: a name that none of them has, a number or a comparison below or above all of theirs, or the whole row if it has none.
- `Study.new` refuses just the fields that are empty or repeat a name, and `record` and `withdraw` refuse just the inputs that they don't allow.
- `withdraw` removes the answer that you name and no other, and returns whether the study had it. If it didn't, nothing changes. The budget that's left is the same either way.
- A withdrawn answer is in no row's support and no conflict, and isn't listed if its input still varies. No row says `:always` with that outcome unless another input gave it too.

Of the search, with or without comparisons. It works from a draft table of its own, whose rows may differ from a report's:

- A search that starts in a draft row stays within that row's conditions on the fields, though it may step outside one on a comparison. That `propose` follows these searches is only tested.
- Two runs only count as pinning a field's threshold if they're exactly one apart in that field. That the search finds such runs, and that the table's threshold goes between them, is only tested. A report also guesses thresholds, and its table doesn't mark which are guesses.

Every call of the package ends, and none panics, apart from the four mistakes below.

### Where the proofs stop

- They don't limit time or memory, and a program can still run out of memory. They rely on the claims of Stet's own libraries.
- Four mistakes of your own are checked at run time, and panic: passing a budget that isn't a `Size`, such as a negative one, calling `as_number` or `as_category` on the other kind of value, building or editing a `Table` so that it would be refused as JSON, and editing a `Report` so that it lacks one list of support for each row, or a gap or conflict has the wrong number of columns. Other edits of a `Report` aren't checked.
- `stet add` still counts 10 loops that may not end, since their proofs use the package's claims. A function of yours that calls the package can say `claim never panics` and `claim terminates`, but Stet doesn't accept `must not panic` or `must terminate` on its file. slow/importer.sh tries those two claims, and the example above, from a new project.
- A table that's read back holds no observations. An edit that changes an outcome, or moves a threshold in both of its rows, isn't noticed. Nor is a `varies` row that has several inputs, or fewer than two outcomes.

## What's only tested

- That the right thresholds, limits and groups are found, wrong guesses stay out, a comparison that cuts the table to a tenth is used, and the table is short. So it's only tested which of the seen outcomes an unobserved input gets. The tests recover hand-written rules and random tables, also with many seeds, lost answers and outcomes that vary.
- That a row has an unexplored region if its only unobserved inputs lie between its observations, and the regions' sizes and order.
- That no region is listed whose fields' ranges put a comparison outside its condition.
- Which comparisons are refused, and that dividing by 0 is above the largest other ratio. It's proved that an accepted one can't overflow.
- That a study without comparisons or seeds, answered one at a time, gives the proposals, text and JSON that it did before there were any.
- That a resumed study explores and recovers about as well as an unbroken one, and what batches cost.
- That the search recovers from a mistake once it's withdrawn, and stops chasing it.
- That a `varies` row has a single input, and the order of rows and lists, including that of the answers after a withdrawal.
- The text forms, the layout of the JSON, the reason that a refusal gives, and the times above.

The tests also make random calls in any order, on fields that range from one value to every Int.

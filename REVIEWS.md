# Reviews

## 2027-01-08, of 298e114

I found one bug, of speed. I saw no panic and no lost answer.

### Bugs

1. **A rule that asks whether two categories are equal takes minutes to study.**
   - **Input:** `from` and `to` each have the 50 names `n0` to `n49`, and `grams` is 1 to 30,000. The old code answers `"{input[0] == input[1]} {input[2].as_number() > 2000}"`, like postage within a state or outside it. The budget is 40,000, with no seeds and random seed 0. Each proposal is answered before the next.
   - **Right answer:** seconds. The true table has 200 rows at most. README.md gives about 10 s for 100,000 runs on a short table, and 5 s for 10,000 runs of pure noise, and none of its slow cases is like this one.
   - **What it did:** it took 177 s to give 134 rows, of which the report took 3 s. The first 20,000 runs, which is what README.md advises for 200 rows, took 98 s. On the same fields, 20,000 runs of noise took 16 s.
   - **A smaller case:** with 20 names, 10,000 runs took 35 s and gave 82 rows. As many runs on a table of 100 rows over two number fields took 0.9 s.

### For the owner to decide

README.md or NOTES.md names each of these gaps, but they could hurt a user. The worst is first.

1. **A withdrawn mistake can use up all the rest of the budget.** Take the ticket's case 6, and put a field `country` first, with the 250 names `n0` to `n249`, which the old code ignores. The seed is "truck" for `n7` and 1,200, and is withdrawn after 50 of the 200 runs.
   - All 150 later runs try other countries at 1,200 grams. On random seeds 0 to 3, the table is one row that says "post". Seed 0's report says that no effect was seen from grams, though it does list grams above 1,200 as unexplored. On seed 4, the split is at 15,600.
   - A new study with the 50 answers that were kept, and a budget of 150, finds the split at 2,000 on all five. README.md only says that trying each name "carries on". Should withdrawing stop it?
2. **An input that was proposed doesn't reopen when its last answer is withdrawn.** This is the open question in NOTES.md. With the field and old code of case 6, no seed and a budget of 200, answer the proposal 2,001 with "timeout", and withdraw that. It's never asked for again, and the final table says "post" for 2,001, where the old code says "truck". Recording the right answer yourself mends it.
3. **A rule about pairs of names can be missed, outside any region that's reported as unexplored.** With the fields of the bug above, let the old code say "local" if the two names are equal, and else "away". That's 100 rows, so README.md advises up to 10,000 runs.
   - After those, on random seeds 0 to 4, the table says "away" for 15 to 22 of the 50 equal pairs, at 15,000 grams. Only 1 to 4 of them are in an unexplored region. On seed 0, all 50 are right after 40,000 runs.
   - README.md warns about rules that cover very few inputs, but this one covers 2%. Should it name this case, or should there be a comparison of two categories?
4. **Withdrawing a large batch takes quadratic time.** Recording 100,000 seeds took 33 ms, and withdrawing 50,000 of them took 61 s. README.md gives the cost of one withdrawal.

### What else I tried, and found right

- Known tables, on five random seeds: bands of a ratio, a limit for each state, a rule for dividing by 0, a ratio listed beside its inverse or at two scales, three dates, 20 flags, 2,000 names, batches and 5,000 seeds.
- 300 random trees over a sum, a difference and a ratio, with fields of 13 values up to a thousand million, and scales of 1 to 10,000. After 3,000 runs, none had over 12 rows or was wrong on over 10 of 10,000 random inputs. The unexplored regions' sizes matched a count of those inputs.
- A mistake at each of the first 60 proposals, withdrawn and corrected at once, or 1 or 30 runs later, with and without a comparison. The final table was always that of a study with no mistake.
- Thresholds at both ends of an Int, a conflict exactly on a ratio's limit, 4,000 conflicts on different names, 20,000 different outcomes, and one batch of 100,000 proposals.
- Names that are empty, look like the table's own wording, or have control characters. A saved table cut short at every byte, or with its comparison or one limit edited, was refused.
- slow/importer.sh, which runs the README's examples from a new project.

### What's called proved

- **The two facts about the search say less than README.md suggested,** so I reworded them. "Exactly one apart" is claimed of the pairs of runs that are counted as pinning a threshold. It isn't claimed that a bisection gets that close, that the pair's outcomes differ, or that the table is cut there. In a scratch copy I stopped bisections at 8 apart, and counted pairs with equal outcomes, and all 539 claims were still proved.
- Staying within a row is claimed of each search. Of what `propose` then returns, it's only claimed that the fields allow it and that it's new.
- The other sentences match their claims.

## 2027-01-08, of 3f6cfe0

I looked where the review above didn't: resuming, large batches, many seeds over several categories, and comparisons with many limits. I found three more bugs, and saw no panic and no lost answer. The code hasn't changed since that review, so its bug and its four gaps are still open.

### Bugs

1. **A study that's resumed often stops exploring, and counts up from the lowest input.**
   - **Input:** grams is 1 to 30,000, and the budget is 300, with the default random seed. The old code says "truck" from 14,000 to 17,000, and else "post". After each answer, resume as README.md says: make a new study with the budget that was left, and record the old observations as seeds. A command that's run once for each proposal would do this.
   - **Right answer:** three rows, split at 14,000 and 17,001. The rule covers 10% of the inputs, and 300 runs is what README.md advises. One study that's never resumed gets it on all of random seeds 0 to 9. README.md's only warning about resuming is of proposals that had no answer.
   - **What it did:** after 11 proposals it asked for 2, 4, 5, 6, 7 and so on up to 292. The table is one row that says "post", and the report says that no effect was seen from grams, though it lists 13,739 to 17,697 as unexplored. A budget of 3,000 only counts on to 2,992, and gives the same table. Five of random seeds 0 to 9 miss the rule.
   - **Longer sessions suffer too.** With old code that always says "post", a budget of 1,000 and a resume after each batch of 10, only 91 runs are above 1,000 grams. One study that's never resumed has 841 there.
   - Passing a different `random_seed` at each resume gave the right table in all of 10 tries, but README.md doesn't say to.
2. **One report on 10,000 seeds takes five minutes, and reading its table back takes over two.**
   - **Input:** six category fields each have the 30 names `n0` to `n29`, and the budget is 0. The outcome is one of three zones, looked up by the first two fields, as in a chart of origins and destinations. The seeds are random, like a log of past calls:
     ```
     var rng = random.new(0)
     zones = List.filled_by(900, _ => rng.below(3))
     for _ in 0..10_000 {
       picks = List.filled_by(6, _ => rng.below(30))
       study.record(picks.map(p => Value.category("n{p}")), "{zones[picks[0] * 30 + picks[1]]}")
     }
     ```
   - **Right answer:** seconds. README.md gives about 5 s for a whole study of 10,000 runs of noise on six fields, and 4 s for a report of 900 rows with 5,000 names each.
   - **What it did:** `report()` took 322 s to give 738 rows. `json.decode<Table>` then took 148 s on that table's 450 KB, so a program that only uses the saved table pays too.
   - **Other cases:** with four fields of 50 names, on `random.new(0)` to `random.new(3)`, the report took 44 to 112 s, and reading back took 14 to 34 s. Pure noise on those fields took 62 s. The time is erratic: with ten fields of 30 names and 5,000 seeds, those four draws took 1 s, 3 s, 14 s and over 130 s. When the study proposed all of 9,000 inputs itself, on the six fields, the report took 0.6 s.
3. **In batches, a grouping costs dozens of runs for each name, and a plain threshold stays wrong meanwhile.**
   - **Input:** `zip` has the 2,000 names `n0` to `n1999`, and grams is 1 to 30,000. The old code says "van" for the even names. For the odd ones it says "post" up to 2,000 grams, and else "truck". The budget is 50,000, with no seeds. Propose 100, answer them all, and repeat.
   - **Right answer:** three rows, split between 2,000 and 2,001. README.md says that batches work, and that a grouping costs one run for each name. It allows that batches slow a bisection, but this one needs about 15 rounds, and there are 500. One at a time, 2,500 runs are enough on all of random seeds 0 to 4.
   - **What it did:** on random seeds 0 to 3, "post" ends at 2,046, 1,906, 2,258 and 2,239. The 50,000 runs used under 150 different weights, and went on trying every name at a few of them. Seed 4 was right, and so were all five with a budget of 100,000.

### For the owner to decide

1. **A real comparison with many limits is left out, and the report says that it has no effect.** `wages` and `other` are 0 to 200,000, and `total` is their sum. The old code is a tax table of 100 bands, `"{min((wages + other) / 1000, 99)}"`, and the budget is 10,000, the most that README.md advises for 100 rows.
   - On random seeds 0 to 4, the table has 2,369 to 2,516 rows, and is wrong on about 9% of random inputs. Seed 0's report says that no effect was seen from `total`, which is all that the old code reads.
   - 20,000 runs give the exact 100 rows, and 80 bands are exact after 8,000. A price for each of 365 days between two dates gave about 20,000 rows after 36,500 runs, and was wrong on 10%.
   - NOTES.md gives the bar that a comparison has to pass, and README.md says that it's higher in a long table. Should a comparison that turns 2,500 rows into 100 pass it, or should the report at least not say that it has no effect?

### What else I tried, and found right

A table counts as right here if it matched the old code on 10,000 random inputs.

- With comparisons: a grid of 9 bands of a ratio by 9 of a score, also in batches of 20. 100 limits of a difference, and 100 of a ratio. A sum of two small fields, a sum of a huge field and a tiny one, and two amounts within 5 of each other.
- Without: 2,000 bands of one field, 40 zones by 40 weights, a chart of 30 names by 30, and a score of 8 flags among 30. The zones took 50 s for 80,000 runs, and the flags took 25 s for 10,000.
- The demo's rules, resumed after each run and after each 5.
- 3,000 conflicts among 3 to 30 category fields, and 50,000 different answers for one input. Each report took under 10 s, and its table read back unchanged.

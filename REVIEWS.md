# Reviews

## 2027-01-08, of 298e114

I found one bug, of speed. I saw no panic and no lost answer.

### Bugs

1. **A rule that asks whether two categories are equal takes minutes to study.**
   - **Input:** `from` and `to` each have the 50 names `n0` to `n49`, and `grams` is 1 to 30,000. The old code answers `"{input[0] == input[1]} {input[2].as_number() > 2000}"`, like postage within a state or outside it. The budget is 40,000, with no seeds and random seed 0. Each proposal is answered before the next.
   - **Right answer:** seconds. The true table has 200 rows at most. README.md gives about 10 s for 100,000 runs on a short table, and 5 s for 10,000 runs of pure noise, and none of its slow cases is like this one.
   - **What it did:** it took 177 s to give 134 rows, of which the report took 3 s. The first 20,000 runs, which is what README.md advises for 200 rows, took 98 s. On the same fields, 20,000 runs of noise took 16 s.
   - **A smaller case:** with 20 names, 10,000 runs took 35 s and gave 82 rows. As many runs on a table of 100 rows over two number fields took 0.9 s.

### For the owner to decide

README.md or NOTES.md names each of these gaps, but they could hurt a user. The worst is first.

1. **A withdrawn mistake can use up all the rest of the budget.** Take the ticket's case 6, and put a field `country` first, with the 250 names `n0` to `n249`, which the old code ignores. The seed is "truck" for `n7` and 1,200, and is withdrawn after 50 of the 200 runs.
   - All 150 later runs try other countries at 1,200 grams. On random seeds 0 to 3, the table is one row that says "post". Seed 0's report says that no effect was seen from grams, though it does list grams above 1,200 as unexplored. On seed 4, the split is at 15,600.
   - A new study with the 50 answers that were kept, and a budget of 150, finds the split at 2,000 on all five. README.md only says that trying each name "carries on". Should withdrawing stop it?
2. **An input that was proposed doesn't reopen when its last answer is withdrawn.** This is the open question in NOTES.md. With the field and old code of case 6, no seed and a budget of 200, answer the proposal 2,001 with "timeout", and withdraw that. It's never asked for again, and the final table says "post" for 2,001, where the old code says "truck". Recording the right answer yourself mends it.
3. **A rule about pairs of names can be missed, outside any region that's reported as unexplored.** With the fields of the bug above, let the old code say "local" if the two names are equal, and else "away". That's 100 rows, so README.md advises up to 10,000 runs.
   - After those, on random seeds 0 to 4, the table says "away" for 15 to 22 of the 50 equal pairs, at 15,000 grams. Only 1 to 4 of them are in an unexplored region. On seed 0, all 50 are right after 40,000 runs.
   - README.md warns about rules that cover very few inputs, but this one covers 2%. Should it name this case, or should there be a comparison of two categories?
4. **Withdrawing a large batch takes quadratic time.** Recording 100,000 seeds took 33 ms, and withdrawing 50,000 of them took 61 s. README.md gives the cost of one withdrawal.

### What else I tried, and found right

- Known tables, on five random seeds: bands of a ratio, a limit for each state, a rule for dividing by 0, a ratio listed beside its inverse or at two scales, three dates, 20 flags, 2,000 names, batches and 5,000 seeds.
- 300 random trees over a sum, a difference and a ratio, with fields of 13 values up to a thousand million, and scales of 1 to 10,000. After 3,000 runs, none had over 12 rows or was wrong on over 10 of 10,000 random inputs. The unexplored regions' sizes matched a count of those inputs.
- A mistake at each of the first 60 proposals, withdrawn and corrected at once, or 1 or 30 runs later, with and without a comparison. The final table was always that of a study with no mistake.
- Thresholds at both ends of an Int, a conflict exactly on a ratio's limit, 4,000 conflicts on different names, 20,000 different outcomes, and one batch of 100,000 proposals.
- Names that are empty, look like the table's own wording, or have control characters. A saved table cut short at every byte, or with its comparison or one limit edited, was refused.
- slow/importer.sh, which runs the README's examples from a new project.

### What's called proved

- **The two facts about the search say less than README.md suggested,** so I reworded them. "Exactly one apart" is claimed of the pairs of runs that are counted as pinning a threshold. It isn't claimed that a bisection gets that close, that the pair's outcomes differ, or that the table is cut there. In a scratch copy I stopped bisections at 8 apart, and counted pairs with equal outcomes, and all 539 claims were still proved.
- Staying within a row is claimed of each search. Of what `propose` then returns, it's only claimed that the fields allow it and that it's new.
- The other sentences match their claims.

# Notes

## Open questions
None.

## Rules that must always hold
Rules 3 and 4 hold within one study. In all of them, an answer that I've withdrawn counts as never given.

1. The table agrees with every answer that I've recorded, whichever comparisons I list.
2. Every input that my fields allow matches exactly one row, by the true values of its comparisons, and no other input matches any. That holds for a table that I read back or build by hand too.
3. I'm never asked to run an input twice, or one that I've already answered, or one that my fields don't allow.
4. I'm never asked for more runs than my budget, and the proposals only stop sooner if no input is left.
5. If one input gave me two different answers, I'm told, and I'm not told so otherwise.
6. A row's support is exactly my observations in that row, and a region that's reported as unexplored has none.
7. A row is `unknown` only when there's no observation without a conflict, and a row with one outcome takes it from such an observation.
8. The package never loses my runs to a panic or an endless loop of its own.
9. Withdrawing removes the answer that I name, and no other. It shows nowhere in a later report.

## Other rules

### Answers
- Names and outcomes are compared exactly, so "UK" and "uk" differ.
- Recording the same answer again changes nothing, and doesn't add to a row's support. One withdrawal removes it, and recording it after that makes a new answer.
- The other answers keep their order after a withdrawal. So an input keeps its place among the observations while it has any answer, even if its first is withdrawn.

### Proposals
- The budget counts proposals, whether or not they're answered. Seeds and repeated runs are free.
- The same calls always give the same proposals. `Study.new` takes a `random_seed` to vary them.
- Seeds that come before the first proposal are taken for an earlier study's answers. Their number varies the random inputs, and the first batch of proposals carries on from the latest of them, up to 100. So their order matters.
- A counterexample, a new boundary or a withdrawal is taken up by the proposals after a wait of about a 32nd of the proposals since the table last looked settled. Seeds don't add to that wait.
- In batches, a bisection that has its answer takes its next step before more names are tried. Bisections that run side by side only set off one try of each name between them.
- A search that only a withdrawn answer called for is dropped. So trying each name of a category stops, unless two of the names still have different outcomes at those values of the other fields.
- A bisection is set aside at its second conflict. A name that never gets one answer doesn't hold up the others, though it's still proposed often, with other values.

### Tables
- An input with a conflict doesn't sway the rows around it, and none of its answers is outvoted. Cutting it out can add up to two rows for each field, and those may have no support. It adds no condition on a comparison.
- A threshold that hasn't been pinned down is put halfway between the nearest observations, so it may be a little off if an input right beside it has no answer. Where the runs on both sides of a ratio's limit leave a choice, it gets the roundest number.
- A name that has no answer goes with the larger of two groups. Among more groups, it needn't go with the largest.
- Rows are numbered from 0, and sorted by where their values start, column by column.
- A table's rules are checked at each edit. To move a threshold in code, change a copy of the rows, and build a new `Table` from it. A person may mark any row as varying, with any list of outcomes.

### Comparisons
- A comparison is refused, by name, if it names a missing field, a category or one field twice, or has the name of a field or another comparison. So is a ratio whose scale is below 1, or whose fields allow a negative number.
- It's also refused if a sum or a difference might not fit in an Int, or a ratio times its scale might reach 2^62. Fields within a million million of zero are always accepted, at scales up to 10,000.
- The top of a ratio's column is for dividing by 0, even 0 by 0, if the second field allows that.
- If a ratio's true limit falls between two steps of its scale, that step is set apart, as `> 33 and < 34`. The rows on either side are right, and those in it are only guesses.
- A comparison that doesn't cut the rows to a tenth has to save more than two rows for each of its limits. If the table without it has over 16 rows, that bar is half the square root of their number. So a real one may be left out if its fields have two or three values, or it has many limits and too few runs. Each is judged beside the others, so it may also give way to one that does the same job.
- Rows fit together as if each comparison were a field of its own, so a row or an unexplored region may hold no input. But a region isn't listed if the ranges of a comparison's two fields put it wholly outside its condition.
- An unexplored region's size is a share of real inputs. With conditions on comparisons that's an estimate, usually within a few percent, and a thin region's may be 0.

### Reports and their text
- "Barely explored" is read as "holds no observation". Each row reports the values that it was never tried with, and one large empty box, which needn't be the largest. They may overlap. A report's text lists the five largest.
- The text leaves out a column that no row depends on. It doesn't say that no effect was seen from a field if a row depends on a comparison of it.
- In the text, a name with a character that can't be seen is quoted, and the character is written as its code, as in `"ok\u{a0}"`.
- A table without comparisons has no mention of them in its text or its JSON.

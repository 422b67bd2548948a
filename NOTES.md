# Notes

## Open questions
None.

## Rules that must always hold
Rules 3 and 4 hold within one study. In all of them, an answer that I've withdrawn counts as never given.

1. The table agrees with every answer that I've recorded, whichever comparisons I list.
2. Every input that my fields allow matches exactly one row, by the true values of its comparisons, and no other input matches any. That holds for a table that I read back or build by hand too.
3. I'm never asked to run an input twice, or one that I've already answered, or one that my fields don't allow.
4. I'm never asked for more runs than my budget, and the proposals only stop sooner if no input is left.
5. If one input gave me two different answers, I'm told, and I'm not told so otherwise.
6. A row's support is exactly my observations in that row, and a region that's reported as unexplored has none.
7. A row is `unknown` only when there's no observation without a conflict, and a row with one outcome takes it from such an observation.
8. The package never loses my runs to a panic or an endless loop of its own.
9. Withdrawing removes the answer that I name, and no other. It shows nowhere in a later report.

## Other rules
- The budget counts proposals, whether or not they're answered. Seeds and repeated runs are free. Withdrawing uses none of it, and gives none back.
- An input with several answers gets a row of its own, which lists them all. No answer is outvoted, or dropped unless it's withdrawn.
- A person may mark any row as varying, with any list of outcomes.
- Names and outcomes are compared exactly, so "UK" and "uk" differ.
- Recording the same answer again changes nothing, and doesn't add to a row's support. One withdrawal removes it, and recording it after that makes a new answer.
- Withdrawing says whether the study had the answer, and changes nothing if it didn't. An input that the fields don't allow is refused, as when recording.
- The other answers keep their order after a withdrawal. So an input keeps its place among the observations while it has any answer, even if its first is withdrawn.
- An input that's left with one answer is no longer a conflict. One that's left with none can be proposed, even if the proposals had run out, unless it has been proposed before or the budget is spent.
- Trying each name of a category stops at a withdrawal, unless two of the names still have different outcomes at those values of the other fields.
- An input with a conflict doesn't sway the rows around it. Cutting it out can add up to two rows for each field, and those may have no support. It adds no condition on a comparison.
- A table's rules are checked at each edit. To move a threshold in code, change a copy of the rows, and build a new `Table` from it.
- A threshold that hasn't been pinned down is put halfway between the nearest observations. A name that has no answer goes with the larger of two groups. Among more groups, it needn't go with the largest.
- A counterexample, a new boundary or a withdrawal is taken up by the proposals after a wait of about a 32nd of the proposals since the table last looked settled. Seeds don't add to that wait.
- In batches, a bisection that has its answer takes its next step before more names are tried. Bisections that run side by side only set off one try of each name between them.
- A bisection is set aside at its second conflict. A name that never gets one answer doesn't hold up the others, though it's still proposed often, with other values.
- The proposals don't stop when the table looks settled. The caller can stop asking.
- "Barely explored" is read as "holds no observation". Each row reports the values that it was never tried with, and one large empty box, which needn't be the largest. They may overlap. A report's text lists the five largest.
- Rows are numbered from 0, and sorted by where their values start, column by column. The text leaves out a column that no row depends on.
- In the text, a name with a character that can't be seen is quoted, and the character is written as its code, as in `"ok\u{a0}"`.
- The same calls always give the same proposals. `Study.new` takes a `random_seed` to vary them.
- Seeds that come before the first proposal are taken for an earlier study's answers. Their number varies the random inputs, and the first batch of proposals carries on from the latest of them, up to 100. So their order matters.
- A comparison is the sum, the difference or the ratio of two number fields, and is a column after the fields. An input never has a value for it.
- A ratio is never rounded, and dividing by 0 is above every limit. Where the runs on both sides of its limit leave a choice, it gets the roundest number.
- A comparison is refused, by name, if it names a missing field, a category or one field twice, reuses a name, or could overflow. So is a ratio whose scale is below 1, or whose fields allow a negative number.
- A table's rows fit together as if each comparison were a field of its own, so a row may be one that no input meets.
- A comparison is left out of the rows unless it cuts them to a tenth or fewer, or saves more than two rows for each of its limits. If the table without it has over 16 rows, that second bar is half the square root of their number. So a real comparison of two tiny fields may be shown by the fields.
- A report doesn't say that no effect was seen from a field if a row depends on a comparison of it.
- A region isn't reported as unexplored if the ranges of a comparison's two fields put it wholly outside its condition. Its size is a share of real inputs, and may be an estimate.
- A study without comparisons has no trace of them in its proposals, its text or its saved table.

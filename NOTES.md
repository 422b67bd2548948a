# Notes

## Open questions
- **How can the table agree with two different answers for one input?** SPEC.md asks for both. Here that input gets a row of its own, which says that the outcome varies and lists every answer. No answer is dropped or outvoted.
- **Who finds a hidden dependency, if no input is proposed twice?** Only the caller can, by recording seeds that disagree or by running an input again. The package doesn't propose an input that has an answer, even a seed.
- **What does the budget count?** Proposals, whether or not they're answered. Seeds and repeated runs are free.
- **Should "never twice, and never beyond the budget" outlast the process?** Here it holds within one `Study`, which can't be saved. One that's resumed from seeds may repeat a proposal that had no answer. The alternative is a study that saves its proposals too.
- **Should a table that's read back be refused if a `varies` row has several inputs, or fewer than two outcomes?** Here it's accepted, so that a person can mark a whole region as varying. No study makes such a row.

## Rules that must always hold
1. The table agrees with every answer that I've recorded.
2. Every input that my fields allow matches exactly one row, and no other input matches any. That holds for a table that I read back or build by hand too.
3. I'm never asked to run an input twice, or one that I've already answered, or one that my fields don't allow.
4. I'm never asked for more runs than my budget, and the proposals only stop sooner if no input is left.
5. If one input gave me two different answers, I'm told, and I'm not told so otherwise.
6. A row's support is exactly my observations in that row, and a region that's reported as unexplored has none.
7. A row is `unknown` only when there's no observation without a conflict, and a row with one outcome takes it from such an observation.
8. The package never loses my runs to a panic or an endless loop of its own.

## Other rules
- Names and outcomes are compared exactly, so "UK" and "uk" differ.
- Recording the same answer again changes nothing, and doesn't add to a row's support.
- An input with a conflict doesn't sway the rows around it. Cutting it out can add up to two rows for each field, and those may have no support.
- A table's rules are checked at each edit. To move a threshold in code, change a copy of the rows, and build a new `Table` from it.
- A threshold that hasn't been pinned down is put halfway between the nearest observations. A name that has no answer goes with the larger of two groups. Among more groups, it needn't go with the largest.
- A counterexample, or a new boundary, is taken up after a wait of about a 32nd of the proposals since the table last looked settled. Seeds don't add to that wait.
- A bisection is set aside at its second conflict. A name that never gets one answer doesn't hold up the others, though it's still proposed often, with other values.
- The proposals don't stop when the table looks settled. The caller can stop asking.
- "Barely explored" is read as "holds no observation". Each row reports the values that it was never tried with, and one large empty box, which needn't be the largest. They may overlap. A report's text lists the five largest.
- Rows are numbered from 0, and sorted by where their values start, field by field. The text leaves out the column of a field that no row depends on.
- In the text, a name with a character that can't be seen is quoted, and the character is written as its code, as in `"ok\u{a0}"`.
- The same calls always give the same proposals. `Study.new` takes a `random_seed` to vary them.

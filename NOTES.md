# Notes

## Open questions
- **How can the table agree with two different answers for one input?** SPEC.md asks for both. Here that input gets a row of its own, which says that the outcome varies and lists every answer. No answer is dropped or outvoted.
- **Who finds a hidden dependency, if no input is proposed twice?** Only the caller can, by recording seeds that disagree or by running an input again. The package doesn't propose an input that has an answer, even a seed.
- **What does the budget count?** Proposals, whether or not they're answered. Seeds and repeated runs are free.

## Rules that must always hold
1. The table agrees with every answer that I've recorded.
2. Every input that my fields allow matches exactly one row.
3. I'm never asked to run an input twice, or one that I've already answered.
4. I'm never asked for more runs than my budget, and the proposals only stop sooner if no input is left.
5. If one input gave me two different answers, I'm told, and I'm not told so otherwise.
6. A row's support is exactly my observations in that row, and a region that's reported as unexplored has none.

# Notes

## Open questions
- SPEC.md asks for "length and count limits". Should a proposal also change how deep a recursive type may nest? For now it doesn't: if recursion alone leaves a record unbounded, it says where, and the designer sets the limit.
- SPEC.md doesn't say what a limit may be cut to when no minimum is stated for it. For now that's 1, so that no field is emptied unless a minimum of 0 allows it.

## Rules that must always hold
1. No valid record is larger or deeper than the bound that I was given.
2. A size that's too big to count is never shown as a small one.
3. If my record is unbounded, I'm told a path that's really responsible.
4. With the proposed limits, every valid record fits my budget.
5. No proposed limit is below a minimum that I stated, or looser than the one that I had.
6. I'm only told that my budget can't be met if my minimums don't fit it.

# Notes

## Rules that must always hold
1. No valid record is larger or deeper than the bound that I was given, for an encoder that spends no more than my model says.
2. A size or a share that's too big to count is never shown as a small one.
3. If my record is unbounded, I'm told a path that's really responsible.
4. With all of the proposed changes made, nesting included, every valid record fits my budget.
5. No proposed limit, nesting included, is below a minimum that I stated, or looser than the one that I had.
6. I'm only told that my budget can't be met if my minimums don't fit it. That's judged by the bound, with the nesting limits that I let be lowered at their fewest levels.
7. With steps, every changed length or count is a step or its minimum.
8. Steps, sparing and a number of changes never cause, lift or alter a refusal. Nor does my number alter a proposal that already keeps to it.
9. Lowering one nesting limit never takes away levels that I need of another.

## Other rules
### Schemas and reports
- A schema that has no finite valid record is refused.
- A name that's empty, or has `.`, `[` or `"` in it, is quoted in a path, as in `Order."a.b"`.
- Each record, list, map and case with a payload is one level of depth. A lone scalar has depth 0.
- An optional field is counted as written, with null if that's larger.
- A width never shrinks as its number grows, whatever order its steps are in.
- The rate of a text whose limit is in bytes is rounded up. Base64's is that of the costliest of `A-Z`, `a-z`, `0-9`, `+` and `/`, and its last two characters are charged as `=` if that's more.
- A list, a text or a recursion with no limit is unbounded even if the cost model makes it free. A map with no count limit is unbounded if it has more than 2^63 - 1 possible keys, as with `integer()` or `text(20)`. With fewer, its size is a number or an overflow.
- A missing limit that no valid record can reach is neither blamed nor changed. Nor is one added inside a list that a proposal empties, or to a map whose keys run out within the budget.
- A path's share of the ranking leaves out the paths inside it, and shares of 0 are left out. Of equally large cases, the first is ranked. Shares that overflow come first, and those and other equal shares are in order of path.

### Needs and refusals
- If two needs name one path or one nesting limit, the larger applies.
- A need is only compared with its own limit, and a map's keys. So it's accepted even if no valid record can use it, as in a definition that the root never reaches. One for more entries than a map has keys is refused, with the number of keys.
- In a text that counts UTF-8 bytes, the one character that's always kept is its alphabet's shortest.
- A policy names a nesting limit's types in any order. If several limits have those types, it names the tightest, or the first of equals.
- Fewer levels may put an unlimited recursion out of reach, and then it isn't refused.
- Refusals come in this order: a need for a path, a nesting limit that's unknown or has too few levels, no valid record, a needed path that can't be used, needed levels that can't be, and then recursion or the budget. Whether a path or a level can be used is judged with the lengths and counts as they were.
- A refusal for needed levels names the first such nesting limit in the schema's order. One for no valid record names the first that leaves none when they're lowered in that order.

### Which limits are cut
- Limits go up from their minimums in order of the value that they'd get. At a tie, lengths and counts go in the order that they're declared, with what a list or a map holds before its count. Nesting limits go after them, in the schema's order.
- A limit that was missing only passes the budget, or the highest step within it, to reach its minimum. That holds even if an item costs less than a byte.
- For sparing and for a number of changes, an unbounded saving is the largest, and then one that overflows. Equal savings go in order of path.
- A nesting limit, or a limit that was missing, is never spared. Sparing isn't a need, so a map's count that's spared doesn't keep its keys long.
- The allowance isn't used again on the limits that a number of changes chooses.
- When limits are spared or chosen, the minimums are judged with the named nesting limits at their fewest levels, and with those already spared at their old values.

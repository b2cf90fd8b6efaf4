# Notes

## Rules that must always hold
1. No valid record is larger or deeper than the bound that I was given, for an encoder that spends no more than my model says.
2. A size or a share that's too big to count is never shown as a small one.
3. If my record is unbounded, I'm told a path that's really responsible.
4. With all of the proposed changes made, nesting included, every valid record fits my budget.
5. No proposed limit, nesting included, is below a minimum that I stated, or looser than the one that I had.
6. I'm only told that my budget can't be met if my minimums don't fit it. That's judged by the bound, with the nesting limits that I let be lowered at their fewest levels.
7. With steps, every changed length or count is a step or its minimum.
8. Steps, sparing and a number of changes never cause, lift or alter a refusal. Nor does my number alter a proposal that already keeps to it.
9. Lowering one nesting limit never takes away levels that I need of another.

## Other rules
- A bound can be too high in four cases. A map's keys are all counted at their largest, though they have to differ. A text's limit in bytes is all charged at its costliest character's rate, rounded up. JSON's backspace and form feed are counted as six bytes. Base64 text is all charged at its costliest character, even in the last group, where only some can occur.
- So a budget that every real record meets can be refused. In JSON, `map(integer(0, 1000), integer(0, 9))` has a bound of 9,010 bytes, and its largest record has 7,900.
- If I change either number of `base64_text()`, as with `model.bytes_expansion.encoded = 8` in JSON, I've set the expansion myself, and escapes don't touch it.
- A map with no count limit is unbounded if it has more than 2^63 - 1 possible keys, as with `integer()` or `text(20)`. With fewer, its size is a number or an overflow.
- `max_states` has no default. It caps states, and not memory. Each state keeps a count for every nesting limit, so 100,000 states take 1.6 GB if there are 1,000 limits.
- Each record, list, map and case with a payload is one level of depth. A lone scalar has depth 0.
- A list, a text or a recursion with no limit is unbounded even if the cost model makes it free.
- A missing limit that no valid record can reach is neither blamed nor changed. Nor is one added inside a list that a proposal empties, or to a map whose keys run out within the budget.
- A schema that has no finite valid record is refused.
- An optional field is counted as written, with null if that's larger.
- A name that's empty, or has `.`, `[` or `"` in it, is quoted in a path, as in `Order."a.b"`.
- A path's share of the ranking leaves out the paths inside it. Of equally large cases, the first is ranked. Equal shares are in order of path, and shares of 0 are left out.
- A need for more entries than a map has keys is refused, with the number of keys.
- If two needs name one path, the larger applies.
- A length or count with no stated need may be cut to one character, byte, item or entry, and no further. In a text that counts UTF-8 bytes, one character is its alphabet's shortest.
- A need is only compared with its own limit, and a map's keys. So it's accepted even if no valid record of the schema can use it, as in a definition that the root never reaches.
- A limit that was missing is never proposed above the budget, or with steps, above the highest step within the budget, unless its minimum is. That holds even if an item costs less than a byte.
- A width never shrinks as its number grows, whatever order its steps are in.
- A change's saving is how much the bound would grow if that change alone were undone. If the bound would then overflow or be unbounded, so is the saving.
- Limits go up in order of the value that they'd get. At a tie, lengths and counts go in the order that they're declared, with what a list or a map holds before its count. Nesting limits go after them, in the schema's order.
- No changed limit could go up on its own, to its next step or its old value, and still fit, except that a missing one stops as above. With an empty list of steps, a length or count is unchanged or at its minimum.
- Sparing goes through the changes to lengths and counts that had a limit, by saving and then by path. It spares each whose saving is within what's left of the allowance, if the minimums still fit with it and those already spared at their old values. The rest are then proposed afresh.
- Sparing isn't a need. A map's count that's spared doesn't keep its keys long.
- If a proposal has more changes to lengths and counts than my number, that many are chosen by saving: unbounded, then overflowing, then largest first, and at a tie by path. They're proposed afresh with the nesting limits that the policy names, and the allowance isn't used again. Every other length and count stays as it was.
- A choice of limits fits if it does at their minimums, with the named nesting limits at their fewest levels. If no choice that's tried fits, my number gives way to the budget, with no refusal.
- Cutting a map's keys may put its count out of reach, if that has no need. Nesting may go down to the fewest levels that I gave, to keep to my number.
- A nesting limit only changes if the policy names exactly its types, in any order. It takes no notice of steps, and is never spared. If it's named twice, the larger minimum applies.
- If a schema has several nesting limits with the same types, a policy names the tightest, or the first of equals.
- Fewer levels may leave a path with no need above 0 unable to hold anything. They may also put an unlimited recursion out of reach, and then it isn't refused.
- A need for levels isn't refused if no record could use them anyway, as when a limit that the policy doesn't name stops it first.
- Refusals come in this order: a need for a path, a nesting limit that's unknown or has too few levels, no valid record, a needed path that can't be used, needed levels that can't be, and then recursion or the budget. Whether a path or a level can be used is judged with the lengths and counts as they were.
- If the fewest levels leave no valid record, the nesting limit that's named is the first that leaves none when they're lowered in the schema's order.

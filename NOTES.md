# Notes

## Open questions
- SPEC.md asks for "length and count limits". Should a proposal also change how deep a recursive type may nest? For now it doesn't: if recursion alone leaves a record unbounded, it says where, and the designer sets the limit.
- SPEC.md doesn't say what a limit may be cut to when no minimum is stated for it. For now that's one character, byte, item or entry, so that no field is emptied unless a stated minimum allows it. In a text that counts UTF-8 bytes, one character is its alphabet's shortest.
- When is a map with no count limit unbounded? Its keys have to differ, so limited keys always run out in the end. For now they count as endless if there are more than 2^63 - 1, as with `integer()` or `text(20)`, so that the map is named as a cause. With fewer, the size is a number or an overflow.
- Rule 6 is judged by the bound, which can be too high in the three cases below. So a budget that every real record meets can be refused. It matters most for a map that uses nearly all of its keys: in JSON, `map(integer(0, 1000), integer(0, 9))` has a bound of 9,010 bytes, and its largest record has 7,900. With 128 keys of `text(1, alphabet: :ascii)`, it's 1,409 and 911. Should the bound be exact there?
- Should a need be refused if no valid record can use it? For now it's only compared with its own limit, and a map's keys. So it's accepted for a definition that the root never reaches, inside a list whose limit is 0, or for a list whose items a nesting limit rules out.
- Should `max_states` cap memory too? Each state keeps a count for every nesting limit, so for now a caller who takes nestings from a stranger also has to limit how many there are. With 1,000 of them, 100,000 states take 1.6 GB.

## Rules that must always hold
1. No valid record is larger or deeper than the bound that I was given.
2. A size that's too big to count is never shown as a small one.
3. If my record is unbounded, I'm told a path that's really responsible.
4. With the proposed limits, every valid record fits my budget.
5. No proposed limit is below a minimum that I stated, or looser than the one that I had.
6. I'm only told that my budget can't be met if my minimums don't fit it.

## Other rules
- A bound can be too high in three cases. A map's keys are all counted at their largest, though they have to differ. A text's limit in bytes is all charged at its costliest character's rate, rounded up. JSON's backspace and form feed are counted as six bytes.
- Each record, list, map and case with a payload is one level of depth. A lone scalar has depth 0.
- A list, a text or a recursion with no limit is unbounded even if the cost model makes it free.
- A missing limit that no valid record can reach is neither blamed nor changed. Nor is one added inside a list that a proposal empties, or to a map whose keys run out within the budget.
- A schema that has no finite valid record is refused.
- An optional field is counted as written, with null if that's larger.
- A name that's empty, or has `.`, `[` or `"` in it, is quoted in a path, as in `Order."a.b"`.
- A path's share of the ranking leaves out the paths inside it. Of equally large cases, the first is ranked. Equal shares are in order of path, and shares of 0 are left out.
- A need for more entries than a map has keys is refused, with the number of keys.
- If two needs name one path, the larger applies.
- A limit that was missing is never proposed above the budget, unless its minimum is. That holds even if an item costs less than a byte.
- A width never shrinks as its number grows, whatever order its steps are in.

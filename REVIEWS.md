# Reviews

## 2027-01-09, at 0ea89b4
**No bug found.** Two of README.md's figures for time were too low, and there are five things for the owner to decide.

### What I tried
All of it went through a separate program that adds the package as a user would.
- About 184,000 random questions, against a new model in Python with exact arithmetic. They had all four formats, odd names, nested recursion, maps with few keys, limits and budgets up to 2^63 - 1, ties, and every mix of a policy's parts. In about 21,000, `max_changes` made it choose. Every size, change, saving and refusal for the budget agreed, each ranking added up, and nothing panicked. The model didn't judge depths, causes, or the 33,000 other refusals.
- The ticket's cases 1 and 3 to 7, and README.md's examples. All gave the answers shown.
- A million fields, a million levels, 40,000 types that share a nesting limit, a syntax tree 100 levels deep, 300 event types of 10 fields, and an alphabet of 21,000 letters. The slowest was the events, at 27 s for a proposal and 58 s with an allowance.

### Times that README.md understated
- `max_changes` was said to take at most two and a half times as long. Take a CBOR variant of 1,000 cases, where case i has `bytes(600_000 + 300 * i)` and `bytes(5_000_000)`, and a budget of 1,000,000. It takes 4.6 s with no number, and 28 s with 1,000.
- An empty list of steps was said to take at most three times as long. A JSON record of `text(1000)`, `text(2000)` and so on, with 1,000 fields and the same budget, takes 0.5 s with no steps, and 3.6 s with an empty list.

### For the owner to decide
Each follows README.md or NOTES.md, but could hurt a user. They're in JSON unless they say otherwise.
1. **Should `max_changes` give way when another choice would keep to it?** In CBOR, T has a `header` of `bytes(10_000)`, and an `event` that's a variant of 20 cases, `e00` to `e19`, each `bytes(10_500)`. With a budget of 16,000 and at most 1 change, I get **20 changes**, and nothing in the proposal says that the number was missed. Cutting the header alone, to 5,475, fits. The ticket's ranking doesn't choose the header, but the ticket doesn't allow 20 changes either. This is NOTES.md's open question.
2. **Should a map's count that "stays as it is" stay usable?** Take `map(text(200, alphabet: :only("0123456789")), integer(0, 9), 150)`, a budget of 1,000 and at most 1 change. The only change is to the keys, from 200 characters to 2. The count still says 150, but there are only 111 such keys. A need for the count prevents it.
3. **Should escapes apply to base64?** For an encoder that writes `/` as `\/`, README.md's recipe is `model.escaping.escapes['/'] = 2`. `bytes(300)` then still has a bound of 402, but 300 bytes of 0xff take 802. The user has to know to raise `bytes_expansion` too.
4. **Should a number of changes cut nesting to one level?** Take the ticket's Comment with no needs, a nesting limit that may go to 1, a budget of 1,000 and at most 0 changes. `changes` is empty, and the nesting goes from 8 to 1, so `replies` keeps its limit of 10 and can hold nothing. A need for the replies prevents it.
5. **Should `max_states` have a default?** Seven variants that each hold all seven, with a nesting limit of 5 each, take 29 s and 6 GB to analyze, for a bound of 244 bytes. Each type that's added costs about ten times as much.

# Reviews

## 2027-01-09, at 0ea89b4
**No bug found.** Two of README.md's figures for time were too low, and there are five things for the owner to decide.

### What I tried
All of it went through a separate program that adds the package as a user would.
- About 184,000 random questions, against a new model in Python with exact arithmetic. They had all four formats, odd names, nested recursion, maps with few keys, limits and budgets up to 2^63 - 1, ties, and every mix of a policy's parts. In about 21,000, `max_changes` made it choose. Every size, change, saving and refusal for the budget agreed, each ranking added up, and nothing panicked. The model didn't judge depths, causes, or the 33,000 other refusals.
- The ticket's cases 1 and 3 to 7, and README.md's examples. All gave the answers shown.
- A million fields, a million levels, 40,000 types that share a nesting limit, a syntax tree 100 levels deep, 300 event types of 10 fields, and an alphabet of 21,000 letters. The slowest was the events, at 27 s for a proposal and 58 s with an allowance.

### Times that README.md understated
- `max_changes` was said to take at most two and a half times as long. Take a CBOR variant of 1,000 cases, where case i has `bytes(600_000 + 300 * i)` and `bytes(5_000_000)`, and a budget of 1,000,000. It takes 4.6 s with no number, and 28 s with 1,000.
- An empty list of steps was said to take at most three times as long. A JSON record of `text(1000)`, `text(2000)` and so on, with 1,000 fields and the same budget, takes 0.5 s with no steps, and 3.6 s with an empty list.

### For the owner to decide
Each follows README.md or NOTES.md, but could hurt a user. They're in JSON unless they say otherwise.
1. **Should `max_changes` give way when another choice would keep to it?** In CBOR, T has a `header` of `bytes(10_000)`, and an `event` that's a variant of 20 cases, `e00` to `e19`, each `bytes(10_500)`. With a budget of 16,000 and at most 1 change, I get **20 changes**, and nothing in the proposal says that the number was missed. Cutting the header alone, to 5,475, fits. The ticket's ranking doesn't choose the header, but the ticket doesn't allow 20 changes either. This is NOTES.md's open question.
2. **Should a map's count that "stays as it is" stay usable?** Take `map(text(200, alphabet: :only("0123456789")), integer(0, 9), 150)`, a budget of 1,000 and at most 1 change. The only change is to the keys, from 200 characters to 2. The count still says 150, but there are only 111 such keys. A need for the count prevents it.
3. **Should escapes apply to base64?** For an encoder that writes `/` as `\/`, README.md's recipe is `model.escaping.escapes['/'] = 2`. `bytes(300)` then still has a bound of 402, but 300 bytes of 0xff take 802. The user has to know to raise `bytes_expansion` too.
4. **Should a number of changes cut nesting to one level?** Take the ticket's Comment with no needs, a nesting limit that may go to 1, a budget of 1,000 and at most 0 changes. `changes` is empty, and the nesting goes from 8 to 1, so `replies` keeps its limit of 10 and can hold nothing. A need for the replies prevents it.
5. **Should `max_states` have a default?** Seven variants that each hold all seven, with a nesting limit of 5 each, take 29 s and 6 GB to analyze, for a bound of 244 bytes. Each type that's added costs about ten times as much.

## 2027-01-09, at 53ea3ee
**One bug, in the ranking of a record whose size overflows.** The size itself, `fits` and proposals aren't affected. There are also two things for the owner to decide.

### The bug: an overflowing report can rank a record that isn't the largest
It happens when two cases of a variant both overflow. Take this in JSON, with `nesting(["Value"], 7)`:

```stet
define("Value", variant([
  case("text", text(100)),
  case("array", list(named("Value"), 10)),
  case("object", map(text(64), named("Value"), 1000)),
]))
```
The largest record has objects at six levels, and no array. `analyze` rightly says that its size overflows, but then gives these shares, with no warning:

| Path | The right answer | What the program says |
|-|-|-|
| `Value.text` | Overflow (6.11 × 10^20 bytes), 10^18 times | 6,110,000,000,000,000,000 bytes, 10^16 times |
| `Value.object[key]` | Overflow (3.86 × 10^20 bytes) | 3,863,863,863,863,860,000 bytes |
| `Value.object` | 2,014,014,014,014,014,012 bytes | 20,140,140,140,140,120 bytes |
| `Value.array` | No share | 21 bytes |

So two shares that are too big to count are shown as exact numbers, a hundred times too small. NOTES.md's rule 2 rules that out, and README.md says that the ranking has "each path's bytes in the largest record". NOTES.md lets the first of *equally large* cases be ranked, but these aren't equal. With `object` declared before `array`, the program gives the right answer.

The fields that are most responsible can also be left out. Take an Event that's a variant of a `thread`, which is a Comment, and then a `tree`, which is a Folder. A Comment has a `body` of `text(100)` and up to 10 `replies`. A Folder has a `name` of `text(255)` and up to 1,000 `children`. Each has its own nesting limit of 20. A thread takes about 7 × 10^21 bytes, and a tree 1.6 × 10^60, so the ranking should have the Folder's paths. It has only the Comment's, and `Event.thread`.

### What I tried
I looked at what the last review's model didn't judge, through a separate program that adds the package.
- About 840,000 random questions, against a new model in Python with exact arithmetic. Each had a **custom cost model**, with free parts, unsorted widths, and prefixes of both kinds. They also had odd names, overlapping nesting limits, calls of `with_limit`, and every part of a policy.
- The model judged sizes, **depths, causes, routes, each share of the ranking, `limits`, schemas with no valid record, and every kind of refusal**. It judged changes and savings for budgets up to 400. Proposing again on a proposal's schema never changed anything, and nothing panicked.
- The only differences were in 576 of about 22,500 rankings that overflowed. There were none in 650,000 more questions, where the model took overflowing cases as equal, and no width had a step at 2^63 or above. With such a step, an overflowing record's prefix can be ranked a few bytes too high.
- Each kind of `SchemaError`, and 2,310 characters as names and as texts against Python's own JSON encoder, with and without `ensure_ascii`. Only backspace and form feed differed, as NOTES.md says.
- Times on lifelike schemas, which grew as README.md says. A tree of 400 types with 2,846 limits took 5 s, and 400 event types with 4,661 limits took 26 s. A syntax tree of 100 cases and 100 levels took 2 s.

### For the owner to decide
Both follow NOTES.md, and are in JSON.
1. **Should the levels that I need hold against another nesting limit?** A Doc has a `body`, which is a Section. A Section has a `title` of `text(10)`, and `parts`, a list of up to 5 Sections. `[Section]` has 4 levels, and `[Doc, Section]` has 5. I need the title's 10, all 5 parts, 4 levels of `[Section]` and 3 of `[Doc, Section]`, in 1,000 bytes. The proposal lowers `[Doc, Section]` to 3. `[Section]` still says 4, but only 2 levels of it can be used, and nothing says so.
2. **Should a refusal say that its size is only a bound?** Take `map(integer(0, 1000), integer(0, 9))`, a need for 1,001 entries, and a budget of 8,000. It's settled that this is refused. But the message says "a record can still take 9,010 bytes", and none takes more than 7,900.

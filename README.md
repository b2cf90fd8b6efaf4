# recordsize
Queues and stores limit the size of a message. This Stet package tells you in advance whether valid data could be over that limit. You describe your record and choose a format, and it works out how large the record can become, finds what leaves it unbounded, and proposes limits that fit your budget.

## Fit a record to a budget
In this folder, run these commands to make a program beside it that uses the package.

```sh
stet new ../post-size tool empty
cd ../post-size
stet add "$OLDPWD" local/recordsize
```
Replace its src/main.stet with the code below. A Post has to fit in 1,024 bytes of JSON, and its title needs at least 60 characters.

```stet
import local/recordsize { Schema, need }
import local/recordsize/costs
import local/recordsize/shapes { define, field, list, record, text }

fn main() {
  post = record([field("title", text(80)), field("tags", list(text(20)))])
  schema = Schema.new([define("Post", post)])

  report = recordsize.analyze(schema, costs.json())
  for cause in report.causes { Console.print("{cause}") }

  proposal = recordsize.propose(schema, costs.json(), 1024, [need("Post.title", 60)])
  for change in proposal.changes { Console.print("{change}") }
  Console.print("{recordsize.analyze(proposal.schema, costs.json())}")
}
```
Then `stet run` prints this.

```
Post.tags has no maximum count
Post.tags: no limit -> 10 (its saving is unbounded)
Post.tags[]: 20 -> 10 (saves 600)
Post.title: 80 -> 62 (saves 108)
size in bytes: 1,023
depth: 2
  Post.tags[]: 620 (x10)
  Post.title: 382 (x1)
  Post.tags: 18 (x1)
  Post: 3 (x1)
```
The first line says why a Post could be any size. The next three are the proposal: allow 10 tags of 10 characters, and a title of 62. No Post can then take more than 1,023 bytes, and the last lines say where those go. A character counts as six bytes, since JSON may have to escape it.

For a longer example with recursion, run `stet run demo/main.stet` in this folder.

### Schemas and formats
`Schema.new(definitions, nestings)` takes a list of named types, of which the first is the record. It fails with a `SchemaError` that says what's wrong. Leave a limit out to say that there's none.

| Shape | What it describes |
|-|-|
| `null()`, `boolean()`, `float()`, `integer(min, max)` | These are scalars. An integer has up to 64 bits. |
| `text(max_length, unit, alphabet)` | A text counts code points, or `:utf8_bytes`. An alphabet such as `:printable` rules out costly escapes. |
| `bytes(max_length)` | JSON writes these as base64. |
| `list(item, max_count)`, `map(key, value, max_count)` | A key is a text or an integer. Keys have to differ, so a map may run out of them. |
| `optional(shape)` | The value is null, or has the shape. |
| `record([field(name, shape)])` | The value has every field. |
| `variant([case(name), case(name, payload)])` | The value is one of the cases. |
| `named(name)` | This refers to a definition, perhaps recursively. |

`nesting(["Comment"], 5)` bounds a recursion: no branch of a record has more than 5 Comments, counting the outermost. If it lists several types, they share the levels.

A path starts at its definition. `Post.tags` is the list and `Post.tags[]` its items, while `Post.extras[key]` and `Post.extras[]` are a map's keys and values. `schema.limits()` lists the paths that take a limit, and `schema.with_limit(path, max)` tries another.

`costs.json()`, `costs.ascii_json()`, `costs.cbor()` and `costs.message_pack()` describe those formats in their compact forms. Each is a `CostModel`, which is plain data that you can adjust or write yourself.

### Reports
`analyze(schema, model)` returns a `size` and a `depth`. Each is `:at_most(n)`, `:unbounded`, or `:overflow` if it's finite but more than 2^63 - 1. `report.fits(budget)` is only true for the first kind. The `ranking` has each path's bytes in the largest record and how often it occurs there, largest first. If the size is unbounded, `causes` has every path that's responsible, with a route to it from the root.

### Proposals
`propose(schema, model, budget, needs, policy)` returns the changes, and a schema that has them. It cuts the largest limits first, and stops each at its minimum. That's your need, or else one character, byte, item or entry, **so state a need for anything that mustn't shrink,** such as an id. A need for a map's count also keeps its keys long enough for that many to differ.

A change's `saving` is how much the bound would grow if that change alone were undone, so it can be `:overflow` or `:unbounded`. The call fails with a `Refusal` if the minimums don't fit, if a need names no limit or is more than the schema allows, or if a recursion needs a nesting limit.

## Get limits that you can publish
A `Policy` has four parts, which work alone or together.

- **`steps`** are the values that you're willing to publish. Give your own in any order, or `round_steps()` for 1, 2, 5, 10, 20, 50 and so on. Each changed length or count is then a step or its minimum.
- **`allowance`** is a number of bytes for sparing lengths and counts that aren't worth cutting. Smallest saving first, each one that would be lowered keeps its old value if its saving is within what's left of the allowance, and the minimums still fit. The rest are proposed afresh, within the same budget.
- **`nestings`** are the nesting limits that may be lowered. `need_levels(["Comment"], 2)` names one by all of its types, with the fewest levels that you need. They're cut like the others, but take no notice of steps. **Their changes are in `nesting_changes`, so make those too.**
- **`max_changes`** is the most lengths and counts that you want to change. Adding a missing limit counts as a change, and lowering a nesting limit doesn't.

To try one, import `Policy` beside `Schema` in the example, and pass `Policy { max_changes: 2 }` after the needs. It then proposes these changes.

```
Post.tags: no limit -> 9 (its saving is unbounded)
Post.tags[]: 20 -> 9 (saves 594)
```
If the usual proposal has more changes than your number, the limits to cut are chosen in three stages. Those are proposed afresh with the nesting limits that you named, and the others stay as they are.
1. The first choice is the changes that save most.
2. If those can't fit the budget even at their minimums, each of the other changes is tried in the last place, in order of saving. No other choice is tried, even if one would keep to your number.
3. If none fits, the number gives way, and the next changes join the first choice until it fits. **So check `proposal.changes.size`.**

A nesting limit is refused if there's none with exactly those types, or if you need more levels than it has. Whatever the budget, it's also refused if the fewest levels would leave no valid record, or none that can use a path with a need above 0. Limits can overlap, too: if a Doc holds nested Sections, 3 levels of `[Doc, Section]` leave only 2 of `[Section]`. So it's refused if a record could use fewer of its levels with all of the named limits at their fewest than with that one alone.

## Limits and warnings
**A bound only holds for an encoder that spends no more than the model says.** If yours also escapes `<`, say so.

```stet
var model = costs.json()
model.escaping.escapes['<'] = 6
```
- Escapes apply to base64 in both JSON models, and in any other where you set `bytes_expansion` to `costs.base64_text()`. They don't touch raw bytes, or an `Expansion` whose numbers you set yourself, even to 3 and 4.
- Escapes don't touch a map's integer keys. If your encoder escapes digits or `-` there, add that to `integer_key_quotes`.

**A bound can be too high, so a budget that every real record meets can be refused.** A map's keys are all counted at their largest, though they have to differ. Base64, and a text whose limit is in bytes, are charged at their costliest character's rate. JSON's backspace and form feed are counted as six bytes.

**A limit that has no need can be put out of reach.** Shorter keys can leave a map with fewer entries than its count allows, and one level of nesting can leave a list of replies with nothing to hold.

**The ranking is empty** if the largest record has a variant with several cases above 10^100 bytes, since those aren't told apart.

**Large schemas take time and memory.**
- Analysis is about linear in the schema's size times its levels of nesting. A million fields or levels take about two seconds and up to 1 GB, or twice as long if the size overflows. A chain of thousands of unbounded types takes more, since each cause has its whole route.
- Have types share a nesting limit where you can. Those that hold each other multiply their separate limits, and every limit adds to the cost of every field: 2,000 types take 1.4 GB with a limit each, and 13 MB if they share one.
- If the nestings come from someone else, pass `max_states` to `Schema.new`, which then fails instead of running on. It has no default and doesn't cap memory, so limit how many nestings there are too.
- A proposal is about quadratic: 1,000 fields take 0.4 seconds, and 5,000 take eleven. A variant with that many cases, or a short list of steps, can take several times as long, or more if the limits are far apart. An allowance, or a `max_changes` that has to choose, about doubles the time, and on a wide variant `max_changes` can take six times as long.
- Lowering nesting limits is slower. One of 100,000 levels takes 2.7 seconds, and one of a million takes 39. It's about cubic in their number, so 50 take 0.1 seconds, and 200 take seven.

## What's proved and what's tested
The proofs hold for any cost model, whenever the call returns. Most of the tests compare the package with slow models, on random schemas. To run both, use `stet prove --thorough` and `stet test --thorough` in this folder.

**Bounds.** It's proved that no valid record is larger or deeper than a number that `analyze` reports, so overflow can't make a bound look small, and `fits` is never wrongly true. That includes base64 at its escaped size. It's only tested that:
- what the proofs call a valid record and its size agree with real encoded records, of up to 400 bytes and one list of 1,001 items, and with real base64
- the four cost models match their formats, mostly against encoders that were written for the tests
- a real record reaches the bound, except as the warnings say, and the ranking is right

**Causes.** It's proved that a valid record can make a blamed text, bytes or list as long as you like. A blamed map has no count limit, more than 2^63 - 1 possible keys, and an entry in some valid record. Some valid record follows a blamed recursion. These proofs use a second definition of a valid record, which is proved to allow all that the first does, but not to allow nothing more. It's only tested that a blamed recursion can repeat without end, that each responsible path is named exactly once, and that a record can take each route.

**Proposals.** These are proved:
- If you make the listed changes, every valid record fits the budget. The same goes for `proposal.schema`, and the lists have exactly the limits that differ.
- No limit is below a stated minimum or looser than it was, and a map keeps enough possible keys for its minimum. A length or count with no need keeps room for one character, byte, item or entry.
- A nesting limit only changes if the policy names it. With steps, each changed length or count is a step or its minimum.
- If the policy names no nesting limit, you get a proposal exactly when the schema allows each need, and the bound fits the budget with every limit at its minimum. A nesting limit that it names also has to exist, and have the levels that you need, which are then its minimum.
- The budget is only blamed if the bound doesn't fit with every limit at its minimum. Steps, an allowance and `max_changes` never turn a proposal into a refusal, or a refusal into a proposal.

These are only tested:
- The largest limits are cut first, and none could go up on its own, to its next step or its old value, and still fit, except that a missing one stops at the budget or the highest step within it. A schema that fits is left alone.
- Each saving is right, and so are the limits that are spared or chosen, and the number of changes. A refusal, or a proposal that already keeps to your number, is the same as with no number.
- Lowering one nesting limit never takes away levels that you need of another.
- A refusal has the right kind and details. That includes those for leaving no valid record, or putting a needed path or needed levels out of reach.

**Schemas.** It's proved that `limits` lists each limit and nothing else, and that `with_limit` changes just the one at its path. The count of a map's possible keys is proved never to be too low. It's only tested that it isn't too high, that no two limits share a path, that `Schema.new` is right when it finds no valid record, and that the work grows no faster than is said above.

**Checked on every call.** A few rules aren't proved, and the call would panic if one were false. A size is unbounded exactly when it has a cause, and no saving is negative. Minimums that fit still do once limits have been spared or chosen. No place that a nesting limit applies to is missed, and more levels never leave a schema with no valid record.

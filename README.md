# recordsize
A Stet package that computes how large a valid record can become under a schema, finds what leaves it unbounded, and proposes limits that fit a budget.

Add it to your project with `stet add DIR local/recordsize`, where DIR is this folder.

```stet
import local/recordsize { Schema, need }
import local/recordsize/costs
import local/recordsize/shapes { define, field, list, record, text }

fn main() {
  post = record([field("title", text(80)), field("tags", list(text(20)))])
  schema = Schema.new([define("Post", post)])

  report = recordsize.analyze(schema, costs.json())
  for cause in report.causes { Console.print("{cause}") }

  proposal = recordsize.propose(schema, costs.json(), 1024, [need("Post.title", 60)])
  for change in proposal.changes { Console.print("{change}") }
  Console.print("{recordsize.analyze(proposal.schema, costs.json())}")
}
```
```
Post.tags has no maximum count
Post.tags: no limit -> 10 (its saving is unbounded)
Post.tags[]: 20 -> 10 (saves 600)
Post.title: 80 -> 62 (saves 108)
size in bytes: 1,023
depth: 2
  Post.tags[]: 620 (x10)
  Post.title: 382 (x1)
  Post.tags: 18 (x1)
  Post: 3 (x1)
```
demo/main.stet is a longer example, with recursion.

## Schemas
`Schema.new(definitions, nestings)` checks a list of named types, of which the first is the record. It fails with a `SchemaError` that says what's wrong. Leave a limit out to say that there's none.

| Shape | Notes |
|-|-|
| `null()`, `boolean()`, `float()`, `integer(min, max)` | Signed or unsigned integers of up to 64 bits |
| `text(max_length, unit, alphabet)` | Counts code points, or `:utf8_bytes`. An alphabet such as `:printable` rules out costly escapes |
| `bytes(max_length)` | |
| `list(item, max_count)`, `map(key, value, max_count)` | A key is a text or an integer. Keys have to differ, so `map(integer(0, 9), …)` has ten entries at most |
| `optional(shape)` | Null, or the shape |
| `record([field(name, shape)])` | |
| `variant([case(name), case(name, payload)])` | Also for enums |
| `named(name)` | Refers to a definition, perhaps recursively |

`nesting(["Comment"], 5)` bounds a recursion: no branch of a record has more than 5 Comments, counting the outermost. If it lists several types, they share the levels.

A path starts at the definition that declares it: `Post.tags` is the list, `Post.tags[]` its items, and `Post.extras[key]` and `Post.extras[]` are a map's keys and values. `schema.limits()` lists the paths that take a limit, and `schema.with_limit(path, max)` tries another.

## Cost models
`costs.json()`, `costs.ascii_json()`, `costs.cbor()` and `costs.message_pack()` describe those formats in their compact forms. A `CostModel` is plain data, which covers field names, length prefixes, punctuation and escaping, so you can write your own or adjust one. **A bound only holds for an encoder that spends no more than the model says.** For one that also escapes `<`:

```stet
var model = costs.json()
model.escaping.escapes['<'] = 6
```
Both JSON models write bytes as base64 text, so escapes apply to it too. Every character is counted at the cost of the costliest of `A-Z`, `a-z`, `0-9`, `+` and `/`, and the last two at the cost of `=` if that's more. To say that a model of your own uses base64 text:

```stet
var model = costs.cbor()
model.bytes_expansion = costs.base64_text()
model.escaping.escapes['/'] = 2
```
Escapes don't touch raw bytes, or an `Expansion` whose numbers you set yourself, even `Expansion { raw: 3, encoded: 4 }`. Nor do they touch a map's integer keys, so if your encoder escapes digits or `-` there, add that to `integer_key_quotes`.

## Reports
`analyze(schema, model)` returns:
- `size` and `depth`. Each is `:at_most(n)`, `:overflow` (finite, but more than 2^63 - 1) or `:unbounded`. `report.fits(budget)` is only true for the first kind.
- `ranking`: each path's bytes in the largest record, and how often it occurs there, largest first. Shares that overflow come first, in order of path. Even then it's the record that's really largest, since cases are compared exactly. **That stops at 10^100 bytes:** if the record has a variant with several cases above that, the ranking is empty.
- `causes`: if the size is unbounded, every path that's responsible, with a route to it from the root.

## Proposals
`propose(schema, model, budget, needs, policy)` returns the changed limits, and a schema that has them. It cuts the largest limits first, down to a common level, and stops each at its need, or if it has none, at one character, byte, item or entry. So state a need for anything that mustn't shrink, such as an id. A need for a map's count also keeps its keys long enough for that many to differ. It fails with a `Refusal` if the minimums don't fit, if a need is more than the schema allows or names no limit, or if a recursion needs a nesting limit.

Each change has a `saving`, which is how much the bound would grow if that change alone were undone. It's `:overflow` or `:unbounded` if the bound would then be.

## Policies
A policy gets you limits that you can publish. Its four parts work alone or together.

```stet
import local/recordsize { Policy, Schema, need, need_levels, round_steps }
import local/recordsize/costs
import local/recordsize/shapes { define, field, list, named, nesting, record, text }

fn main() {
  comment = record([field("body", text(100)), field("replies", list(named("Comment"), 10))])
  schema = Schema.new([define("Comment", comment)], [nesting(["Comment"], 8)])
  needs = [need("Comment.body", 100), need("Comment.replies", 5)]
  policy = Policy { steps: round_steps(), allowance: 200, nestings: [need_levels(["Comment"], 2)] }

  proposal = recordsize.propose(schema, costs.json(), 50_000, needs, policy)
  for change in proposal.changes { Console.print("{change}") }
  for change in proposal.nesting_changes { Console.print("{change}") }
}
```
```
Comment.replies: 10 -> 5 (saves 49,995)
nesting [Comment]: 8 -> 3 (saves 60,996,100)
```
- **`steps`** are the values that you're willing to publish: your own list, in any order, or `round_steps()` for 1, 2, 5, 10, 20, 50 and so on. Each changed length or count is a step, or else exactly its minimum. One that was missing stops at the highest step within the budget, unless its minimum is higher.
- **`allowance`** is a number of bytes, for keeping limits that aren't worth cutting. The lengths and counts that would be lowered are taken by saving, smallest first. Each keeps its old value if its saving is within what's left of the allowance, and the minimums still fit. The rest are proposed afresh, within the same budget.
- **`nestings`** are the nesting limits that may be lowered, each named by all of its types, with the fewest levels that you need. They're cut like the other limits, but take no notice of steps. **Their changes are in `nesting_changes`, so make those too.** `proposal.schema` has both kinds.
- **`max_changes`** is the most lengths and counts that you want to change, from 0 up. See below.

Steps, an allowance and `max_changes` never cause a refusal. A nesting limit is refused if there's none with exactly those types (`:unknown_nesting`), if you need more levels than it has (`:levels_above_limit`), or if the fewest levels would leave no valid record (`:no_record_left`) or none that can use a path with a need above 0 (`:path_out_of_reach`). So state a need for a list of replies, or one level may leave it with nothing to hold.

Limits that overlap can take each other's levels. If a Doc holds nested Sections, then 3 levels of `[Doc, Section]` leave only 2 of `[Section]`. So a policy is also refused, whatever the budget, if a record can use fewer of a named limit's levels with all of them at their fewest than with that one alone (`:levels_out_of_reach`). The refusal names the first such limit in the schema's order.

### Fewer changes
The Post at the top gets three changes. To make fewer and deeper cuts:

```stet
policy = Policy { max_changes: 2 }
proposal = recordsize.propose(schema, costs.json(), 1024, [need("Post.title", 60)], policy)
```
```
Post.tags: no limit -> 9 (its saving is unbounded)
Post.tags[]: 20 -> 9 (saves 594)
```
If the proposal that you'd get without the number has no more changes than that, it stands. Otherwise those that save most are chosen: unbounded first, then overflowing, and equal ones by path. They're proposed afresh, along with the nesting limits that the policy names, and every other length and count stays as it is. Adding a missing limit counts as a change, and lowering a nesting limit doesn't.

If the chosen limits can't fit the budget even at their minimums, each of the remaining ranked limits is tried in order, in place of the last one chosen, and the first choice that fits is proposed. **No other choice is tried,** even if one would keep to your number.

**The budget comes before the number.** If none of those choices fits, or the number is 0, the next in the ranking are added to the first choice, until it does. So check `proposal.changes.size`: with `max_changes: 0`, the Post still gets a limit on its tags.

## Time and memory
Analysis is about linear in the schema's size times its levels of nesting: a million fields, or a million levels, take about two seconds and up to 1 GB. If the size overflows, it can take twice as long. Each cause has its whole route, so a chain of thousands of unbounded types takes more.

Have types share a nesting limit where you can. Those that hold each other multiply their separate limits, and every limit adds to the cost of every field: 2,000 types take 1.4 GB with a limit each, and 13 MB if they share one. If the nestings come from someone else, limit how many there are, and pass `max_states` to `Schema.new`, which then fails instead of running on.

A proposal is about quadratic. For a record, 1,000 fields take 0.4 seconds, and 5,000 take eleven, of which a third goes on the savings. If they're spread over a variant's cases, it can take several times as long.

The Comment's policy above takes a tenth of a millisecond. On a large schema:

| Part | What it costs | Example |
|-|-|-|
| Round steps | About nothing | 1,000 fields still take 0.4 s |
| Few steps, or an empty list | Several times as long, and more if the limits are far apart | 0.9 s, or 3.6 s if the limits are 1,000 apart |
| An allowance | About twice as long, since it proposes again | 0.8 s |
| `max_changes` | Nothing if the proposal already meets it. Otherwise it proposes again, which usually takes about twice as long, or two and a half times if the number is far too few. A wide variant can take six times as long | 1,000 fields that all have to be cut hard take 0.9 s with no number, 1.9 s with 999, and 2.1 s with 0. With 0, 5,000 take 42 s in place of 19 s. A variant of 1,000 cases took 28 s in place of 4.6 s |
| One nesting limit | The schema is unrolled again for each number of levels that's tried | 100,000 levels take 2.7 s in place of 0.3 s, and a million take 39 s |
| Many nesting limits | About cubic in their number | 50 take 0.1 s, and 200 take 7 s |

## What's proved
These hold for any cost model, whenever the call returns.

Two rules are proved from the shapes that you write to the answer that you get, in proved.stet. core/records.stet defines a valid record and its size, in exact arithmetic.
- No valid record is larger or deeper than a number that `analyze` reports. So overflow can't make a bound look small. That holds whatever its bytes are, with each character of base64 text at its escaped size.
- If you make a proposal's changes to your definitions and nesting limits, every valid record fits the budget.

The rest are about any `Schema`, including one from `with_limit` or a proposal.

**Reports and limits**
- No valid record is larger or deeper than its report says. If `report.fits(budget)`, none is over that budget.
- If a text, bytes or a list is a cause, a valid record can make it as long as you like.
- If a map is a cause, it has no count limit, more than 2^63 - 1 possible keys, and an entry in some valid record.
- If a recursion is a cause, some valid record follows it. That it can repeat without end is only tested.
- `limits` lists each limit and nothing else. `with_limit` sets one limit at that path and changes nothing else, and only returns none if there isn't one.

**What a proposal has**
- Every valid record of `proposal.schema` fits the budget, and the two lists of changes have exactly the limits that differ.
- No limit, nesting included, is below a stated minimum, or looser than it was. A map keeps enough possible keys for its minimum.
- A length or count with no stated need keeps room for one character, byte, item or entry. Fewer levels of nesting can still leave a list with nothing to hold.
- A nesting limit only changes if the policy names it.
- With steps, every changed length or count is a step or its minimum.

**When you get one**
- If the policy names no nesting limit, you get a proposal exactly when the schema allows each need, and the bound fits the budget with every limit at its minimum.
- Each nesting limit that it names also has to exist, and have the levels that you need. Its minimum is then its fewest levels. The refusals for leaving no valid record, or a needed path or needed levels out of reach, are only tested.
- The budget is only blamed if the bound doesn't fit with every limit at its minimum.
- Steps, an allowance and `max_changes` never turn a proposal into a refusal, or a refusal into a proposal.

**What these proofs leave out**
- That a bound is close to a real record, and that a proposal cuts no more than it has to, are only tested.
- So is the number of changes, which [can be more than `max_changes`](#fewer-changes).
- The rules on a map's possible keys use a count that's proved never to be too low. That it isn't too high is only tested.
- These rules use a second definition of a valid record, in core/values.stet. It's proved to allow every record that the first does. The rules on causes also need it to allow no others, which isn't proved.

## What's checked on every call
If one of these were false, the call would panic.
- A size is unbounded exactly when it comes with a cause.
- If your minimums fit the budget, they still fit once limits have been spared, or chosen for `max_changes`. So the proofs rule out a refusal there, but not a panic.
- The search for the places that a nesting limit can apply to has missed none.
- If a nesting limit's fewest levels leave a valid record, so do more. A saving is never negative.

## What's only tested
Most of these are compared with slow models, on random schemas.
- What the proofs call a valid record, and its size, are what you'd mean by them. That's tried on real records of up to 400 bytes, and on real base64 under random escapes.
- The four cost models match their formats, including records, variants and maps of up to 65,536 members. The tests encode JSON's strings and floats with Stet's library, and the rest with encoders of their own.
- The bound is reached by a real encoded record, once each map's keys are counted at their largest. So it isn't needlessly high. NOTES.md has the other exceptions.
- A map really has as many possible keys as are counted. It's only proved that it has no more.
- No responsible path is missing from the causes, each is named once, and each route is one that a valid record can take.
- Each share of the ranking has the bytes and the occurrences of its path in the largest record, in order. For records that overflow, that's tried in JSON, against a model in big integers.
- A refusal is of the right kind, and has the right path, types or size. No proposed limit could be raised on its own, to its next step or its old value, except that a missing one stops at the budget, or the highest step within it. A schema that fits is left alone.
- Lowering one nesting limit never takes away levels that you need of another.
- Each saving is right, the right limits are spared, and the largest are cut first, with ties as NOTES.md says.
- With `max_changes`, the right limits are chosen, and there are only more changes than that if none of the choices that are tried can fit. A refusal, or a proposal that already meets the number, is the same as without it.
- No two limits share a path, and `Schema.new` only says that there's no valid record if there's none.
- The work grows no faster than is said above, on wide variants, deep recursions and types that hold each other.

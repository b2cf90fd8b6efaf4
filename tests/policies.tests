// Savings and policies, on cases that were worked out by hand. They're in JSON unless they say
// otherwise.

import recordsize { Need, NestingNeed, Policy, Schema, need, need_levels, round_steps }
import ../costs { Whole }
import ../shapes {
  boolean, bytes, define, field, integer, list, map, named, nesting, optional, record, text,
  variant, case, Definition, Nesting,
}

// The changes as they're printed and then the bound, or else the refusal.
fn proposed(
  schema: Schema,
  budget: Whole,
  needs: [Need],
  policy: Policy = Policy {},
) -> List<Text> {
  proposal = recordsize.propose(schema, costs.json(), budget, needs, policy) catch refusal {
    return ["{refusal}"]
  }

  size = recordsize.analyze(proposal.schema, costs.json()).size
  proposal.nesting_changes.map(change => "{change}")
    + proposal.changes.map(change => "{change}")
    + ["{size} bytes"]
}

fn post() -> Schema {
  Schema.new([define("Post", record([field("title", text(80)), field("tags", list(text(20)))]))])
}

// Savings

test "each change says what it saves" {
  expect proposed(post(), 1024, [need("Post.title", 60)]) == [
    "Post.tags: no limit -> 10 (its saving is unbounded)",
    "Post.tags[]: 20 -> 10 (saves 600)",
    "Post.title: 80 -> 62 (saves 108)",
    "1,023 bytes",
  ]
}

test "a saving overflows if the bound would" {
  huge = Schema.new([define("T", text(Int.max_value()))])
  expect proposed(huge, 62, [])
    == ["T: 9,223,372,036,854,775,807 -> 10 (its saving overflows)", "62 bytes"]
}

// Steps

fn round() -> Policy { Policy { steps: round_steps() } }

fn with_steps(take steps: List<Whole>) -> Policy { Policy { steps } }

test "the round steps go as far as an Int does" {
  expect round_steps().first_items(7) == [1, 2, 5, 10, 20, 50, 100]
  expect round_steps().size == 57 and round_steps().last() == 5_000_000_000_000_000_000
}

test "a changed limit is a step or its need" {
  expect proposed(post(), 1024, [need("Post.title", 60)], round()) == [
    "Post.tags: no limit -> 10 (its saving is unbounded)",
    "Post.tags[]: 20 -> 10 (saves 600)",
    "Post.title: 80 -> 60 (saves 120)",
    "1,011 bytes",
  ]
}

test "a missing limit stops at the highest step, and the others needn't be steps" {
  expect proposed(post(), 100_000, [], with_steps([64, 16, 32, 16]))
    == ["Post.tags: no limit -> 64 (its saving is unbounded)", "8,373 bytes"]
}

test "a missing limit only passes the highest step for its need" {
  expect proposed(post(), 100_000, [need("Post.tags", 70)], with_steps([64, 100_001]))
    == ["Post.tags: no limit -> 70 (its saving is unbounded)", "9,111 bytes"]
}

test "with an empty list of steps, a limit is unchanged or at its minimum" {
  expect proposed(post(), 1024, [need("Post.title", 60)], with_steps([]))
    == ["Post.tags: no limit -> 1 (its saving is unbounded)", "624 bytes"]
}

test "a step of 0 doesn't empty a field" {
  expect proposed(Schema.new([define("T", text(9))]), 20, [], with_steps([0]))
    == ["T: 9 -> 1 (saves 48)", "8 bytes"]
}

test "keys stay long enough for a map's need, even if that isn't a step" {
  flags = Schema.new([define("T", map(text(8, alphabet: :only("0123456789")), boolean()))])
  expect proposed(flags, 2500, [need("T", 200)], round())
    == ["T: no limit -> 200 (saves 10,932)", "T[key]: 8 -> 3 (saves 1,000)", "2,401 bytes"]
}

test "a map whose keys run out within the budget gets no step" {
  notes = Schema.new([define("T", map(integer(0, 9), text(100)))])
  expect proposed(notes, 3500, [need("T[]", 50)], round())
    == ["T[]: 100 -> 50 (saves 3,000)", "3,071 bytes"]
}

// Sparing

fn order() -> Schema {
  id = text(36, alphabet: :only("0123456789abcdef-"))
  fields = [field("id", id), field("note", text(100)), field("lines", list(text(200), 50))]
  Schema.new([define("Order", record(copy fields))])
}

fn order_in(budget: Whole, allowance: Whole) -> List<Text> {
  proposed(order(), budget, [need("Order.lines", 50)], Policy { allowance })
}

test "a limit is spared once the allowance covers its saving" {
  expect order_in(6000, each(0, 215)) == [
    "Order.lines[]: 200 -> 18 (saves 54,600)",
    "Order.note: 100 -> 64 (saves 216)",
    "5,999 bytes",
  ]

  expect order_in(6000, 216) == ["Order.lines[]: 200 -> 17 (saves 54,900)", "5,915 bytes"]
}

test "a limit isn't spared if the minimums would no longer fit" {
  expect order_in(700, 0) == [
    "Order.id: 36 -> 35 (saves 1)",
    "Order.lines[]: 200 -> 1 (saves 59,700)",
    "Order.note: 100 -> 31 (saves 414)",
    "700 bytes",
  ]

  expect order_in(700, each(1000, Int.max_value()))
    == ["Order.lines[]: 200 -> 1 (saves 59,700)", "Order.note: 100 -> 30 (saves 420)", "695 bytes"]
}

test "equal savings are spared in order of path, and use up the allowance" {
  twins = record([field("b", text(12)), field("a", text(12)), field("c", text(99))])
  expect proposed(Schema.new([define("T", twins)]), 202, [], Policy { allowance: 23 })
    == ["T.b: 12 -> 9 (saves 18)", "T.c: 99 -> 9 (saves 540)", "202 bytes"]
}

test "a limit that was missing is never spared" {
  flags = Schema.new([define("T", map(integer(0, 9), text(1)))])
  expect proposed(flags, 120, [], Policy { allowance: 1000 })
    == ["T: no limit -> 9 (saves 13)", "118 bytes"]
}

test "sparing works from the savings that the steps give" {
  needs = [need("Order.lines", 50)]
  expect proposed(order(), 3700, needs, Policy { ..round(), allowance: 299 }) == [
    "Order.lines[]: 200 -> 10 (saves 57,000)",
    "Order.note: 100 -> 50 (saves 300)",
    "3,515 bytes",
  ]

  expect proposed(order(), 3700, needs, Policy { ..round(), allowance: 300 })
    == ["Order.lines[]: 200 -> 5 (saves 58,500)", "2,315 bytes"]
}

// Nesting

fn thread(nestings: [Nesting] = [nesting(["Comment"], 8)]) -> Schema {
  comment = record([field("body", text(100)), field("replies", list(named("Comment"), 10))])
  Schema.new([define("Comment", comment)], nestings)
}

fn thread_with(policy: Policy, schema: Schema = thread()) -> List<Text> {
  proposed(schema, 50_000, [need("Comment.body", 100), need("Comment.replies", 5)], policy)
}

fn lowering(take types: List<Text>, minimum: Whole) -> Policy {
  Policy { nestings: [need_levels(types, minimum)] }
}

test "a nesting limit only gives way if the policy names it" {
  expect thread_with(Policy {})
    == ["with every limit at its minimum, the bound is still 61,015,468 bytes"]
  expect thread_with(lowering(["Comment"], 2)) == [
    "nesting [Comment]: 8 -> 3 (saves 1,497,620,416)",
    "Comment.replies: 10 -> 8 (saves 23,748)",
    "45,615 bytes",
  ]
}

test "a nesting limit takes no notice of steps" {
  expect thread_with(Policy { ..lowering(["Comment"], 2), steps: round_steps() }) == [
    "nesting [Comment]: 8 -> 3 (saves 60,996,100)",
    "Comment.replies: 10 -> 5 (saves 49,995)",
    "19,368 bytes",
  ]
}

test "all three parts work together, as in README.md" {
  expect thread_with(Policy { ..lowering(["Comment"], 2), steps: round_steps(), allowance: 200 })
    == [
      "nesting [Comment]: 8 -> 3 (saves 60,996,100)",
      "Comment.replies: 10 -> 5 (saves 49,995)",
      "19,368 bytes",
    ]
}

test "a nesting limit is never spared, and gives way for a count that is" {
  expect thread_with(Policy { ..lowering(["Comment"], 2), allowance: Int.max_value() })
    == ["nesting [Comment]: 8 -> 2 (saves 6,943,326,390)", "6,873 bytes"]
}

test "a refusal for the budget counts the fewest levels, and the larger of two minimums" {
  refusal: List<Text> = ["with every limit at its minimum, the bound is still 487,968 bytes"]
  expect thread_with(lowering(["Comment"], 5)) == refusal

  (first, second) = each((0, 5), (5, 0))
  twice: List<NestingNeed> = [need_levels(["Comment"], first), need_levels(["Comment"], second)]
  expect thread_with(Policy { nestings: twice }) == refusal
}

test "a nesting limit has to exist, have the levels that are needed, and leave a record" {
  expect thread_with(lowering(["Comment", "Post"], 2))
    == ["no nesting limit has exactly the types [Comment, Post]"]
  expect thread_with(lowering(["Comment"], 9))
    == ["nesting [Comment] needs more than the 8 levels that the schema allows"]
  expect thread_with(lowering(["Comment"], 0))
    == ["nesting [Comment] would leave no valid record at its fewest levels"]
}

test "the fewest levels can't put a needed path out of reach" {
  expect thread_with(lowering(["Comment"], 1))
    == ["Comment.replies is needed, but could hold nothing at the fewest levels"]
}

test "they can if it has no need above 0, or was out of reach already" {
  body = need("Comment.body", 100)
  needs: List<Need> = each([body], [body, need("Comment.replies", 0)])
  expect proposed(thread(), 700, needs, lowering(["Comment"], 1)).last() == "624 bytes"

  types = [define("T", list(named("T"), 1)), define("Spare", text())]
  expect proposed(Schema.new(types, [nesting(["T"], 2)]), 2, [need("Spare", 5)], lowering(["T"], 1))
    == ["nesting [T]: 2 -> 1 (saves 2)", "2 bytes"]
}

test "a nesting limit is named by all of its types, in any order" {
  types = [define("A", optional(named("B"))), define("B", list(named("A"), 1))]
  schema = Schema.new(types, [nesting(["A", "B"], 9)])
  expect proposed(schema, 6, [], lowering(["B", "A", "B"], 1))
    == ["nesting [A, B]: 9 -> 4 (saves 6)", "6 bytes"]
  expect proposed(schema, 6, [], lowering(["A"], 1))
    == ["no nesting limit has exactly the types [A]"]
}

test "of two limits with the same types, the tighter is lowered" {
  (first, second) = each((8, 12), (12, 8), (8, 8))
  twice = thread([nesting(["Comment"], first), nesting(["Comment"], second)])
  expect thread_with(lowering(["Comment"], 2), twice) == thread_with(lowering(["Comment"], 2))
  expect thread_with(lowering(["Comment"], 9), twice) == thread_with(lowering(["Comment"], 9))
}

test "at a tie, a count goes up before a nesting limit" {
  // Either could go from 2 to 3, but not both.
  tree = Schema.new([define("T", list(named("T"), 3))], [nesting(["T"], 3)])
  expect proposed(tree, 17, [], lowering(["T"], 1))
    == ["nesting [T]: 3 -> 2 (saves 24)", "10 bytes"]
}

test "an unlimited recursion is still refused, unless fewer levels put it out of reach" {
  types = [
    define("T", optional(named("Box"))),
    define("Box", named("Tree")),
    define("Tree", list(named("Tree"), 1)),
  ]
  schema = Schema.new(types, [nesting(["Box"], 1)])
  expect proposed(schema, 99, [], lowering(["Box"], 1))
    == ["Tree[] nests Tree without limit (at T[]), so the schema needs a nesting limit"]
  expect proposed(schema, 99, [], lowering(["Box"], 0))
    == ["nesting [Box]: 1 -> 0 (its saving is unbounded)", "4 bytes"]
}

test "at a tie, nesting limits go up in the schema's order, and one that isn't named stays" {
  pair = define("T", record([field("a", named("A")), field("b", named("B"))]))
  types = [pair, define("A", list(named("A"), 1)), define("B", list(named("B"), 1))]
  schema = Schema.new(types, [nesting(["B"], 5), nesting(["A"], 5)])
  both = Policy { nestings: [need_levels(["A"], 1), need_levels(["B"], 1)] }
  expect proposed(schema, 25, [], both)
    == ["nesting [B]: 5 -> 4 (saves 2)", "nesting [A]: 5 -> 3 (saves 4)", "25 bytes"]
  expect proposed(schema, 25, [], lowering(["B"], 1))
    == ["nesting [B]: 5 -> 2 (saves 6)", "25 bytes"]
}

fn doc(section_levels: Whole, shared_levels: Whole) -> Schema {
  section = record([field("title", text(10)), field("parts", list(named("Section"), 5))])
  types = [define("Doc", record([field("body", named("Section"))])), define("Section", section)]
  Schema.new(types, [
    nesting(["Section"], section_levels),
    nesting(["Doc", "Section"], shared_levels),
  ])
}

fn doc_with(budget: Whole, take nestings: List<NestingNeed>) -> List<Text> {
  needs = [need("Section.title", 10), need("Section.parts", 5)]
  proposed(doc(4, 5), budget, needs, Policy { nestings })
}

fn sections(levels: Whole) -> NestingNeed { need_levels(["Section"], levels) }
fn both_types(levels: Whole) -> NestingNeed { need_levels(["Doc", "Section"], levels) }

test "one nesting limit can't take away the levels that are needed of another" {
  budget = each(1000, 20_000, 1_000_000)
  expect doc_with(budget, [sections(4), both_types(3)])
    == ["nesting [Section] would lose needed levels with the other limits at their fewest"]
  expect doc_with(budget, [sections(2), both_types(5)])
    == ["nesting [Doc, Section] would lose needed levels with the other limits at their fewest"]
}

test "a needed path that's out of reach is refused before needed levels are" {
  expect doc_with(1000, [sections(4), both_types(2)])
    == ["Section.parts is needed, but could hold nothing at the fewest levels"]
}

test "nesting limits that overlap aren't refused if each keeps its levels" {
  expect doc_with(1000, [sections(4), both_types(5)])
    == ["with every limit at its minimum, the bound is still 13,081 bytes"]

  nestings: List<NestingNeed> = each([sections(2), both_types(3)], [both_types(3)])
  expect doc_with(1000, nestings) == ["nesting [Doc, Section]: 5 -> 3 (saves 12,570)", "511 bytes"]
}

test "a need for levels that no record could use anyway isn't refused" {
  expect proposed(doc(6, 3), 400, [need("Section.parts", 5)], lowering(["Section"], 4))
    == ["Section.title: 10 -> 6 (saves 144)", "367 bytes"]
}

// A number of changes

fn at_most(max_changes: Whole, policy: Policy = Policy {}) -> Policy {
  Policy { ..policy, max_changes }
}

fn post_with(policy: Policy) -> List<Text> {
  proposed(post(), 1024, [need("Post.title", 60)], policy)
}

// A record of texts, each with its name and its limit.
fn texts(limits: [(Str, Whole)]) -> Schema {
  Schema.new([define("T", record(limits.map(((name, limit)) => field(name, text(limit)))))])
}

test "the changes that save most are chosen, and an added limit counts as one" {
  expect post_with(at_most(each(3, 4, Int.max_value()))) == post_with(Policy {})
  expect post_with(at_most(2)) == [
    "Post.tags: no limit -> 9 (its saving is unbounded)",
    "Post.tags[]: 20 -> 9 (saves 594)",
    "1,014 bytes",
  ]

  expect post_with(at_most(1))
    == ["Post.tags: no limit -> 4 (its saving is unbounded)", "993 bytes"]
}

test "the chosen limits keep to the steps" {
  expect post_with(at_most(2, round())) == [
    "Post.tags: no limit -> 5 (its saving is unbounded)",
    "Post.tags[]: 20 -> 10 (saves 300)",
    "816 bytes",
  ]

  expect post_with(at_most(1, round()))
    == ["Post.tags: no limit -> 2 (its saving is unbounded)", "747 bytes"]
}

test "one deep cut takes the place of two" {
  expect proposed(order(), 6000, [need("Order.lines", 50)], at_most(1))
    == ["Order.lines[]: 200 -> 17 (saves 54,900)", "5,915 bytes"]
}

test "equal savings are chosen in order of path" {
  triplets = texts([("c", 100), ("b", 100), ("a", 100)])
  expect proposed(triplets, 1462, []) == [
    "T.a: 100 -> 80 (saves 120)",
    "T.b: 100 -> 80 (saves 120)",
    "T.c: 100 -> 80 (saves 120)",
    "1,462 bytes",
  ]

  expect proposed(triplets, 1462, [], at_most(2))
    == ["T.a: 100 -> 70 (saves 180)", "T.b: 100 -> 70 (saves 180)", "1,462 bytes"]
  expect proposed(triplets, 1462, [], at_most(1)) == ["T.a: 100 -> 40 (saves 360)", "1,462 bytes"]
}

test "what was spared stays spared, and isn't counted" {
  four = texts([("a", 100), ("b", 200), ("c", 300), ("d", 400)])
  sparing = Policy { allowance: 60 }
  expect proposed(four, 2189, [], each(sparing, at_most(3, sparing))) == [
    "T.b: 200 -> 87 (saves 678)",
    "T.c: 300 -> 87 (saves 1,278)",
    "T.d: 400 -> 86 (saves 1,884)",
    "2,189 bytes",
  ]

  expect proposed(four, 2189, [], at_most(2, sparing))
    == ["T.c: 300 -> 30 (saves 1,620)", "T.d: 400 -> 30 (saves 2,220)", "2,189 bytes"]
}

test "the allowance isn't used a second time, though it would cover a chosen limit" {
  // Each would save 60 at first, so only T.a is spared.
  five = texts([("a", 100), ("b", 100), ("c", 100), ("d", 100), ("e", 100)])
  expect proposed(five, 2736, [], at_most(3, Policy { allowance: 119 })) == [
    "T.b: 100 -> 84 (saves 96)",
    "T.d: 100 -> 83 (saves 102)",
    "T.e: 100 -> 83 (saves 102)",
    "2,736 bytes",
  ]
}

test "a limit that wasn't changed at first isn't cut to make up for the others" {
  uneven = texts([("a", 100), ("b", 100), ("c", 50)])
  expect proposed(uneven, 1042, [])
    == ["T.a: 100 -> 60 (saves 240)", "T.b: 100 -> 60 (saves 240)", "1,042 bytes"]
  expect proposed(uneven, 1042, [], at_most(1)) == ["T.a: 100 -> 20 (saves 480)", "1,042 bytes"]
}

test "a nesting limit isn't counted, and is proposed afresh with the chosen limits" {
  (needs, shallower) = ([need("Comment.replies", 5)], lowering(["Comment"], 2))
  usual = proposed(thread(), 20_000, needs, shallower)
  expect usual.first_items(3).map(line => copy line.cut_text(" (").0)
    == ["nesting [Comment]: 8 -> 4", "Comment.body: 100 -> 8", "Comment.replies: 10 -> 6"]
  expect proposed(thread(), 20_000, needs, at_most(2, shallower)) == usual
  expect proposed(thread(), 20_000, needs, at_most(1, shallower)) == [
    "nesting [Comment]: 8 -> 3 (saves 1,943,313,900)",
    "Comment.body: 100 -> 25 (saves 49,950)",
    "19,413 bytes",
  ]

  expect proposed(thread(), 20_000, needs, at_most(0, shallower))
    == ["nesting [Comment]: 8 -> 2 (saves 6,943,326,390)", "6,873 bytes"]
}

test "a schema that fits is left alone, and a refusal is the same, whatever the number" {
  (needs, policy) = ([need("Order.lines", 50)], each(Policy {}, at_most(0), at_most(1)))
  expect proposed(order(), 70_000, needs, policy) == ["60,815 bytes"]
  expect proposed(order(), 400, needs, policy)
    == ["with every limit at its minimum, the bound is still 486 bytes"]
}

test "an unbounded saving is chosen first, and then one that overflows" {
  // Cutting the texts wouldn't be enough, so choosing them first would give two changes.
  endless = Schema.new([define("T", list(text(Int.max_value())))])
  expect proposed(endless, 100, [need("T", 0)], at_most(1))
    == ["T: no limit -> 0 (its saving is unbounded)", "2 bytes"]

  expect proposed(texts([("a", 100), ("b", Int.max_value())]), 675, [], at_most(1))
    == ["T.b: 9,223,372,036,854,775,807 -> 10 (its saving overflows)", "675 bytes"]
}

test "if the chosen limits can't fit the budget, the next in the ranking is chosen too" {
  expect post_with(at_most(0)) == post_with(at_most(1))

  triplets = texts([("c", 100), ("b", 100), ("a", 100)])
  number = at_most(each(0, 1))
  expect proposed(triplets, 1228, [], number) == ["T.a: 100 -> 1 (saves 594)", "1,228 bytes"]
  expect proposed(triplets, 1227, [], number)
    == ["T.a: 100 -> 50 (saves 300)", "T.b: 100 -> 50 (saves 300)", "1,222 bytes"]
  expect proposed(triplets, 633, [], number) == proposed(triplets, 633, [])
}

test "if the last limit that's chosen isn't enough, another takes its place" {
  cases = List.filled_by(20, at => case("e{at.zero_pad(2)}", bytes(10_500)))
  message = record([field("header", bytes(10_000)), field("event", variant(cases))])
  schema = Schema.new([define("T", message)])
  proposal = recordsize.propose(schema, costs.cbor(), 16_000, [], at_most(1))
  expect proposal.changes.map(change => "{change}") == ["T.header: 10,000 -> 5,475 (saves 4,525)"]
  expect recordsize.analyze(proposal.schema, costs.cbor()).size == :at_most(16_000)
}

test "if none can take its place, the number gives way" {
  expect proposed(texts([("c", 100), ("b", 100), ("a", 100)]), 700, [], at_most(1))
    == ["T.a: 100 -> 6 (saves 564)", "T.b: 100 -> 7 (saves 558)", "700 bytes"]
}

test "a variant's cases can't take the last place, so a limit that saves less does" {
  letters = text(110, alphabet: :only("a"))
  message = record([
    field("note", text(300, alphabet: :only("a"))),
    field("header", text(100, alphabet: :only("a"))),
    field("event", variant([case("x", letters), case("y", letters), case("z", letters)])),
  ])

  expect proposed(Schema.new([define("T", message)]), 200, [], at_most(2))
    == ["T.header: 100 -> 25 (saves 75)", "T.note: 300 -> 25 (saves 275)", "200 bytes"]
}

test "cutting only a map's keys may put its count out of reach, unless that has a need" {
  key = text(200, alphabet: :only("0123456789"))
  digits = Schema.new([define("T", map(key, integer(0, 9), 150))])
  expect proposed(digits, 1000, [], at_most(1)) == ["T[key]: 200 -> 2 (saves 29,973)", "778 bytes"]
  expect proposed(digits, 1000, [need("T", 150)], at_most(1))
    == ["with every limit at its minimum, the bound is still 1,201 bytes"]
}

test "nesting may go down to its fewest levels to keep to the number" {
  expect proposed(thread(), 1000, [], at_most(0, lowering(["Comment"], 1)))
    == ["nesting [Comment]: 8 -> 1 (saves 6,943,332,639)", "624 bytes"]
}

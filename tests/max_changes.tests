// A policy's number of changes, on cases that were worked out by hand.

import recordsize { Policy, Schema, need }
import ../costs { Whole }
import ../shapes { bytes, case, define, field, integer, list, map, record, text, variant }
import ./examples { lowering, order, post, proposed_in_json, round, thread }

fn at_most(max_changes: Whole, policy: Policy = Policy {}) -> Policy {
  Policy { ..policy, max_changes }
}

fn post_with(policy: Policy) -> List<Text> {
  proposed_in_json(post(), 1024, [need("Post.title", 60)], policy)
}

// A record of texts, each with its name and its limit.
fn texts(limits: [(Str, Whole)]) -> Schema {
  Schema.new([define("T", record(limits.map(((name, limit)) => field(name, text(limit)))))])
}

test "the changes that save most are chosen, and an added limit counts as one" {
  expect post_with(at_most(each(3, 4, Int.max_value()))) == post_with(Policy {})
  expect post_with(at_most(2)) == [
    "Post.tags: no limit -> 9 (its saving is unbounded)",
    "Post.tags[]: 20 -> 9 (saves 594)",
    "1,014 bytes",
  ]

  expect post_with(at_most(1))
    == ["Post.tags: no limit -> 4 (its saving is unbounded)", "993 bytes"]
}

test "the chosen limits keep to the steps" {
  expect post_with(at_most(2, round())) == [
    "Post.tags: no limit -> 5 (its saving is unbounded)",
    "Post.tags[]: 20 -> 10 (saves 300)",
    "816 bytes",
  ]

  expect post_with(at_most(1, round()))
    == ["Post.tags: no limit -> 2 (its saving is unbounded)", "747 bytes"]
}

test "one deep cut takes the place of two" {
  expect proposed_in_json(order(), 6000, [need("Order.lines", 50)], at_most(1))
    == ["Order.lines[]: 200 -> 17 (saves 54,900)", "5,915 bytes"]
}

test "equal savings are chosen in order of path" {
  triplets = texts([("c", 100), ("b", 100), ("a", 100)])
  expect proposed_in_json(triplets, 1462, []) == [
    "T.a: 100 -> 80 (saves 120)",
    "T.b: 100 -> 80 (saves 120)",
    "T.c: 100 -> 80 (saves 120)",
    "1,462 bytes",
  ]

  expect proposed_in_json(triplets, 1462, [], at_most(2))
    == ["T.a: 100 -> 70 (saves 180)", "T.b: 100 -> 70 (saves 180)", "1,462 bytes"]
  expect proposed_in_json(triplets, 1462, [], at_most(1))
    == ["T.a: 100 -> 40 (saves 360)", "1,462 bytes"]
}

test "what was spared stays spared, and isn't counted" {
  four = texts([("a", 100), ("b", 200), ("c", 300), ("d", 400)])
  sparing = Policy { allowance: 60 }
  expect proposed_in_json(four, 2189, [], each(sparing, at_most(3, sparing))) == [
    "T.b: 200 -> 87 (saves 678)",
    "T.c: 300 -> 87 (saves 1,278)",
    "T.d: 400 -> 86 (saves 1,884)",
    "2,189 bytes",
  ]

  expect proposed_in_json(four, 2189, [], at_most(2, sparing))
    == ["T.c: 300 -> 30 (saves 1,620)", "T.d: 400 -> 30 (saves 2,220)", "2,189 bytes"]
}

test "the allowance isn't used a second time, though it would cover a chosen limit" {
  // Each would save 60 at first, so only T.a is spared.
  five = texts([("a", 100), ("b", 100), ("c", 100), ("d", 100), ("e", 100)])
  expect proposed_in_json(five, 2736, [], at_most(3, Policy { allowance: 119 })) == [
    "T.b: 100 -> 84 (saves 96)",
    "T.d: 100 -> 83 (saves 102)",
    "T.e: 100 -> 83 (saves 102)",
    "2,736 bytes",
  ]
}

test "a limit that wasn't changed at first isn't cut to make up for the others" {
  uneven = texts([("a", 100), ("b", 100), ("c", 50)])
  expect proposed_in_json(uneven, 1042, [])
    == ["T.a: 100 -> 60 (saves 240)", "T.b: 100 -> 60 (saves 240)", "1,042 bytes"]
  expect proposed_in_json(uneven, 1042, [], at_most(1))
    == ["T.a: 100 -> 20 (saves 480)", "1,042 bytes"]
}

test "a nesting limit isn't counted, and is proposed afresh with the chosen limits" {
  (needs, shallower) = ([need("Comment.replies", 5)], lowering(["Comment"], 2))
  usual = proposed_in_json(thread(), 20_000, needs, shallower)
  expect usual.first_items(3).map(line => copy line.cut_text(" (").0)
    == ["nesting [Comment]: 8 -> 4", "Comment.body: 100 -> 8", "Comment.replies: 10 -> 6"]
  expect proposed_in_json(thread(), 20_000, needs, at_most(2, shallower)) == usual
  expect proposed_in_json(thread(), 20_000, needs, at_most(1, shallower)) == [
    "nesting [Comment]: 8 -> 3 (saves 1,943,313,900)",
    "Comment.body: 100 -> 25 (saves 49,950)",
    "19,413 bytes",
  ]

  expect proposed_in_json(thread(), 20_000, needs, at_most(0, shallower))
    == ["nesting [Comment]: 8 -> 2 (saves 6,943,326,390)", "6,873 bytes"]
}

test "a schema that fits is left alone, and a refusal is the same, whatever the number" {
  (needs, policy) = ([need("Order.lines", 50)], each(Policy {}, at_most(0), at_most(1)))
  expect proposed_in_json(order(), 70_000, needs, policy) == ["60,815 bytes"]
  expect proposed_in_json(order(), 400, needs, policy)
    == ["with every limit at its minimum, the bound is still 486 bytes"]
}

test "an unbounded saving is chosen first, and then one that overflows" {
  // Cutting the texts wouldn't be enough, so choosing them first would give two changes.
  endless = Schema.new([define("T", list(text(Int.max_value())))])
  expect proposed_in_json(endless, 100, [need("T", 0)], at_most(1))
    == ["T: no limit -> 0 (its saving is unbounded)", "2 bytes"]

  expect proposed_in_json(texts([("a", 100), ("b", Int.max_value())]), 675, [], at_most(1))
    == ["T.b: 9,223,372,036,854,775,807 -> 10 (its saving overflows)", "675 bytes"]
}

test "if the chosen limits can't fit the budget, the next in the ranking is chosen too" {
  expect post_with(at_most(0)) == post_with(at_most(1))

  triplets = texts([("c", 100), ("b", 100), ("a", 100)])
  number = at_most(each(0, 1))
  expect proposed_in_json(triplets, 1228, [], number)
    == ["T.a: 100 -> 1 (saves 594)", "1,228 bytes"]
  expect proposed_in_json(triplets, 1227, [], number)
    == ["T.a: 100 -> 50 (saves 300)", "T.b: 100 -> 50 (saves 300)", "1,222 bytes"]
  expect proposed_in_json(triplets, 633, [], number) == proposed_in_json(triplets, 633, [])
}

test "if the last limit that's chosen isn't enough, another takes its place" {
  cases = List.filled_by(20, at => case("e{at.zero_pad(2)}", bytes(10_500)))
  message = record([field("header", bytes(10_000)), field("event", variant(cases))])
  schema = Schema.new([define("T", message)])
  proposal = recordsize.propose(schema, costs.cbor(), 16_000, [], at_most(1))
  expect proposal.changes.map(change => "{change}") == ["T.header: 10,000 -> 5,475 (saves 4,525)"]
  expect recordsize.analyze(proposal.schema, costs.cbor()).size == :at_most(16_000)
}

test "if no other limit can take the last place, the number gives way" {
  expect proposed_in_json(texts([("c", 100), ("b", 100), ("a", 100)]), 700, [], at_most(1))
    == ["T.a: 100 -> 6 (saves 564)", "T.b: 100 -> 7 (saves 558)", "700 bytes"]
}

test "a variant's cases can't take the last place, so a limit that saves less does" {
  letters = text(110, alphabet: :only("a"))
  message = record([
    field("note", text(300, alphabet: :only("a"))),
    field("header", text(100, alphabet: :only("a"))),
    field("event", variant([case("x", letters), case("y", letters), case("z", letters)])),
  ])

  expect proposed_in_json(Schema.new([define("T", message)]), 200, [], at_most(2))
    == ["T.header: 100 -> 25 (saves 75)", "T.note: 300 -> 25 (saves 275)", "200 bytes"]
}

test "cutting only a map's keys may put its count out of reach, unless that has a need" {
  key = text(200, alphabet: :only("0123456789"))
  digits = Schema.new([define("T", map(key, integer(0, 9), 150))])
  expect proposed_in_json(digits, 1000, [], at_most(1))
    == ["T[key]: 200 -> 2 (saves 29,973)", "778 bytes"]
  expect proposed_in_json(digits, 1000, [need("T", 150)], at_most(1))
    == ["with every limit at its minimum, the bound is still 1,201 bytes"]
}

test "nesting may go down to its fewest levels to keep to the number" {
  expect proposed_in_json(thread(), 1000, [], at_most(0, lowering(["Comment"], 1)))
    == ["nesting [Comment]: 8 -> 1 (saves 6,943,332,639)", "624 bytes"]
}

// A policy's nesting limits, on cases that were worked out by hand.

import recordsize { Need, NestingNeed, Policy, Schema, need, need_levels, round_steps }
import ../costs { Whole }
import ../shapes { define, field, list, named, nesting, optional, record, text }
import ./examples { lowering, proposed_in_json, thread }

fn thread_with(policy: Policy, schema: Schema = thread()) -> List<Text> {
  proposed_in_json(schema, 50_000, [need("Comment.body", 100), need("Comment.replies", 5)], policy)
}

fn doc(section_levels: Whole, shared_levels: Whole) -> Schema {
  section = record([field("title", text(10)), field("parts", list(named("Section"), 5))])
  types = [define("Doc", record([field("body", named("Section"))])), define("Section", section)]
  Schema.new(types, [
    nesting(["Section"], section_levels),
    nesting(["Doc", "Section"], shared_levels),
  ])
}

fn doc_with(budget: Whole, take nestings: List<NestingNeed>) -> List<Text> {
  needs = [need("Section.title", 10), need("Section.parts", 5)]
  proposed_in_json(doc(4, 5), budget, needs, Policy { nestings })
}

fn sections(levels: Whole) -> NestingNeed { need_levels(["Section"], levels) }

fn both_types(levels: Whole) -> NestingNeed { need_levels(["Doc", "Section"], levels) }

test "a nesting limit only gives way if the policy names it" {
  expect thread_with(Policy {})
    == ["with every limit at its minimum, the bound is still 61,015,468 bytes"]
  expect thread_with(lowering(["Comment"], 2)) == [
    "nesting [Comment]: 8 -> 3 (saves 1,497,620,416)",
    "Comment.replies: 10 -> 8 (saves 23,748)",
    "45,615 bytes",
  ]
}

test "a nesting limit takes no notice of steps" {
  expect thread_with(Policy { ..lowering(["Comment"], 2), steps: round_steps() }) == [
    "nesting [Comment]: 8 -> 3 (saves 60,996,100)",
    "Comment.replies: 10 -> 5 (saves 49,995)",
    "19,368 bytes",
  ]
}

test "steps, an allowance and a nesting limit work together" {
  expect thread_with(Policy { ..lowering(["Comment"], 2), steps: round_steps(), allowance: 200 })
    == [
      "nesting [Comment]: 8 -> 3 (saves 60,996,100)",
      "Comment.replies: 10 -> 5 (saves 49,995)",
      "19,368 bytes",
    ]
}

test "a nesting limit is never spared, and gives way for a count that is" {
  expect thread_with(Policy { ..lowering(["Comment"], 2), allowance: Int.max_value() })
    == ["nesting [Comment]: 8 -> 2 (saves 6,943,326,390)", "6,873 bytes"]
}

test "a refusal for the budget counts the fewest levels, and the larger of two minimums" {
  refusal: List<Text> = ["with every limit at its minimum, the bound is still 487,968 bytes"]
  expect thread_with(lowering(["Comment"], 5)) == refusal

  (first, second) = each((0, 5), (5, 0))
  twice: List<NestingNeed> = [need_levels(["Comment"], first), need_levels(["Comment"], second)]
  expect thread_with(Policy { nestings: twice }) == refusal
}

test "a nesting limit has to exist, have the levels that are needed, and leave a record" {
  expect thread_with(lowering(["Comment", "Post"], 2))
    == ["no nesting limit has exactly the types [Comment, Post]"]
  expect thread_with(lowering(["Comment"], 9))
    == ["nesting [Comment] needs more than the 8 levels that the schema allows"]
  expect thread_with(lowering(["Comment"], 0))
    == ["nesting [Comment] would leave no valid record at its fewest levels"]
}

test "the fewest levels can't put a needed path out of reach" {
  expect thread_with(lowering(["Comment"], 1))
    == ["Comment.replies is needed, but could hold nothing at the fewest levels"]
}

test "the fewest levels may put a path out of reach if it has no need above 0, or was already" {
  body = need("Comment.body", 100)
  needs: List<Need> = each([body], [body, need("Comment.replies", 0)])
  expect proposed_in_json(thread(), 700, needs, lowering(["Comment"], 1)).last() == "624 bytes"

  types = [define("T", list(named("T"), 1)), define("Spare", text())]
  expect proposed_in_json(
    Schema.new(types, [nesting(["T"], 2)]),
    2,
    [need("Spare", 5)],
    lowering(["T"], 1),
  ) == ["nesting [T]: 2 -> 1 (saves 2)", "2 bytes"]
}

test "a nesting limit is named by all of its types, in any order" {
  types = [define("A", optional(named("B"))), define("B", list(named("A"), 1))]
  schema = Schema.new(types, [nesting(["A", "B"], 9)])
  expect proposed_in_json(schema, 6, [], lowering(["B", "A", "B"], 1))
    == ["nesting [A, B]: 9 -> 4 (saves 6)", "6 bytes"]
  expect proposed_in_json(schema, 6, [], lowering(["A"], 1))
    == ["no nesting limit has exactly the types [A]"]
}

test "of two limits with the same types, the tighter is lowered" {
  (first, second) = each((8, 12), (12, 8), (8, 8))
  twice = thread([nesting(["Comment"], first), nesting(["Comment"], second)])
  expect thread_with(lowering(["Comment"], 2), twice) == thread_with(lowering(["Comment"], 2))
  expect thread_with(lowering(["Comment"], 9), twice) == thread_with(lowering(["Comment"], 9))
}

test "at a tie, a count goes up before a nesting limit" {
  // Either could go from 2 to 3, but not both.
  tree = Schema.new([define("T", list(named("T"), 3))], [nesting(["T"], 3)])
  expect proposed_in_json(tree, 17, [], lowering(["T"], 1))
    == ["nesting [T]: 3 -> 2 (saves 24)", "10 bytes"]
}

test "an unlimited recursion is still refused, unless fewer levels put it out of reach" {
  types = [
    define("T", optional(named("Box"))),
    define("Box", named("Tree")),
    define("Tree", list(named("Tree"), 1)),
  ]
  schema = Schema.new(types, [nesting(["Box"], 1)])
  expect proposed_in_json(schema, 99, [], lowering(["Box"], 1))
    == ["Tree[] nests Tree without limit (at T[]), so the schema needs a nesting limit"]
  expect proposed_in_json(schema, 99, [], lowering(["Box"], 0))
    == ["nesting [Box]: 1 -> 0 (its saving is unbounded)", "4 bytes"]
}

test "at a tie, nesting limits go up in the schema's order, and one that isn't named stays" {
  pair = define("T", record([field("a", named("A")), field("b", named("B"))]))
  types = [pair, define("A", list(named("A"), 1)), define("B", list(named("B"), 1))]
  schema = Schema.new(types, [nesting(["B"], 5), nesting(["A"], 5)])
  both = Policy { nestings: [need_levels(["A"], 1), need_levels(["B"], 1)] }
  expect proposed_in_json(schema, 25, [], both)
    == ["nesting [B]: 5 -> 4 (saves 2)", "nesting [A]: 5 -> 3 (saves 4)", "25 bytes"]
  expect proposed_in_json(schema, 25, [], lowering(["B"], 1))
    == ["nesting [B]: 5 -> 2 (saves 6)", "25 bytes"]
}

test "one nesting limit can't take away the levels that are needed of another" {
  budget = each(1000, 20_000, 1_000_000)
  expect doc_with(budget, [sections(4), both_types(3)])
    == ["nesting [Section] would lose needed levels with the other limits at their fewest"]
  expect doc_with(budget, [sections(2), both_types(5)])
    == ["nesting [Doc, Section] would lose needed levels with the other limits at their fewest"]
}

test "a needed path that's out of reach is refused before needed levels are" {
  expect doc_with(1000, [sections(4), both_types(2)])
    == ["Section.parts is needed, but could hold nothing at the fewest levels"]
}

test "nesting limits that overlap aren't refused if each keeps its levels" {
  expect doc_with(1000, [sections(4), both_types(5)])
    == ["with every limit at its minimum, the bound is still 13,081 bytes"]

  nestings: List<NestingNeed> = each([sections(2), both_types(3)], [both_types(3)])
  expect doc_with(1000, nestings) == ["nesting [Doc, Section]: 5 -> 3 (saves 12,570)", "511 bytes"]
}

test "a need for levels that no record could use anyway isn't refused" {
  expect proposed_in_json(doc(6, 3), 400, [need("Section.parts", 5)], lowering(["Section"], 4))
    == ["Section.title: 10 -> 6 (saves 144)", "367 bytes"]
}

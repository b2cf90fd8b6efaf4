// Large schemas, which would use up a test's steps if the work grew faster than README.md says.
// `set_time_limit` would take that limit away.

import random
import recordsize { Policy, Schema }
import ../costs
import ../shapes {
  Case, Shape, bytes, case, define, field, list, named, nesting, optional, record, variant,
}

test "a proposal for a variant with many cases is quick" {
  // No two cases have the same room left for their body.
  cases = List.filled_by(300, at => {
    case("event{at.zero_pad(3)}", record([field("key", bytes(256 + at)), field("body", bytes())]))
  })

  proposal = recordsize.propose(Schema.new([define("T", variant(cases))]), costs.cbor(), 10_000)
  expect proposal.changes.map(change => change.to) == List.filled_by(300, at => 9718 - at)
}

// Gathers some cases into a tree of variants, some of which are in a record or a list.
fn draw_tree(edit rng: random.Rng, cases: [Case]) -> Shape {
  if cases.size <= 1 + rng.below(20) { return variant(copy cases) }

  cut = 1 + rng.below(cases.size - 1)
  (a, b) = (draw_tree(edit rng, cases[..cut]), draw_tree(edit rng, cases[cut..]))
  choice = variant([case("a", a), case("b", b)])
  match rng.below(6) {
    0 => record([field("choice", choice), field("extra", bytes())])
    1 => list(choice, 1)
    else => choice
  }
}

// Each run is slow, so there are only a few.
test "a proposal is quick however its cases are arranged" {
  var rng = random.new(each(0..4))

  // Names of different lengths leave each case a different amount of room.
  var cases = List.filled_by(260, at => case("x".repeat(at), bytes()))
  rng.shuffle(edit cases)
  schema = Schema.new([define("T", draw_tree(edit rng, cases))])
  proposal = recordsize.propose(schema, costs.cbor(), 1000)
  expect recordsize.analyze(proposal.schema, costs.cbor()).fits(1000)
}

test "a deep recursion is quick to measure when an empty list cuts a cycle inside it" {
  folder = record([field("file", named("File")), field("link", named("Link"))])
  file =
    record([field("links", list(named("Link"), 0)), field("inside", optional(named("Folder")))])
  link = record([field("target", named("File"))])
  types = [define("Folder", folder), define("File", file), define("Link", link)]
  report = recordsize.analyze(Schema.new(types, [nesting(["Folder"], 4000)]), costs.json())
  expect (report.size, report.depth) == (:overflow, :at_most(3 * 4000 + 1))
}

test "a proposal is quick when few steps leave each limit a round of its own" {
  fields = List.filled_by(400, at => field("f{at.zero_pad(3)}", bytes(256 + at)))
  schema = Schema.new([define("T", record(fields))])
  proposal = recordsize.propose(schema, costs.cbor(), 4000, [], Policy { steps: List() })
  expect proposal.changes.size == 396
}

test "a deep nesting limit is quick to lower" {
  chain = Schema.new([define("T", list(named("T"), 1))], [nesting(["T"], 4000)])
  policy = Policy { nestings: [recordsize.need_levels(["T"], 1)] }
  proposal = recordsize.propose(chain, costs.cbor(), 3000, [], policy)
  expect proposal.nesting_changes.map(change => change.to) == [3000]
}

test "a proposal is quick when its number of changes is far too few" {
  fields = List.filled_by(400, at => field("f{at.zero_pad(3)}", bytes(23)))
  schema = Schema.new([define("T", record(fields))])

  // The record has 11,603 bytes, and each field can give up 22.
  policy = Policy { max_changes: each(0, 1) }
  proposal = recordsize.propose(schema, costs.cbor(), 11_603 - 300 * 22, [], policy)
  expect proposal.changes.size == 300
}

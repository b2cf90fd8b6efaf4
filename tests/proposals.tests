// Proposals and refusals with no policy, on cases that were worked out by hand.

import recordsize { Need, Schema, need }
import ../costs { CostModel, Whole }
import ../shapes {
  bytes, case, define, field, integer, list, map, named, nesting, null, record, text, variant,
}

// In CBOR this takes 7 bytes, and then each field's length and its head.
fn three_fields() -> Schema {
  Schema.new([
    define("T", record([field("a", bytes(10)), field("b", bytes(200)), field("c", bytes())])),
  ])
}

// The changes without their savings, which savings.tests covers, or else the refusal.
fn cuts_in_cbor(schema: Schema, budget: Whole, needs: [Need] = []) -> Text {
  proposal = recordsize.propose(schema, costs.cbor(), budget, needs) catch refusal {
    return "{refusal}"
  }

  proposal.changes.map(change => copy "{change}".cut_text(" (").0).join(", ")
}

test "the largest limits are cut first" {
  expect cuts_in_cbor(three_fields(), 1000) == "T.c: no limit -> 777"
  expect cuts_in_cbor(three_fields(), 122) == "T.b: 200 -> 50, T.c: no limit -> 50"
  expect cuts_in_cbor(three_fields(), 25) == "T.a: 10 -> 5, T.b: 200 -> 5, T.c: no limit -> 5"
}

test "a need is kept at the cost of the others, and the larger of two applies" {
  expect cuts_in_cbor(three_fields(), 122, [need("T.c", 70), need("T.c", 3)])
    == "T.b: 200 -> 30, T.c: no limit -> 70"
}

test "a field is only emptied if a need of 0 allows it" {
  expect cuts_in_cbor(three_fields(), 12)
    == "with every limit at its minimum, the bound is still 13 bytes"
  expect cuts_in_cbor(three_fields(), 12, [need("T.b", 0)])
    == "T.a: 10 -> 1, T.b: 200 -> 0, T.c: no limit -> 1"
}

test "a text that counts bytes keeps room for one of its letters" {
  faces = Schema.new([define("T", text(40, :utf8_bytes, :only("😀€")))])
  expect cuts_in_cbor(faces, 3) == "with every limit at its minimum, the bound is still 4 bytes"
  expect cuts_in_cbor(faces, 4) == "T: 40 -> 3"
  expect cuts_in_cbor(faces, 3, [need("T", each(0, 1))]) == "T: 40 -> 2"

  key = text(40, :utf8_bytes, :only("абв"))
  expect cuts_in_cbor(Schema.new([define("T", map(key, null(), 9))]), 4)
    == "with every limit at its minimum, the bound is still 5 bytes"
}

test "a need has to name a limit, and be within it" {
  expect cuts_in_cbor(three_fields(), 1000, [need("T.d", 1)])
    == "T.d isn't the path of a text, bytes, a list or a map"
  expect cuts_in_cbor(three_fields(), 1000, [need("T.a", 11)])
    == "T.a needs more than the 10 that the schema allows"
}

test "limits that don't matter are left alone" {
  choice = variant([case("a", bytes(500)), case("b", bytes(90)), case("c", list(text(), 0))])
  expect cuts_in_cbor(Schema.new([define("T", choice), define("Spare", text())]), 100)
    == "T.a: 500 -> 95"
}

test "a map that runs out of keys only gets a count if the budget needs one" {
  digits = Schema.new([define("T", map(integer(0, 9), bytes(20)))])
  expect cuts_in_cbor(digits, 221) == ""
  expect cuts_in_cbor(digits, 121, [need("T", 10)]) == "T[]: 20 -> 10"
  expect cuts_in_cbor(digits, 121, [need("T[]", 20)]) == "T: no limit -> 5"
}

test "a need for entries keeps a map's keys long enough to tell them apart" {
  // There are 15 keys of up to three letters, and 31 of up to four.
  pairs = Schema.new([define("T", map(text(10, alphabet: :only("ab")), null(), 16))])
  expect cuts_in_cbor(pairs, 97, [need("T", 16)]) == "T[key]: 10 -> 4"
  expect cuts_in_cbor(pairs, 96, [need("T", 15)]) == "T: 16 -> 15, T[key]: 10 -> 4"
  expect cuts_in_cbor(pairs, 76, [need("T", 15)]) == "T[key]: 10 -> 3"
  expect cuts_in_cbor(pairs, 96, [need("T", 16), need("T[key]", 0)])
    == "with every limit at its minimum, the bound is still 97 bytes"
}

test "a need for one entry doesn't let its key be emptied" {
  single = Schema.new([define("T", map(text(10, :utf8_bytes), null(), 1))])
  expect cuts_in_cbor(single, 3, [need("T", 1)])
    == "with every limit at its minimum, the bound is still 4 bytes"
}

test "a map can't be needed to have more entries than it has keys" {
  digits = Schema.new([define("T", map(integer(0, 9), null(), each(some(20), none)))])
  expect cuts_in_cbor(digits, 1000, [need("T", each(11, 21))])
    == "T needs more than the 10 that the schema allows"
}

test "a need for entries counts keys that have no limit as if they had the largest" {
  euros = Schema.new([define("T", map(text(none, :utf8_bytes, :only("€")), null()))])
  most = Int.max_value() / 3 + 1
  expect cuts_in_cbor(euros, 1000, [need("T", most + 1)])
    == "T needs more than the {most} that the schema allows"
}

test "a refusal gives its size as a bound, since no record may be that large" {
  // The largest record has 7,900 bytes, but every key is counted as "1000".
  digits = Schema.new([define("T", map(integer(0, 1000), integer(0, 9)))])
  _ = recordsize.propose(digits, costs.json(), 8000, [need("T", 1001)]) catch refusal {
    expect "{refusal}" == "with every limit at its minimum, the bound is still 9,010 bytes"
    return
  }

  panic("the bound is over the budget")
}

test "a list that's emptied needs no limits inside it" {
  texts = Schema.new([define("T", list(text()))])
  expect cuts_in_cbor(texts, 1, [need("T", 0)]) == "T: no limit -> 0"
}

test "recursion needs a nesting limit, unless it may be emptied" {
  tree = [define("T", list(named("T")))]
  expect cuts_in_cbor(Schema.new(tree), 100)
    == "T[] nests T without limit, so the schema needs a nesting limit"
  expect cuts_in_cbor(Schema.new(tree), 100, [need("T", 0)]) == "T: no limit -> 0"
  expect cuts_in_cbor(Schema.new(tree, [nesting(["T"], 3)]), 100) == "T: no limit -> 9"
}

test "the ends of the budget's range" {
  blob = Schema.new([define("T", bytes())])
  expect cuts_in_cbor(blob, Int.max_value())
    == "T: no limit -> {(Int.max_value() - 9).with_commas()}"
  expect recordsize.propose(blob, costs.cbor(), 0, [need("T", 0)]) fails :over_budget(:at_most(1))
  expect recordsize.propose(blob, costs.cbor(), Int.max_value(), [
    need("T", Int.max_value()),
  ]) fails :over_budget(:overflow)
}

test "a list of free items is limited to the budget" {
  free = CostModel { ..costs.cbor(), null: 0 }
  proposal = recordsize.propose(Schema.new([define("T", list(null()))]), free, 100)
  expect proposal.changes.map(change => change.to) == [100]
}

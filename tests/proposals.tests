import random
import recordsize { Need, Schema, need }
import ../costs { CostModel, Whole }
import ../shapes {
  bytes, case, define, field, integer, list, map, named, nesting, null, record, text, variant,
}
import ./samples

// In CBOR this takes 7 bytes, and then each field's length and its head.
fn three_fields() -> Schema {
  Schema.new([
    define("T", record([field("a", bytes(10)), field("b", bytes(200)), field("c", bytes())])),
  ])
}

fn proposed(schema: Schema, budget: Whole, needs: [Need] = []) -> Text {
  proposal = recordsize.propose(schema, costs.cbor(), budget, needs) catch refusal {
    return "{refusal}"
  }

  proposal.changes.map(change => "{change}").join(", ")
}

test "the largest limits are cut first" {
  expect proposed(three_fields(), 1000) == "T.c: no limit -> 777"
  expect proposed(three_fields(), 122) == "T.b: 200 -> 50, T.c: no limit -> 50"
  expect proposed(three_fields(), 25) == "T.a: 10 -> 5, T.b: 200 -> 5, T.c: no limit -> 5"
}

test "a need is kept at the cost of the others, and the larger of two applies" {
  expect proposed(three_fields(), 122, [need("T.c", 70), need("T.c", 3)])
    == "T.b: 200 -> 30, T.c: no limit -> 70"
}

test "a field is only emptied if a need of 0 allows it" {
  expect proposed(three_fields(), 12)
    == "with every limit at its minimum, a record can still take 13 bytes"
  expect proposed(three_fields(), 12, [need("T.b", 0)])
    == "T.a: 10 -> 1, T.b: 200 -> 0, T.c: no limit -> 1"
}

test "a need has to name a limit, and be within it" {
  expect proposed(three_fields(), 1000, [need("T.d", 1)])
    == "T.d isn't the path of a text, bytes, a list or a map"
  expect proposed(three_fields(), 1000, [need("T.a", 11)])
    == "T.a needs more than the 10 that the schema allows"
}

test "limits that don't matter are left alone" {
  choice = variant([case("a", bytes(500)), case("b", bytes(90)), case("c", list(text(), 0))])
  expect proposed(Schema.new([define("T", choice), define("Spare", text())]), 100)
    == "T.a: 500 -> 95"
}

test "a map that runs out of keys only gets a count if the budget needs one" {
  digits = Schema.new([define("T", map(integer(0, 9), bytes(20)))])
  expect proposed(digits, 221) == ""
  expect proposed(digits, 121, [need("T", 10)]) == "T[]: 20 -> 10"
  expect proposed(digits, 121, [need("T[]", 20)]) == "T: no limit -> 5"
}

test "a list that's emptied needs no limits inside it" {
  texts = Schema.new([define("T", list(text()))])
  expect proposed(texts, 1, [need("T", 0)]) == "T: no limit -> 0"
}

test "recursion needs a nesting limit, unless it may be emptied" {
  tree = [define("T", list(named("T")))]
  expect proposed(Schema.new(tree), 100)
    == "T[] nests T without limit, so the schema needs a nesting limit"
  expect proposed(Schema.new(tree), 100, [need("T", 0)]) == "T: no limit -> 0"
  expect proposed(Schema.new(tree, [nesting(["T"], 3)]), 100) == "T: no limit -> 9"
}

test "the ends of the budget's range" {
  blob = Schema.new([define("T", bytes())])
  expect proposed(blob, Int.max_value()) == "T: no limit -> {(Int.max_value() - 9).with_commas()}"
  expect recordsize.propose(blob, costs.cbor(), 0, [need("T", 0)]) fails :over_budget(:at_most(1))
  expect recordsize.propose(blob, costs.cbor(), Int.max_value(), [
    need("T", Int.max_value()),
  ]) fails :over_budget(:overflow)
}

test "a list of free items is limited to the budget" {
  free = CostModel { ..costs.cbor(), null: 0 }
  proposal = recordsize.propose(Schema.new([define("T", list(null()))]), free, 100)
  expect proposal.changes.map(change => change.to) == [100]
}

fn with_limit(schema: Schema, path: Str, max: Whole?) -> Schema {
  schema.with_limit(path, max) else panic("the path is listed")
}

fn at_minimums(schema: Schema, needs: [Need]) -> Schema {
  var smallest = copy schema
  for limit in schema.limits() {
    minimum =
      needs.first_where(stated => stated.path == limit.path)?.minimum else min(1, limit.max else 1)
    smallest = with_limit(smallest, limit.path, minimum)
  }

  smallest
}

fn draw_needs(edit rng: random.Rng, schema: Schema) -> List<Need> {
  chosen = schema.limits().filter(_ => rng.below(3) == 0)
  chosen.map(limit => need(limit.path, rng.below((limit.max else 40) + 1)))
}

test "a proposal fits, keeps the needs and wastes nothing, or else none could" (seed: u64) {
  set_time_limit(120s)
  var rng = random.new(seed)
  for sample in samples.draw(seed, 10) {
    (schema, budget) = (sample.schema(), rng.below(1 << rng.below(14)))
    model = if rng.below(2) == 0 { costs.json() } else { costs.message_pack() }
    needs = draw_needs(edit rng, schema)
    proposal = recordsize.propose(schema, model, budget, needs) catch _ {
      expect not recordsize.analyze(at_minimums(schema, needs), model).fits(budget)
      continue
    }

    expect recordsize.analyze(proposal.schema, model).fits(budget)
    if recordsize.analyze(schema, model).fits(budget) { expect proposal.changes == [] }

    var by_hand = copy schema
    for change in proposal.changes {
      expect schema.limits().has(recordsize.Limit { path: change.path, max: change.from })
      expect change.to < (change.from else Int.max_value())
      expect needs.all(stated => stated.path != change.path or stated.minimum <= change.to)
      by_hand = with_limit(by_hand, change.path, change.to)

      looser = with_limit(proposal.schema, change.path, change.to + 1)
      expect not recordsize.analyze(looser, model).fits(budget)
    }

    expect by_hand.limits() == proposal.schema.limits()
  }
}

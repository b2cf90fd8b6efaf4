// Bytes that are written as base64 text, by an encoder that escapes some of its characters.

import recordsize { Bound, Schema }
import ../costs { CostModel, Whole }
import ../shapes { bytes, define }

fn escaping(take model: CostModel, character: Char, cost: Whole) -> CostModel {
  model.escaping.escapes[character] = cost
  model
}

fn blob(length: Whole) -> Schema { Schema.new([define("T", bytes(length))]) }

fn bound(length: Whole, model: CostModel) -> Bound { recordsize.analyze(blob(length), model).size }

test "every character of base64 may be its costliest" {
  model = escaping(costs.json(), '/', 2)
  expect bound(300, model) == :at_most(802)
  expect bound(1, model) == :at_most(10)
  expect bound(0, model) == :at_most(2)
  expect bound(300, escaping(costs.ascii_json(), '+', 6)) == :at_most(2402)
}

test "the last two may be padding" {
  expect bound(300, escaping(costs.json(), '=', 6)) == :at_most(412)
}

test "a proposal allows for escapes in base64" {
  model = escaping(costs.json(), '/', 2)
  proposal = recordsize.propose(blob(300), model, 500)
  expect proposal.changes.map(change => "{change}") == ["T: 300 -> 186 (saves 304)"]
  expect recordsize.analyze(proposal.schema, model).size == :at_most(498)
}

test "other escapes don't touch base64, and none touches raw bytes" {
  expect bound(300, escaping(costs.json(), '<', 6)) == :at_most(402)
  expect bound(300, escaping(costs.cbor(), '/', 2)) == :at_most(303)
}

test "escapes don't touch an expansion that the user has set" {
  var model = escaping(costs.json(), '/', 2)
  model.bytes_expansion.encoded = 8
  expect bound(300, model) == :at_most(802)

  model.bytes_expansion = costs.Expansion { raw: 3, encoded: 4 }
  expect bound(300, model) == :at_most(402)
}

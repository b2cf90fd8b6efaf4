// Bytes that are written as base64 text, by an encoder that escapes some of its characters.

import codec
import random
import recordsize { Bound, Schema }
import ../core/records { record_size }
import ../costs { CostModel, Whole, base64_text }
import ../shapes { bytes, define }

fn escaping(take model: CostModel, character: Char, cost: Whole) -> CostModel {
  model.escaping.escapes[character] = cost
  model
}

fn blob(length: Whole) -> Schema { Schema.new([define("T", bytes(length))]) }

fn bound(length: Whole, model: CostModel) -> Bound { recordsize.analyze(blob(length), model).size }

test "every character of base64 may be its costliest" {
  model = escaping(costs.json(), '/', 2)
  expect bound(300, model) == :at_most(802)
  expect bound(1, model) == :at_most(10)
  expect bound(0, model) == :at_most(2)
  expect bound(300, escaping(costs.ascii_json(), '+', 6)) == :at_most(2402)
}

test "the last two may be padding" {
  expect bound(300, escaping(costs.json(), '=', 6)) == :at_most(412)
}

test "a proposal allows for escapes in base64" {
  model = escaping(costs.json(), '/', 2)
  proposal = recordsize.propose(blob(300), model, 500)
  expect proposal.changes.map(change => "{change}") == ["T: 300 -> 186 (saves 304)"]
  expect recordsize.analyze(proposal.schema, model).size == :at_most(498)
}

test "other escapes don't touch base64, and none touches raw bytes" {
  expect bound(300, escaping(costs.json(), '<', 6)) == :at_most(402)
  expect bound(300, escaping(costs.cbor(), '/', 2)) == :at_most(303)
}

test "escapes don't touch an expansion that the user has set" {
  var model = escaping(costs.json(), '/', 2)
  model.bytes_expansion.encoded = 8
  expect bound(300, model) == :at_most(802)

  model.bytes_expansion = costs.Expansion { raw: 3, encoded: 4 }
  expect bound(300, model) == :at_most(402)
}

test "a length prefix counts base64 at its escaped size" {
  plain = CostModel { ..costs.cbor(), bytes_expansion: base64_text() }
  expect (bound(93, plain), bound(96, plain)) == (:at_most(126), :at_most(130))

  escaped = escaping(plain, '/', 2)
  expect (bound(93, escaped), bound(96, escaped)) == (:at_most(250), :at_most(259))
}

// The rest really encodes some bytes, under escapes that are drawn at random.

// Base64's own characters, those on each side of its ranges, and those of its form for URLs.
const suspects = "AMZamz059+/=@[`\{:*,.<-_é"

fn draw_model(seed: u64) -> CostModel {
  var rng = random.new(seed)
  var model = match rng.below(3) {
    0 => costs.json()
    1 => costs.ascii_json()
    else => CostModel { ..costs.cbor(), bytes: costs.json().bytes, bytes_expansion: base64_text() }
  }

  if rng.below(4) == 0 { model.escaping.by_utf8_size[0] = rng.below(4) }
  if rng.below(4) == 0 {
    for code in 0..128 { model.escaping.escapes[Char(u8(code))] = rng.below(2) }
  }

  letters = suspects.char_list()
  for _ in 0..rng.below(4) {
    model.escaping.escapes[letters[rng.below(letters.size)]] = rng.below(9)
  }

  model
}

fn cost_of(model: CostModel, character: Char) -> Int {
  model.escaping.escapes.get(character) else model.escaping.by_utf8_size[0]
}

fn encoded_size(model: CostModel, raw: [u8]) -> Int {
  `""`.size + codec.base64(raw).char_list().sum(character => cost_of(model, character))
}

test "real bytes reach the bounds above" {
  expect encoded_size(escaping(costs.json(), '/', 2), List.filled(300, u8(0xff))) == 802
  expect encoded_size(escaping(costs.json(), '=', 6), List.filled(298, u8(0))) == 412
}

fn measure(seed: u64, raw: [u8]) -> Int {
  tested claim result == record_size(draw_model(seed), :bytes(raw))

  encoded_size(draw_model(seed), raw)
}

test "bytes are within their bound, and the claims know their size" (seed: u64, raw: List<u8>) {
  expect not bound(raw.size, draw_model(seed)).is_within(measure(seed, raw) - 1)
}

// For each of base64's 64 characters, some bytes that are written as little else.
fn uniform_bytes(length: Size) -> List<List<u8>> {
  List.filled_by(64, bits => {
    group = u32(bits * 0b000001_000001_000001_000001).be_bytes()
    List.filled_by(length, at => group[1 + at % 3])
  })
}

test "bytes that repeat any one character are within their bound" (seed: u64, length: u8) {
  model = draw_model(seed)
  for raw in uniform_bytes(length % 8) {
    expect not bound(raw.size, model).is_within(encoded_size(model, raw) - 1)
  }
}

test "a bound has base64's costliest character in every place" (seed: u64, length: u8) {
  model = draw_model(seed)
  digits = codec.base64(uniform_bytes(3).join([])).char_list()
  costliest = digits.map(digit => cost_of(model, digit)).max() else panic("there are 64")

  count = codec.base64(List.filled(length, u8(0))).size
  places = List.filled_by(count, at => {
    if at < count - 2 { costliest } else { max(costliest, cost_of(model, '=')) }
  })

  expect bound(length, model) == :at_most(`""`.size + places.sum())
}

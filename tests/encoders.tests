// Records, and encoders that really write them. They know nothing of the cost models.

import codec
import json
import leb128

pub type Value =
  | null
  | boolean(Bool)
  | float(F64)
  | integer(i128)
  | text(Text)
  | bytes(List<u8>)
  | optional(Value)
  | list(List<Value>)
  | map(List<(Value, Value)>)
  | record(List<(Text, Value)>)
  | case(position: Size, name: Text, payload: Value?)
  // A value of a named type. No format writes the name.
  | named(Text, Value)

// `packed` is made up, to try the parts of a cost model that the real formats don't use.
pub type Format = json | ascii_json | cbor | message_pack | packed

pub fn Format.encode(self, value: Value) -> List<u8> {
  match self {
    :json => to_json(value).into_bytes()
    :ascii_json => to_json(value).chars.map(ascii_escape).join("").into_bytes()
    :cbor => to_cbor(value)
    :message_pack => to_message_pack(value)
    :packed => to_packed(value)
  }
}

fn to_json(value: Value) -> Text {
  match value {
    :null => "null"
    :boolean(flag) => "{flag}"
    :float(number) => json.encode(number)
    :integer(number) => "{number}"
    :text(text) => json.encode(text)
    :bytes(bytes) => json.encode(codec.base64(bytes))
    :optional(inner) | :named(_, inner) => to_json(inner)
    :list(items) => "[" + items.map(item => to_json(item)).join(",") + "]"
    :map(entries) => json_object(entries.map(((key, item)) => {
      (if key is :text(name) { copy name } else { to_json(key) }, item)
    }))
    :record(fields) => json_object(fields)
    :case(_, name, some(payload)) => json_object([(name, payload)])
    :case(_, name, none) => json.encode(name)
  }
}

fn json_object(members: [(Text, Value)]) -> Text {
  "\{" + members.map(((name, item)) => json.encode(name) + ":" + to_json(item)).join(",") + "}"
}

fn ascii_escape(character: Char) -> Text {
  code = Int(character)
  if code < 0x7f { return "{character}" }
  if code < 0x10000 { return "\\u{code.hex(4)}" }
  "\\u{(0xd800 + (code - 0x10000) / 0x400).hex(4)}\\u{(0xdc00 + code % 0x400).hex(4)}"
}

// A tag, and then the low bytes of a number with the highest first.
fn tagged(tag: Int, number: i128, size: Int) -> List<u8> {
  concat([[u8(tag)], u64.wrap(number).be_bytes()[8 - size..]])
}

// Rewrites a record or a case as the map or the text that CBOR and MessagePack use for it.
fn with_names(value: Value) -> Value {
  match value {
    :optional(inner) | :named(_, inner) => inner
    :record(fields) => :map(fields.map(((name, item)) => (Value.text(name), item)))
    :case(_, name, some(payload)) => :map([(Value.text(name), payload)])
    :case(_, name, none) => :text(name)
    else => value
  }
}

fn cbor_head(major: Int, number: i128) -> List<u8> {
  if number < 24 { return tagged(major * 32 + Int(number), 0, 0) }
  power = [0, 1, 2].find_where(power => number < i128(1) << (8 << power)) else 3
  tagged(major * 32 + 24 + power, number, 1 << power)
}

fn to_cbor(value: Value) -> List<u8> {
  match value {
    :null => [0xf6]
    :boolean(flag) => if flag { [0xf5] } else { [0xf4] }
    :float(number) => tagged(0xfb, number.bits(), 8)
    :integer(number) => if number >= 0 { cbor_head(0, number) } else { cbor_head(1, -1 - number) }
    :bytes(bytes) => cbor_head(2, bytes.size) + bytes
    :text(text) => concat([cbor_head(3, text.size), text])
    :list(items) => cbor_head(4, items.size) + items.flat_map(item => to_cbor(item))
    :map(entries) =>
      cbor_head(5, entries.size) + entries.flat_map(((key, item)) => to_cbor(key) + to_cbor(item))
    :optional(_) | :named(_, _) | :record(_) | :case(_, _, _) => to_cbor(with_names(value))
  }
}

// Writes a length in the first of these sizes that holds it. Their tags are consecutive.
fn sized(first_tag: Int, number: i128, sizes: [Int]) -> List<u8> {
  at = sizes.find_where(size => number < i128(1) << (8 * size)) else panic("it's too long")
  tagged(first_tag + at, number, sizes[at])
}

fn message_pack_integer(number: i128) -> List<u8> {
  if -32 <= number < 128 { return [u8.wrap(number)] }
  if number >= 0 { return sized(0xcc, number, [1, 2, 4, 8]) }
  power = [0, 1, 2].find_where(power => -number <= i128(1) << ((8 << power) - 1)) else 3
  tagged(0xd0 + power, number, 1 << power)
}

fn to_message_pack(value: Value) -> List<u8> {
  match value {
    :null => [0xc0]
    :boolean(flag) => if flag { [0xc3] } else { [0xc2] }
    :float(number) => tagged(0xcb, number.bits(), 8)
    :integer(number) => message_pack_integer(number)
    :bytes(bytes) => sized(0xc4, bytes.size, [1, 2, 4]) + bytes
    :text(text) => {
      head = if text.size < 32 {
        tagged(0xa0 + text.size, 0, 0)
      } else {
        sized(0xd9, text.size, [1, 2, 4])
      }

      concat([head, text])
    }
    :list(items) => {
      head = if items.size < 16 {
        tagged(0x90 + items.size, 0, 0)
      } else {
        sized(0xdc, items.size, [2, 4])
      }

      head + items.flat_map(item => to_message_pack(item))
    }
    :map(entries) => {
      head = if entries.size < 16 {
        tagged(0x80 + entries.size, 0, 0)
      } else {
        sized(0xde, entries.size, [2, 4])
      }

      head + entries.flat_map(((key, item)) => to_message_pack(key) + to_message_pack(item))
    }
    :optional(_) | :named(_, _) | :record(_) | :case(_, _, _) => to_message_pack(with_names(value))
  }
}

fn varint(number: Size) -> List<u8> {
  var bytes = List<u8>()
  leb128.put(edit bytes, u64(number))
  bytes
}

fn with_size(bytes: [u8]) -> List<u8> { varint(bytes.size) + bytes }

// A field or a case is known by its position, and everything else starts with its size in bytes.
fn to_packed(value: Value) -> List<u8> {
  match value {
    :null => []
    :boolean(flag) => if flag { [1] } else { [0] }
    :float(number) => copy number.bits().be_bytes()[..]
    :integer(number) => copy u64.wrap(number).be_bytes()[..]
    :bytes(bytes) => with_size(codec.hex(bytes))
    :text(text) => with_size(text)
    :optional(inner) => concat([[u8(1)], to_packed(inner)])
    :list(items) => with_size(items.map(item => to_packed(item)).join([u8(0)]))
    :map(entries) => with_size(entries.flat_map(((key, item)) => to_packed(key) + to_packed(item)))
    :record(fields) => {
      with_size(List.filled_by(fields.size, at => varint(at) + to_packed(fields[at].1)).join([]))
    }
    :case(position, _, some(payload)) => with_size(varint(position) + to_packed(payload))
    :case(position, _, none) => varint(position)
    :named(_, inner) => to_packed(inner)
  }
}

// The examples are from RFC 8949's appendix A, and from MessagePack's specification and home page.
test "the binary encoders write their formats' own examples" {
  expect codec.hex(to_cbor(:integer(1_000_000))) == "1a000f4240"
  expect codec.hex(to_cbor(:integer(-1000))) == "3903e7"
  pair = Value.record([("a", :integer(1)), ("b", :list([:integer(2), :integer(3)]))])
  expect codec.hex(to_cbor(pair)) == "a26161016162820203"

  compact = Value.record([("compact", :boolean(true)), ("schema", :integer(0))])
  expect codec.hex(to_message_pack(compact)) == "82a7636f6d70616374c3a6736368656d6100"
  expect codec.hex(to_message_pack(:integer(-129))) == "d1ff7f"
}

pub fn Value.depth(self) -> Int {
  match self {
    :optional(inner) | :named(_, inner) => inner.depth()
    :list(items) => 1 + (items.map(item => item.depth()).max() else 0)
    :map(entries) => 1 + (entries.map(entry => entry.1.depth()).max() else 0)
    :record(fields) => 1 + (fields.map(field => field.1.depth()).max() else 0)
    :case(_, _, some(payload)) => 1 + payload.depth()
    else => 0
  }
}

// Records, and encoders that really write them. They know nothing of the cost models.

import codec
import json

pub type Value =
  | null
  | boolean(Bool)
  | float(F64)
  | integer(i128)
  | text(Text)
  | bytes(List<u8>)
  | optional(Value)
  | list(List<Value>)
  | map(List<(Value, Value)>)
  | record(List<(Text, Value)>)
  | case(position: Size, name: Text, payload: Value?)

pub type Format = json

pub fn Format.encode(self, value: Value) -> List<u8> {
  match self {
    :json => to_json(value).into_bytes()
  }
}

fn to_json(value: Value) -> Text {
  match value {
    :null => "null"
    :boolean(flag) => "{flag}"
    :float(number) => json.encode(number)
    :integer(number) => "{number}"
    :text(text) => json.encode(text)
    :bytes(bytes) => json.encode(codec.base64(bytes))
    :optional(inner) => to_json(inner)
    :list(items) => "[" + items.map(item => to_json(item)).join(",") + "]"
    :map(entries) => json_object(entries.map(((key, item)) => {
      (if key is :text(name) { copy name } else { to_json(key) }, item)
    }))
    :record(fields) => json_object(fields)
    :case(_, name, some(payload)) => json_object([(name, payload)])
    :case(_, name, none) => json.encode(name)
  }
}

fn json_object(members: [(Text, Value)]) -> Text {
  "\{" + members.map(((name, item)) => json.encode(name) + ":" + to_json(item)).join(",") + "}"
}

pub fn Value.depth(self) -> Int {
  match self {
    :optional(inner) => inner.depth()
    :list(items) => 1 + (items.map(item => item.depth()).max() else 0)
    :map(entries) => 1 + (entries.map(entry => entry.1.depth()).max() else 0)
    :record(fields) => 1 + (fields.map(field => field.1.depth()).max() else 0)
    :case(_, _, some(payload)) => 1 + payload.depth()
    else => 0
  }
}

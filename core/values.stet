// What the claims mean by a valid value of a schema's nodes, and by its size and depth.
// records.stet says the same of the user's shapes. None of this is compiled. It's kept apart from
// the code that it judges, and its arithmetic is exact.

import ../costs { CostModel, Escaping, Frame, Naming, Step }
import ../shapes { Alphabet, Nesting, TextRule }
import ./bounds { Whole }
import ./outlines { Kind, Label, Node }

// A value for one of a schema's nodes. Only an integer uses `number`, only a text `characters`, and
// only bytes `bytes`. A null, a boolean and a float each cost the same whatever they hold.
pub spec data Value {
  node: Int,
  number: Int,
  characters: List<Char>,
  bytes: List<u8>,
  parts: List<Value>,
}

// Validity

pub spec fn is_valid(nodes: [Node], limits: [Whole?], value: Value) -> Bool {
  0 <= value.node < nodes.size
    and value.node < limits.size
    and is_of_kind(nodes[value.node].kind, value)
    and is_within_limit(nodes[value.node].kind, limits[value.node], value)
    and has_right_parts(nodes[value.node], value.parts)
    and has_distinct_keys(nodes, value)
    and every part in value.parts { is_valid(nodes, limits, part) }
}

pub spec fn is_of_kind(kind: Kind, value: Value) -> Bool {
  match kind {
    :integer(low, high) => low <= value.number <= high
    :text(rule) => every character in value.characters { is_in(rule.alphabet, character) }
    else => true
  }
}

pub spec fn is_in(alphabet: Alphabet, character: Char) -> Bool {
  is_ascii = Int(character) < 128
  is_control = Int(character) < 32 or Int(character) == 127
  match alphabet {
    :unicode => true
    :printable => not is_control
    :ascii => is_ascii
    :printable_ascii => is_ascii and not is_control
    :only(listed) => listed.chars.remaining().has(character)
  }
}

pub spec fn has_limit(kind: Kind) -> Bool { kind is :text(_) | :bytes | :list | :map }

// Whether a path names this node's length or count limit.
pub spec fn is_limited_at(node: Node, path: Str) -> Bool {
  node.path == path and has_limit(node.kind)
}

pub spec fn is_within_limit(kind: Kind, limit: Whole?, value: Value) -> Bool {
  if has_limit(kind) and limit is some(most) { length_of(kind, value) <= most } else { true }
}

pub spec fn length_of(kind: Kind, value: Value) -> Int {
  match kind {
    :text(rule) => value.characters.sum(character => units_in(rule, character))
    :bytes => value.bytes.size
    else => value.parts.size
  }
}

pub spec fn units_in(rule: TextRule, character: Char) -> Int {
  claim result >= 1

  if rule.unit is :characters { 1 } else { character.utf8_size() }
}

pub spec fn has_right_parts(node: Node, parts: [Value]) -> Bool {
  match node.kind {
    :optional | :variant => parts.size == 1 and is_child(node, parts[0])
    :list | :map => every part in parts { is_child(node, part) }
    else => parts.size == node.children.size
      and every at, part in parts { part.node == node.children[at] }
  }
}

pub spec fn is_child(node: Node, part: Value) -> Bool {
  node.children.any(child => child == part.node)
}

// A map's parts are its entries, and an entry's first part is its key.
pub spec fn has_distinct_keys(nodes: [Node], value: Value) -> Bool {
  kind_of(nodes, value) is not :map or every i in 0..value.parts.size {
    every j in 0..i {
      if value.parts[i].parts.first() is some(a) and value.parts[j].parts.first() is some(b) {
        not are_same_key(kind_of(nodes, a), a, b)
      } else {
        true
      }
    }
  }
}

pub spec fn are_same_key(kind: Kind, a: Value, b: Value) -> Bool {
  if kind is :text(_) { a.characters == b.characters } else { a.number == b.number }
}

// The most values of a nesting limit's types on any one branch.
pub spec fn levels_of(nodes: [Node], nesting: Nesting, value: Value) -> Int {
  claim result >= 0

  own_level(nesting, kind_of(nodes, value))
    + greatest(value.parts.map(part => levels_of(nodes, nesting, part)))
}

pub spec fn own_level(nesting: Nesting, kind: Kind) -> Int {
  if kind is :definition(name) and nesting.types.has(name) { 1 } else { 0 }
}

// Depth and size

pub spec fn depth_of(nodes: [Node], value: Value) -> Int {
  inside = greatest(value.parts.map(part => depth_of(nodes, part)))
  if kind_of(nodes, value) is :list | :map | :record | :payload_case(_) {
    inside + 1
  } else {
    inside
  }
}

pub spec fn size_of(model: CostModel, nodes: [Node], value: Value) -> Int {
  contents = value.parts.sum(part => size_of(model, nodes, part))
  contents + own_bytes(model, kind_of(nodes, value), value, contents)
}

// What's written for a value, apart from its parts, which take `contents` bytes.
pub spec fn own_bytes(model: CostModel, kind: Kind, value: Value, contents: Int) -> Int {
  match kind {
    :null => model.null
    :boolean => model.boolean
    :float => model.float
    :integer(_, _) => integer_bytes(model, value.number)
    :text(_) => text_bytes(model, value.characters)
    :bytes => {
      encoded = expanded_bytes(model, value.bytes)
      encoded + frame_bytes(model.bytes, value.bytes.size, encoded)
    }
    :optional => model.optional_tag
    :list => frame_bytes(model.list, value.parts.size, contents)
    :map => frame_bytes(model.map, value.parts.size, contents)
    :entry(has_text_key) => model.key_separator
      + if has_text_key { 0 } else { model.integer_key_quotes }
    :record => frame_bytes(model.record, value.parts.size, contents)
    :field(label) => label_bytes(model, model.field_name, label) + model.key_separator
    :bare_case(label) => label_bytes(model, model.case_name, label)
    :payload_case(label) => {
      key = label_bytes(model, model.case_name, label) + model.key_separator
      key + frame_bytes(model.variant, 1, key + contents)
    }
    :variant | :reference(_) | :definition(_) => 0
  }
}

pub spec fn integer_bytes(model: CostModel, number: Int) -> Int {
  if number < 0 {
    width_of(model.negative_integer.steps, -number)
  } else {
    width_of(model.non_negative_integer.steps, number)
  }
}

pub spec fn label_bytes(model: CostModel, naming: Naming, label: Label) -> Int {
  match naming {
    :as_text => text_bytes(model, label.name.chars.remaining())
    :position(width) => width_of(width.steps, label.position)
  }
}

pub spec fn text_bytes(model: CostModel, characters: [Char]) -> Int {
  escaped = characters.sum(character => character_bytes(model.escaping, character))
  escaped + frame_bytes(model.text, characters.size, escaped)
}

pub spec fn character_bytes(escaping: Escaping, character: Char) -> Int {
  claim result >= 0

  if escaping.escapes.has(character) {
    escaping.escapes[character]
  } else {
    escaping.by_utf8_size[character.utf8_size() - 1]
  }
}

// What some raw bytes are written as, apart from their frame.
pub spec fn expanded_bytes(model: CostModel, raw: [u8]) -> Int {
  expansion = model.bytes_expansion
  if expansion.is_base64_text and expansion.raw == 3 and expansion.encoded == 4 {
    base64_bytes(model.escaping, raw, 4 * raw.size.ceil_div(3))
  } else {
    raw.size.ceil_div(expansion.raw) * expansion.encoded
  }
}

// The size of the first `count` characters of some bytes' base64, once they're escaped.
pub spec fn base64_bytes(escaping: Escaping, raw: [u8], count: Int) -> Int {
  decreases count

  if count <= 0 { return 0 }
  base64_bytes(escaping, raw, count - 1)
    + character_bytes(escaping, base64_character(raw, count - 1))
}

// As in RFC 4648, each character holds the next six bits, or is padding if there are none left.
pub spec fn base64_character(raw: [u8], at: Int) -> Char {
  if 6 * at >= 8 * raw.size { return '=' }

  first = 6 * at / 8
  pair = 256 * Int(raw.get(first) else 0) + Int(raw.get(first + 1) else 0)
  base64_digit(match at % 4 {
    0 => pair / 1024
    1 => pair / 16 % 64
    2 => pair / 64 % 64
    else => pair / 256 % 64
  })
}

pub spec fn base64_digit(bits: Int) -> Char {
  match bits {
    0..=25 => Char(u8(Int('A') + bits))
    26..=51 => Char(u8(Int('a') + bits - 26))
    52..=61 => Char(u8(Int('0') + bits - 52))
    62 => '+'
    else => '/'
  }
}

// What a frame adds to some items, which take `contents` bytes.
pub spec fn frame_bytes(frame: Frame, count: Int, contents: Int) -> Int {
  separators = if count > 1 { (count - 1) * frame.separator } else { 0 }
  prefix = match frame.prefix {
    :no_prefix => 0
    :item_count(width) => width_of(width.steps, count)
    :byte_count(width) => width_of(width.steps, contents + separators)
  }

  frame.delimiters + separators + prefix
}

pub spec fn width_of(steps: [Step], number: Int) -> Int {
  claim result >= 0

  last = steps.last() else return 0
  max(width_of(steps[..steps.size - 1], number), if last.from <= number { last.bytes } else { 0 })
}

pub spec fn kind_of(nodes: [Node], value: Value) -> Kind {
  if 0 <= value.node < nodes.size { nodes[value.node].kind } else { :null }
}

// The largest of some numbers, or 0 if that's more.
pub spec fn greatest(numbers: [Int]) -> Int {
  claim result >= 0 and every number in numbers { number <= result }
  claim result == 0 or any number in numbers { number == result }

  last = numbers.last() else return 0
  max(greatest(numbers[..numbers.size - 1]), last)
}

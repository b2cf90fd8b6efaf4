// Cost models, which say how many bytes a format spends on each part of a record.

pub module

import ./core/bounds

pub type Whole = bounds.Whole

// No field has a default, since one that was forgotten would make the bound too small.
pub data CostModel {
  null: Whole,
  boolean: Whole,
  float: Whole,
  non_negative_integer: Width,
  // Measured on the integer's magnitude.
  negative_integer: Width,
  text: Frame,
  escaping: Escaping,
  bytes: Frame,
  bytes_expansion: Expansion,
  // Paid by an optional, whether it holds a value or null.
  optional_tag: Whole,
  list: Frame,
  map: Frame,
  record: Frame,
  // Goes around a case that has a payload. A case without one is just its name.
  variant: Frame,
  field_name: Naming,
  case_name: Naming,
  // Goes between a value and its map key, field name or case name.
  key_separator: Whole,
  // What a map key pays for being an integer, as where JSON puts it in quotes.
  integer_key_quotes: Whole,
}

// The bytes that it takes to write a number: the most of any step that it has reached, or else 0.
pub data Width { steps: List<Step> }
pub data Step { from: u64, bytes: Whole }

// Builds a width from pairs of the first number that needs some bytes, and those bytes.
pub fn stepped(steps: [(u64, Whole)]) -> Width {
  Width { steps: steps.map(((from, bytes)) => Step { from, bytes }) }
}

pub fn fixed(bytes: Whole) -> Width { stepped([(0, bytes)]) }

// Seven bits in each byte, as in LEB128.
pub fn varint() -> Width {
  Width { steps: List.filled_by(10, i => Step { from: first_with_digits(i, 128), bytes: i + 1 }) }
}

// Decimal digits, and a fixed number of other bytes, such as a minus sign.
pub fn decimal(extra: u32 = 0) -> Width {
  Width {
    steps: List.filled_by(20, i => Step { from: first_with_digits(i, 10), bytes: i + 1 + extra }),
  }
}

// The smallest number that has more than `digits` digits, where 0 has one.
fn first_with_digits(digits: Size, radix: u64) -> u64 {
  if digits == 0 { 0 } else { radix.pow(digits) }
}

// What a format puts around and between some items: a text's characters, raw bytes, a list's
// items, a map's entries or a record's fields.
pub data Frame {
  // Paid once, as for a pair of brackets or quotes.
  delimiters: Whole = 0,
  // Paid between each item and the next.
  separator: Whole = 0,
  prefix: Prefix = :no_prefix,
}

// A length prefix holds either the number of items, or the encoded size of what follows it.
pub type Prefix = no_prefix | item_count(Width) | byte_count(Width)

// The encoded size of each character.
pub data Escaping {
  // For a character with no escape of its own, by whether it has 1, 2, 3 or 4 bytes in UTF-8.
  by_utf8_size: [Whole; 4] = [1, 2, 3, 4],
  escapes: Map<Char, Whole> = Map(),
}

// Each group of raw bytes, even a partial one, is written as `encoded` bytes, which aren't escaped.
// The one exception is `base64_text()`.
pub data Expansion { raw: GroupSize = 1, encoded: Whole = 1, is_base64_text: Bool = false }
pub type GroupSize = Int where it >= 1

// Standard base64 with padding, whose characters cost what the model's `escaping` says. If you
// change either number, the expansion is your own, and escapes no longer touch it.
pub fn base64_text() -> Expansion { Expansion { raw: 3, encoded: 4, is_base64_text: true } }

// How a field or a case is identified. Positions start at 0, and `:position(fixed(0))` is free.
pub type Naming = as_text | position(Width)

// JSON with no whitespace, which escapes only what it has to. Bytes are base64 text, and a case is
// written as "name" or {"name":payload}.
pub fn json() -> CostModel {
  brackets = Frame { delimiters: 2, separator: 1 }
  quotes = Frame { delimiters: 2 }
  CostModel {
    null: 4,
    boolean: 5,
    // The longest of the usual shortest forms is JavaScript's -0.0000012345678901234567.
    float: 25,
    non_negative_integer: decimal(),
    negative_integer: decimal(extra: 1),
    text: quotes,
    escaping: Escaping { escapes: json_escapes() },
    bytes: quotes,
    bytes_expansion: base64_text(),
    optional_tag: 0,
    list: brackets,
    map: brackets,
    record: brackets,
    variant: brackets,
    field_name: :as_text,
    case_name: :as_text,
    key_separator: 1,
    integer_key_quotes: 2,
  }
}

// Encoders differ on whether backspace and form feed get short escapes, so they're counted as long.
fn json_escapes() -> Map<Char, Whole> {
  var escapes = Map<Char, Whole>()
  for code in 0..0x20 { escapes[Char(u8(code))] = 6 }
  for character in "\"\\\n\r\t".chars { escapes[character] = 2 }
  escapes
}

// Like `json`, but everything outside printable ASCII is escaped, as by Python's `ensure_ascii`.
pub fn ascii_json() -> CostModel {
  var escapes = json_escapes()
  escapes['\u{7f}'] = 6
  CostModel { ..json(), escaping: Escaping { by_utf8_size: [1, 6, 6, 12], escapes } }
}

// CBOR with the shortest heads, definite lengths and 64-bit floats. Records and cases with a
// payload are maps from names, as in `json`.
pub fn cbor() -> CostModel {
  head = stepped([(0, 1), (24, 2), (1 << 8, 3), (1 << 16, 5), (1 << 32, 9)])
  by_items = Frame { prefix: :item_count(head) }
  by_bytes = Frame { prefix: :byte_count(head) }
  CostModel {
    null: 1,
    boolean: 1,
    float: 9,
    non_negative_integer: head,
    // The head holds the magnitude less one.
    negative_integer: stepped([(1, 1), (25, 2), (257, 3), (65_537, 5), (4_294_967_297, 9)]),
    text: by_bytes,
    escaping: Escaping {},
    bytes: by_bytes,
    bytes_expansion: Expansion {},
    optional_tag: 0,
    list: by_items,
    map: by_items,
    record: by_items,
    variant: by_items,
    field_name: :as_text,
    case_name: :as_text,
    key_separator: 0,
    integer_key_quotes: 0,
  }
}

// MessagePack with the shortest forms, and otherwise as in `cbor`.
pub fn message_pack() -> CostModel {
  by_items = Frame { prefix: :item_count(stepped([(0, 1), (16, 3), (1 << 16, 5)])) }
  CostModel {
    ..cbor(),
    non_negative_integer: stepped([(0, 1), (1 << 7, 2), (1 << 8, 3), (1 << 16, 5), (1 << 32, 9)]),
    negative_integer: stepped([(1, 1), (33, 2), (129, 3), (32_769, 5), (2_147_483_649, 9)]),
    text: Frame { prefix: :byte_count(stepped([(0, 1), (32, 2), (1 << 8, 3), (1 << 16, 5)])) },
    bytes: Frame { prefix: :byte_count(stepped([(0, 2), (1 << 8, 3), (1 << 16, 5)])) },
    list: by_items,
    map: by_items,
    record: by_items,
    variant: by_items,
  }
}

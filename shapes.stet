// The words for describing a schema. Leave a limit out to say that there isn't one.

pub module

import ./core/bounds

pub type Whole = bounds.Whole

// A named type. The first one in a schema is the record that's measured.
pub data Definition { name: Text, shape: Shape }

// Bounds a recursion. On the way from the root to any value, at most `max_levels` values may be of
// these types, counting the outermost. So 1 means that they can't nest.
pub data Nesting { types: List<Text>, max_levels: Whole }

pub type Shape =
  | null
  | boolean
  | float
  | integer(Integer, Integer)
  | text(TextRule, Whole?)
  | bytes(Whole?)
  | optional(Shape)
  | list(Shape, Whole?)
  | map(Shape, Shape, Whole?)
  | record(List<Field>)
  | variant(List<Case>)
  | named(Text)

pub data Field { name: Text, shape: Shape }
pub data Case { name: Text, payload: Shape? }

// Any value of a signed or an unsigned 64-bit integer.
pub type Integer = i128 where -0x8000_0000_0000_0000 <= it <= 0xffff_ffff_ffff_ffff

pub data TextRule { unit: Unit, alphabet: Alphabet }

// What a text's length counts, before any escaping. A character is a Unicode code point.
pub type Unit = characters | utf8_bytes

// The characters that a text may have. The printable alphabets leave out ASCII's control codes.
pub type Alphabet = unicode | printable | ascii | printable_ascii | only(Text)

pub fn Alphabet.allows(self, character: Char) -> Bool {
  code = Int(character)
  match self {
    :unicode => true
    :printable => code >= 0x20 and code != 0x7f
    :ascii => code <= 0x7f
    :printable_ascii => 0x20 <= code <= 0x7e
    :only(characters) => characters.chars.has(character)
  }
}

pub fn define(name: Str, take shape: Shape) -> Definition { Definition { name, shape } }

pub fn nesting(take types: List<Text>, max_levels: Whole) -> Nesting {
  Nesting { types, max_levels }
}

// Refers to a definition, which may be the one that it's written in.
pub fn named(name: Str) -> Shape { :named(name) }

pub fn null() -> Shape { :null }
pub fn boolean() -> Shape { :boolean }

// A finite 64-bit float.
pub fn float() -> Shape { :float }

// Both ends of the range are included.
pub fn integer(min: Integer = Int.min_value(), max: Integer = Int.max_value()) -> Shape {
  :integer(min, max)
}

pub fn text(
  max_length: Whole? = none,
  unit: Unit = :characters,
  take alphabet: Alphabet = :unicode,
) -> Shape {
  :text(TextRule { unit, alphabet }, max_length)
}

pub fn bytes(max_length: Whole? = none) -> Shape { :bytes(max_length) }

// Either null or a value of the shape.
pub fn optional(take shape: Shape) -> Shape { :optional(shape) }

pub fn list(take item: Shape, max_count: Whole? = none) -> Shape { :list(item, max_count) }

// The key has to be `text(…)` or `integer(…)`.
pub fn map(take key: Shape, take value: Shape, max_count: Whole? = none) -> Shape {
  :map(key, value, max_count)
}

pub fn record(take fields: List<Field>) -> Shape { :record(fields) }
pub fn field(name: Str, take shape: Shape) -> Field { Field { name, shape } }

// Exactly one of the cases. If none of them has a payload, it's an enum.
pub fn variant(take cases: List<Case>) -> Shape { :variant(cases) }
pub fn case(name: Str, take payload: Shape? = none) -> Case { Case { name, payload } }

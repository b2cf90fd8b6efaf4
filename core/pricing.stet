// The most that each node can cost under a cost model, apart from its children.

part proofs/pricing

import ../costs { CostModel, Escaping, Expansion, Frame, Naming, Step, Width, base64_text }
import ../shapes { Alphabet, Integer, TextRule }
import ./amounts { Amount, Wide }
import ./bounds { Bound, Whole }
import ./outlines { Kind, Label }
import ./values {
  Value, base64_bytes, character_bytes, expanded_bytes, frame_bytes, integer_bytes, is_in,
  is_of_kind, label_bytes, length_of, own_bytes, text_bytes, units_in, width_of,
}

// The bytes that a value adds to those of its parts. `count` limits its characters, bytes or parts,
// and `contents` limits the total size of its parts.
pub fn own_size<A: Amount>(model: CostModel, kind: Kind, count: Bound, contents: A) -> A {
  match kind {
    :null => A.of(model.null)
    :boolean => A.of(model.boolean)
    :float => A.of(model.float)
    :integer(low, high) => A.of(widest_integer(model, low, high))
    :text(rule) => framed(model.text, count, A.of(text_rate(model.escaping, rule)).repeated(count))
    :bytes => framed(model.bytes, count, encoded_bytes<A>(model, count))
    :optional => A.of(model.optional_tag)
    :list => framing(model.list, count, contents)
    :map => framing(model.map, count, contents)
    :entry(has_text_key) => {
      quotes = if has_text_key { 0 } else { model.integer_key_quotes }
      A.of(model.key_separator).plus(A.of(quotes))
    }
    :record => framing(model.record, count, contents)
    :field(label) => label_size<A>(model, model.field_name, label).plus(A.of(model.key_separator))
    :bare_case(label) => label_size<A>(model, model.case_name, label)
    :payload_case(label) => {
      key = label_size<A>(model, model.case_name, label).plus(A.of(model.key_separator))
      key.plus(framing(model.variant, :at_most(1), key.plus(contents)))
    }
    :variant | :reference(_) | :definition(_) => A.of(0)
  }
}

fn width_at(width: Width, number: u64) -> Whole {
  claim result == width_of(width.steps, number)

  var widest: Whole = 0
  for step in width.steps {
    if step.from <= number { widest = max(widest, step.bytes) }
  }

  widest
}

fn widest_prefix(width: Width, length: any Amount) -> Whole { width_at(width, length.as_length()) }

fn widest_integer(model: CostModel, low: Integer, high: Integer) -> Whole {
  below_zero = if low < 0 { width_at(model.negative_integer, u64(-low)) } else { 0 }
  from_zero = if high >= 0 { width_at(model.non_negative_integer, u64(high)) } else { 0 }
  max(below_zero, from_zero)
}

// What a frame adds to its contents.
fn framing<A: Amount>(frame: Frame, count: Bound, contents: A) -> A {
  gaps: Bound = if count is :at_most(n) { :at_most(max(n - 1, 0)) } else { count }
  separators = A.of(frame.separator).repeated(gaps)
  prefix: Whole = match frame.prefix {
    :no_prefix => 0
    :item_count(width) => widest_prefix(width, count)
    :byte_count(width) => widest_prefix(width, contents.plus(separators))
  }

  separators.plus(A.of(frame.delimiters)).plus(A.of(prefix))
}

fn framed<A: Amount>(frame: Frame, count: Bound, contents: A) -> A {
  contents.plus(framing(frame, count, contents))
}

fn encoded_bytes<A: Amount>(model: CostModel, length: Bound) -> A {
  expansion = model.bytes_expansion
  groups: Bound = if length is :at_most(n) { :at_most(n.ceil_div(expansion.raw)) } else { length }
  if expansion != base64_text() or length is :at_most(0) {
    return A.of(expansion.encoded).repeated(groups)
  }

  // Only the last two characters can be padding.
  rate = i128(base64_rate(model.escaping))
  padding_extra = max(character_cost(model.escaping, '=') - rate, 0)
  A.of(4 * rate).repeated(groups).plus(A.of(2 * padding_extra))
}

// The cost of the costliest of base64's 64 digits. It's needed each time that bytes are measured,
// and going through the escapes is quicker than looking up every digit.
fn base64_rate(escaping: Escaping) -> Whole {
  claim every digit: Char {
    if is_base64_digit(digit) { character_bytes(escaping, digit) <= result }
  }

  var rate: Whole = 0
  for character, cost in escaping.escapes {
    // Most escapes are for control codes, which come before every digit.
    if character < '+' { continue }
    if is_base64_digit(character) { rate = max(rate, cost) }
  }

  for code in u8('+')..=u8('z') {
    if is_base64_digit(Char(code)) and not escaping.escapes.has(Char(code)) {
      return max(rate, escaping.by_utf8_size[0])
    }
  }

  rate
}

fn is_base64_digit(character: Char) -> Bool {
  character is 'A'..='Z' | 'a'..='z' | '0'..='9' | '+' | '/'
}

fn character_cost(escaping: Escaping, character: Char) -> Whole {
  claim result == character_bytes(escaping, character)

  escaping.escapes.get(character) else escaping.by_utf8_size[character.utf8_size() - 1]
}

fn label_size<A: Amount>(model: CostModel, naming: Naming, label: Label) -> A {
  if naming is :position(width) { return A.of(width_at(width, u64(label.position))) }

  characters = label.name.char_list()
  framed(model.text, :at_most(characters.size), A.of(escaped_size(model.escaping, characters)))
}

fn escaped_size(escaping: Escaping, characters: [Char]) -> Wide {
  claim result == characters.sum(character => character_bytes(escaping, character))

  var size: Wide = 0
  for character in characters { size += character_cost(escaping, character) }
  size
}

// The most encoded bytes that one unit of a text's length can take, rounded up.
fn text_rate(escaping: Escaping, rule: TextRule) -> Whole {
  claim every character: Char {
    if is_in(rule.alphabet, character) {
      character_bytes(escaping, character) <= result * units_in(rule, character)
    }
  }

  var rate: Whole = 0
  if rule.alphabet is :only(characters) {
    for character in characters.char_list() {
      rate = max(rate, per_unit(rule, character_cost(escaping, character), character.utf8_size()))
    }

    return rate
  }

  for utf8_size in 1..=longest_character(rule.alphabet) {
    rate = max(rate, per_unit(rule, escaping.by_utf8_size[utf8_size - 1], utf8_size))
  }

  for character, cost in escaping.escapes {
    if rule.alphabet.allows(character) {
      rate = max(rate, per_unit(rule, cost, character.utf8_size()))
    }
  }

  rate
}

type Utf8Size = Int where 1 <= it <= 4

fn longest_character(alphabet: Alphabet) -> Utf8Size {
  if alphabet is :ascii | :printable_ascii { 1 } else { 4 }
}

fn per_unit(rule: TextRule, cost: Whole, utf8_size: Utf8Size) -> Whole {
  claim cost <= result * if rule.unit is :characters { 1 } else { utf8_size }

  match rule.unit {
    :characters => cost
    :utf8_bytes => cost.ceil_div(utf8_size)
  }
}

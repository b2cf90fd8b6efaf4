part of pricing

// No value adds more bytes to its parts than `own_size` says.
pub proof fn own_size_covers(
  model: CostModel,
  kind: Kind,
  count: Bound,
  contents: Bound,
  value: Value,
  parts_size: Int,
) {
  require is_of_kind(kind, value), count.covers(length_of(kind, value)), contents.covers(parts_size)
  claim own_size(model, kind, count, contents).covers(own_bytes(model, kind, value, parts_size))

  if kind is :integer(low, high) { integer_is_covered(model, low, high, value.number) }
  if kind is :text(rule) { text_is_covered(model, rule, count, value.characters) }
  if kind is :bytes { bytes_are_covered(model, count, value.bytes) }
  if kind is :field(label) { label_is_covered(model, model.field_name, label) }
  if kind is :bare_case(label) | :payload_case(label) {
    label_is_covered(model, model.case_name, label)
  }

  if kind is :payload_case(label) {
    key = label_size<Bound>(model, model.case_name, label).plus(:at_most(model.key_separator))
    key_size = label_bytes(model, model.case_name, label) + model.key_separator
    framing_covers(model.variant, :at_most(1), key.plus(contents), 1, key_size + parts_size)
  }
}

proof fn label_is_covered(model: CostModel, naming: Naming, label: Label) {
  claim label_size<Bound>(model, naming, label).covers(label_bytes(model, naming, label))
}

proof fn integer_is_covered(model: CostModel, low: Integer, high: Integer, number: Int) {
  require low <= number <= high
  claim integer_bytes(model, number) <= widest_integer(model, low, high)
}

proof fn framing_covers(frame: Frame, count: Bound, contents: Bound, items: Int, size: Int) {
  require count.covers(items), contents.covers(size)
  claim framing(frame, count, contents).covers(frame_bytes(frame, items, size))
}

proof fn bytes_are_covered(model: CostModel, count: Bound, raw: [u8]) {
  require count.covers(raw.size)
  claim encoded_bytes<Bound>(model, count).covers(expanded_bytes(model, raw))

  base64_is_covered(model.escaping, base64_rate(model.escaping), raw, 4 * raw.size.ceil_div(3))
}

// Each character is a digit, except that the last two may be padding.
proof fn base64_is_covered(escaping: Escaping, rate: Int, raw: [u8], count: Int) {
  spec total = 4 * raw.size.ceil_div(3)

  require 0 <= count <= total,
    every digit: Char {
      if is_base64_digit(digit) { character_bytes(escaping, digit) <= rate }
    }

  decreases count

  claim base64_bytes(escaping, raw, count)
    <= count * rate
      + max(count - max(total - 2, 0), 0) * max(character_bytes(escaping, '=') - rate, 0)

  if count > 0 { base64_is_covered(escaping, rate, raw, count - 1) }
}

proof fn text_is_covered(model: CostModel, rule: TextRule, count: Bound, characters: [Char]) {
  require every character in characters { is_in(rule.alphabet, character) }
  require count.covers(characters.sum(character => units_in(rule, character)))
  claim framed(model.text, count, count.times(:at_most(text_rate(model.escaping, rule))))
    .covers(text_bytes(model, characters))

  rate = text_rate(model.escaping, rule)
  escaped = characters.sum(character => character_bytes(model.escaping, character))
  rate_covers(model.escaping, rule, rate, characters)
  framing_covers(model.text, count, count.times(:at_most(rate)), characters.size, escaped)
}

proof fn rate_covers(escaping: Escaping, rule: TextRule, rate: Int, characters: [Char]) {
  require every character in characters {
    character_bytes(escaping, character) <= rate * units_in(rule, character)
  }

  claim characters.sum(character => character_bytes(escaping, character))
    <= rate * characters.sum(character => units_in(rule, character))
}

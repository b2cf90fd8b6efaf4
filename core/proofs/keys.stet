part of keys

// Capping each node's limit at its capacity rules out no valid value.
pub proof fn value_is_within_capacity(
  nodes: [Node],
  limits: [Whole?],
  capacities: [Whole?],
  value: Value,
) {
  require capacities.size == limits.size, is_valid(nodes, limits, value)
  require every at, capacity in capacities { is_capacity(nodes, limits, at, capacity) }
  claim is_valid(nodes, capacities, value)

  prove every part in value.parts { is_valid(nodes, capacities, part) } by {
    value_is_within_capacity(nodes, limits, capacities, part)
  }

  if key_of(nodes, nodes[value.node]) is some(key) {
    prove every entry in value.parts {
      entry.parts.size == 2
        and entry.parts[0].node == key
        and is_valid(nodes, limits, entry.parts[0])
    }

    keys_are_counted(
      nodes[key].kind,
      limits[key],
      value.parts.map(entry => entry.parts.first() else entry),
    )
  }
}

proof fn keys_are_counted(kind: Kind, limit: Whole?, keys: [Value]) {
  require every key in keys { is_of_kind(kind, key) and is_within_limit(kind, limit, key) }
  require every i in 0..keys.size {
    every j in 0..i { not are_same_key(kind, keys[i], keys[j]) }
  }

  claim if exact_key_count(kind, limit) is some(count) { keys.size <= count }

  if kind is :integer(low, high) and low <= high {
    pigeonhole_in_range(keys, key => key.number, low, high + 1)
  }

  if kind is :text(rule) and limit is some(length) {
    texts_are_counted(rule, length, keys.map(key => key.characters), codes_of(rule.alphabet))
  }
}

// The code point of each character of an alphabet.
spec fn codes_of(alphabet: Alphabet) -> [Int] {
  claim every character: Char {
    if is_in(alphabet, character) { result.has(Int(character)) }
  }

  beyond_ascii = codes_in(0x80, 0xd800) + codes_in(0xe000, 0x11_0000)
  match alphabet {
    :unicode => codes_in(0, 0x80) + beyond_ascii
    :printable => codes_in(0x20, 0x7f) + beyond_ascii
    :ascii => codes_in(0, 0x80)
    :printable_ascii => codes_in(0x20, 0x7f)
    :only(listed) => distinct_codes(listed.chars.remaining())
  }
}

spec fn codes_in(from: Int, to: Int) -> [Int] {
  opaque

  decreases to - from
  claim result.size == max(to - from, 0)
  claim every code in from..to { result.has(code) }
  claim count_of_size(result, 1) == max(min(to, 0x80) - from, 0)
  claim count_of_size(result, 2) == max(min(to, 0x800) - max(from, 0x80), 0)
  claim count_of_size(result, 3) == max(min(to, 0x1_0000) - max(from, 0x800), 0)
  claim count_of_size(result, 4) == max(to - max(from, 0x1_0000), 0)

  if to <= from { [] } else { codes_in(from, to - 1) + [to - 1] }
}

spec fn distinct_codes(characters: [Char]) -> [Int] {
  claim result.size <= characters.size
  claim every character: Char { result.has(Int(character)) == characters.has(character) }

  last = characters.last() else return []
  before = characters[..characters.size - 1]
  distinct_codes(before) + if before.has(last) { [] } else { [Int(last)] }
}

spec fn size_of_code(code: Int) -> Int {
  if code < 0x80 { 1 } else if code < 0x800 { 2 } else if code < 0x1_0000 { 3 } else { 4 }
}

spec fn count_of_size(codes: [Int], size: Int) -> Int {
  codes.count(code => size_of_code(code) == size)
}

spec fn count_of_length(rule: TextRule, codes: [Int], length: Int) -> Int {
  if rule.unit is :utf8_bytes {
    count_of_size(codes, length)
  } else if length == 1 {
    codes.size
  } else {
    0
  }
}

spec fn letter_count(rule: TextRule, length: Int) -> Int {
  claim result >= 0

  count_of_length(rule, codes_of(rule.alphabet), length)
}

spec fn texts_within(rule: TextRule, length: Int) -> Int {
  decreases length + 4
  claim result >= 0

  if length < 0 { return 0 }
  1
    + letter_count(rule, 1) * texts_within(rule, length - 1)
    + letter_count(rule, 2) * texts_within(rule, length - 2)
    + letter_count(rule, 3) * texts_within(rule, length - 3)
    + letter_count(rule, 4) * texts_within(rule, length - 4)
}

pub proof fn longer_has_more(rule: TextRule, shorter: Int, longer: Int) {
  require shorter <= longer
  decreases longer + 4
  claim texts_within(rule, shorter) <= texts_within(rule, longer)

  if shorter >= 0 {
    longer_has_more(rule, shorter - 1, longer - 1)
    longer_has_more(rule, shorter - 2, longer - 2)
    longer_has_more(rule, shorter - 3, longer - 3)
    longer_has_more(rule, shorter - 4, longer - 4)
  }
}

spec fn is_text(rule: TextRule, length: Int, text: [Char]) -> Bool {
  (every character in text { is_in(rule.alphabet, character) })
    and text.sum(character => units_in(rule, character)) <= length
}

spec fn starts_with(text: [Char], code: Int) -> Bool { text.size > 0 and Int(text[0]) == code }

// Counts different texts whose first letters are among `firsts`, by taking away those that start
// with one of them. Without that letter, they're different texts of a shorter length.
proof fn texts_are_counted(rule: TextRule, length: Int, texts: [List<Char>], firsts: [Int]) {
  require length >= 0, texts.all_distinct(text => text)
  require every text in texts {
    is_text(rule, length, text) and (text.size == 0 or firsts.has(Int(text[0])))
  }

  decreases (length, firsts.size)
  claim texts.size
    <= 1
      + count_of_length(rule, firsts, 1) * texts_within(rule, length - 1)
      + count_of_length(rule, firsts, 2) * texts_within(rule, length - 2)
      + count_of_length(rule, firsts, 3) * texts_within(rule, length - 3)
      + count_of_length(rule, firsts, 4) * texts_within(rule, length - 4)

  if firsts.last() is some(code) {
    others = texts.filter(text => not starts_with(text, code))
    texts_are_counted(rule, length, others, firsts[..firsts.size - 1])

    left = length - if rule.unit is :characters { 1 } else { size_of_code(code) }
    starting = texts.filter(text => starts_with(text, code))
    prove texts.size == others.size + starting.size
    rests = starting.map(text => rest_of(text))
    rests_are_texts(rule, length, left, starting, code)
    if left >= 0 {
      texts_are_counted(rule, left, rests, codes_of(rule.alphabet))
    }

    prove starting.size <= texts_within(rule, left)
  } else {
    // With no first letters to choose from, only the empty text is left.
    prove if texts.size > 1 { texts[0] == texts[1] }
  }
}

spec fn rest_of(text: List<Char>) -> List<Char> {
  if text.size > 0 { text[1..] } else { text }
}

proof fn rests_are_texts(rule: TextRule, length: Int, left: Int, texts: [List<Char>], code: Int) {
  require left == length - if rule.unit is :characters { 1 } else { size_of_code(code) }
  require texts.all_distinct(text => text)
  require every text in texts { is_text(rule, length, text) and starts_with(text, code) }
  claim texts.map(text => rest_of(text)).all_distinct(text => text)
  claim every text in texts { is_text(rule, left, rest_of(text)) }
  claim left >= 0 or texts.size == 0
}

proof fn one_letter_is_counted(rule: TextRule, at: Int, length: Int) {
  require 0 <= at < 4, letter_count(rule, at + 1) == 1
  require letter_count(rule, 1)
      + letter_count(rule, 2)
      + letter_count(rule, 3)
      + letter_count(rule, 4)
    == 1
  require length >= 0
  decreases length
  claim texts_within(rule, length) == length / (at + 1) + 1

  if length > at { one_letter_is_counted(rule, at, length - at - 1) }
}

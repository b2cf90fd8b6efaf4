// Counts the different keys that a map can have. It can't have more entries than that.

part proofs/keys

import ../shapes { Alphabet, TextRule }
import ./bounds { Whole }
import ./outlines { Kind, Node, key_of }
import ./values { Value, are_same_key, is_in, is_of_kind, is_valid, is_within_limit, units_in }

// The most characters, bytes, items or entries that a node's value can have. That's its limit,
// unless it's a map that runs out of keys first. `longest_key` stands in for a key's missing limit.
pub fn capacity(nodes: [Node], limits: [Whole?], at: Size, longest_key: Whole? = none) -> Whole? {
  require at < nodes.size, limits.size == nodes.size
  claim if longest_key is none { is_capacity(nodes, limits, at, result) }

  key = key_of(nodes, nodes[at]) else return limits[at]
  keys = key_count(nodes[key].kind, limits[key] else longest_key) else return limits[at]
  min(limits[at] else keys, keys)
}

pub spec fn is_capacity(nodes: [Node], limits: [Whole?], at: Int, capacity: Whole?) -> Bool {
  if not 0 <= at < nodes.size or limits.size != nodes.size { return false }

  if key_of(nodes, nodes[at]) is some(key)
      and exact_key_count(nodes[key].kind, limits[key]) is some(keys)
      and keys <= Int.max_value() {
    capacity is some(most)
      and most == if limits[at] is some(limit) { min(limit, keys) } else { keys }
  } else {
    capacity == limits[at]
  }
}

// It's none if there's no end to them.
pub spec fn exact_key_count(kind: Kind, limit: Whole?) -> Int? {
  match kind {
    :integer(low, high) => max(high - low + 1, 0)
    :text(rule) => texts_within(rule, try limit)
    else => none
  }
}

// How many keys there are of a kind and a length limit, or none if that's more than the largest
// Int. No count limit could be that high, so such keys are as good as endless.
pub fn key_count(kind: Kind, limit: Whole?) -> Whole? {
  claim if exact_key_count(kind, limit) is some(keys) and keys <= Int.max_value() {
    result is some(count) and count == keys
  } else {
    result is none
  }

  match kind {
    :integer(low, high) => Whole.of(max(high - low + 1, 0))
    :text(rule) => text_count(rule, try limit)
    else => none
  }
}

// The shortest length that has room for this many different texts, or else the largest Int.
pub fn shortest_length(rule: TextRule, wanted: Whole) -> Whole {
  claim is_shortest(rule, wanted, result)

  var low: Whole = 0, high: Whole = Int.max_value()
  while low < high {
    middle = low + (high - low) / 2
    if (text_count(rule, middle) else wanted) >= wanted { high = middle } else { low = middle + 1 }
  }

  low
}

pub spec fn is_shortest(rule: TextRule, wanted: Int, length: Int) -> Bool {
  (texts_within(rule, length) >= wanted or length == Int.max_value())
    and (length == 0 or texts_within(rule, length - 1) < wanted)
}

// How many characters take 1, 2, 3 and 4 units of a text's length.
type Letters = [Size; 4]

fn letters_by_length(rule: TextRule) -> Letters {
  claim every at, count in result { count == letter_count(rule, at + 1) }

  by_size = letters_by_utf8_size(rule.alphabet)
  if rule.unit is :utf8_bytes { by_size } else { [by_size.sum(), 0, 0, 0] }
}

fn letters_by_utf8_size(alphabet: Alphabet) -> Letters {
  claim every at, count in result { count == count_of_size(codes_of(alphabet), at + 1) }

  match alphabet {
    :unicode => [128, 1920, 61_440, 1_048_576]
    :printable => [95, 1920, 61_440, 1_048_576]
    :ascii => [128, 0, 0, 0]
    :printable_ascii => [95, 0, 0, 0]
    :only(listed) => {
      characters = listed.char_list()
      var counts: Letters = [0; 4], seen = Set<Char>()
      for at, letter in characters {
        invariant every other: Char { seen.has(other) == characters[..at].has(other) }
        invariant every size in 1..5 {
          counts[size - 1] == count_of_size(distinct_codes(characters[..at]), size)
        }

        if seen.has(letter) { continue }
        seen.add(letter)
        counts[letter.utf8_size() - 1] += 1
      }

      counts
    }
  }
}

// A text is either empty, or a letter and then a text that fits in the length that's left.
fn text_count(rule: TextRule, max_length: Whole) -> Whole? {
  claim if result is some(count) {
    count == texts_within(rule, max_length)
  } else {
    texts_within(rule, max_length) > Int.max_value()
  }

  letters = letters_by_length(rule)

  // With two letters or more, the loop overflows within 256 passes. With one it might not end.
  if letters.sum() == 1 and letters.find(1) is some(at) {
    proof one_letter_is_counted(rule, at, max_length)
    return Whole.of(i128(max_length / (at + 1)) + 1)
  }

  // The counts for the last four lengths, longest first.
  var recent: [Whole; 4] = [0; 4]
  for length in 0..=max_length {
    invariant every at, count in recent { count == texts_within(rule, length - 1 - at) }

    var count = i128(1)
    for at in 0..4 { count += i128(letters[at]) * recent[at] }
    proof longer_has_more(rule, length, max_length)
    recent = [try Whole.of(count), recent[0], recent[1], recent[2]]
  }

  recent[0]
}

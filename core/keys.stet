// Counts the different keys that a map can have. It can't have more entries than that.

part proofs/keys

import ../shapes { Alphabet, TextRule }
import ./bounds { Whole }
import ./outlines { Kind }
import ./values { Value, are_same_key, is_in, is_of_kind, is_within_limit, units_in }

// How many keys there are of a kind and a length limit, or none if that's more than the largest
// Int. No count limit could be that high, so such keys are as good as endless.
pub fn key_count(kind: Kind, limit: Whole?) -> Whole? {
  claim never panics

  match kind {
    :integer(low, high) => Whole.of(high - low + 1)
    :text(rule) => text_count(letters_by_length(rule), try limit)
    else => none
  }
}

// How many characters take 1, 2, 3 and 4 units of a text's length.
type Letters = [Size; 4]

fn letters_by_length(rule: TextRule) -> Letters {
  claim every at, count in result {
    count == count_of_length(rule, codes_of(rule.alphabet), at + 1)
  }

  by_size = letters_by_utf8_size(rule.alphabet)
  if rule.unit is :utf8_bytes { by_size } else { [by_size.sum(), 0, 0, 0] }
}

fn letters_by_utf8_size(alphabet: Alphabet) -> Letters {
  claim every at, count in result { count == count_of_size(codes_of(alphabet), at + 1) }

  match alphabet {
    :unicode => [128, 1920, 61_440, 1_048_576]
    :printable => [95, 1920, 61_440, 1_048_576]
    :ascii => [128, 0, 0, 0]
    :printable_ascii => [95, 0, 0, 0]
    :only(listed) => {
      characters = listed.char_list()
      var counts: Letters = [0; 4], seen = Set<Char>()
      for at, letter in characters {
        invariant every other: Char { seen.has(other) == characters[..at].has(other) }
        invariant every size in 1..5 {
          counts[size - 1] == count_of_size(distinct_codes(characters[..at]), size)
        }

        if seen.has(letter) { continue }
        seen.add(letter)
        counts[letter.utf8_size() - 1] += 1
      }

      counts
    }
  }
}

// A text is either empty, or a letter and then a text that fits in the length that's left.
fn text_count(letters: Letters, max_length: Whole) -> Whole? {
  claim if result is some(count) { count == texts_within(letters, max_length) }

  // With two letters or more, the loop overflows within 256 passes. With one it might not end.
  if letters.sum() == 1 and letters.find(1) is some(at) {
    proof one_letter_is_counted(letters, at, max_length)
    return Whole.of(i128(max_length / (at + 1)) + 1)
  }

  // The counts for the last four lengths, longest first.
  var recent: [Whole; 4] = [0; 4]
  for length in 0..=max_length {
    invariant every at, count in recent { count == texts_within(letters, length - 1 - at) }

    var count = i128(1)
    for at in 0..4 { count += i128(letters[at]) * recent[at] }
    recent = [try Whole.of(count), recent[0], recent[1], recent[2]]
  }

  recent[0]
}

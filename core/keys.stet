// Counts the different keys that a map can have. It can't have more entries than that.

import ../shapes { Alphabet, TextRule }
import ./bounds { Whole }
import ./outlines { Kind }

// How many keys there are of a kind and a length limit, or none if that's more than the largest
// Int. No count limit could be that high, so such keys are as good as endless.
pub fn key_count(kind: Kind, limit: Whole?) -> Whole? {
  match kind {
    :integer(low, high) => Whole.of(high - low + 1)
    :text(rule) => text_count(letters_by_length(rule), try limit)
    else => none
  }
}

// How many characters take 1, 2, 3 and 4 units of a text's length.
type Letters = [Size; 4]

fn letters_by_length(rule: TextRule) -> Letters {
  by_size = letters_by_utf8_size(rule.alphabet)
  if rule.unit is :utf8_bytes { by_size } else { [by_size.sum(), 0, 0, 0] }
}

fn letters_by_utf8_size(alphabet: Alphabet) -> Letters {
  match alphabet {
    :unicode => [128, 1920, 61_440, 1_048_576]
    :printable => [95, 1920, 61_440, 1_048_576]
    :ascii => [128, 0, 0, 0]
    :printable_ascii => [95, 0, 0, 0]
    :only(listed) => {
      var counts: Letters = [0; 4]
      for letter in Set.of(listed.char_list()) { counts[letter.utf8_size() - 1] += 1 }
      counts
    }
  }
}

// A text is either empty, or a letter and then a text that fits in the length that's left.
fn text_count(letters: Letters, max_length: Whole) -> Whole? {
  // With two letters or more, the loop overflows within 256 passes. With one it might not end.
  if letters.sum() == 1 and letters.find(1) is some(at) {
    return Whole.of(i128(max_length / (at + 1)) + 1)
  }

  // The counts for the last four lengths, longest first.
  var recent: [Whole; 4] = [0; 4]
  for _ in 0..=max_length {
    var count = i128(1)
    for at in 0..4 { count += i128(letters[at]) * recent[at] }
    recent = [try Whole.of(count), recent[0], recent[1], recent[2]]
  }

  recent[0]
}

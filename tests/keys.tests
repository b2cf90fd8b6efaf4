// A slow model of a map's keys, which lists them one by one, or counts them length by length.

import ../core/keys
import ../shapes { Alphabet, Shape, TextRule, Unit, integer, text }
import ./encoders { Value }

// Returns `wanted` different keys, or all of them if there are fewer.
pub fn first_keys(shape: Shape, wanted: Int) -> List<Value> {
  match shape {
    :integer(low, high) => {
      List.filled_by(Int(min(high - low + 1, wanted)), at => Value.integer(low + at))
    }
    :text(rule, limit) => first_texts(rule, limit, wanted).map(key => Value.text(key))
    else => panic("a key is an integer or a text")
  }
}

fn first_texts(rule: TextRule, limit: Int?, wanted: Int) -> List<Text> {
  letters = first_letters(rule.alphabet, wanted)
  var texts: List<Text> = [""], at = 0
  while at < texts.size < wanted {
    for letter in letters {
      longer = "{texts[at]}{letter}"
      length = if rule.unit is :characters { longer.char_count() } else { longer.size }
      if texts.size == wanted or length > (limit else length) { break }
      texts.push(longer)
    }

    at += 1
  }

  texts.first_items(wanted)
}

// In order of code point, so the shortest in UTF-8 come first.
fn first_letters(alphabet: Alphabet, wanted: Int) -> List<Char> {
  if alphabet is :only(listed) { return Set.of(listed.char_list()).keys().sorted() }

  var letters = List<Char>()
  for code in 0..if alphabet is :ascii | :printable_ascii { 0x80 } else { 0x11_0000 } {
    if letters.size == wanted { break }
    if (code < 0x20 or code == 0x7f) and alphabet is :printable | :printable_ascii { continue }
    letters.push(Char.of(u32(code)) else continue)
  }

  letters
}

// How many keys there are, or none if that's more than the largest Int.
pub fn possible_keys(shape: Shape) -> Int? {
  if shape is :integer(low, high) { return Int.of(high - low + 1) }
  :text(rule, some(limit)) = shape else return none

  // `exactly[n]` is the number of texts whose length is n.
  var exactly: List<i128> = [1]
  for length in 1..=limit {
    var count = i128(0)
    for at, letters in letters_by_size(rule.alphabet) {
      rest = length - if rule.unit is :characters { 1 } else { at + 1 }
      if rest >= 0 { count += exactly[rest] * letters }
    }

    exactly.push(count)
    if exactly.sum() > Int.max_value() { return none }
  }

  Int(exactly.sum())
}

// How many letters have each size in UTF-8.
fn letters_by_size(alphabet: Alphabet) -> List<Int> {
  ascii = first_letters(alphabet, 128).count(letter => Int(letter) < 0x80)
  surrogates = 0xe000 - 0xd800
  match alphabet {
    :unicode | :printable => [
      ascii,
      0x800 - 0x80,
      0x1_0000 - 0x800 - surrogates,
      0x11_0000 - 0x1_0000,
    ]
    else => [1, 2, 3, 4].map(
      size => first_letters(alphabet, 128).count(letter => letter.utf8_size() == size)
    )
  }
}

fn counted(shape: Shape) -> Int? {
  match shape {
    :integer(low, high) => keys.key_count(:integer(low, high), none)
    :text(rule, limit) => keys.key_count(:text(rule), limit)
    else => panic("a key is an integer or a text")
  }
}

const alphabets: List<Alphabet> = [
  :unicode,
  :printable,
  :ascii,
  :printable_ascii,
  :only("aa"),
  :only("€"),
  :only("aba"),
  :only("aé€😀"),
  :only("é😀😁"),
]

test "keys are counted as they're listed" {
  most = 20_000
  (unit, alphabet) = (each(Unit.all), each(alphabets))
  for length in 0..14 {
    key = text(length, unit, alphabet)
    listed = first_keys(key, most)
    expect Set.of(listed.map(found => "{found}")).size == listed.size
    expect listed.size == min(counted(key) else most, most)
    expect counted(key) == possible_keys(key)
    if listed.size == most { break }
  }
}

test "every character of an alphabet is counted, at its own size" {
  set_time_limit(120s)
  alphabet = each(Alphabet.unicode, Alphabet.printable)
  letters = first_letters(alphabet, Int.max_value())
  expect counted(text(1, :characters, alphabet)) == 1 + letters.size
  expect counted(text(4, :utf8_bytes, alphabet)) == texts_within(letters, 4)
}

fn texts_within(letters: [Char], bytes: Int) -> Int {
  1 + [1, 2, 3, 4].filter(size => size <= bytes).sum(size => {
    letters.count(letter => letter.utf8_size() == size) * texts_within(letters, bytes - size)
  })
}

const largest = Int.max_value()

test "keys are counted up to the largest Int, and are endless beyond it" {
  expect counted(integer(7, 7)) == 1
  expect counted(integer(-3, 9)) == 13
  expect counted(integer(1, largest)) == largest
  expect counted(integer(0, largest)) is none
  expect counted(text(62, alphabet: :only("ab"))) == largest
  expect counted(text(63, alphabet: :only("ab"))) is none
  expect counted(text(largest, :utf8_bytes, :only("😀😁"))) is none
}

test "an alphabet of one letter has a key of each length" {
  expect counted(text(largest - 1, alphabet: :only("a"))) == largest
  expect counted(text(largest, :utf8_bytes, :only("€"))) == largest / 3 + 1
  expect counted(text(each(some(largest), none), alphabet: :only("a"))) is none
}

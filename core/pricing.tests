import ../costs { decimal, fixed, json, stepped, varint }
import ../shapes { Unit }

test "a decimal width is the number's printed length" (number: u64) {
  expect width_at(decimal(), number) == "{number}".size
  expect width_at(decimal(1), number) == "-{number}".size
}

test "widths change exactly at each power of their radix" {
  for digits in 1..20 {
    power = u64(10).pow(digits)
    expect (width_at(decimal(), power - 1), width_at(decimal(), power)) == (digits, digits + 1)
  }

  for groups in 1..10 {
    power = u64(1) << (7 * groups)
    expect (width_at(varint(), power - 1), width_at(varint(), power)) == (groups, groups + 1)
  }
}

test "steps may come in any order, and a width never shrinks" {
  width = stepped([(300, 1), (100, 3), (10, 2)])
  expect [u64(0), 10, 100, 300].map(number => width_at(width, number)) == [0, 2, 3, 3]
}

test "a prefix counts items or bytes, and bytes include the separators" {
  by_items = Frame { delimiters: 2, separator: 1, prefix: :item_count(varint()) }
  by_bytes = Frame { ..by_items, prefix: :byte_count(varint()) }
  expect framing<Bound>(by_items, :at_most(0), :at_most(0)) == :at_most(3)
  expect framing<Bound>(by_items, :at_most(3), :at_most(126)) == :at_most(5)
  expect framing<Bound>(by_bytes, :at_most(3), :at_most(125)) == :at_most(5)
  expect framing<Bound>(by_bytes, :at_most(3), :at_most(126)) == :at_most(6)
}

test "a prefix in front of an overflow has its full width" {
  expect framing<Bound>(Frame { prefix: :byte_count(varint()) }, :at_most(1), :overflow)
    == :at_most(10)
  expect framed<Bound>(Frame { prefix: :byte_count(fixed(4)) }, :at_most(1), :overflow) == :overflow
}

test "base64 pads its last group" {
  expect encoded_bytes<Bound>(json(), :at_most(3)) == :at_most(4)
  expect encoded_bytes<Bound>(json(), :at_most(4)) == :at_most(8)
  expect encoded_bytes<Bound>(json(), :at_most(Int.max_value())) == :overflow
}

fn rate(unit: Unit, take alphabet: Alphabet) -> Whole {
  escapes = Map<Char, Whole>.of_pairs([('\n', 6), ('"', 2), ('é', 9)])
  text_rate(Escaping { escapes }, TextRule { unit, alphabet })
}

test rate {
  :characters, :unicode         => 9
  :utf8_bytes, :unicode         => 6
  :utf8_bytes, :printable       => 5
  :characters, :ascii           => 6
  :characters, :printable_ascii => 2
  :characters, :only("0123")    => 1
  :characters, :only("a€")      => 3
  :utf8_bytes, :only("a€")      => 1
}

import recordsize { Bound, Schema }
import ../costs
import ../shapes {
  Definition, Nesting, Shape, boolean, bytes, case, define, field, integer, list, map, named,
  nesting, null, optional, record, text, variant,
}

fn worst_of(definitions: [Definition], nestings: [Nesting] = []) -> (Bound, Bound) {
  report = recordsize.analyze(Schema.new(definitions, nestings), costs.json())
  (report.size, report.depth)
}

fn worst(shape: Shape) -> (Bound, Bound) { worst_of([define("T", shape)]) }

// The size of a record that's written out by hand, and its depth.
fn like(largest: Str, depth: Size) -> (Bound, Bound) { (:at_most(largest.size), :at_most(depth)) }

test "the bound is the size of the largest record in JSON" {
  expect worst(integer(-5, 100)) == like("100", 0)
  expect worst(integer()) == like("-9223372036854775808", 0)
  expect worst(text(2)) == like(`"\u0000\u0000"`, 0)
  expect worst(text(2, alphabet: :printable)) == like(`"😀😀"`, 0)
  expect worst(bytes(4)) == like(`"AAAAAA=="`, 0)
  expect worst(optional(integer(0, 9))) == like("null", 0)
  expect worst(list(list(boolean(), 2), 2)) == like("[[false,false],[false,false]]", 2)
  expect worst(map(integer(10, 99), null(), 2)) == like(`{"10":null,"11":null}`, 1)
  expect worst(record([field(`a"`, null()), field("é", record([]))]))
    == like(`{"a\"":null,"é":{}}`, 2)
}

// These are too large to build, so their sizes are worked out by hand.
test "a limit counts in full, however large it is" {
  count = (1 << each(0..58)) + 1
  expect worst(text(count)).0 == :at_most(2 + 6 * count)
  expect worst(bytes(3 * count)).0 == :at_most(2 + 4 * count)
  expect worst(list(null(), count)).0 == :at_most(1 + "null,".size * count)
  expect worst(map(integer(), null(), count)).0
    == :at_most(1 + `"-9223372036854775808":null,`.size * count)
}

test "a map has no more entries than it has keys" {
  limit = each(some(3), some(1000), none)
  expect worst(map(integer(7, 9), null(), limit)) == like(`{"7":null,"8":null,"9":null}`, 1)
  expect worst(map(text(0), null(), limit)) == like(`{"":null}`, 1)

  // The empty key is counted at the size of the others.
  expect worst(map(text(1, alphabet: :only("ab")), null(), limit))
    == like(`{"?":null,"a":null,"b":null}`, 1)
  expect worst(map(integer(1, Int.max_value()), null())).0 == :overflow
}

test "escapes don't touch a map's integer keys, so their quotes have to allow for them" {
  schema = Schema.new([define("T", map(integer(-9, -1), null(), 1))])
  var model = costs.json()
  model.escaping.escapes['-'] = 6
  expect recordsize.analyze(schema, model).size == :at_most(11)

  model.integer_key_quotes = 7
  expect recordsize.analyze(schema, model).size == :at_most(`{"\u002d1":null}`.size)
}

test "the largest case and the deepest one may differ" {
  choice = variant([case("a_very_long_name"), case("x", list(null(), 1))])
  expect worst(choice) == like(`"a_very_long_name"`, 2)
}

test "a missing limit leaves the size unbounded, but not the depth" {
  expect worst(list(each(text(), bytes(), list(null(), none)), 3)).0 == :unbounded
  expect worst(list(list(text()))) == (:unbounded, :at_most(2))
}

test "what's inside a list that has to be empty doesn't count" {
  expect worst(list(list(text()), 0)) == like("[]", 1)
  expect worst(list(named("T"), 0)) == like("[]", 1)
}

const tree = define("Tree", list(named("Tree"), 2))

test "recursion goes as deep as its nesting limit" {
  expect worst_of([tree], [nesting(["Tree"], 1)]) == like("[]", 1)
  expect worst_of([tree], [nesting(["Tree"], 3)]) == like("[[[],[]],[[],[]]]", 3)
  expect worst_of([tree]) == (:unbounded, :unbounded)
}

test "a limit on one type bounds a recursion through several, and doesn't count the others" {
  types = [define("A", list(named("B"), 1)), define("B", record([field("a", named("A"))]))]
  expect worst_of(types, [nesting(["A"], 2)]) == like(`[{"a":[]}]`, 3)
  expect worst_of(types, [nesting(["B"], 2)]) == like(`[{"a":[{"a":[]}]}]`, 5)
  expect worst_of(types, [nesting(["A", "B"], 4)]) == like(`[{"a":[]}]`, 3)
}

test "a size beyond an Int is an overflow, and fits no budget" {
  // A tree of n levels has 5 * 2^(n - 1) - 3 bytes.
  expect worst_of([tree], [nesting(["Tree"], 61)]).0 == :at_most(5 * (1 << 60) - 3)
  expect worst_of([tree], [nesting(["Tree"], 62)]) == (:overflow, :at_most(62))

  huge = Schema.new([define("T", list(list(integer(0, 9), 1 << 31), 1 << 32))])
  expect not recordsize.analyze(huge, costs.json()).fits(Int.max_value())
}

test "a type that's used many times is only measured once" {
  var types = List<Definition>()
  for level in 0..200 {
    types.push(define("T{level}", variant([
      case("a", named("T{level + 1}")),
      case("b", named("T{level + 1}")),
    ])))
  }

  types.push(define("T200", null()))
  expect worst_of(types) == (:at_most(200 * `{"a":}`.size + 4), :at_most(200))
}

test "a case that can never be completed doesn't count" {
  endless = define("Endless", record([field("note", text()), field("next", named("Endless"))]))
  expect worst_of([define("T", optional(named("Endless"))), endless]) == like("null", 0)
  expect Schema.new([endless]) fails :no_valid_record
}

expect Schema.new([define("T", named("T"))]) fails :no_valid_record
expect Schema.new([tree], [nesting(["Tree"], 0)]) fails :no_valid_record
expect Schema.new([tree], [nesting(["Trie"], 3)]) fails :unknown_nested_type("Trie")

test "a very deep recursion needs no deep stack" {
  set_time_limit(120s)
  chain = Schema.new([define("T", list(named("T"), 1))], [nesting(["T"], 100_000)])
  report = recordsize.analyze(chain, costs.json())
  expect (report.size, report.depth) == (:at_most(200_000), :at_most(100_000))
}

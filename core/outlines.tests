import ../shapes {
  bytes, case, define, field, float, integer, list, map, named, optional, record, text, variant,
}

fn limits_of(definitions: [Definition]) -> List<(Text, Whole?)> {
  outline = Outline.new(definitions)
  var found = List<(Text, Whole?)>()
  for at, node in outline.nodes {
    if node.kind.takes_limit() { found.push((node.path, outline.limits[at])) }
  }

  found.sorted_by(pair => pair.0[..])
}

test "each limit has a path that starts at its definition" {
  order = record([
    field("tags", optional(list(text(8), 3))),
    field("extras", map(text(5), bytes())),
    field("payment", variant([case("cash"), case("card", named("Card"))])),
  ])

  expect limits_of([define("Order", order), define("Card", text(19))]) == [
    ("Card", 19),
    ("Order.extras", none),
    ("Order.extras[]", none),
    ("Order.extras[key]", 5),
    ("Order.tags", 3),
    ("Order.tags[]", 8),
  ]
}

test "names that look like paths don't collide with them" {
  inner = record([field("b", text(1))])
  outer =
    record([field("a", inner), field("a.b", text(2)), field(`"a.b"`, text(3)), field("", text(4))])
  expect limits_of([define("T", outer), define("T.a.b", text(5))])
    == [(`"T.a.b"`, 5), (`T.""`, 4), (`T."\"a.b\""`, 3), (`T."a.b"`, 2), ("T.a.b", 1)]
}

// Every name of up to `length` characters, from those that mean something in a path.
fn awkward_names(length: Size) -> List<Text> {
  var names: List<Text> = [""]
  for _ in 0..length {
    names = [""] + names.flat_map(name => `a.[]"\`.chars.map(character => "{name}{character}"))
  }

  names
}

fn fields_of(names: [Text], shape: Shape) -> Shape { record(names.map(name => field(name, shape))) }

test "no two limits share a path, whatever the names are" {
  set_time_limit(120s)

  // If names weren't quoted, a long one could spell the path of something inside a short one.
  nested = fields_of(awkward_names(1), list(text()))
  inner = each(map(text(), text()), record([field("]", text()), field("a", nested)]))
  names = awkward_names(4) + ["a[key]"]
  as_types = names.map(name => define(name, inner))
  paths = limits_of(as_types + [define("T", fields_of(names, inner))]).map(pair => pair.0)
  expect Set.of(paths).size == paths.size
}

fn refusal(shape: Shape) -> Text {
  _ = Outline.new([define("T", shape)]) catch e { return "{e}" }
  "accepted"
}

test refusal {
  record([field("a", float()), field("a", text())]) => "T.a is declared twice"
  variant([case("a"), case("a", float())])          => "T.a is declared twice"
  list(named("U"))                                  => "T[] refers to U, which isn't defined"
  integer(1, 0)                                     => "T has a minimum above its maximum"
  integer(1, 1)                                     => "accepted"
  text(alphabet: :only(""))                         => "T has an alphabet with no characters"
  map(list(text()), float())                        => "T[key] has to be a text or an integer"
  map(integer(), float())                           => "accepted"
}

expect Outline.new([]) fails :no_definitions
expect Outline.new([define("T", float()), define("T", text())]) fails :duplicate("T")

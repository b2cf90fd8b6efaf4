import ../shapes { define, field, float, list, named, nesting, record, text }

fn tagged() -> Schema {
  Schema.new([define("T", record([field("tags", list(text(), 3)), field("weight", float())]))])
}

expect tagged().limits()
  == [Limit { path: "T.tags", max: 3 }, Limit { path: "T.tags[]", max: none }]

test "a limit can be set or removed by its path" {
  changed = tagged().with_limit("T.tags[]", 8)?.with_limit("T.tags", none) else panic("both exist")
  expect changed.limits().map(limit => limit.max) == [none, 8]
  expect tagged().with_limit(each("T.weight", "T", "tags"), 8) is none
}

fn thread_error(limit: Nesting, max_states: Whole?) -> Text {
  comment = record([field("body", text(100)), field("replies", list(named("Comment"), 10))])
  _ = Schema.new([define("Comment", comment)], [limit], max_states) catch e { return "{e}" }
  "accepted"
}

test "a schema that's refused for its nesting limit says why" {
  expect thread_error(nesting(["Comment"], 1_000_000), 1000)
    == "the schema unrolls to more than max_states (1000): lower or share its nesting limits"
  expect thread_error(nesting(["Reply"], 8), none)
    == "a nesting limit names Reply, which isn't defined"
  expect thread_error(nesting(["Comment"], 0), none)
    == "no finite record fits the schema within its nesting limits"
}

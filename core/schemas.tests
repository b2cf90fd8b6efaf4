import ../shapes { define, field, float, list, record, text }

fn tagged() -> Schema {
  Schema.new([define("T", record([field("tags", list(text(), 3)), field("weight", float())]))])
}

expect tagged().limits()
  == [Limit { path: "T.tags", max: 3 }, Limit { path: "T.tags[]", max: none }]

test "a limit can be set or removed by its path" {
  changed = tagged().with_limit("T.tags[]", 8)?.with_limit("T.tags", none) else panic("both exist")
  expect changed.limits().map(limit => limit.max) == [none, 8]
  expect tagged().with_limit(each("T.weight", "T", "tags"), 8) is none
}

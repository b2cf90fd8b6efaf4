// The ranking of a record whose size overflows.

import recordsize { Bound, Report, Schema, Share }
import ../costs { CostModel, Frame }
import ../shapes {
  Definition, Nesting, bytes, case, define, field, list, map, named, nesting, record, text, variant,
}

fn report_on(definitions: [Definition], nestings: [Nesting] = []) -> Report {
  recordsize.analyze(Schema.new(definitions, nestings), costs.json())
}

fn share(path: Str, bytes: Bound, occurrences: Bound) -> Share {
  Share { path, bytes, occurrences }
}

test "of two cases that overflow, the larger is ranked, whichever is declared first" {
  array = case("array", list(named("Value"), 10))
  object = case("object", map(text(64), named("Value"), 1000))
  (first, second) = each((array, object), (object, array))
  value = variant([case("text", text(100)), first, second])
  report = report_on([define("Value", value)], [nesting(["Value"], 7)])
  expect (report.size, report.depth) == (:overflow, :at_most(14))
  expect report.ranking == [
    share("Value.object[key]", :overflow, :at_most(1_001_001_001_001_001_000)),
    share("Value.text", :overflow, :at_most(1_000_000_000_000_000_000)),
    share("Value.object", :at_most(2_014_014_014_014_014_012), :at_most(1_001_001_001_001_001)),
  ]
}

// A thread of comments or a tree of folders.
fn event(comment_levels: Size, folder_levels: Size) -> Report {
  types = [
    define("Event", variant([case("thread", named("Comment")), case("tree", named("Folder"))])),
    define("Comment", record([
      field("body", text(100)),
      field("replies", list(named("Comment"), 10)),
    ])),
    define("Folder", record([
      field("name", text(255)),
      field("children", list(named("Folder"), 1000)),
    ])),
  ]

  report_on(types, [nesting(["Comment"], comment_levels), nesting(["Folder"], folder_levels)])
}

test "the fields that are most responsible are ranked" {
  expect event(20, 20).ranking == [
    share("Folder", :overflow, :overflow),
    share("Folder.children", :overflow, :overflow),
    share("Folder.name", :overflow, :overflow),
    share("Event.tree", :at_most(9), :at_most(1)),
  ]
}

test "a prefix in front of an overflow is as wide as the real size needs" {
  // The items take 2^63 bytes, so they don't reach the last step.
  prefix = costs.stepped([(0, 1), (1 << 63, 5), ((1 << 63) + 1, 9)])
  model = CostModel { ..costs.cbor(), bytes: Frame {}, list: Frame { prefix: :byte_count(prefix) } }
  expect recordsize.analyze(Schema.new([define("T", list(bytes(1 << 62), 2))]), model).ranking
    == [share("T[]", :overflow, :at_most(2)), share("T", :at_most(5), :at_most(1))]
}

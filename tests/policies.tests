// Savings and policies, on cases that were worked out by hand. All of them are in JSON.

import recordsize { Need, Schema, need }
import ../costs { Whole }
import ../shapes { bytes, define, field, list, record, text }

// The changes as they're printed and then the bound, or else the refusal.
fn proposed(schema: Schema, budget: Whole, needs: [Need]) -> List<Text> {
  proposal = recordsize.propose(schema, costs.json(), budget, needs) catch refusal {
    return ["{refusal}"]
  }

  size = recordsize.analyze(proposal.schema, costs.json()).size
  proposal.changes.map(change => "{change}") + ["{size} bytes"]
}

fn post() -> Schema {
  Schema.new([define("Post", record([field("title", text(80)), field("tags", list(text(20)))]))])
}

// Savings

test "each change says what it saves" {
  expect proposed(post(), 1024, [need("Post.title", 60)]) == [
    "Post.tags: no limit -> 10 (its saving is unbounded)",
    "Post.tags[]: 20 -> 10 (saves 600)",
    "Post.title: 80 -> 62 (saves 108)",
    "1,023 bytes",
  ]
}

test "a saving overflows if the bound would" {
  huge = Schema.new([define("T", text(Int.max_value()))])
  expect proposed(huge, 62, [])
    == ["T: 9,223,372,036,854,775,807 -> 10 (its saving overflows)", "62 bytes"]
}

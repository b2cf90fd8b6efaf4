// What each change saves, on cases that were worked out by hand.

import recordsize { Schema, need }
import ../shapes { define, text }
import ./examples { post, proposed_in_json }

test "each change says what it saves" {
  expect proposed_in_json(post(), 1024, [need("Post.title", 60)]) == [
    "Post.tags: no limit -> 10 (its saving is unbounded)",
    "Post.tags[]: 20 -> 10 (saves 600)",
    "Post.title: 80 -> 62 (saves 108)",
    "1,023 bytes",
  ]
}

test "a saving overflows if the bound would" {
  huge = Schema.new([define("T", text(Int.max_value()))])
  expect proposed_in_json(huge, 62, [])
    == ["T: 9,223,372,036,854,775,807 -> 10 (its saving overflows)", "62 bytes"]
}

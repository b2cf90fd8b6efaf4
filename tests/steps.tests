// A policy's steps, on cases that were worked out by hand.

import recordsize { Policy, Schema, need, round_steps }
import ../costs { Whole }
import ../shapes { boolean, define, integer, map, text }
import ./examples { post, proposed_in_json, round }

fn with_steps(take steps: List<Whole>) -> Policy { Policy { steps } }

test "the round steps go as far as an Int does" {
  expect round_steps().first_items(7) == [1, 2, 5, 10, 20, 50, 100]
  expect round_steps().size == 57 and round_steps().last() == 5_000_000_000_000_000_000
}

test "a changed limit is a step or its need" {
  expect proposed_in_json(post(), 1024, [need("Post.title", 60)], round()) == [
    "Post.tags: no limit -> 10 (its saving is unbounded)",
    "Post.tags[]: 20 -> 10 (saves 600)",
    "Post.title: 80 -> 60 (saves 120)",
    "1,011 bytes",
  ]
}

test "a missing limit stops at the highest step, and the others needn't be steps" {
  expect proposed_in_json(post(), 100_000, [], with_steps([64, 16, 32, 16]))
    == ["Post.tags: no limit -> 64 (its saving is unbounded)", "8,373 bytes"]
}

test "a missing limit only passes the highest step for its need" {
  expect proposed_in_json(post(), 100_000, [need("Post.tags", 70)], with_steps([64, 100_001]))
    == ["Post.tags: no limit -> 70 (its saving is unbounded)", "9,111 bytes"]
}

test "with an empty list of steps, a limit is unchanged or at its minimum" {
  expect proposed_in_json(post(), 1024, [need("Post.title", 60)], with_steps([]))
    == ["Post.tags: no limit -> 1 (its saving is unbounded)", "624 bytes"]
}

test "a step of 0 doesn't empty a field" {
  expect proposed_in_json(Schema.new([define("T", text(9))]), 20, [], with_steps([0]))
    == ["T: 9 -> 1 (saves 48)", "8 bytes"]
}

test "keys stay long enough for a map's need, even if that isn't a step" {
  flags = Schema.new([define("T", map(text(8, alphabet: :only("0123456789")), boolean()))])
  expect proposed_in_json(flags, 2500, [need("T", 200)], round())
    == ["T: no limit -> 200 (saves 10,932)", "T[key]: 8 -> 3 (saves 1,000)", "2,401 bytes"]
}

test "a map whose keys run out within the budget gets no step" {
  notes = Schema.new([define("T", map(integer(0, 9), text(100)))])
  expect proposed_in_json(notes, 3500, [need("T[]", 50)], round())
    == ["T[]: 100 -> 50 (saves 3,000)", "3,071 bytes"]
}

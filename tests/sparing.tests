// A policy's allowance, on cases that were worked out by hand.

import recordsize { Policy, Schema, need }
import ../costs { Whole }
import ../shapes { define, field, integer, map, record, text }
import ./examples { order, proposed_in_json, round }

fn order_in(budget: Whole, allowance: Whole) -> List<Text> {
  proposed_in_json(order(), budget, [need("Order.lines", 50)], Policy { allowance })
}

test "a limit is spared once the allowance covers its saving" {
  expect order_in(6000, each(0, 215)) == [
    "Order.lines[]: 200 -> 18 (saves 54,600)",
    "Order.note: 100 -> 64 (saves 216)",
    "5,999 bytes",
  ]

  expect order_in(6000, 216) == ["Order.lines[]: 200 -> 17 (saves 54,900)", "5,915 bytes"]
}

test "a limit isn't spared if the minimums would no longer fit" {
  expect order_in(700, 0) == [
    "Order.id: 36 -> 35 (saves 1)",
    "Order.lines[]: 200 -> 1 (saves 59,700)",
    "Order.note: 100 -> 31 (saves 414)",
    "700 bytes",
  ]

  expect order_in(700, each(1000, Int.max_value()))
    == ["Order.lines[]: 200 -> 1 (saves 59,700)", "Order.note: 100 -> 30 (saves 420)", "695 bytes"]
}

test "equal savings are spared in order of path, and use up the allowance" {
  twins = record([field("b", text(12)), field("a", text(12)), field("c", text(99))])
  expect proposed_in_json(Schema.new([define("T", twins)]), 202, [], Policy { allowance: 23 })
    == ["T.b: 12 -> 9 (saves 18)", "T.c: 99 -> 9 (saves 540)", "202 bytes"]
}

test "a limit that was missing is never spared" {
  flags = Schema.new([define("T", map(integer(0, 9), text(1)))])
  expect proposed_in_json(flags, 120, [], Policy { allowance: 1000 })
    == ["T: no limit -> 9 (saves 13)", "118 bytes"]
}

test "sparing works from the savings that the steps give" {
  needs = [need("Order.lines", 50)]
  expect proposed_in_json(order(), 3700, needs, Policy { ..round(), allowance: 299 }) == [
    "Order.lines[]: 200 -> 10 (saves 57,000)",
    "Order.note: 100 -> 50 (saves 300)",
    "3,515 bytes",
  ]

  expect proposed_in_json(order(), 3700, needs, Policy { ..round(), allowance: 300 })
    == ["Order.lines[]: 200 -> 5 (saves 58,500)", "2,315 bytes"]
}

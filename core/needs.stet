// Checks that a schema can give a designer the lengths and counts that they need.

import ./bounds { Whole }
import ./keys { capacity }
import ./policies { Need }
import ./promises { allows, meets }
import ./refusals { Refusal }
import ./schemas { Schema }

pub fn check_need(schema: Schema, need: Need) fails Refusal {
  claim succeeds == meets(schema, need)
  claim if fails { fails :unknown_path(_) | :need_above_limit(_, _) }

  var is_known = false
  for at, node in schema.layout.nodes {
    if not node.has_limit_at(need.path) { continue }
    if most_allowed(schema, at) is some(most) and most < need.minimum {
      fail :need_above_limit(need.path, most)
    }

    is_known = true
  }

  if not is_known { fail :unknown_path(need.path) }
}

// The largest need that a node can meet. A key with no limit has endless values, but a proposal has
// to give it one, and no limit is above the largest Int.
fn most_allowed(schema: Schema, at: Size) -> Whole? {
  require at < schema.node_limits.size
  claim every count: Whole { allows(schema, at, count) == (count <= (result else count)) }

  capacity(schema.layout.nodes, schema.node_limits, at, longest_key: Int.max_value())
}

// The path of the first need above 0 that a valid record could use, but can't with fewer levels.
pub fn need_out_of_reach(schema: Schema, shallowest: Schema, needs: [Need]) -> Text? {
  claim if identical(shallowest, schema) { result is none }

  if shallowest.max_levels() == schema.max_levels() { return none }

  (before, after) = (schema.limits_that_matter(), shallowest.limits_that_matter())
  for need in needs {
    if need.minimum == 0 { continue }

    for at, node in schema.layout.nodes {
      if before[at] and not after[at] and node.has_limit_at(need.path) { return need.path }
    }
  }

  none
}

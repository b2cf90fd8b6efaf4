part of ranges

pub spec fn Range.has(self, value: Int, steps: Steps) -> Bool {
  value == @floor
    or value == @ceiling
    or (@floor < value < @ceiling and (@limit is :nesting(_) or steps.has(value)))
}

pub spec fn is_node_range(
  range: Range,
  schema: Schema,
  highest: Int,
  needs: [Need],
  implied: [Need],
) -> Bool {
  :node(at) = range.limit else return false
  if at >= schema.node_limits.size { return false }

  (node, limit) = (schema.layout.nodes[at], schema.node_limits[at])
  is_allowed(range, node, limit, needs + implied)
    and keeps_room(node, limit, range.floor, needs)
    and is_called_for(schema.layout.nodes, needs, node, range.floor)
    and (limit is not none or range.ceiling == max(highest, range.floor))
}

pub spec fn is_nesting_range(range: Range, schema: Schema, shallowest: Schema) -> Bool {
  range.limit is :nesting(at)
    and at < schema.layout.nestings.size
    and at < shallowest.layout.nestings.size
    and range.floor == shallowest.layout.nestings[at].max_levels
    and range.ceiling == schema.layout.nestings[at].max_levels
}

// Nothing in the range is looser than the old limit, or breaks a need that the old limit met.
spec fn is_allowed(range: Range, node: Node, limit: Whole?, needs: [Need]) -> Bool {
  (limit is none or limit == range.ceiling) and every need in needs {
    not is_about(need, node)
      or range.floor >= need.minimum
      or (limit is some(was) and was < need.minimum)
  }
}

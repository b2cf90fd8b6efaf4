part of search

spec fn Range.has(self, value: Int, steps: Steps) -> Bool {
  value == @floor or value == @ceiling or (@floor < value < @ceiling and steps.has(value))
}

spec fn Search.is_ready(self) -> Bool {
  @ranges.size == @schema.node_limits.size and is_no_deeper(@schema, @shallowest)
}

// Each of a schema's limits is either as it was, or in its range.
spec fn Search.offers(self, schema: Schema) -> Bool {
  @is_ready()
    and is_no_deeper(@schema, schema)
    and is_no_deeper(schema, @shallowest)
    and every at, limit in schema.node_limits {
      limit == @schema.node_limits[at]
        or (@ranges[at] is some(range) and limit is some(value) and range.has(value, @steps))
    }
}

spec fn Search.could_propose(self, schema: Schema) -> Bool {
  @offers(schema) and always_fits(schema, @model, @budget)
}

// Nothing in the range is looser than the old limit, or breaks a need that the old limit met.
spec fn is_allowed(range: Range, node: Node, limit: Whole?, needs: [Need]) -> Bool {
  (limit is none or limit == range.ceiling) and every need in needs {
    not is_about(need, node)
      or range.floor >= need.minimum
      or (limit is some(was) and was < need.minimum)
  }
}

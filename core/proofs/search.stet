part of search

pub spec fn Search.is_ready(self) -> Bool {
  is_no_deeper(@schema, @shallowest) and every range in @ranges {
    range.limit is :node(_) or is_nesting_range(range, @schema, @shallowest)
  }
}

// It's the same search, except that it may move fewer limits.
pub spec fn Search.is_part_of(self, whole: Search) -> Bool {
  identical(self, Search { ..whole, ranges: @ranges })
    and every range in @ranges { whole.ranges.has(range) }
}

// Each of a schema's limits is either as it was, or in its range.
spec fn Search.offers(self, schema: Schema) -> Bool {
  @is_ready()
    and is_no_deeper(@schema, schema)
    and is_no_deeper(schema, @shallowest)
    and @offers_limits(schema.node_limits)
}

spec fn Search.offers_limits(self, node_limits: [Whole?]) -> Bool {
  node_limits.size == @schema.node_limits.size and every at, limit in node_limits {
    limit == @schema.node_limits[at]
      or (limit is some(value) and any range in @ranges {
        range.limit is :node(node) and node == at and range.has(value, @steps)
      })
  }
}

spec fn Search.could_propose(self, schema: Schema) -> Bool {
  @offers(schema) and always_fits(schema, @model, @budget)
}

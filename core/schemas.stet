// A schema that has been checked and unrolled, and is ready to be measured under any cost model.

import graph { Graph }
import ../costs { CostModel }
import ../shapes { Definition, Nesting }
import ./bounds { Whole }
import ./keys { capacity, is_capacity, value_is_within_capacity }
import ./outlines { Outline, is_outline_of }
import ./schema_errors { SchemaError }
import ./unrolling { Layout }
import ./values { Value, depth_of, has_limit, is_limited_at, is_valid, levels_of, size_of }

pub type Schema {
  // Shared by the schemas that differ from this one only in their limits.
  internal layout: Frozen<Layout>,
  // Each node's length or count limit.
  internal node_limits: List<Whole?>,
} where node_limits.size == layout.nodes.size, layout.is_possible[0]

// The maximum length or count at a path, or none if it has no maximum.
pub data Limit { path: Text, max: Whole? }

// The first definition is the record that's measured. Time and memory grow with the nesting limits,
// so pass `max_states` if those come from someone that you don't trust.
pub fn Schema.new(
  definitions: [Definition],
  nestings: [Nesting] = [],
  max_states: Whole? = none,
) -> Schema fails SchemaError {
  claim if succeeds { result.describes(definitions, nestings) }

  Outline { nodes, limits } = Outline.new(definitions)
  defined = Set.of(definitions.map(definition => definition.name))
  for nesting in nestings {
    for name in nesting.types {
      if not defined.has(name) { fail :unknown_nested_type(name) }
    }
  }

  layout = Layout.new(nodes, copy nestings, max_states)
  if not layout.is_possible[0] { fail :no_valid_record }

  Schema { layout: Frozen.of(layout), node_limits: limits }
}

// Lists every text, bytes, list and map, by path.
pub fn Schema.limits(self) -> List<Limit> {
  claim every at, node in @layout.nodes {
    if has_limit(node.kind) {
      any limit in result { @is_limit_of(at, limit) }
    }
  }

  claim every limit in result {
    any at in 0..@node_limits.size { @is_limit_of(at, limit) }
  }

  var limits = List<Limit>()
  for at, node in @layout.nodes {
    if node.kind.takes_limit() {
      limits.push(Limit { path: node.path, max: @node_limits[at] })
    }
  }

  limits.sorted_by(limit => limit.path[..])
}

// Returns a schema with one limit set or removed, or none if `limits` doesn't list the path.
pub fn Schema.with_limit(self, path: Str, max: Whole?) -> Schema? {
  claim (result is not none) == any node in @layout.nodes { is_limited_at(node, path) }

  // The limit at that path is now `max`, and nothing else has changed.
  claim if result is some(changed) {
    any at, node in @layout.nodes {
      is_limited_at(node, path)
        and changed.node_limits == @node_limits.with_item_at(at, max)
        and identical(changed, Schema { ..self, node_limits: changed.node_limits })
    }
  }

  @with_limit_at(try @layout.nodes.find_where(node => node.has_limit_at(path)), max)
}

internal fn Schema.with_limit_at(self, at: Size, max: Whole?) -> Schema {
  var changed = copy self
  changed.node_limits[at] = max
  changed
}

// Returns a schema with another number of levels for each nesting limit, or none if that leaves no
// valid record. It's only unrolled again if one of them differs.
internal fn Schema.with_levels(take self, levels: [Whole]) -> Schema? {
  require levels.size == @layout.nestings.size
  claim if result is some(changed) {
    changed.layout.nodes == (old self).layout.nodes
      and changed.node_limits == (old self).node_limits
      and changed.layout.nestings.size == levels.size
      and every at, nesting in changed.layout.nestings {
        nesting.types == (old self).layout.nestings[at].types and nesting.max_levels == levels[at]
      }
  }

  if levels == @max_levels() { return self }

  nestings =
    List.filled_by(levels.size, at => Nesting { ..@layout.nestings[at], max_levels: levels[at] })
  layout = Layout.new(copy @layout.nodes, nestings, none) catch _ {
    panic("only max_states can refuse a layout")
  }

  if not layout.is_possible[0] { return none }
  Schema { layout: Frozen.of(layout), node_limits: @node_limits }
}

internal fn Schema.with_levels_at(take self, at: Size, max_levels: Whole) -> Schema? {
  var levels = @max_levels()
  levels[at] = max_levels
  @with_levels(levels)
}

internal fn Schema.max_levels(self) -> List<Whole> {
  @layout.nestings.map(limit => limit.max_levels)
}

// Lowers each map's count to the number of keys that it can have. Measure this schema, and not the
// one that's stated.
internal fn Schema.capped(self) -> Schema {
  claim identical(result.layout, @layout)
  claim every record: Value {
    if @accepts(record) { result.accepts(record) }
  }

  capacities = List.filled_by(@node_limits.size, at => capacity(@layout.nodes, @node_limits, at))
  prove every record: Value {
    if @accepts(record) { is_valid(@layout.nodes, capacities, record) }
  } by {
    value_is_within_capacity(@layout.nodes, @node_limits, capacities, record)
  }

  Schema { ..self, node_limits: capacities }
}

internal fn Schema.limit_of(self, state: Size) -> Whole? {
  @node_limits[@layout.states[state].node]
}

// The children that a valid value of this state can really hold.
internal fn Schema.live_children(self, state: Size) -> List<Size> {
  if not @layout.is_possible[state] or @limit_of(state) == 0 { return [] }

  var live = copy @layout.children_of(state)
  live.retain(child => @layout.is_possible[child])
  live
}

// Whether a valid value of this state can have something that its length or count limit counts.
internal fn Schema.can_fill(self, state: Size) -> Bool {
  kind = @layout.node_of(state).kind
  if kind.makeup() is :repeated { not @live_children(state).is_empty() } else { kind.takes_limit() }
}

// Whether some valid record has a character, a byte or an item that each node's limit counts.
internal fn Schema.limits_that_matter(self) -> List<Bool> {
  var matters = List.filled(@node_limits.size, false)
  for state in @reachable_states() {
    if @can_fill(state) { matters[@layout.states[state].node] = true }
  }

  matters
}

internal fn Schema.live_graph(self) -> Graph {
  Graph.filled_by(@layout.states.size, (edit edges, state) => {
    for child in @live_children(state) { edges.add(child) }
  })
}

// The states that some valid record has a value of, with children before their parents unless a
// record can go around them.
internal fn Schema.reachable_states(self) -> List<u32> {
  // allow(slow-guard): it only checks the one starting state.
  @live_graph().postorder([0])
}

// All the states, with live children before their parents unless a record can go around them.
internal fn Schema.live_order(self) -> List<u32> {
  // allow(slow-guard): the search visits every state anyway.
  @live_graph().postorder(List.filled_by(@layout.states.size, state => state))
}

// Whether this schema has exactly these definitions and nesting limits.
pub spec fn Schema.describes(self, definitions: [Definition], nestings: [Nesting]) -> Bool {
  is_outline_of(@layout.nodes, @node_limits, definitions) and @layout.nestings == nestings
}

// Whether a value is a valid record.
pub spec fn Schema.accepts(self, record: Value) -> Bool {
  record.node == 0
    and is_valid(@layout.nodes, @node_limits, record)
    and every nesting in @layout.nestings {
      levels_of(@layout.nodes, nesting, record) <= nesting.max_levels
    }
}

pub spec fn Schema.size_of(self, record: Value, model: CostModel) -> Int {
  size_of(model, @layout.nodes, record)
}

pub spec fn Schema.depth_of(self, record: Value) -> Int { depth_of(@layout.nodes, record) }

spec fn Schema.is_limit_of(self, at: Int, limit: Limit) -> Bool {
  0 <= at < @node_limits.size
    and is_limited_at(@layout.nodes[at], limit.path)
    and limit.max == @node_limits[at]
}

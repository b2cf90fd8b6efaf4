// Finds the places that leave a schema unbounded.

part proofs/causes

import ../shapes { Alphabet }
import ./keys { capacity, exact_key_count }
import ./outlines { key_of }
import ./schemas { Schema }
import ./unrolling { completes, loses_no_level, out_of_reach_has_no_level }
import ./values {
  Value, has_distinct_keys, has_right_parts, is_in, is_of_kind, is_within_limit, kind_of, length_of,
  levels_of, own_level, units_in,
}
import ./worst { belongs }

pub data Cause {
  // Where it's declared, as in `Line.note`.
  path: Text,
  // One way to get there from the root, as in `Order.lines[].note`.
  route: Text,
  reason: Reason,
}

// `recursion` has the name of the type that the path refers back to.
pub type Reason = no_max_length | no_max_count | recursion(Text)

Cause is Shown {
  fn text(self) -> Text {
    problem = match @reason {
      :no_max_length => "has no maximum length"
      :no_max_count => "has no maximum count"
      :recursion(name) => "nests {name} without limit"
    }

    if @route == @path { "{@path} {problem}" } else { "{@path} {problem} (at {@route})" }
  }
}

// Returns each place where a valid record can grow without end, nearest to the root first.
pub fn causes_in(schema: Schema) -> List<Cause> {
  claim every cause in result { is_responsible(schema, cause) }

  holds = schema.live_graph()
  components = holds.strongly_connected_components()
  Walk { nearest_first, parents } = walk(schema)

  var causes = List<Cause>(), blamed = Set<Size>()
  for state in nearest_first {
    reason = reason_at(schema, state, holds.is_on_cycle(components, state)) else continue
    node = schema.layout.states[state].node
    if blamed.has(node) { continue }

    blamed.add(node)
    route = route_to(schema, parents, state)
    proof reason_is_real(schema, state, reason)
    causes.push(Cause { path: schema.layout.nodes[node].path, route, reason })
  }

  causes
}

fn reason_at(schema: Schema, state: Size, is_on_cycle: Bool) -> Reason? {
  require state < schema.layout.states.size
  claim if result is some(reason) { has_reason(schema, state, reason) }

  at = schema.layout.states[state].node
  is_unlimited =
    schema.can_fill(state) and capacity(schema.layout.nodes, schema.node_limits, at) is none
  match schema.layout.nodes[at].kind {
    :text(_) | :bytes if is_unlimited => :no_max_length
    :list | :map if is_unlimited => :no_max_count
    :reference(name) if is_on_cycle => :recursion(name)
    else => none
  }
}

// The states that a valid record can reach, and the parent from which each was first reached. The
// root has none.
data Walk { nearest_first: List<Size>, parents: List<Size?> }

fn walk(schema: Schema) -> Walk {
  claim every state in result.nearest_first { is_in_use(schema, state) }

  var found: List<Size> = [0], done: Size = 0
  var parents = List<Size?>.filled(schema.layout.states.size, none)
  while done < found.size {
    invariant every state in found { is_in_use(schema, state) }

    state = found[done]
    for child in schema.live_children(state) {
      if child == 0 or parents[child] is not none { continue }

      proof child_is_in_use(schema, state, child)
      parents[child] = state
      found.push(child)
    }

    done += 1
  }

  Walk { nearest_first: found, parents }
}

// Joins the paths of the references that lead to a state, and then its own, each without the name
// of the definition that it starts with.
fn route_to(schema: Schema, parents: [Size?], end: Size) -> Text {
  var way: List<Size> = [end]
  while parents[way[way.size - 1]] is some(parent) { way.push(parent) }

  var route = copy schema.layout.node_of(0).path, name_size: Size = 0
  for state in reverse way {
    node = schema.layout.node_of(state)
    if node.kind is :definition(_) {
      name_size = node.path.size
    } else if node.kind is :reference(_) or state == end {
      route.add(node.path[name_size..])
    }
  }

  route
}

// What a cause promises

// A valid record can be as long as you like at the cause's path. For a map and for a recursion it
// says less: a valid record has an entry of the one, or follows the other.
pub spec fn is_responsible(schema: Schema, cause: Cause) -> Bool {
  any at, node in schema.layout.nodes {
    node.path == cause.path and is_responsible_at(schema, at, cause.reason)
  }
}

spec fn is_responsible_at(schema: Schema, at: Int, reason: Reason) -> Bool {
  if not 0 <= at < schema.layout.nodes.size { return false }

  kind = schema.layout.nodes[at].kind
  match reason {
    :no_max_length => kind is :text(_) | :bytes and grows_without_end(schema, at)
    :no_max_count => (kind is :list and grows_without_end(schema, at))
      or (kind is :map and has_endless_room(schema, at) and reaches_length(schema, at, 1))
    :recursion(name) => kind == :reference(name) and reaches_length(schema, at, 0)
  }
}

// Unlike an Int, this has no largest value.
spec data Length { units: Int }

spec fn grows_without_end(schema: Schema, node: Int) -> Bool {
  every length: Length { reaches_length(schema, node, length.units) }
}

// Some valid record has a value of this node, with at least this length or count.
spec fn reaches_length(schema: Schema, node: Int, length: Int) -> Bool {
  any record: Value {
    schema.accepts(record) and any value: Value {
      contains(record, value)
        and value.node == node
        and length_of(kind_of(schema.layout.nodes, value), value) >= length
    }
  }
}

spec fn contains(outer: Value, value: Value) -> Bool {
  outer == value or any part in outer.parts { contains(part, value) }
}

// A map has no count limit, and more possible keys than the largest Int.
spec fn has_endless_room(schema: Schema, at: Int) -> Bool {
  if not 0 <= at < schema.node_limits.size or schema.node_limits[at] is not none { return false }

  key = key_of(schema.layout.nodes, schema.layout.nodes[at]) else return true
  keys = exact_key_count(schema.layout.nodes[key].kind, schema.node_limits[key]) else return true
  keys > Int.max_value()
}

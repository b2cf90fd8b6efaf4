// Finds the places that leave a schema unbounded.

import graph { Graph }
import ./schemas { Schema }

pub data Cause {
  // Where it's declared, as in `Line.note`.
  path: Text,
  // One way to get there from the root, as in `Order.lines[].note`.
  route: Text,
  reason: Reason,
}

// `recursion` has the name of the type that the path refers back to.
pub type Reason = no_max_length | no_max_count | recursion(Text)

Cause is Shown {
  fn text(self) -> Text {
    problem = match @reason {
      :no_max_length => "has no maximum length"
      :no_max_count => "has no maximum count"
      :recursion(name) => "nests {name} without limit"
    }

    if @route == @path { "{@path} {problem}" } else { "{@path} {problem} (at {@route})" }
  }
}

// Returns each place where a valid record can grow without end, nearest to the root first.
pub fn causes_in(schema: Schema) -> List<Cause> {
  holds = schema.live_graph()
  components = holds.strongly_connected_components()

  // allow(slow-guard): it only checks the one starting state.
  nearest_first = holds.reachable([0])
  parents = first_parents(holds, nearest_first)

  var causes = List<Cause>(), blamed = Set<Size>()
  for state in nearest_first {
    reason = reason_at(schema, state, holds.is_on_cycle(components, state)) else continue
    node = schema.layout.states[state].node
    if blamed.has(node) { continue }

    blamed.add(node)
    route = route_to(schema, parents, state)
    causes.push(Cause { path: schema.layout.nodes[node].path, route, reason })
  }

  causes
}

fn reason_at(schema: Schema, state: Size, is_on_cycle: Bool) -> Reason? {
  node = schema.layout.node_of(state)
  is_unlimited = schema.limit_of(state) is none and schema.can_fill(state)
  match node.kind {
    :text(_) | :bytes if is_unlimited => :no_max_length
    :list | :map if is_unlimited => :no_max_count
    :reference(name) if is_on_cycle => :recursion(name)
    else => none
  }
}

// The state from which a breadth-first search first reaches each one. The root has none.
fn first_parents(holds: Graph, nearest_first: [u32]) -> List<Size?> {
  var parents = List<Size?>.filled(holds.node_count, none)
  for state in nearest_first {
    for child in holds.successors(state) {
      if child != 0 and parents[child] is none { parents[child] = state }
    }
  }

  parents
}

// Joins the paths of the references that lead to a state, and then its own, each without the name
// of the definition that it starts with.
fn route_to(schema: Schema, parents: [Size?], end: Size) -> Text {
  var way: List<Size> = [end]
  while parents[way[way.size - 1]] is some(parent) { way.push(parent) }

  var route = copy schema.layout.node_of(0).path, name_size: Size = 0
  for state in reverse way {
    node = schema.layout.node_of(state)
    if node.kind is :definition(_) {
      name_size = node.path.size
    } else if node.kind is :reference(_) or state == end {
      route.add(node.path[name_size..])
    }
  }

  route
}

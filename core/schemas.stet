// A schema that has been checked and unrolled, and is ready to be measured under any cost model.

import graph { Graph }
import ../shapes { Definition, Nesting }
import ./bounds { Whole }
import ./outlines { Outline }
import ./problems { SchemaError }
import ./unrolling { Layout }

pub type Schema {
  internal layout: Layout,
  // Each node's length or count limit.
  internal limits: List<Whole?>,
  // All the states, with children before their parents unless they're on a cycle.
  internal order: List<u32>,
  // Whether each state has any valid value at all.
  internal is_possible: List<Bool>,
}

// The first definition is the record that's measured. Time and memory grow with the nesting limits,
// so pass `max_states` if those come from someone that you don't trust.
pub fn Schema.new(
  definitions: [Definition],
  nestings: [Nesting] = [],
  max_states: Whole? = none,
) -> Schema fails SchemaError {
  Outline { nodes, limits } = Outline.new(definitions)
  defined = Set.of(definitions.map(definition => definition.name))
  for nesting in nestings {
    for name in nesting.types {
      if not defined.has(name) { fail :unknown_nested_type(name) }
    }
  }

  layout = Layout.new(nodes, copy nestings, max_states)
  order = graph_of(layout.states.size, state => copy layout.children_of(state)).postorder([0])
  is_possible = possible_states(layout, order)
  if not is_possible[0] { fail :no_valid_record }

  Schema { layout, limits, order, is_possible }
}

internal fn Schema.limit_of(self, state: Size) -> Whole? { @limits[@layout.states[state].node] }

// The children that a valid value of this state can really hold.
internal fn Schema.live_children(self, state: Size) -> List<Size> {
  if not @is_possible[state] or @limit_of(state) == 0 { return [] }
  @layout.children_of(state).filter(child => @is_possible[child])
}

internal fn Schema.live_graph(self) -> Graph {
  graph_of(@layout.states.size, state => @live_children(state))
}

internal fn graph_of(state_count: Size, children_of: fn(Size) -> List<Size>) -> Graph {
  Graph.filled_by(state_count, (edit edges, state) => {
    for child in children_of(state) { edges.add(child) }
  })
}

// A state has no value if it's nested too deep, or can't be completed without one that has none. A
// list or a map can always be empty, so this doesn't depend on their limits.
fn possible_states(layout: Layout, order: [u32]) -> List<Bool> {
  var is_possible = List.filled(layout.states.size, false)
  loop {
    var has_changed = false
    for state in order {
      if is_possible[state] or not can_complete(layout, is_possible, state) { continue }
      is_possible[state] = true
      has_changed = true
    }

    if not has_changed { return is_possible }
  }
}

fn can_complete(layout: Layout, is_possible: [Bool], state: Size) -> Bool {
  children = layout.links[state] else return false
  match layout.node_of(state).kind.makeup() {
    :each_child => children.all(child => is_possible[child])
    :one_child => children.any(child => is_possible[child])
    :repeated => true
  }
}

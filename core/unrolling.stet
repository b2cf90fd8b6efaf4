// Unrolls bounded recursion into a graph of states. A state is a node, together with how many
// levels of each nesting limit are in use above it. Only recursion that has no limit leaves a
// cycle.

import graph { Graph }
import ../shapes { Nesting }
import ./bounds { Whole }
import ./outlines { Node }
import ./problems { SchemaError }

pub data State { node: Size, levels: List<Whole> }

// The root is state 0. `links` has the state of each of a state's children, or none if a value
// there would break a nesting limit.
pub type Layout {
  pub readonly nodes: List<Node>,
  pub readonly nestings: List<Nesting>,
  pub readonly states: List<State>,
  pub readonly links: List<List<Size>?>,
}

pub fn Layout.new(
  take nodes: List<Node>,
  take nestings: List<Nesting>,
  max_states: Whole?,
) -> Layout fails SchemaError {
  in_reach = limits_in_reach(nodes, nestings)
  var found = Numbering {}, links = List<List<Size>?>()
  _ = found.number(State { node: 0, levels: List.filled(nestings.size, Whole(0)) })
  while links.size < found.states.size {
    if max_states is some(most) and found.states.size > most { fail :too_many_states(most) }

    state = copy found.states[links.size]
    node = nodes[state.node]
    links.push(match levels_inside(nestings, node, state.levels) {
      some(levels) => found.number_children(node, levels, in_reach)
      none => none
    })
  }

  Layout { nodes, nestings, states: found.states, links }
}

pub fn Layout.node_of(self, state: Size) -> read Node { @nodes[@states[state].node] }

pub fn Layout.children_of(self, state: Size) -> [Size] {
  if @links[state] is some(children) { children } else { [] }
}

fn is_counted(nesting: Nesting, node: Node) -> Bool {
  node.kind is :definition(name) and nesting.types.has(name)
}

// The levels in use inside a value of this node, or none if that's too many.
fn levels_inside(nestings: [Nesting], node: Node, above: [Whole]) -> List<Whole>? {
  var levels = copy above
  for at, nesting in nestings {
    if not is_counted(nesting, node) { continue }
    if levels[at] >= nesting.max_levels { return none }
    levels[at] += 1
  }

  levels
}

// For each nesting limit, which nodes can hold one of its types.
fn limits_in_reach(nodes: [Node], nestings: [Nesting]) -> List<List<Bool>> {
  holds = Graph.of(nodes, (edit edges, node) => for child in node.children { edges.add(child) })
  nestings.map(nesting => holds.ancestors(nodes.map(node => is_counted(nesting, node))))
}

// Gives each distinct state a number.
type Numbering { states: List<State> = [], numbers: Map<State, Size> = Map() }

fn Numbering.number(edit self, take state: State) -> Size {
  if @numbers.get(state) is some(number) { return number }

  number = @states.size
  @numbers[state] = number
  @states.push(state)
  number
}

fn Numbering.number_children(
  edit self,
  node: Node,
  levels: [Whole],
  in_reach: [List<Bool>],
) -> List<Size> {
  var numbers = List<Size>()
  for child in node.children {
    numbers.push(@number(State { node: child, levels: relevant_levels(levels, in_reach, child) }))
  }

  numbers
}

// Forgets the levels of limits that can't apply inside a node. Otherwise the states of unrelated
// recursions would multiply.
fn relevant_levels(levels: [Whole], in_reach: [List<Bool>], node: Size) -> List<Whole> {
  List.filled_by(levels.size, at => if in_reach[at][node] { levels[at] } else { Whole(0) })
}

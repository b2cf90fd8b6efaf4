// Unrolls bounded recursion into a graph of states. A state is a node, together with how many
// levels of each nesting limit are in use above it. Only recursion that has no limit leaves a
// cycle.

import graph { Graph }
import ../shapes { Nesting }
import ./bounds { Whole }
import ./outlines { Node }
import ./problems { SchemaError }
import ./values { own_level }

pub data State { node: Size, levels: List<Whole> }

// The root is state 0. `links` has the state of each of a state's children, or none if a value
// there would break a nesting limit.
pub type Layout {
  pub readonly nodes: List<Node>,
  pub readonly nestings: List<Nesting>,
  pub readonly states: List<State>,
  pub readonly links: List<List<Size>?>,
}
  claim @links.size == @states.size and @states.size > 0 and is_root(@states[0])
  claim every at, link in @links { is_linked(@nodes, @nestings, @states, @states[at], link) }

pub spec fn is_root(state: State) -> Bool {
  state.node == 0 and every level in state.levels { level == 0 }
}

// A state is only cut off if it breaks a limit, and a child never counts more levels than are in
// use.
pub spec fn is_linked(
  nodes: [Node],
  nestings: [Nesting],
  states: [State],
  state: State,
  link: List<Size>?,
) -> Bool {
  if state.node >= nodes.size or state.levels.size != nestings.size { return false }

  node = nodes[state.node]
  children = link else return any at, nesting in nestings {
    state.levels[at] + own_level(nesting, node.kind) > nesting.max_levels
  }

  children.size == node.children.size and every at, child in children {
    child < states.size
      and states[child].node == node.children[at]
      and counts_at_most(nestings, node, state.levels, states[child].levels)
  }
}

pub spec fn counts_at_most(
  nestings: [Nesting],
  node: Node,
  above: [Whole],
  inside: [Whole],
) -> Bool {
  above.size == nestings.size
    and inside.size == nestings.size
    and every at, nesting in nestings { inside[at] <= above[at] + own_level(nesting, node.kind) }
}

pub fn Layout.new(
  take nodes: List<Node>,
  take nestings: List<Nesting>,
  max_states: Whole?,
) -> Layout fails SchemaError {
  in_reach = limits_in_reach(nodes, nestings)
  var found = Numbering {}, links = List<List<Size>?>()
  _ = found.number(State { node: 0, levels: List.filled(nestings.size, Whole(0)) })
  while links.size < found.states.size {
    // The states are a queue: those that have a link are done, and later ones can't disturb them.
    invariant links.size <= found.states.size and every at, link in links {
      is_linked(nodes, nestings, found.states, found.states[at], link)
    }

    if max_states is some(most) and found.states.size > most { fail :too_many_states(most) }

    state = copy found.states[links.size]
    node = nodes[state.node]
    links.push(match levels_inside(nestings, node, state.levels) {
      some(levels) => found.number_children(node, levels, in_reach)
      none => none
    })
  }

  Layout { nodes, nestings, states: found.states, links }
}

pub fn Layout.node_of(self, state: Size) -> read Node { @nodes[@states[state].node] }

pub fn Layout.children_of(self, state: Size) -> [Size] {
  if @links[state] is some(children) { children } else { [] }
}

fn is_counted(nesting: Nesting, node: Node) -> Bool {
  node.kind is :definition(name) and nesting.types.has(name)
}

// The levels in use inside a value of this node, or none if that's too many.
fn levels_inside(nestings: [Nesting], node: Node, above: [Whole]) -> List<Whole>? {
  require above.size == nestings.size
  claim if result is some(inside) {
    counts_at_most(nestings, node, above, inside)
  } else {
    any at, nesting in nestings {
      above[at] + own_level(nesting, node.kind) > nesting.max_levels
    }
  }

  var levels = copy above
  for at, nesting in nestings {
    if not is_counted(nesting, node) { continue }
    if levels[at] >= nesting.max_levels { return none }
    levels[at] += 1
  }

  levels
}

// For each nesting limit, which nodes can hold one of its types.
fn limits_in_reach(nodes: [Node], nestings: [Nesting]) -> List<List<Bool>> {
  holds = Graph.of(nodes, (edit edges, node) => for child in node.children { edges.add(child) })
  nestings.map(nesting => holds.ancestors(nodes.map(node => is_counted(nesting, node))))
}

// Gives each distinct state a number.
type Numbering { states: List<State> = [], numbers: Map<State, Size> = Map() }
  claim every state, number in @numbers { number < @states.size and @states[number] == state }

fn Numbering.number(edit self, take state: State) -> Size {
  claim result < @states.size and @states[result] == old state
  claim @states == old @states or @states == old @states + [old state]

  if @numbers.get(state) is some(number) { return number }

  number = @states.size
  @numbers[state] = number
  @states.push(state)
  number
}

fn Numbering.number_children(
  edit self,
  node: Node,
  levels: [Whole],
  in_reach: [List<Bool>],
) -> List<Size> {
  claim extends(old @states, @states, levels.size)
  claim result.size == node.children.size and are_children(@states, result, node, levels)

  var numbers = List<Size>()
  for child in node.children {
    numbers.push(@number(State { node: child, levels: relevant_levels(levels, in_reach, child) }))
  }

  numbers
}

// Forgets the levels of limits that can't apply inside a node. Otherwise the states of unrelated
// recursions would multiply.
fn relevant_levels(levels: [Whole], in_reach: [List<Bool>], node: Size) -> List<Whole> {
  claim are_at_most(result, levels)

  List.filled_by(levels.size, at => if in_reach[at][node] { levels[at] } else { Whole(0) })
}

spec fn are_at_most(fewer: [Whole], levels: [Whole]) -> Bool {
  fewer.size == levels.size and every at, level in fewer { level <= levels[at] }
}

// States are only added, and each new one has a level for every limit.
spec fn extends(before: [State], after: [State], limit_count: Int) -> Bool {
  before.size <= after.size and every at, state in after {
    if at < before.size { state == before[at] } else { state.levels.size == limit_count }
  }
}

// Whether these are the numbers of states for a node's first children.
spec fn are_children(states: [State], numbers: [Size], node: Node, levels: [Whole]) -> Bool {
  numbers.size <= node.children.size and every at, number in numbers {
    number < states.size
      and states[number].node == node.children[at]
      and are_at_most(states[number].levels, levels)
  }
}

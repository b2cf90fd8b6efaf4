// Unrolls bounded recursion into a graph of states. A state is a node, together with how many
// levels of each nesting limit are in use above it. Only recursion that has no limit leaves a
// cycle.

part proofs/unrolling

import graph { Graph }
import ../shapes { Nesting }
import ./bounds { Whole }
import ./outlines { Node }
import ./schema_errors { SchemaError }
import ./values { Value, is_valid, levels_of, own_level }

pub data State { node: Size, levels: List<Whole> }

// The root is state 0. `links` has the state of each of a state's children, or none if a value
// there would break a nesting limit.
pub type Layout {
  pub readonly nodes: List<Node>,
  pub readonly nestings: List<Nesting>,
  pub readonly states: List<State>,
  pub readonly links: List<List<Size>?>,
  // All the states, with children before their parents unless they're on a cycle.
  pub readonly order: List<u32>,
  // Whether each state has any valid value at all.
  pub readonly is_possible: List<Bool>,
} where is_possible.size == states.size
  claim @links.size == @states.size and @states.size > 0 and is_root(@states[0])
  claim every at, link in @links { is_linked(@nodes, @nestings, @states, @states[at], link) }
  claim every at, link in @links {
    loses_no_level(@nodes, @nestings, @states, @states[at], link)
  }
  claim are_possible(@nodes, @states, @links, @is_possible)

pub spec fn is_root(state: State) -> Bool {
  state.node == 0 and every level in state.levels { level == 0 }
}

// A state is only cut off if it breaks a limit, and a child never counts more levels than are in
// use.
pub spec fn is_linked(
  nodes: [Node],
  nestings: [Nesting],
  states: [State],
  state: State,
  link: List<Size>?,
) -> Bool {
  if state.node >= nodes.size or state.levels.size != nestings.size { return false }

  node = nodes[state.node]
  children = link else return any at, nesting in nestings {
    state.levels[at] + own_level(nesting, node.kind) > nesting.max_levels
  }

  children.size == node.children.size and every at, child in children {
    child < states.size
      and states[child].node == node.children[at]
      and counts_at_most(nestings, node, state.levels, states[child].levels)
  }
}

pub spec fn counts_at_most(
  nestings: [Nesting],
  node: Node,
  above: [Whole],
  inside: [Whole],
) -> Bool {
  above.size == nestings.size
    and inside.size == nestings.size
    and every at, nesting in nestings { inside[at] <= above[at] + own_level(nesting, node.kind) }
}

pub fn Layout.new(
  take nodes: List<Node>,
  take nestings: List<Nesting>,
  max_states: Whole?,
) -> Layout fails SchemaError {
  claim if succeeds {
    result.nodes == old nodes and result.nestings == old nestings
  }

  in_reach = limits_in_reach(nodes, nestings)
  var found = Numbering {}, links = List<List<Size>?>()
  _ = found.number(State { node: 0, levels: List.filled(nestings.size, Whole(0)) })
  while links.size < found.states.size {
    // The states are a queue: those that have a link are done, and later ones can't disturb them.
    invariant links.size <= found.states.size and every at, link in links {
      is_linked(nodes, nestings, found.states, found.states[at], link)
        and loses_no_level(nodes, nestings, found.states, found.states[at], link)
    }

    if max_states is some(most) and found.states.size > most { fail :too_many_states(most) }

    state = copy found.states[links.size]
    node = nodes[state.node]
    links.push(match levels_inside(nestings, node, state.levels) {
      some(levels) => found.number_children(node, levels, in_reach)
      none => none
    })
  }

  holds = Graph.of(links, (edit edges, link) => {
    if link is some(children) {
      for child in children { edges.add(child) }
    }
  })

  // allow(slow-guard): it only checks the one starting state.
  order = holds.postorder([0])
  is_possible = possible_states(nodes, found.states, links, holds.reversed())
  Layout { nodes, nestings, states: found.states, links, order, is_possible }
}

// A state has no value if it's nested too deep, or can't be completed without one that has none. A
// list or a map can always be empty, so this doesn't depend on their limits.
fn possible_states(
  nodes: [Node],
  states: [State],
  links: [List<Size>?],
  held_by: Graph,
) -> List<Bool> {
  require links.size == states.size
  claim result.size == states.size and are_possible(nodes, states, links, result)

  // A state is looked at once, when enough of its children have been found possible.
  var awaited = states.map(state => children_needed(nodes[state.node]))
  var ready = List.filled_by(states.size, at => Size(at)).filter(at => awaited[at] == 0)
  var is_possible = List.filled(states.size, false)
  while ready.pop() is some(state) {
    if is_possible[state] { continue }
    if not can_complete(nodes[states[state].node], links[state], is_possible) { continue }

    proof one_more_is_possible(nodes, states, links, is_possible, state)
    is_possible[state] = true
    for parent in held_by.successors(state) {
      awaited[parent] -= 1
      if awaited[parent] == 0 { ready.push(parent) }
    }
  }

  is_possible
}

fn children_needed(node: Node) -> Int {
  match node.kind.makeup() {
    :each_child => node.children.size
    :one_child => 1
    :repeated => 0
  }
}

fn can_complete(node: Node, link: List<Size>?, is_possible: [Bool]) -> Bool {
  claim if result { has_parts(node, link, is_possible) }

  children = link else return false
  match node.kind.makeup() {
    :each_child => children.all(child => is_possible[child])
    :one_child => children.any(child => is_possible[child])
    :repeated => true
  }
}

pub fn Layout.node_of(self, state: Size) -> read Node { @nodes[@states[state].node] }

pub fn Layout.children_of(self, state: Size) -> [Size] {
  if @links[state] is some(children) { children } else { [] }
}

// The levels in use inside a value of this state, of the limits whose types it is or can hold.
pub fn Layout.levels_in(self, state: Size) -> List<Whole>? {
  levels_inside(@nestings, @node_of(state), @states[state].levels)
}

fn is_counted(nesting: Nesting, node: Node) -> Bool {
  node.kind is :definition(name) and nesting.types.has(name)
}

// The levels in use inside a value of this node, or none if that's too many.
fn levels_inside(nestings: [Nesting], node: Node, above: [Whole]) -> List<Whole>? {
  require above.size == nestings.size
  claim if result is some(inside) {
    inside.size == nestings.size and every at, nesting in nestings {
      above[at] + own_level(nesting, node.kind) == inside[at] <= nesting.max_levels
    }
  } else {
    any at, nesting in nestings {
      above[at] + own_level(nesting, node.kind) > nesting.max_levels
    }
  }

  var levels = copy above
  for at, nesting in nestings {
    own = if is_counted(nesting, node) { 1 } else { 0 }
    if levels[at] > nesting.max_levels - own { return none }
    levels[at] += own
  }

  levels
}

// For each nesting limit, which nodes can hold one of its types.
fn limits_in_reach(nodes: [Node], nestings: [Nesting]) -> List<List<Bool>> {
  claim result.size == nestings.size
    and every at, nesting in nestings { is_closed(nodes, nesting, result[at]) }

  holds = Graph.of(nodes, (edit edges, node) => for child in node.children { edges.add(child) })
  nestings.map(nesting => {
    in_reach = holds.ancestors(nodes.map(node => is_counted(nesting, node)))
    if not misses_none(nodes, nesting, in_reach) { panic("a search finds every ancestor") }
    in_reach
  })
}

// The graph library makes no claim on `ancestors`, so its answer is checked.
fn misses_none(nodes: [Node], nesting: Nesting, in_reach: [Bool]) -> Bool {
  require in_reach.size == nodes.size
  claim if result { is_closed(nodes, nesting, in_reach) }

  for at, node in nodes {
    if in_reach[at] { continue }
    if is_counted(nesting, node) or node.children.any(child => in_reach[child]) { return false }
  }

  true
}

// Gives each distinct state a number.
type Numbering { states: List<State> = [], numbers: Map<State, Size> = Map() }
  claim every state, number in @numbers { number < @states.size and @states[number] == state }

fn Numbering.number(edit self, take state: State) -> Size {
  claim result < @states.size and @states[result] == old state
  claim @states == old @states or @states == old @states + [old state]

  if @numbers.get(state) is some(number) { return number }

  number = @states.size
  @numbers[state] = number
  @states.push(state)
  number
}

fn Numbering.number_children(
  edit self,
  node: Node,
  levels: [Whole],
  in_reach: [List<Bool>],
) -> List<Size> {
  claim extends(old @states, @states, levels.size)
  claim result.size == node.children.size and are_children(@states, result, node, levels)
  claim every number in result { keeps_levels(@states[number], levels, in_reach) }

  var numbers = List<Size>()
  for child in node.children {
    numbers.push(@number(State { node: child, levels: relevant_levels(levels, in_reach, child) }))
  }

  numbers
}

// Forgets the levels of limits that can't apply inside a node. Otherwise the states of unrelated
// recursions would multiply.
fn relevant_levels(levels: [Whole], in_reach: [List<Bool>], node: Size) -> List<Whole> {
  claim are_at_most(result, levels)
    and keeps_levels(State { node, levels: result }, levels, in_reach)

  List.filled_by(levels.size, at => if in_reach[at][node] { levels[at] } else { Whole(0) })
}

spec fn are_at_most(fewer: [Whole], levels: [Whole]) -> Bool {
  fewer.size == levels.size and every at, level in fewer { level <= levels[at] }
}

// States are only added, and each new one has a level for every limit.
spec fn extends(before: [State], after: [State], limit_count: Int) -> Bool {
  before.size <= after.size and every at, state in after {
    if at < before.size { state == before[at] } else { state.levels.size == limit_count }
  }
}

// Whether these are the numbers of states for a node's first children.
spec fn are_children(states: [State], numbers: [Size], node: Node, levels: [Whole]) -> Bool {
  numbers.size <= node.children.size and every at, number in numbers {
    number < states.size
      and states[number].node == node.children[at]
      and are_at_most(states[number].levels, levels)
  }
}

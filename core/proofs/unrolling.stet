// Shows that unrolling lets in no value that breaks a nesting limit, and that a state is only
// called possible if a value of it can be completed.

part of unrolling

// A state that isn't cut off is within each limit. Its children count every level that's in use,
// unless they can't hold any of that limit's types.
pub spec fn loses_no_level(
  nodes: [Node],
  nestings: [Nesting],
  states: [State],
  state: State,
  link: List<Size>?,
) -> Bool {
  children = link else return true
  state.node < nodes.size and state.levels.size == nestings.size and every at, nesting in nestings {
    inside = state.levels[at] + own_level(nesting, nodes[state.node].kind)
    inside <= nesting.max_levels and every child in children {
      child < states.size
        and at < states[child].levels.size
        and (states[child].levels[at] == inside
          or is_out_of_reach(nodes, nesting, states[child].node))
    }
  }
}

pub spec fn is_out_of_reach(nodes: [Node], nesting: Nesting, node: Int) -> Bool {
  any in_reach: List<Bool> {
    is_closed(nodes, nesting, in_reach) and 0 <= node < in_reach.size and not in_reach[node]
  }
}

// A node that isn't flagged isn't one of the limit's types, and holds no node that's flagged.
spec fn is_closed(nodes: [Node], nesting: Nesting, in_reach: [Bool]) -> Bool {
  in_reach.size == nodes.size and every at, node in nodes {
    in_reach[at]
      or (own_level(nesting, node.kind) == 0
        and every child in node.children { child < nodes.size and not in_reach[child] })
  }
}

spec fn keeps_levels(state: State, levels: [Whole], in_reach: [List<Bool>]) -> Bool {
  state.levels.size == levels.size and every at, level in levels {
    state.levels[at] == level
      or (at < in_reach.size and state.node < in_reach[at].size and not in_reach[at][state.node])
  }
}

pub proof fn out_of_reach_has_no_level(
  nodes: [Node],
  limits: [Whole?],
  nesting: Nesting,
  value: Value,
) {
  require is_valid(nodes, limits, value), is_out_of_reach(nodes, nesting, value.node)
  claim levels_of(nodes, nesting, value) == 0

  prove every part in value.parts { levels_of(nodes, nesting, part) == 0 } by {
    out_of_reach_has_no_level(nodes, limits, nesting, part)
  }
}

pub spec fn are_possible(
  nodes: [Node],
  states: [State],
  links: [List<Size>?],
  is_possible: [Bool],
) -> Bool {
  every state, flag in is_possible {
    not flag or completes(nodes, states, links, state, is_possible.count(other => other))
  }
}

// Whether a state has a value whose branches are all shorter than `steps`.
pub spec fn completes(
  nodes: [Node],
  states: [State],
  links: [List<Size>?],
  state: Int,
  steps: Int,
) -> Bool {
  decreases steps

  if steps <= 0
      or not 0 <= state < min(states.size, links.size)
      or states[state].node >= nodes.size {
    return false
  }

  children = links[state] else return false
  match nodes[states[state].node].kind {
    :optional | :variant => any child in children {
      completes(nodes, states, links, child, steps - 1)
    }
    :list | :map => true
    else => every child in children { completes(nodes, states, links, child, steps - 1) }
  }
}

spec fn has_parts(node: Node, link: List<Size>?, is_possible: [Bool]) -> Bool {
  children = link else return false
  match node.kind {
    :optional | :variant => any child in children {
      child < is_possible.size and is_possible[child]
    }
    :list | :map => true
    else => every child in children { child < is_possible.size and is_possible[child] }
  }
}

proof fn completes_in_more_steps(
  nodes: [Node],
  states: [State],
  links: [List<Size>?],
  state: Int,
  steps: Int,
) {
  require completes(nodes, states, links, state, steps)
  decreases steps
  claim completes(nodes, states, links, state, steps + 1)

  if links[state] is some(children) {
    prove every child in children {
      if completes(nodes, states, links, child, steps - 1) {
        completes(nodes, states, links, child, steps)
      }
    } by {
      completes_in_more_steps(nodes, states, links, child, steps - 1)
    }
  }
}

proof fn one_more_is_possible(
  nodes: [Node],
  states: [State],
  links: [List<Size>?],
  is_possible: [Bool],
  state: Int,
) {
  require 0 <= state < states.size, links.size == states.size, is_possible.size == states.size
  require states[state].node < nodes.size, not is_possible[state]
  require are_possible(nodes, states, links, is_possible),
    has_parts(nodes[states[state].node], links[state], is_possible)
  claim are_possible(nodes, states, links, is_possible.with_item_at(state, true))

  steps = is_possible.count(flag => flag)
  prove every other, flag in is_possible {
    if flag { completes(nodes, states, links, other, steps + 1) }
  } by {
    completes_in_more_steps(nodes, states, links, other, steps)
  }
}

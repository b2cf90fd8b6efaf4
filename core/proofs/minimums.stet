part of minimums

// If a need is for a map whose keys are texts, `implied` asks for the length that those need.
pub spec fn has_key_needs(nodes: [Node], need: Need, implied: [Need]) -> Bool {
  every node in nodes {
    if is_about(need, node)
        and key_of(nodes, node) is some(key)
        and nodes[key].kind is :text(rule) {
      any other in implied {
        other.path == nodes[key].path and keys.is_shortest(rule, need.minimum, other.minimum)
      }
    } else {
      true
    }
  }
}

pub spec fn are_key_minimums(nodes: [Node], needs: [Need], implied: [Need]) -> Bool {
  every need in implied { is_key_minimum(nodes, needs, need.path, need.minimum) }
}

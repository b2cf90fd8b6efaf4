part of proposals

// No limit that was at least a need's minimum has gone below it.
spec fn keeps_minimums(before: Schema, after: Schema, needs: [Need]) -> Bool {
  after.layout.nodes == before.layout.nodes and every need in needs {
    every at, node in before.layout.nodes {
      if is_about(need, node) and (before.node_limits[at] else need.minimum) >= need.minimum {
        (after.node_limits[at] else need.minimum) >= need.minimum
      } else {
        true
      }
    }
  }
}

proof fn need_is_met(before: Schema, after: Schema, needs: [Need], need: Need) {
  require needs.has(need), meets(before, need), has_key_needs(before.layout.nodes, need, needs)
  require keeps_minimums(before, after, needs)
  claim meets(after, need)

  nodes = before.layout.nodes
  prove every at, node in nodes {
    if is_about(need, node) { allows(after, at, need.minimum) }
  } by {
    if key_of(nodes, node) is some(key) and nodes[key].kind is :text(rule) {
      was = before.node_limits[key] else Int.max_value()
      now = after.node_limits[key] else Int.max_value()
      if needs.first_where(
        other => other.path == nodes[key].path
          and keys.is_shortest(rule, need.minimum, other.minimum)
      ) is some(other) {
        if was < other.minimum { keys.longer_has_more(rule, was, other.minimum - 1) }
        keys.longer_has_more(rule, other.minimum, now)
      }
    }
  }
}

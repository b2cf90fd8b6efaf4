// What the claims mean by a proposal that fits, keeps its needs and lists its changes. None of this
// is compiled. It's kept apart from the code that it judges.

import ../costs { CostModel }
import ../shapes { Nesting }
import ./bounds { Whole }
import ./changes { Change, NestingChange }
import ./keys { exact_key_count, is_shortest }
import ./outlines { Kind, Node, key_of }
import ./policies { Need, NestingNeed }
import ./schemas { Schema }
import ./values { Value, is_in, is_limited_at, units_in }

pub spec fn always_fits(schema: Schema, model: CostModel, budget: Int) -> Bool {
  every record: Value {
    if schema.accepts(record) { schema.size_of(record, model) <= budget }
  }
}

// Only limits have changed, and none has been raised or removed.
pub spec fn is_tightening(before: Schema, after: Schema) -> Bool {
  is_no_deeper(before, after) and every at, limit in before.node_limits {
    if limit is some(was) { after.node_limits[at] is some(now) and now <= was } else { true }
  }
}

// Lengths and counts

// Where no need is stated, a limit that had room for something still has.
pub spec fn empties_nothing(before: Schema, after: Schema, needs: [Need]) -> Bool {
  after.node_limits.size == before.node_limits.size and every at, node in before.layout.nodes {
    keeps_room(node, before.node_limits[at], after.node_limits[at], needs)
  }
}

pub spec fn keeps_room(node: Node, before: Int?, after: Int?, needs: [Need]) -> Bool {
  (any need in needs { is_about(need, node) })
    or not has_room(node.kind, before)
    or has_room(node.kind, after)
}

// Whether a limit lets in a character of a text's alphabet, or else a byte, an item or an entry.
pub spec fn has_room(kind: Kind, limit: Int?) -> Bool {
  most = limit else return true
  :text(rule) = kind else return most >= 1
  any letter: Char {
    is_in(rule.alphabet, letter) and units_in(rule, letter) <= most
  }
}

// Every limit that was lowered or added is listed, and nothing else is.
pub spec fn are_the_changes(changes: [Change], before: Schema, after: Schema) -> Bool {
  (every at, limit in before.node_limits {
    if at < after.node_limits.size and after.node_limits[at] is some(now) and limit != now {
      any change in changes { is_change_at(change, before, after, at) }
    } else {
      true
    }
  })
    and every change in changes {
      any at in 0..before.node_limits.size { is_change_at(change, before, after, at) }
    }
}

spec fn is_change_at(change: Change, before: Schema, after: Schema, at: Int) -> Bool {
  0 <= at < before.node_limits.size
    and at < after.node_limits.size
    and change.path == before.layout.nodes[at].path
    and change.from == before.node_limits[at]
    and after.node_limits[at] == change.to
    and change.from != change.to
}

// Each length or count that has changed is a step, or else as low as it may go.
pub spec fn keeps_to_steps(before: Schema, after: Schema, needs: [Need], steps: [Whole]) -> Bool {
  after.node_limits.size == before.node_limits.size and every at, node in before.layout.nodes {
    after.node_limits[at] == before.node_limits[at]
      or (after.node_limits[at] is some(now)
        and (steps.has(now) or is_called_for(before.layout.nodes, needs, node, now)))
  }
}

// The need's path exists, and allows at least its minimum.
pub spec fn meets(schema: Schema, need: Need) -> Bool {
  (any node in schema.layout.nodes { is_about(need, node) })
    and every at, node in schema.layout.nodes {
      not is_about(need, node) or allows(schema, at, need.minimum)
    }
}

// A node's limit is at least `count`, and if it's a map, it has that many different keys too. No
// key is longer than the largest Int.
pub spec fn allows(schema: Schema, at: Int, count: Int) -> Bool {
  if not 0 <= at < schema.node_limits.size { return false }
  if schema.node_limits[at] is some(limit) and limit < count { return false }

  key = key_of(schema.layout.nodes, schema.layout.nodes[at]) else return true
  longest = schema.node_limits[key] else Int.max_value()
  (exact_key_count(schema.layout.nodes[key].kind, longest) else count) >= count
}

// Something stops a node's limit from being any lower than this: a need for it, a need for the map
// whose keys it limits, or if it has no need, the rule that nothing is emptied.
pub spec fn is_called_for(nodes: [Node], needs: [Need], node: Node, limit: Int) -> Bool {
  (any need in needs { is_about(need, node) and limit <= need.minimum })
    or (any length: Whole {
      is_key_minimum(nodes, needs, node.path, length) and limit <= length
    })
    or (not has_room(node.kind, limit - 1) and not any need in needs { is_about(need, node) })
}

// The keys at this path have to be this long, for their map to have the entries that it needs.
pub spec fn is_key_minimum(nodes: [Node], needs: [Need], path: Str, length: Int) -> Bool {
  any need in needs {
    any node in nodes {
      is_about(need, node)
        and key_of(nodes, node) is some(key)
        and nodes[key].path == path
        and nodes[key].kind is :text(rule)
        and is_shortest(rule, need.minimum, length)
    }
  }
}

pub spec fn is_about(need: Need, node: Node) -> Bool { is_limited_at(node, need.path) }

// Nesting limits

// The shapes are the same, and so are the nesting limits, except that some may have fewer levels.
pub spec fn is_no_deeper(before: Schema, after: Schema) -> Bool {
  after.layout.nodes == before.layout.nodes
    and after.layout.nestings.size == before.layout.nestings.size
    and every at, was in before.layout.nestings {
      after.layout.nestings[at].types == was.types
        and after.layout.nestings[at].max_levels <= was.max_levels
    }
}

// The nesting limit exists, and allows at least the need's minimum.
pub spec fn has_levels(nestings: [Nesting], need: NestingNeed) -> Bool {
  (any nesting in nestings { is_named(nesting, need.types) }) and every nesting in nestings {
    not is_named(nesting, need.types) or nesting.max_levels >= need.minimum
  }
}

pub spec fn meets_levels(schema: Schema, need: NestingNeed) -> Bool {
  has_levels(schema.layout.nestings, need)
}

pub spec fn only_lowers_named(before: Schema, after: Schema, needs: [NestingNeed]) -> Bool {
  after.layout.nestings.size == before.layout.nestings.size
    and every at, was in before.layout.nestings {
      after.layout.nestings[at].max_levels == was.max_levels
        or any need in needs { is_named(was, need.types) }
    }
}

// Every nesting limit that was lowered is listed, and nothing else is.
pub spec fn are_the_nesting_changes(
  changes: [NestingChange],
  before: Schema,
  after: Schema,
) -> Bool {
  after.layout.nestings.size == before.layout.nestings.size
    and (every at, was in before.layout.nestings {
      after.layout.nestings[at].max_levels == was.max_levels
        or any change in changes { is_nesting_change(change, was, after.layout.nestings[at]) }
    })
    and every change in changes {
      any at, was in before.layout.nestings {
        is_nesting_change(change, was, after.layout.nestings[at])
      }
    }
}

spec fn is_nesting_change(change: NestingChange, was: Nesting, now: Nesting) -> Bool {
  change.types == was.types
    and change.from == was.max_levels
    and change.to == now.max_levels
    and change.from != change.to
}

// One of the needs stops a nesting limit from having fewer levels than these.
pub spec fn are_called_for(nesting: Nesting, levels: Int, needs: [NestingNeed]) -> Bool {
  any need in needs { is_named(nesting, need.types) and need.minimum == levels }
}

pub spec fn is_named(nesting: Nesting, types: [Text]) -> Bool {
  (every name in types { nesting.types.has(name) })
    and every name in nesting.types { types.has(name) }
}

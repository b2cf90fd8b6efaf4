// Chooses which lengths and counts a search may move, for a policy's allowance and its number of
// changes. Both work from a proposal's changes, which are in order of path. The sorts are stable,
// so that's how equal savings are ordered.

import ./bounds { Whole }
import ./changes { Change }
import ./schemas { Schema }
import ./search { Search }

// Leaves out the limits that aren't worth cutting, so that they keep their old values.
pub fn spare(search: Search, changes: [Change], allowance: Whole) -> Search {
  from search

  proved require search.is_ready()
  claim result.is_part_of(search)

  var may_move = List.filled(search.schema.node_limits.size, true), left = allowance
  for change in changes.sorted_by(change => change.saving.rank()) {
    :at_most(saving) = change.saving else break
    if saving > left { break }
    if change.from is none { continue }

    node = node_of(search.schema, change)
    may_move[node] = false
    if search.moving_only(may_move).can_fit() { left -= saving } else { may_move[node] = true }
  }

  search.moving_only(may_move)
}

// Leaves out every length and count except `most` of those that changed, or more if the budget
// can't be met with so few.
pub fn choose(search: Search, changes: [Change], most: Whole) -> Search {
  require most < changes.size
  proved require search.is_ready()
  claim result.is_part_of(search)

  // The first choice is those that save most.
  ranked = nodes_by_saving(search.schema, changes)
  first = only(search, ranked[..most])
  if first.can_fit() { return first }

  // Then each of the others is tried in the last place.
  if most > 0 {
    for other in ranked[most..] {
      swapped = only(search, ranked[..most - 1] + [other])
      if swapped.can_fit() { return swapped }
    }
  }

  // Then the number gives way, and the first choice grows until it fits.
  for count in most + 1..ranked.size {
    longer = only(search, ranked[..count])
    if longer.can_fit() { return longer }
  }

  only(search, ranked)
}

// The changes' nodes, with the largest saving first.
fn nodes_by_saving(schema: Schema, changes: [Change]) -> List<Size> {
  var ranked = copy changes
  ranked.sort_with((a, b) => a.saving.rank() > b.saving.rank())
  ranked.map(change => node_of(schema, change))
}

fn only(search: Search, chosen: [Size]) -> Search {
  claim result.is_part_of(search)

  var may_move = List.filled(search.schema.node_limits.size, false)
  for node in chosen { may_move[node] = true }
  search.moving_only(may_move)
}

fn node_of(schema: Schema, change: Change) -> Size {
  schema.layout.nodes.find_where(node => node.has_limit_at(change.path))
    else panic("a change has the path of a limit")
}

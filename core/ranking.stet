// Splits the size of the largest record among the paths that it's spent on.

import ../costs { CostModel }
import ./bounds { Bound }
import ./pricing
import ./schemas { Schema, graph_of }
import ./worst { Worst }

pub data Share {
  path: Text,
  // All that's spent on this path's names, values and punctuation, but not on the paths inside it.
  bytes: Bound,
  // How many times the path occurs in the largest record.
  occurrences: Bound,
}

// Returns the shares, largest first. The record's size mustn't be unbounded.
pub fn rank(schema: Schema, model: CostModel, table: [Worst?]) -> List<Share> {
  layout = schema.layout
  holds = graph_of(layout.states.size, state => largest_parts(schema, table, state))
  var occurrences = List.filled(layout.states.size, Bound.at_most(0)), shares = Map<Text, Share>()
  occurrences[0] = :at_most(1)
  share_for(edit shares, layout.node_of(0).path).occurrences = :at_most(1)

  // A bounded record has no cycle, so this reaches each state after all of those that hold it.
  // allow(slow-guard): it only checks the one starting state.
  for state in reverse holds.postorder([0]) {
    node = layout.node_of(state)
    contents = worst.contents_of(schema, table, state) else panic("only live states are held")
    own_size = pricing.own_size(model, node.kind, contents.count, contents.worst.size)
    edit share = share_for(edit shares, node.path)
    share.bytes = share.bytes.plus(occurrences[state].times(own_size))

    copies = if node.kind.makeup() is :repeated { contents.count } else { Bound.at_most(1) }
    added = occurrences[state].times(copies)
    for child in holds.successors(state) {
      occurrences[child] = occurrences[child].plus(added)
      child_path = layout.node_of(child).path
      if child_path == node.path { continue }

      edit inner = share_for(edit shares, child_path)
      inner.occurrences = inner.occurrences.plus(added)
    }
  }

  var ranked = shares.values().filter(share => share.bytes != :at_most(0))
  ranked.sort_with(comes_before)
  ranked
}

// The children that the largest value of a state has. Of equally large cases, it has the first.
fn largest_parts(schema: Schema, table: [Worst?], state: Size) -> List<Size> {
  children = schema.live_children(state)
  if schema.layout.node_of(state).kind.makeup() is :each_child { return children }

  largest = children.max_by(child => (table[child] else panic("it's live")).size.rank())
  if largest is some(child) { [child] } else { [] }
}

fn share_for(edit shares: Map<Text, Share>, path: Str) -> edit Share {
  shares.get_or_insert_by(path, () => Share { path, bytes: :at_most(0), occurrences: :at_most(0) })
}

fn comes_before(a: Share, b: Share) -> Bool {
  if a.bytes == b.bytes { a.path < b.path } else { a.bytes.rank() > b.bytes.rank() }
}

// Splits the size of the largest record among the paths that it's spent on.

import ../costs { CostModel }
import ./amounts { Precise }
import ./bounds { Bound }
import ./pricing
import ./schemas { Schema, graph_of }
import ./worst { Worst }

pub data Share {
  path: Text,
  // All that's spent on this path's names, values and punctuation, but not on the paths inside it.
  bytes: Bound,
  // How many times the path occurs in the largest record.
  occurrences: Bound,
}

// Returns the shares, largest first, or none at all if it would take a choice between vast cases.
// The record's size mustn't be unbounded.
pub fn rank(schema: Schema, model: CostModel, table: [Worst?]) -> List<Share> {
  layout = schema.layout
  sizes = Sizes.new(schema, model, table)
  holds = graph_of(layout.states.size, state => sizes.largest_parts(state))
  var occurrences = List.filled(layout.states.size, Bound.at_most(0)), shares = Map<Text, Share>()
  occurrences[0] = :at_most(1)
  share_for(edit shares, layout.node_of(0).path).occurrences = :at_most(1)

  // A bounded record has no cycle, so this reaches each state after all of those that hold it.
  // allow(slow-guard): it only checks the one starting state.
  for state in reverse holds.postorder([0]) {
    if sizes.has_vast_cases(state) { return [] }

    node = layout.node_of(state)
    contents = sizes.contents_of(state)
    own_size = sizes.overflow_at(state)?.own_size
      else pricing.own_size(model, node.kind, contents.count, contents.worst.size)
    edit share = share_for(edit shares, node.path)
    share.bytes = share.bytes.plus(occurrences[state].times(own_size))

    copies = if node.kind.makeup() is :repeated { contents.count } else { Bound.at_most(1) }
    added = occurrences[state].times(copies)
    for child in holds.successors(state) {
      occurrences[child] = occurrences[child].plus(added)
      child_path = layout.node_of(child).path
      if child_path == node.path { continue }

      edit inner = share_for(edit shares, child_path)
      inner.occurrences = inner.occurrences.plus(added)
    }
  }

  var ranked = shares.values().filter(share => share.bytes != :at_most(0))
  ranked.sort_with(comes_before)
  ranked
}

// The size of each state's largest value. The table can't tell one overflow from another, so the
// states that overflow are measured again.
type Sizes { schema: read Schema, table: [Worst?], overflows: List<Overflow?> = [] }

// `own_size` leaves out the value's parts.
data Overflow { size: Precise, own_size: Bound }

fn Sizes.new(schema: Schema, model: CostModel, table: [Worst?]) -> Sizes {
  var sizes = Sizes { schema, table }
  if sizes.bound_of(0) is not :overflow { return sizes }

  sizes.overflows = List.filled(table.size, none)
  for state in schema.reachable_states() {
    if sizes.bound_of(state) is :overflow { sizes.overflows[state] = sizes.measure(model, state) }
  }

  sizes
}

fn Sizes.measure(self, model: CostModel, state: Size) -> Overflow {
  (kind, count) = (@schema.layout.node_of(state).kind, @contents_of(state).count)
  var contents = Precise.of(0)
  for child in @largest_parts(state) { contents = contents.plus(@size_of(child)) }
  if kind.makeup() is :repeated { contents = contents.repeated(count) }

  own_size = pricing.own_size(model, kind, count, contents)
  Overflow { size: contents.plus(own_size), own_size: own_size.bound() }
}

// The children that the largest value of a state has. Of equally large cases, it has the first.
fn Sizes.largest_parts(self, state: Size) -> List<Size> {
  children = @schema.live_children(state)
  if @schema.layout.node_of(state).kind.makeup() is :each_child { return children }

  var largest = children.first() else return []
  for child in children {
    if @is_larger(child, largest) { largest = child }
  }

  [largest]
}

fn Sizes.is_larger(self, state: Size, other: Size) -> Bool {
  if @overflow_at(state) is some(a) and @overflow_at(other) is some(b) {
    a.size.is_more_than(b.size)
  } else {
    @bound_of(state).rank() > @bound_of(other).rank()
  }
}

// Whether a state has several cases that are too large to tell apart.
fn Sizes.has_vast_cases(self, state: Size) -> Bool {
  @schema.layout.node_of(state).kind.makeup() is :one_child
    and @schema.layout.children_of(state).count(child => @overflow_at(child)?.size is some(:vast))
      > 1
}

fn Sizes.size_of(self, state: Size) -> Precise {
  if @bound_of(state) is :at_most(n) { return Precise.of(n) }
  @overflow_at(state)?.size else panic("a state is measured before those that hold it")
}

fn Sizes.overflow_at(self, state: Size) -> read Overflow? {
  if @overflows.is_empty() { none } else { @overflows[state] }
}

fn Sizes.bound_of(self, state: Size) -> Bound { (@table[state] else panic("it's live")).size }

fn Sizes.contents_of(self, state: Size) -> worst.Contents {
  worst.contents_of(@schema, @table, state) else panic("only live states are held")
}

fn share_for(edit shares: Map<Text, Share>, path: Str) -> edit Share {
  shares.get_or_insert_by(path, () => Share { path, bytes: :at_most(0), occurrences: :at_most(0) })
}

fn comes_before(a: Share, b: Share) -> Bool {
  if a.bytes == b.bytes { a.path < b.path } else { a.bytes.rank() > b.bytes.rank() }
}

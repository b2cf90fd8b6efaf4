// Splits the size of the largest record among the paths that it's spent on.

import graph { Graph }
import ../costs { CostModel }
import ./amounts { Precise }
import ./bounds { Bound }
import ./pricing
import ./schemas { Schema }
import ./worst { Worst }

pub data Share {
  path: Text,
  // All that's spent on this path's names, values and punctuation, but not on the paths inside it.
  bytes: Bound,
  // How many times the path occurs in the largest record.
  occurrences: Bound,
}

// Returns the shares, largest first, or none at all if it would take a choice between vast cases.
// The record's size mustn't be unbounded.
pub fn rank(schema: Schema, model: CostModel, table: [Worst?]) -> List<Share> {
  layout = schema.layout
  sizes = Sizes.new(schema, model, table)
  holds = Graph.filled_by(layout.states.size, (edit edges, state) => {
    for part in sizes.largest_parts(state) { edges.add(part) }
  })

  var occurrences = List.filled(layout.states.size, Bound.at_most(0)), shares = Map<Text, Share>()
  occurrences[0] = :at_most(1)
  share_for(edit shares, layout.node_of(0).path).occurrences = :at_most(1)

  // A bounded record has no cycle, so this reaches each state after all of those that hold it.
  // allow(slow-guard): it only checks the one starting state.
  for state in reverse holds.postorder([0]) {
    if sizes.has_vast_cases(state) { return [] }

    node = layout.node_of(state)
    edit share = share_for(edit shares, node.path)
    share.bytes = share.bytes.plus(occurrences[state].times(sizes.largest[state].own_size))

    copies = if node.kind.makeup() is :repeated { sizes.count_in(state) } else { Bound.at_most(1) }
    added = occurrences[state].times(copies)
    for child in holds.successors(state) {
      occurrences[child] = occurrences[child].plus(added)
      child_path = layout.node_of(child).path
      if child_path == node.path { continue }

      edit inner = share_for(edit shares, child_path)
      inner.occurrences = inner.occurrences.plus(added)
    }
  }

  var ranked = shares.values().filter(share => share.bytes != :at_most(0))
  ranked.sort_with(comes_before)
  ranked
}

// The size of a state's largest value. `own_size` leaves out its parts.
data Largest { size: Precise, own_size: Bound }

// `largest` has an entry for every state, but only those that a record can reach are all measured.
type Sizes { schema: read Schema, table: [Worst?], largest: List<Largest> }

// The table can't tell one overflow from another. So a size that it has no number for starts as
// vast, and is measured again once its parts have been.
fn Sizes.new(schema: Schema, model: CostModel, table: [Worst?]) -> Sizes {
  largest = List.filled_by(table.size, state => {
    from_table(schema, table, state) else Largest { size: :vast, own_size: :overflow }
  })

  var sizes = Sizes { schema, table, largest }

  // If the record doesn't overflow, neither does anything in it.
  if not sizes.is_vast(0) { return sizes }

  for state in schema.reachable_states() {
    if sizes.is_vast(state) { sizes.largest[state] = sizes.measure(model, state) }
  }

  sizes
}

fn from_table(schema: Schema, table: [Worst?], state: Size) -> Largest? {
  :at_most(size) = (try table[state]).size else return none
  contents = try worst.contents_of(schema, table, state)
  :at_most(inside) = contents.worst.size else panic("a value is no smaller than its parts")
  Largest { size: :small(size), own_size: :at_most(size - inside) }
}

fn Sizes.measure(self, model: CostModel, state: Size) -> Largest {
  (kind, count) = (@schema.layout.node_of(state).kind, @count_in(state))
  var contents = Precise.of(0)
  for child in @largest_parts(state) { contents = contents.plus(@largest[child].size) }
  if kind.makeup() is :repeated { contents = contents.repeated(count) }

  own_size = pricing.own_size(model, kind, count, contents)
  Largest { size: contents.plus(own_size), own_size: own_size.bound() }
}

// The children that the largest value of a state has.
fn Sizes.largest_parts(self, state: Size) -> [Size] {
  children = @schema.layout.children_of(state)
  match @schema.layout.node_of(state).kind.makeup() {
    :each_child => children
    :one_child if @largest_case(children) is some(at) => children[at..at + 1]
    :repeated if @schema.can_fill(state) => children
    else => []
  }
}

// The position of the largest case that has a valid value, or of the first if several tie.
fn Sizes.largest_case(self, cases: [Size]) -> Size? {
  var best: Size? = none
  for at, case in cases {
    if not @schema.layout.is_possible[case] { continue }
    if best is some(other) and not @largest[case].size.is_more_than(@largest[cases[other]].size) {
      continue
    }

    best = at
  }

  best
}

// Whether a state has several cases that are too large to tell apart.
fn Sizes.has_vast_cases(self, state: Size) -> Bool {
  @is_vast(state)
    and @schema.layout.node_of(state).kind.makeup() is :one_child
    and @schema.live_children(state).count(child => @is_vast(child)) > 1
}

fn Sizes.is_vast(self, state: Size) -> Bool { @largest[state].size is :vast }

// How many characters, bytes or parts the largest value of a state has.
fn Sizes.count_in(self, state: Size) -> Bound {
  worst.contents_of(@schema, @table, state)?.count else panic("only live states are held")
}

fn share_for(edit shares: Map<Text, Share>, path: Str) -> edit Share {
  shares.get_or_insert_by(path, () => Share { path, bytes: :at_most(0), occurrences: :at_most(0) })
}

fn comes_before(a: Share, b: Share) -> Bool {
  if a.bytes == b.bytes { a.path < b.path } else { a.bytes.rank() > b.bytes.rank() }
}

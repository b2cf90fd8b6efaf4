// Works out the worst size and depth of a value in each of a schema's states.

part proofs/worst

import ../costs { CostModel }
import ./bounds { Bound, Whole }
import ./outlines { Kind }
import ./pricing
import ./schemas { Schema }
import ./values { Value, depth_of, is_child, is_valid, length_of, levels_of, own_level, size_of }

// The largest value needn't be the deepest one.
pub data Worst { size: Bound, depth: Bound }

const nothing = Worst { size: :at_most(0), depth: :at_most(0) }
const endless = Worst { size: :unbounded, depth: :unbounded }

// Returns each state's worst case, or none for a state that has no valid value.
//
// Every state starts as unbounded, and is worked out again from its children until nothing changes.
// So one that can reach a cycle stays unbounded, and the others come down to their real sizes.
pub fn worst_cases(schema: Schema, model: CostModel) -> List<Worst?> {
  claim result.size == schema.layout.states.size and is_settled(schema, model, result)

  var table =
    schema.layout.is_possible.map(is_possible => if is_possible { some(endless) } else { none })
  rework(schema, model, edit table, schema.layout.order)

  // The layout's order may be wrong on a cycle that no record can follow, as through an empty list.
  while not is_settled(schema, model, table) {
    rework(schema, model, edit table, schema.live_order())
  }

  table
}

fn rework(schema: Schema, model: CostModel, edit table: List<Worst?>, order: [u32]) {
  for state in order { table[state] = worst_case(schema, model, table, state) }
}

pub fn worst_record(table: [Worst?]) -> Worst {
  table[0] else panic("Schema.new refuses a schema that has no valid record")
}

pub fn size_bound(stated: Schema, model: CostModel) -> Bound {
  claim every record: Value {
    if stated.accepts(record) { result.covers(stated.size_of(record, model)) }
  }

  schema = stated.capped()
  table = worst_cases(schema, model)
  proof records_are_covered(schema, model, table)
  worst_record(table).size
}

fn is_settled(schema: Schema, model: CostModel, table: [Worst?]) -> Bool {
  claim if result {
    every state, worst in table { worst == worst_case(schema, model, table, state) }
  }

  for state, worst in table {
    if worst != worst_case(schema, model, table, state) { return false }
  }

  true
}

fn worst_case(schema: Schema, model: CostModel, table: [Worst?], state: Size) -> Worst? {
  require state < table.size, table.size == schema.layout.states.size
  claim never panics

  kind = schema.layout.node_of(state).kind
  Contents { count, worst } = try contents_of(schema, table, state)
  Worst {
    size: worst.size.plus(pricing.own_size(model, kind, count, worst.size)),
    depth: worst.depth.plus(:at_most(own_depth(kind))),
  }
}

table own_depth(kind: Kind) -> Whole {
  :list or :map or :record or :payload_case(_) => 1
  else                                         => 0
}

// What a value can hold: how many characters, bytes or parts, and the worst of those parts
// together.
pub data Contents { count: Bound, worst: Worst }

pub fn contents_of(schema: Schema, table: [Worst?], state: Size) -> Contents? {
  require state < table.size, table.size == schema.layout.states.size
  claim never panics

  children = try schema.layout.links[state]
  kind = schema.layout.node_of(state).kind
  limit: Bound = if schema.limit_of(state) is some(n) { :at_most(n) } else { :unbounded }
  match kind.makeup() {
    :each_child => {
      count = if kind.takes_limit() { limit } else { Bound.at_most(children.size) }
      Contents { count, worst: try all_of(table, children) }
    }
    :one_child => Contents { count: :at_most(1), worst: try any_of(table, children) }
    :repeated => {
      if limit is not :at_most(0) and any_of(table, children) is some(item) {
        Contents { count: limit, worst: Worst { size: limit.times(item.size), depth: item.depth } }
      } else {
        Contents { count: :at_most(0), worst: nothing }
      }
    }
  }
}

// The worst case of one value of each child, or none if one of them has no value.
fn all_of(table: [Worst?], children: [Size]) -> Worst? {
  proved require every child in children { child < table.size }
  claim never panics
  claim if result is some(total) {
    adds_up(table, children, total)
  } else {
    any child in children { table[child] is none }
  }

  var total = nothing
  for child in children {
    part = try table[child]
    total = Worst { size: total.size.plus(part.size), depth: total.depth.max(part.depth) }
  }

  total
}

// The worst case of one value of any child, or none if none of them has a value.
fn any_of(table: [Worst?], children: [Size]) -> Worst? {
  proved require every child in children { child < table.size }
  claim never panics
  claim every child in children { is_no_better(result, table[child]) }

  var found: Worst? = none
  for child in children {
    part = table[child] else continue
    so_far = found else nothing
    found = Worst { size: so_far.size.max(part.size), depth: so_far.depth.max(part.depth) }
  }

  found
}

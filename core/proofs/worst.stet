// Shows that any settled table covers every valid record, by induction on the record. So it doesn't
// matter how the table was found.

part of worst

pub proof fn records_are_covered(schema: Schema, model: CostModel, table: [Worst?]) {
  require table.size == schema.layout.states.size, is_settled(schema, model, table)
  claim every record: Value {
    if schema.accepts(record) { is_covered(schema, model, table[0], record) }
  }

  prove every record: Value {
    if schema.accepts(record) { is_covered(schema, model, table[0], record) }
  } by {
    value_is_covered(schema, model, table, 0, record)
  }
}

pub spec fn is_covered(schema: Schema, model: CostModel, worst: Worst?, value: Value) -> Bool {
  worst is some(found)
    and found.size.covers(schema.size_of(value, model))
    and found.depth.covers(schema.depth_of(value))
}

// Whether a value is valid in a state, with the levels that are in use above it.
pub spec fn belongs(schema: Schema, state: Int, value: Value) -> Bool {
  layout = schema.layout
  0 <= state < layout.states.size
    and value.node == layout.states[state].node
    and is_valid(layout.nodes, schema.node_limits, value)
    and layout.states[state].levels.size == layout.nestings.size
    and every at, nesting in layout.nestings {
      layout.states[state].levels[at] + levels_of(layout.nodes, nesting, value)
        <= nesting.max_levels
    }
}

proof fn value_is_covered(
  schema: Schema,
  model: CostModel,
  table: [Worst?],
  state: Size,
  value: Value,
) {
  require table.size == schema.layout.states.size, is_settled(schema, model, table)
  require belongs(schema, state, value)
  claim is_covered(schema, model, table[state], value)

  if schema.layout.links[state] is some(children) {
    prove parts_are_covered(schema, model, table, state, children, value) by {
      prove every part in value.parts {
        every at, child in children {
          if schema.layout.node_of(state).children[at] == part.node {
            is_covered(schema, model, table[child], part)
          }
        }
      } by {
        value_is_covered(schema, model, table, child, part)
      }
    }

    parent_is_covered(schema, model, table, state, children, value)
  }
}

// Each part is covered by the entry of any child that it could be a value of.
spec fn parts_are_covered(
  schema: Schema,
  model: CostModel,
  table: [Worst?],
  state: Size,
  children: [Size],
  value: Value,
) -> Bool {
  state < schema.layout.states.size
    and value.node == schema.layout.states[state].node
    and 0 <= value.node < schema.layout.nodes.size
    and children.size == schema.layout.nodes[value.node].children.size
    and (every child in children { child < table.size })
    and every part in value.parts {
      every at, child in children {
        if schema.layout.nodes[value.node].children[at] == part.node {
          is_covered(schema, model, table[child], part)
        }
      }
    }
}

proof fn parent_is_covered(
  schema: Schema,
  model: CostModel,
  table: [Worst?],
  state: Size,
  children: List<Size>,
  value: Value,
) {
  require belongs(schema, state, value), schema.layout.links[state] == some(children)
  require table.size == schema.layout.states.size
  require parts_are_covered(schema, model, table, state, children, value)
  claim is_covered(schema, model, worst_case(schema, model, table, state), value)

  contents_are_covered(schema, model, table, state, children, value)
  if contents_of(schema, table, state) is some(contents) {
    parts_size = value.parts.sum(part => size_of(model, schema.layout.nodes, part))
    pricing.own_size_covers(
      model,
      schema.layout.node_of(state).kind,
      contents.count,
      contents.worst.size,
      value,
      parts_size,
    )
  }
}

proof fn contents_are_covered(
  schema: Schema,
  model: CostModel,
  table: [Worst?],
  state: Size,
  children: List<Size>,
  value: Value,
) {
  require belongs(schema, state, value), schema.layout.links[state] == some(children)
  require table.size == schema.layout.states.size
  require parts_are_covered(schema, model, table, state, children, value)
  claim contents_of(schema, table, state) is some(contents)
    and contents.count.covers(length_of(schema.layout.node_of(state).kind, value))
    and covers_parts(schema, model, contents.worst, value.parts)

  node = schema.layout.node_of(state)
  if node.kind.makeup() is :each_child {
    prove value.parts.size == children.size
    prove every at, part in value.parts { is_covered(schema, model, table[children[at]], part) }
  } else {
    worst = any_of(table, children)
    prove every part in value.parts { is_covered(schema, model, worst, part) }

    if worst is some(item) {
      limit: Bound = if node.kind.makeup() is :one_child {
        :at_most(1)
      } else if schema.limit_of(state) is some(n) {
        :at_most(n)
      } else {
        :unbounded
      }

      product_covers(schema, model, limit, item, value.parts)
    }
  }
}

spec fn covers_parts(schema: Schema, model: CostModel, worst: Worst, parts: [Value]) -> Bool {
  worst.size.covers(parts.sum(part => size_of(model, schema.layout.nodes, part)))
    and every part in parts { worst.depth.covers(depth_of(schema.layout.nodes, part)) }
}

proof fn product_covers(
  schema: Schema,
  model: CostModel,
  count: Bound,
  item: Worst,
  parts: [Value],
) {
  require count.covers(parts.size), every part in parts { is_covered(schema, model, item, part) }
  claim covers_parts(
    schema,
    model,
    Worst { size: count.times(item.size), depth: item.depth },
    parts,
  )

  if item.size is :at_most(size) {
    prove parts.sum(part => size_of(model, schema.layout.nodes, part)) <= parts.size * size
  }
}

// Whether the first bound covers whatever the second one does.
spec fn is_no_tighter(first: Bound, second: Bound) -> Bool {
  if first is :at_most(n) { second is :at_most(m) and m <= n } else { true }
}

spec fn is_no_better(first: Worst?, second: Worst?) -> Bool {
  other = second else return true
  first is some(worst)
    and is_no_tighter(worst.size, other.size)
    and is_no_tighter(worst.depth, other.depth)
}

spec fn size_at(table: [Worst?], state: Size) -> Int {
  if state < table.size and table[state] is some(worst) and worst.size is :at_most(size) {
    size
  } else {
    0
  }
}

spec fn adds_up(table: [Worst?], children: [Size], total: Worst) -> Bool {
  (every child in children {
    child < table.size and table[child] is not none and is_no_better(total, table[child])
  })
    and if total.size is :at_most(size) {
      size == children.sum(child => size_at(table, child))
    } else {
      true
    }
}

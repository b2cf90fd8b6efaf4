// Shows that each cause is real, by building a record around it. That record has the smallest value
// in every place that isn't on the way to the cause.

part of causes

// The state has a value, and each of its values can be part of a valid record.
spec fn is_in_use(schema: Schema, state: Int) -> Bool {
  0 <= state < schema.layout.states.size
    and schema.layout.is_possible[state]
    and every value: Value {
      if belongs(schema, state, value) { is_in_a_record(schema, value) } else { true }
    }
}

spec fn is_in_a_record(schema: Schema, value: Value) -> Bool {
  any record: Value { schema.accepts(record) and contains(record, value) }
}

spec fn has_reason(schema: Schema, state: Int, reason: Reason) -> Bool {
  if not 0 <= state < schema.layout.states.size { return false }

  at = schema.layout.states[state].node
  kind = schema.layout.nodes[at].kind
  match reason {
    :no_max_length => kind is :text(_) | :bytes and schema.node_limits[at] is none
    :no_max_count => kind is :list | :map
      and has_endless_room(schema, at)
      and any child in children_of(schema, state) { is_live(schema, state, child) }
    :recursion(name) => kind == :reference(name)
  }
}

spec fn children_of(schema: Schema, state: Int) -> [Size] {
  if 0 <= state < schema.layout.links.size and schema.layout.links[state] is some(children) {
    children
  } else {
    []
  }
}

spec fn is_live(schema: Schema, state: Int, child: Size) -> Bool {
  0 <= state < schema.layout.states.size
    and child < schema.layout.states.size
    and children_of(schema, state).has(child)
    and schema.layout.is_possible[child]
    and schema.node_limits[schema.layout.states[state].node] != 0
}

// Building values

spec fn all_steps(schema: Schema) -> Int { schema.layout.is_possible.count(flag => flag) }

spec fn can_finish(schema: Schema, state: Int, steps: Int) -> Bool {
  completes(schema.layout.nodes, schema.layout.states, schema.layout.links, state, steps)
}

// A value that has these parts, and no characters or bytes.
spec fn holding(schema: Schema, state: Int, parts: [Value]) -> Value {
  node = if 0 <= state < schema.layout.states.size { schema.layout.states[state].node } else { 0 }
  number = if schema.layout.nodes[node].kind is :integer(low, _) { low } else { 0 }
  Value { node, number, characters: [], bytes: [], parts }
}

spec fn smallest(schema: Schema, state: Int, steps: Int) -> Value {
  decreases steps

  if steps <= 0 { return holding(schema, state, []) }

  children = children_of(schema, state)
  holding(schema, state, match kind_of(schema.layout.nodes, holding(schema, state, [])) {
    :list | :map => []
    :optional | :variant => match children.find_where(
      child => can_finish(schema, child, steps - 1)
    ) {
      some(at) => [smallest(schema, children[at], steps - 1)]
      none => []
    }
    else => children.map(child => smallest(schema, child, steps - 1))
  })
}

spec fn are_parts(schema: Schema, state: Int, parts: [Value]) -> Bool {
  every part in parts {
    any child in children_of(schema, state) { belongs(schema, child, part) }
  }
}

proof fn parent_belongs(schema: Schema, state: Int, value: Value) {
  spec layout = schema.layout

  require 0 <= state < layout.states.size, layout.links[state] is not none
  require value.node == layout.states[state].node, are_parts(schema, state, value.parts)
  require is_of_kind(layout.nodes[value.node].kind, value)
  require is_within_limit(layout.nodes[value.node].kind, schema.node_limits[value.node], value)
  require has_right_parts(layout.nodes[value.node], value.parts),
    has_distinct_keys(layout.nodes, value)

  claim belongs(schema, state, value)

  prove every at, nesting in layout.nestings {
    layout.states[state].levels[at] + levels_of(layout.nodes, nesting, value) <= nesting.max_levels
  } by {
    inside = layout.states[state].levels[at] + own_level(nesting, layout.nodes[value.node].kind)
    prove every part in value.parts {
      inside + levels_of(layout.nodes, nesting, part) <= nesting.max_levels
    } by {
      if children_of(schema, state).first_where(child => belongs(schema, child, part))
            is some(child)
          and layout.states[child].levels[at] != inside {
        out_of_reach_has_no_level(layout.nodes, schema.node_limits, nesting, part)
      }
    }
  }
}

proof fn smallest_belongs(schema: Schema, state: Int, steps: Int) {
  require can_finish(schema, state, steps)
  decreases steps
  claim belongs(schema, state, smallest(schema, state, steps))

  prove every child in children_of(schema, state) {
    if can_finish(schema, child, steps - 1) {
      belongs(schema, child, smallest(schema, child, steps - 1))
    }
  } by {
    smallest_belongs(schema, child, steps - 1)
  }

  parent_belongs(schema, state, smallest(schema, state, steps))
}

// The smallest value of a state that has this part, which is a value of one of its children.
spec fn around(schema: Schema, state: Int, child: Int, part: Value) -> Value {
  if kind_of(schema.layout.nodes, holding(schema, state, [])) is :list | :map | :optional
      | :variant {
    return holding(schema, state, [part])
  }

  holding(schema, state, children_of(schema, state).map(other => {
    if other == child { part } else { smallest(schema, other, all_steps(schema) - 1) }
  }))
}

proof fn around_belongs(schema: Schema, state: Int, child: Size, part: Value) {
  require is_live(schema, state, child),
    schema.layout.is_possible[state],
    belongs(schema, child, part)
  claim belongs(schema, state, around(schema, state, child, part))
  claim around(schema, state, child, part).parts.has(part)

  steps = all_steps(schema)
  prove can_finish(schema, state, steps)
  prove every other in children_of(schema, state) {
    if can_finish(schema, other, steps - 1) {
      belongs(schema, other, smallest(schema, other, steps - 1))
    }
  } by {
    smallest_belongs(schema, other, steps - 1)
  }

  parent_belongs(schema, state, around(schema, state, child, part))
}

// From the root down

proof fn child_is_in_use(schema: Schema, state: Int, child: Size) {
  require is_in_use(schema, state), is_live(schema, state, child)
  claim is_in_use(schema, child)

  prove every part: Value {
    if belongs(schema, child, part) { is_in_a_record(schema, part) }
  } by {
    around_belongs(schema, state, child, part)
    parent = around(schema, state, child, part)
    prove every record: Value {
      if contains(record, parent) { contains(record, part) }
    } by {
      contains_parts(record, parent, part)
    }
  }
}

proof fn contains_parts(record: Value, parent: Value, part: Value) {
  require contains(record, parent), parent.parts.has(part)
  claim contains(record, part)

  prove every inner in record.parts {
    if contains(inner, parent) { contains(inner, part) }
  } by {
    contains_parts(inner, parent, part)
  }
}

// Growing

proof fn reason_is_real(schema: Schema, state: Int, reason: Reason) {
  require is_in_use(schema, state), has_reason(schema, state, reason)
  claim is_responsible_at(schema, schema.layout.states[state].node, reason)

  node = schema.layout.states[state].node
  steps = all_steps(schema)
  match reason {
    :no_max_length => {
      prove every length: Length { reaches_length(schema, node, length.units) } by {
        string_grows(schema, state, smallest(schema, state, steps), max(length.units, 0))
      }
    }
    :no_max_count => if children_of(schema, state)
          .first_where(child => is_live(schema, state, child))
        is some(child) {
      smallest_belongs(schema, child, steps)
      part = smallest(schema, child, steps)
      if schema.layout.nodes[node].kind is :map {
        items_fit(schema, state, child, part, 1)
      } else {
        prove every length: Length { reaches_length(schema, node, length.units) } by {
          items_fit(schema, state, child, part, max(length.units, 0))
        }
      }
    }
    :recursion(_) => prove is_in_a_record(schema, smallest(schema, state, steps))
  }
}

spec fn copies<T: Exact>(item: T, count: Int) -> [T] {
  decreases count
  claim result.size == max(count, 0) and every each in result { identical(each, item) }

  if count <= 0 { [] } else { copies(item, count - 1) + [item] }
}

spec fn a_letter_of(alphabet: Alphabet) -> Char {
  claim alphabet is :only("") or is_in(alphabet, result)

  if alphabet is :only(listed) { listed.chars.remaining().first() else 'a' } else { 'a' }
}

proof fn string_grows(schema: Schema, state: Int, short: Value, length: Int) {
  require is_in_use(schema, state), has_reason(schema, state, :no_max_length)
  require belongs(schema, state, short), length >= 0
  claim reaches_length(schema, short.node, length)

  kind = kind_of(schema.layout.nodes, short)
  letter = if kind is :text(rule) { a_letter_of(rule.alphabet) } else { 'a' }
  long = Value { ..short, characters: copies(letter, length), bytes: copies(u8(0), length) }
  prove length_of(kind, long) >= length
  prove belongs(schema, state, long)
  prove is_in_a_record(schema, long)
}

proof fn items_fit(schema: Schema, state: Int, child: Size, part: Value, count: Int) {
  require is_in_use(schema, state), has_reason(schema, state, :no_max_count)
  require is_live(schema, state, child), belongs(schema, child, part)
  require count == 1
    or (count >= 0 and schema.layout.nodes[schema.layout.states[state].node].kind is :list)
  claim reaches_length(schema, schema.layout.states[state].node, count)

  long = holding(schema, state, copies(part, count))
  parent_belongs(schema, state, long)
}

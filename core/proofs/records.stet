// Shows that each valid record is a valid value of the schema's nodes, with the same size and
// depth. So the claims about those values leave no record out.

part of records

// `changed` is the schema with the changes made, and `nestings` are its nesting limits.
pub proof fn record_is_accepted(
  definitions: [Definition],
  nestings: [Nesting],
  schema: Schema,
  changes: [Change],
  changed: Schema,
  model: CostModel,
  record: Record,
) {
  require is_outline_of(schema.layout.nodes, schema.node_limits, definitions)
  require changed.layout.nodes == schema.layout.nodes, changed.layout.nestings == nestings
  require are_the_changes(changes, schema, changed)
  require is_valid_record(definitions, nestings, changes, record)
  claim any value: Value {
    changed.accepts(value)
      and changed.size_of(value, model) == record_size(model, record)
      and changed.depth_of(value) == record_depth(record)
  }

  world = World {
    definitions,
    nestings,
    changes,
    nodes: schema.layout.nodes,
    declared: schema.node_limits,
    limits: changed.node_limits,
    model,
  }

  if record is :named(name, held) {
    body = child(world.nodes, 0, 0)
    record_matches(world, held, body, spelled(name), definitions[0].shape)

    // This is the value that the claim says exists.
    prove changed.accepts(holder(0, [value_of(world.nodes, body, held)]))
  }
}

pub proof fn changed_record_is_accepted(
  definitions: [Definition],
  nestings: [Nesting],
  schema: Schema,
  proposal: Proposal,
  model: CostModel,
  record: Record,
) {
  spec changed = proposal.schema

  require schema.describes(definitions, nestings), is_tightening(schema, changed)
  require are_the_changes(proposal.changes, schema, changed)
  require are_the_nesting_changes(proposal.nesting_changes, schema, changed)
  require is_valid_record(definitions, nestings, proposal.changes, record)
  require is_within_levels(proposal.nesting_changes, record)

  claim any value: Value {
    changed.accepts(value) and changed.size_of(value, model) == record_size(model, record)
  }

  lowered = changed.layout.nestings
  record_is_accepted(definitions, lowered, schema, proposal.changes, changed, model, record)
}

spec data World {
  definitions: List<Definition>,
  nestings: List<Nesting>,
  changes: List<Change>,
  nodes: List<Node>,
  // Each node's limit before the changes, and after them.
  declared: List<Whole?>,
  limits: List<Whole?>,
  model: CostModel,
}

spec fn World.is_sound(self) -> Bool {
  is_outline_of(@nodes, @declared, @definitions)
    and @declared.size == @nodes.size
    and @limits.size == @nodes.size
    and every at, limit in @limits {
      limit is none
        or limit == @declared[at]
        or any change in @changes { change.path == @nodes[at].path and limit == change.to }
    }
}

spec fn holder(node: Int, parts: [Value]) -> Value {
  Value { node, number: 0, characters: [], bytes: [], parts }
}

spec fn child(nodes: [Node], at: Int, position: Int) -> Int {
  if 0 <= at < nodes.size and 0 <= position < nodes[at].children.size {
    nodes[at].children[position]
  } else {
    0
  }
}

// The record as a value of the node at `at`.
spec fn value_of(nodes: [Node], at: Int, record: Record) -> Value {
  claim result.node == at

  first = child(nodes, at, 0)
  match record {
    :null | :boolean | :float => holder(at, [])
    :integer(number) => Value { ..holder(at, []), number }
    :text(characters) => Value { ..holder(at, []), characters }
    :bytes(bytes) => Value { ..holder(at, []), bytes }
    :optional(held) =>
      holder(at, [value_of(nodes, if held is :null { child(nodes, at, 1) } else { first }, held)])
    :list(items) => holder(at, items.map(item => value_of(nodes, first, item)))
    :map(entries) => holder(at, entries.map(entry => entry_value(nodes, first, entry)))
    :fields(members) => holder(at, members.map(member => member_value(nodes, at, member)))
    :bare_case(label) => holder(at, [holder(child(nodes, at, label.position), [])])
    :payload_case(label, held) => {
      case = child(nodes, at, label.position)
      holder(at, [holder(case, [value_of(nodes, child(nodes, case, 0), held)])])
    }
    :named(_, held) => holder(at, [holder(first, [value_of(nodes, child(nodes, first, 0), held)])])
  }
}

spec fn entry_value(nodes: [Node], at: Int, entry: Entry) -> Value {
  holder(at, [
    value_of(nodes, child(nodes, at, 0), entry.key),
    value_of(nodes, child(nodes, at, 1), entry.value),
  ])
}

spec fn member_value(nodes: [Node], owner: Int, member: Member) -> Value {
  at = child(nodes, owner, member.label.position)
  holder(at, [value_of(nodes, child(nodes, at, 0), member.value)])
}

// The record's value is valid, and measures the same as the record.
spec fn World.matches(self, at: Int, record: Record) -> Bool {
  value = value_of(@nodes, at, record)
  is_valid(@nodes, @limits, value)
    and size_of(@model, @nodes, value) == record_size(@model, record)
    and depth_of(@nodes, value) == record_depth(record)
    and every nesting in @nestings {
      levels_of(@nodes, nesting, value) == levels_in(nesting, record)
    }
}

spec fn World.holds(self, at: Int, path: [u8], shape: Shape, record: Record) -> Bool {
  @is_sound()
    and lays_out(@nodes, @declared, at, path, shape)
    and has_shape(@definitions, @changes, shape, path, record)
}

proof fn record_matches(world: World, record: Record, at: Int, path: [u8], shape: Shape) {
  require world.holds(at, path, shape, record)
  decreases height(record)
  claim world.matches(at, record)

  nodes = world.nodes
  first = child(nodes, at, 0)
  match record {
    :optional(held) => if shape is :optional(inner) {
      if held is not :null { record_matches(world, held, first, path, inner) }
      optional_matches(world, at, path, inner, held)
    }
    :list(items) => if shape is :list(inner, _) {
      prove every item in items { world.matches(first, item) } by {
        record_matches(world, item, first, path + "[]", inner)
      }

      list_matches(world, at, path, shape, items)
    }
    :map(entries) => if shape is :map(key, value, _) {
      (key_node, value_node) = (child(nodes, first, 0), child(nodes, first, 1))
      prove every entry in entries {
        world.matches(key_node, entry.key) and world.matches(value_node, entry.value)
      } by {
        record_matches(world, entry.key, key_node, path + "[key]", key)
        record_matches(world, entry.value, value_node, path + "[]", value)
      }

      map_matches(world, at, path, shape, entries)
    }
    :fields(members) => if shape is :record(fields) {
      prove every position, member in members {
        world.matches(child(nodes, child(nodes, at, position), 0), member.value)
      } by {
        (node, field) = (child(nodes, at, position), fields[position])
        prove lays_out_field(nodes, world.declared, node, path, position, field)
        record_matches(
          world,
          member.value,
          child(nodes, node, 0),
          inside(path, field.name),
          field.shape,
        )
      }

      fields_match(world, at, path, fields, members)
    }
    :payload_case(label, held) => if shape is :variant(cases) {
      case = child(nodes, at, label.position)
      prove lays_out_case(nodes, world.declared, case, path, label.position, cases[label.position])
      if cases[label.position].payload is some(payload) {
        record_matches(world, held, child(nodes, case, 0), inside(path, label.name), payload)
      }

      value = value_of(nodes, child(nodes, case, 0), held)
      wrapper_adds_up(world, case, value)
      wrapper_adds_up(world, at, holder(case, [value]))
    }
    :named(name, held) => {
      definition = world.definitions[first]
      prove has_body(nodes, world.declared, first, definition)
      record_matches(world, held, child(nodes, first, 0), spelled(name), definition.shape)
      value = value_of(nodes, child(nodes, first, 0), held)
      wrapper_adds_up(world, at, holder(first, [value]))
    }
    else => {}
  }
}

spec fn height(record: Record) -> Int {
  claim result >= 0

  match record {
    :optional(held) | :payload_case(_, held) | :named(_, held) => 1 + height(held)
    :list(items) => 1 + greatest(items.map(item => height(item)))
    :map(entries) => 1 + greatest(entries.map(entry => height(entry.key) + height(entry.value)))
    :fields(members) => 1 + greatest(members.map(member => height(member.value)))
    else => 0
  }
}

// Measures a value that has just one part.
proof fn wrapper_adds_up(world: World, at: Int, part: Value) {
  require 0 <= at < world.nodes.size

  spec value = holder(at, [part])
  spec kind = world.nodes[at].kind
  spec contents = size_of(world.model, world.nodes, part)
  claim size_of(world.model, world.nodes, value)
    == contents + own_bytes(world.model, kind, value, contents)
  claim depth_of(world.nodes, value)
    == depth_of(world.nodes, part)
      + if kind is :list | :map | :record | :payload_case(_) { 1 } else { 0 }
  claim every nesting in world.nestings {
    levels_of(world.nodes, nesting, value)
      == own_level(nesting, kind) + levels_of(world.nodes, nesting, part)
  }
}

proof fn optional_matches(world: World, at: Int, path: [u8], inner: Shape, held: Record) {
  require world.holds(at, path, :optional(inner), :optional(held))
  require held is :null or world.matches(child(world.nodes, at, 0), held)
  claim world.matches(at, :optional(held))
}

proof fn list_matches(world: World, at: Int, path: [u8], shape: Shape, items: List<Record>) {
  require world.holds(at, path, shape, :list(items))
  require every item in items { world.matches(child(world.nodes, at, 0), item) }
  claim world.matches(at, :list(items))

  nodes = world.nodes
  parts = value_of(nodes, at, :list(items)).parts
  prove parts.sum(part => size_of(world.model, nodes, part))
    == items.sum(item => record_size(world.model, item))
  prove parts.map(part => depth_of(nodes, part)) == items.map(item => record_depth(item))
  prove every nesting in world.nestings {
    parts.map(part => levels_of(nodes, nesting, part))
      == items.map(item => levels_in(nesting, item))
  }
}

proof fn map_matches(world: World, at: Int, path: [u8], shape: Shape, entries: List<Entry>) {
  spec first = child(world.nodes, at, 0)

  require world.holds(at, path, shape, :map(entries))
  require every entry in entries {
    world.matches(child(world.nodes, first, 0), entry.key)
      and world.matches(child(world.nodes, first, 1), entry.value)
  }

  claim world.matches(at, :map(entries))

  nodes = world.nodes
  parts = value_of(nodes, at, :map(entries)).parts
  prove every entry in entries {
    is_valid(nodes, world.limits, entry_value(nodes, first, entry))
  }

  prove has_distinct_keys(nodes, holder(at, parts))
  prove is_valid(nodes, world.limits, holder(at, parts))
  prove every entry in entries {
    size_of(world.model, nodes, entry_value(nodes, first, entry)) == entry_size(world.model, entry)
  }

  prove parts.sum(part => size_of(world.model, nodes, part))
    == entries.sum(entry => entry_size(world.model, entry))
  prove parts.map(part => depth_of(nodes, part))
    == entries.map(entry => max(record_depth(entry.key), record_depth(entry.value)))
  prove every nesting in world.nestings {
    parts.map(part => levels_of(nodes, nesting, part))
      == entries.map(entry => max(levels_in(nesting, entry.key), levels_in(nesting, entry.value)))
  }
}

proof fn fields_match(
  world: World,
  at: Int,
  path: [u8],
  fields: List<Field>,
  members: List<Member>,
) {
  require world.holds(at, path, :record(fields), :fields(members))
  require every position, member in members {
    world.matches(child(world.nodes, child(world.nodes, at, position), 0), member.value)
  }

  claim world.matches(at, :fields(members))

  nodes = world.nodes
  parts = value_of(nodes, at, :fields(members)).parts
  prove every position, member in members {
    part = member_value(nodes, at, member)
    part.node == nodes[at].children[position]
      and is_valid(nodes, world.limits, part)
      and size_of(world.model, nodes, part) == member_size(world.model, member)
      and depth_of(nodes, part) == record_depth(member.value)
      and every nesting in world.nestings {
        levels_of(nodes, nesting, part) == levels_in(nesting, member.value)
      }
  }

  prove parts.map(part => depth_of(nodes, part))
    == members.map(member => record_depth(member.value))
  prove every nesting in world.nestings {
    parts.map(part => levels_of(nodes, nesting, part))
      == members.map(member => levels_in(nesting, member.value))
  }
}

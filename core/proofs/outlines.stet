// What it means for nodes to lay out the user's definitions, and why adding nodes keeps that true.

part of outlines

pub spec fn is_outline_of(nodes: [Node], limits: [Whole?], definitions: [Definition]) -> Bool {
  definitions.size > 0
    and has_definitions(nodes, definitions)
    and every at, definition in definitions { has_body(nodes, limits, at, definition) }
}

// Each definition's node is at its own position, and no other node has its name.
pub spec fn has_definitions(nodes: [Node], definitions: [Definition]) -> Bool {
  definitions.size <= nodes.size
    and definitions.all_distinct(definition => definition.name)
    and every at, node in nodes {
      if at < definitions.size {
        node.kind is :definition(name) and name == definitions[at].name
      } else {
        node.kind is not :definition(_)
      }
    }
}

pub spec fn has_body(nodes: [Node], limits: [Whole?], at: Int, definition: Definition) -> Bool {
  0 <= at < nodes.size
    and nodes[at].children.size == 1
    and lays_out(nodes, limits, nodes[at].children[0], spelled(definition.name), definition.shape)
}

// Whether the node at `at` has a shape's kind, limit and path, and so on for all that's inside it.
pub spec fn lays_out(nodes: [Node], limits: [Whole?], at: Int, path: [u8], shape: Shape) -> Bool {
  if not 0 <= at < nodes.size or limits.size != nodes.size or nodes[at].path != path {
    return false
  }

  (kind, children) = (nodes[at].kind, nodes[at].children)
  match shape {
    :null => kind is :null and children.size == 0
    :boolean => kind is :boolean and children.size == 0
    :float => kind is :float and children.size == 0
    :integer(low, high) => kind == :integer(low, high) and children.size == 0
    :text(rule, limit) => kind == :text(rule) and limits[at] == limit and children.size == 0
    :bytes(limit) => kind is :bytes and limits[at] == limit and children.size == 0
    :optional(inner) => kind is :optional
      and children.size == 2
      and lays_out(nodes, limits, children[0], path, inner)
      and is_node(nodes, children[1], :null, 0)
    :list(item, limit) => kind is :list
      and limits[at] == limit
      and children.size == 1
      and lays_out(nodes, limits, children[0], path + "[]", item)
    :map(key, value, limit) => kind is :map
      and limits[at] == limit
      and children.size == 1
      and key is :text(_, _) | :integer(_, _)
      and is_node(nodes, children[0], :entry(key is :text(_, _)), 2)
      and lays_out(nodes, limits, nodes[children[0]].children[0], path + "[key]", key)
      and lays_out(nodes, limits, nodes[children[0]].children[1], path + "[]", value)
    :record(fields) => kind is :record
      and children.size == fields.size
      and every position, field in fields {
        lays_out_field(nodes, limits, children[position], path, position, field)
      }
    :variant(cases) => kind is :variant
      and children.size == cases.size
      and every position, case in cases {
        lays_out_case(nodes, limits, children[position], path, position, case)
      }
    :named(name) => kind is :reference(_)
      and children.size == 1
      and children[0] < nodes.size
      and nodes[children[0]].kind == :definition(name)
  }
}

spec fn lays_out_entry(
  nodes: [Node],
  limits: [Whole?],
  at: Int,
  path: [u8],
  key: Shape,
  value: Shape,
) -> Bool {
  key is :text(_, _) | :integer(_, _)
    and is_node(nodes, at, :entry(key is :text(_, _)), 2)
    and lays_out(nodes, limits, nodes[at].children[0], path + "[key]", key)
    and lays_out(nodes, limits, nodes[at].children[1], path + "[]", value)
}

pub spec fn lays_out_field(
  nodes: [Node],
  limits: [Whole?],
  at: Int,
  owner: [u8],
  position: Int,
  field: Field,
) -> Bool {
  0 <= at < nodes.size
    and nodes[at].kind is :field(label)
    and label.name == field.name
    and label.position == position
    and nodes[at].children.size == 1
    and lays_out(nodes, limits, nodes[at].children[0], inside(owner, field.name), field.shape)
}

pub spec fn lays_out_case(
  nodes: [Node],
  limits: [Whole?],
  at: Int,
  owner: [u8],
  position: Int,
  case: Case,
) -> Bool {
  if not 0 <= at < nodes.size { return false }

  children = nodes[at].children
  match nodes[at].kind {
    :bare_case(label) => label.name == case.name
      and label.position == position
      and case.payload is none
      and children.size == 0
    :payload_case(label) => label.name == case.name
      and label.position == position
      and case.payload is some(payload)
      and children.size == 1
      and lays_out(nodes, limits, children[0], inside(owner, case.name), payload)
    else => false
  }
}

pub spec fn is_node(nodes: [Node], at: Int, kind: Kind, child_count: Int) -> Bool {
  0 <= at < nodes.size and nodes[at].kind == kind and nodes[at].children.size == child_count
}

spec fn Builder.is_sound(self) -> Bool {
  @limits.size == @nodes.size
    and every name, at in @definitions { at < @nodes.size and @nodes[at].kind == :definition(name) }
}

// Nodes have only been added, and none of those is a definition.
spec fn Builder.grew_from(self, before: Builder) -> Bool {
  @is_sound()
    and keeps_shapes(before.nodes, before.limits, @nodes, @limits)
    and every at, node in @nodes {
      if at < before.nodes.size {
        node == before.nodes[at]
      } else {
        node.kind is not :definition(_)
      }
    }
}

// Each node is still there as it was, except that a definition may have been given its body.
spec fn keeps_shapes(
  nodes: [Node],
  limits: [Whole?],
  later_nodes: [Node],
  later_limits: [Whole?],
) -> Bool {
  limits.size == nodes.size
    and nodes.size <= later_nodes.size
    and later_limits.size == later_nodes.size
    and every at, node in nodes {
      later_nodes[at].kind == node.kind
        and later_limits[at] == limits[at]
        and (node.kind is :definition(_) or later_nodes[at] == node)
    }
}

proof fn stays_laid_out(
  nodes: [Node],
  limits: [Whole?],
  later_nodes: [Node],
  later_limits: [Whole?],
  at: Int,
  path: [u8],
  shape: Shape,
) {
  about lays_out(nodes, limits, at, path, shape),
    keeps_shapes(nodes, limits, later_nodes, later_limits)

  require lays_out(nodes, limits, at, path, shape),
    keeps_shapes(nodes, limits, later_nodes, later_limits)

  claim lays_out(later_nodes, later_limits, at, path, shape)

  children = nodes[at].children
  match shape {
    :optional(inner) =>
      stays_laid_out(nodes, limits, later_nodes, later_limits, children[0], path, inner)
    :list(item, _) =>
      stays_laid_out(nodes, limits, later_nodes, later_limits, children[0], path + "[]", item)
    :map(key, value, _) => {
      entry = nodes[children[0]].children
      stays_laid_out(nodes, limits, later_nodes, later_limits, entry[0], path + "[key]", key)
      stays_laid_out(nodes, limits, later_nodes, later_limits, entry[1], path + "[]", value)
    }
    :record(fields) => {
      prove every position, field in fields {
        lays_out_field(later_nodes, later_limits, children[position], path, position, field)
      } by {
        stays_laid_out(
          nodes,
          limits,
          later_nodes,
          later_limits,
          nodes[children[position]].children[0],
          inside(path, field.name),
          field.shape,
        )
      }
    }
    :variant(cases) => {
      prove every position, case in cases {
        lays_out_case(later_nodes, later_limits, children[position], path, position, case)
      } by {
        if case.payload is some(payload) {
          stays_laid_out(
            nodes,
            limits,
            later_nodes,
            later_limits,
            nodes[children[position]].children[0],
            inside(path, case.name),
            payload,
          )
        }
      }
    }
    else => {}
  }
}

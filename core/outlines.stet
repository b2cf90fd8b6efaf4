// Checks a schema's definitions, and lays them out as one list of nodes, each with its path.

part proofs/outlines

import ../shapes { Case, Definition, Field, Integer, Shape, TextRule }
import ./bounds { Whole }
import ./records { inside, spelled }
import ./schema_errors { SchemaError }

// A format identifies a field or a case by one of these two.
pub data Label { name: Text, position: Size }

pub type Kind =
  | null
  | boolean
  | float
  | integer(Integer, Integer)
  | text(TextRule)
  | bytes
  | optional
  | list
  | map
  | entry(has_text_key: Bool)
  | record
  | field(Label)
  | variant
  | bare_case(Label)
  | payload_case(Label)
  | reference(Text)
  | definition(Text)

// How a value is made from its node's children.
pub type Makeup = each_child | one_child | repeated

pub table Kind.makeup(self) -> Makeup {
  :optional or :variant => :one_child
  :list or :map         => :repeated
  else                  => :each_child
}

pub fn Kind.takes_limit(self) -> Bool { self is :text(_) | :bytes | :list | :map }

// Several nodes can share a path, as a field and its value do, but only one of them takes a limit.
pub data Node { path: Text, kind: Kind, children: List<Size> } where has_values(kind)

fn has_values(kind: Kind) -> Bool {
  match kind {
    :integer(low, high) => low <= high
    :text(rule) => rule.alphabet is not :only("")
    else => true
  }
}

pub fn Node.has_limit_at(self, path: Str) -> Bool { @kind.takes_limit() and @path == path }

// The node of a map's keys, or none if this node isn't a map.
pub fn key_of(nodes: [Node], node: Node) -> Size? {
  claim if result is some(key) { key < nodes.size }

  if node.kind is not :map { return none }
  [at] = node.children else return none
  entry = try nodes.get(at)
  if entry.kind is :entry(_) and entry.children is [key, _] and key < nodes.size {
    key
  } else {
    none
  }
}

// The definitions come first, so the root is node 0. Each node's length or count limit is kept
// apart from it, since a proposal changes nothing else.
pub data Outline { nodes: List<Node>, limits: List<Whole?> }

pub fn Outline.new(definitions: [Definition]) -> Outline fails SchemaError {
  claim if succeeds { is_outline_of(result.nodes, result.limits, definitions) }

  if definitions.is_empty() { fail :no_definitions }

  var builder = Builder {}
  for at, definition in definitions {
    invariant builder.nodes.size == at and builder.is_sound()
    invariant every i in 0..at {
      builder.nodes[i].kind == :definition(definitions[i].name)
        and builder.nodes[i].children.size == 0
        and builder.definitions.get(definitions[i].name) == i
    }

    path = quoted(definition.name)
    if builder.definitions.has(definition.name) { fail :duplicate(path) }
    builder.definitions[definition.name] = builder.add(path, :definition(definition.name))
  }

  for at, definition in definitions {
    invariant builder.is_sound() and has_definitions(builder.nodes, definitions)
    invariant every i in 0..at { has_body(builder.nodes, builder.limits, i, definitions[i]) }
    invariant every i in at..definitions.size { builder.nodes[i].children.size == 0 }

    body = builder.add_shape(quoted(definition.name), definition.shape)
    spec unlinked = builder.nodes
    builder.nodes[at].children.push(body)
    prove keeps_shapes(unlinked, builder.limits, builder.nodes, builder.limits)
  }

  Outline { nodes: builder.nodes, limits: builder.limits }
}

type Builder {
  nodes: List<Node> = [],
  limits: List<Whole?> = [],
  definitions: Map<Text, Size> = Map(),
}

fn Builder.add(
  edit self,
  path: Str,
  take kind: Kind,
  take children: List<Size> = [],
  limit: Whole? = none,
) -> Size {
  proved require @is_sound()
  claim @is_sound() and keeps_shapes(old @nodes, old @limits, @nodes, @limits)
  claim result == (old @nodes).size and identical(@definitions, old @definitions)
  claim @limits == old @limits + [limit]
  claim @nodes == old @nodes + [Node { path, kind: old kind, children: old children }]

  at = @nodes.size
  @nodes.push(Node { path, kind, children })
  @limits.push(limit)
  at
}

// allow(deep-input): it only goes as deep as the caller's own Shape value.
fn Builder.add_shape(edit self, path: Str, shape: Shape) -> Size fails SchemaError {
  proved require @is_sound()
  claim if succeeds { @grew_from(old self) }
  claim terminates
  claim if succeeds { lays_out(@nodes, @limits, result, path, shape) }

  match shape {
    :null => @add(path, :null)
    :boolean => @add(path, :boolean)
    :float => @add(path, :float)
    :integer(low, high) => {
      if low > high { fail :empty_range(path) }
      @add(path, :integer(low, high))
    }
    :text(rule, limit) => {
      if rule.alphabet is :only("") { fail :empty_alphabet(path) }
      @add(path, :text(rule), limit: limit)
    }
    :bytes(limit) => @add(path, :bytes, limit: limit)
    :optional(inner) => @add(path, :optional, [@add_shape(path, inner), @add(path, :null)])
    :list(item, limit) => @add(path, :list, [@add_shape("{path}[]", item)], limit)
    :map(key, value, limit) => @add(path, :map, [@add_entry(path, key, value)], limit)
    :record(fields) => @add(path, :record, @add_fields(path, fields))
    :variant(cases) => @add(path, :variant, @add_cases(path, cases))
    :named(name) => {
      target = @definitions.get(name) else fail :unknown_type(path, name)
      @add(path, :reference(name), [target])
    }
  }
}

fn Builder.add_entry(edit self, path: Str, key: Shape, value: Shape) -> Size fails SchemaError {
  proved require @is_sound()
  claim if succeeds { @grew_from(old self) }
  claim if succeeds { lays_out_entry(@nodes, @limits, result, path, key, value) }

  // JSON would write any other key as a text, with escapes that no cost here accounts for.
  if key is not :text(_, _) | :integer(_, _) { fail :unsupported_key("{path}[key]") }

  children: List<Size> = [@add_shape("{path}[key]", key), @add_shape("{path}[]", value)]
  @add(path, :entry(key is :text(_, _)), children)
}

fn Builder.add_fields(edit self, owner: Str, fields: [Field]) -> List<Size> fails SchemaError {
  proved require @is_sound()
  claim if succeeds { @grew_from(old self) }
  claim if succeeds {
    result.size == fields.size and every position, field in fields {
      lays_out_field(@nodes, @limits, result[position], owner, position, field)
    }
  }

  var added = List<Size>(), names = Set<Text>()
  for position, field in fields {
    invariant @grew_from(old self) and added.size == position

    path = member_path(owner, field.name, edit names)
    label = Label { name: field.name, position }
    added.push(@add(path, :field(label), [@add_shape(path, field.shape)]))
  }

  added
}

fn Builder.add_cases(edit self, owner: Str, cases: [Case]) -> List<Size> fails SchemaError {
  proved require @is_sound()
  claim if succeeds { @grew_from(old self) }
  claim if succeeds {
    result.size == cases.size and every position, case in cases {
      lays_out_case(@nodes, @limits, result[position], owner, position, case)
    }
  }

  var added = List<Size>(), names = Set<Text>()
  for position, case in cases {
    invariant @grew_from(old self) and added.size == position
    invariant every at in 0..position {
      lays_out_case(@nodes, @limits, added[at], owner, at, cases[at])
    }

    path = member_path(owner, case.name, edit names)
    label = Label { name: case.name, position }
    added.push(match case.payload {
      some(payload) => @add(path, :payload_case(label), [@add_shape(path, payload)])
      none => @add(path, :bare_case(label))
    })
  }

  added
}

fn member_path(owner: Str, name: Str, edit taken: Set<Text>) -> Text fails SchemaError {
  claim if succeeds { result == inside(owner, name) }

  path = "{owner}.{quoted(name)}"
  if taken.has(name) { fail :duplicate(path) }
  taken.add(name)
  path
}

// Quotes a name that could be mistaken for several steps of a path, so that no two places share
// one.
fn quoted(name: Str) -> Text {
  claim result == spelled(name)

  if not name.is_empty() and not name.bytes.any(byte => byte is '.' | '[' | '"') { return name }
  `"` + name.replace(`\`, `\\`).replace(`"`, `\"`) + `"`
}

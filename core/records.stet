// What a valid record is, and its size and depth, in terms of the shapes that the user wrote. It
// knows nothing of how a schema is laid out. None of this is compiled, and its arithmetic is exact.

part proofs/records

import ../costs { CostModel }
import ../shapes { Definition, Field, Nesting, Shape }
import ./bounds { Whole }
import ./changes { Change, NestingChange, Proposal }
import ./outlines { Label, Node, has_body, is_outline_of, lays_out, lays_out_case, lays_out_field }
import ./promises { are_the_changes, are_the_nesting_changes, is_tightening }
import ./schemas { Schema }
import ./values {
  Value, depth_of, expanded_bytes, frame_bytes, greatest, has_distinct_keys, integer_bytes, is_in,
  is_valid, label_bytes, levels_of, own_bytes, own_level, size_of, text_bytes, units_in,
}

// A record, or any value inside one. What a boolean or a float holds doesn't affect its cost.
pub spec type Record =
  | null
  | boolean
  | float
  | integer(Int)
  | text(List<Char>)
  | bytes(List<u8>)
  | optional(Record)
  | list(List<Record>)
  | map(List<Entry>)
  | fields(List<Member>)
  | bare_case(Label)
  | payload_case(Label, Record)
  | named(Text, Record)

pub spec data Entry { key: Record, value: Record }
pub spec data Member { label: Label, value: Record }

// Validity

// Whether a record is valid under these definitions, and within each change's new limit too.
pub spec fn is_valid_record(
  definitions: [Definition],
  nestings: [Nesting],
  changes: [Change],
  record: Record,
) -> Bool {
  root = definitions.first() else return false
  record is :named(name, inner)
    and name == root.name
    and has_shape(definitions, changes, root.shape, spelled(name), inner)
    and every nesting in nestings { levels_in(nesting, record) <= nesting.max_levels }
}

// Whether a record is within each nesting limit that was lowered.
pub spec fn is_within_levels(changes: [NestingChange], record: Record) -> Bool {
  every change in changes {
    levels_in(Nesting { types: change.types, max_levels: change.to }, record) <= change.to
  }
}

pub spec fn has_shape(
  definitions: [Definition],
  changes: [Change],
  shape: Shape,
  path: [u8],
  record: Record,
) -> Bool {
  match record {
    :null => shape is :null
    :boolean => shape is :boolean
    :float => shape is :float
    :integer(number) => shape is :integer(low, high) and low <= number <= high
    :text(characters) => shape is :text(rule, limit)
      and (every character in characters { is_in(rule.alphabet, character) })
      and is_within(characters.sum(character => units_in(rule, character)), limit, changes, path)
    :bytes(raw) => shape is :bytes(limit) and is_within(raw.size, limit, changes, path)
    :optional(held) => shape is :optional(inner)
      and (held is :null or has_shape(definitions, changes, inner, path, held))
    :list(items) => shape is :list(inner, limit)
      and is_within(items.size, limit, changes, path)
      and every item in items { has_shape(definitions, changes, inner, path + "[]", item) }
    :map(entries) => shape is :map(key, value, limit)
      and is_within(entries.size, limit, changes, path)
      and entries.all_distinct(entry => entry.key)
      and every entry in entries {
        has_shape(definitions, changes, key, path + "[key]", entry.key)
          and has_shape(definitions, changes, value, path + "[]", entry.value)
      }
    :fields(members) => shape is :record(fields)
      and members.size == fields.size
      and every at, member in members {
        member.label.position == at
          and member.label.name == fields[at].name
          and has_shape(
            definitions,
            changes,
            fields[at].shape,
            inside(path, member.label.name),
            member.value,
          )
      }
    :bare_case(label) => shape is :variant(cases)
      and cases.get(label.position) is some(case)
      and case.name == label.name
      and case.payload is none
    :payload_case(label, held) => shape is :variant(cases)
      and cases.get(label.position) is some(case)
      and case.name == label.name
      and case.payload is some(payload)
      and has_shape(definitions, changes, payload, inside(path, label.name), held)
    :named(name, held) => shape is :named(wanted)
      and name == wanted
      and any definition in definitions {
        definition.name == name
          and has_shape(definitions, changes, definition.shape, spelled(name), held)
      }
  }
}

pub spec fn is_within(length: Int, limit: Whole?, changes: [Change], path: [u8]) -> Bool {
  length <= (limit else length)
    and every change in changes { change.path != path or length <= change.to }
}

// The path of a field or a case.
pub spec fn inside(path: [u8], name: [u8]) -> [u8] { path + "." + spelled(name) }

// How a name is written in a path.
pub spec fn spelled(name: [u8]) -> [u8] {
  if name.size > 0 and not name.any(byte => byte is '.' | '[' | '"') { return name }
  `"`.bytes + name.replace(`\`, `\\`).replace(`"`, `\"`) + `"`
}

// The most values of a nesting limit's types on any one branch.
pub spec fn levels_in(nesting: Nesting, record: Record) -> Int {
  claim result >= 0

  match record {
    :named(name, held) => levels_in(nesting, held) + if nesting.types.has(name) { 1 } else { 0 }
    :optional(held) | :payload_case(_, held) => levels_in(nesting, held)
    :list(items) => greatest(items.map(item => levels_in(nesting, item)))
    :map(entries) => greatest(
      entries.map(entry => max(levels_in(nesting, entry.key), levels_in(nesting, entry.value)))
    )
    :fields(members) => greatest(members.map(member => levels_in(nesting, member.value)))
    else => 0
  }
}

// Depth and size

pub spec fn record_depth(record: Record) -> Int {
  claim result >= 0

  match record {
    :named(_, held) | :optional(held) => record_depth(held)
    :payload_case(_, held) => 1 + record_depth(held)
    :list(items) => 1 + greatest(items.map(item => record_depth(item)))
    :map(entries) =>
      1 + greatest(entries.map(entry => max(record_depth(entry.key), record_depth(entry.value))))
    :fields(members) => 1 + greatest(members.map(member => record_depth(member.value)))
    else => 0
  }
}

pub spec fn record_size(model: CostModel, record: Record) -> Int {
  match record {
    :null => model.null
    :boolean => model.boolean
    :float => model.float
    :integer(number) => integer_bytes(model, number)
    :text(characters) => text_bytes(model, characters)
    :bytes(raw) => {
      encoded = expanded_bytes(model, raw)
      encoded + frame_bytes(model.bytes, raw.size, encoded)
    }
    :optional(held) => model.optional_tag + record_size(model, held)
    :list(items) => {
      contents = items.sum(item => record_size(model, item))
      contents + frame_bytes(model.list, items.size, contents)
    }
    :map(entries) => {
      contents = entries.sum(entry => entry_size(model, entry))
      contents + frame_bytes(model.map, entries.size, contents)
    }
    :fields(members) => {
      contents = members.sum(member => member_size(model, member))
      contents + frame_bytes(model.record, members.size, contents)
    }
    :bare_case(label) => label_bytes(model, model.case_name, label)
    :payload_case(label, held) => {
      contents =
        label_bytes(model, model.case_name, label) + model.key_separator + record_size(model, held)
      contents + frame_bytes(model.variant, 1, contents)
    }
    :named(_, held) => record_size(model, held)
  }
}

spec fn entry_size(model: CostModel, entry: Entry) -> Int {
  quotes = if entry.key is :text(_) { 0 } else { model.integer_key_quotes }
  record_size(model, entry.key) + quotes + model.key_separator + record_size(model, entry.value)
}

spec fn member_size(model: CostModel, member: Member) -> Int {
  label_bytes(model, model.field_name, member.label)
    + model.key_separator
    + record_size(model, member.value)
}

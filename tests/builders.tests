// A slow model that builds a sample's worst record, and the cost model for each encoder.

import ../costs { CostModel, Frame }
import ../shapes { Shape, TextRule }
import ./encoders { Format, Value }
import ./keys
import ./samples { Sample }

pub fn model_of(format: Format) -> CostModel {
  match format {
    :json => costs.json()
    :ascii_json => costs.ascii_json()
    :cbor => costs.cbor()
    :message_pack => costs.message_pack()
    :packed => packed_model()
  }
}

fn packed_model() -> CostModel {
  with_size = Frame { prefix: :byte_count(costs.varint()) }
  CostModel {
    ..costs.cbor(),
    null: 0,
    float: 8,
    non_negative_integer: costs.fixed(8),
    negative_integer: costs.fixed(8),
    text: with_size,
    bytes: with_size,
    bytes_expansion: costs.Expansion { encoded: 2 },
    optional_tag: 1,
    list: Frame { ..with_size, separator: 1 },
    map: with_size,
    record: with_size,
    variant: with_size,
    field_name: :position(costs.varint()),
    case_name: :position(costs.varint()),
  }
}

// A valid record of its sample. Only this module can make one.
pub check RealRecord { pub sample: Sample, pub format: Format, pub value: Value }

pub fn largest_record(sample: Sample, format: Format) -> RealRecord {
  value = RecordMaker { sample, goal: :largest(format), stand_in: 1 }.record()
  RealRecord { sample, format, value }
}

pub type Goal = largest(Format) | deepest

// `stand_in` is used wherever a limit is missing. A map always has different keys, and only as many
// entries as those allow. With `pads_keys`, each is then swapped for the largest one, which is how
// the bound counts them.
pub data RecordMaker { sample: Sample, goal: Goal, stand_in: Size, pads_keys: Bool = false }

fn RecordMaker.best(self, candidates: [Value]) -> Value? {
  candidates.max_by(value => match @goal {
    :largest(format) => format.encode(value).size
    :deepest => value.depth()
  })
}

pub fn RecordMaker.record(self) -> Value {
  @value(:named("A"), []) else panic("a sample has a record")
}

// `around` has the names of the types that this value is inside.
pub fn RecordMaker.value(self, shape: Shape, around: [Text]) -> Value? {
  match shape {
    :null => Value.null
    :boolean => @best([:boolean(true), :boolean(false)])
    :float => Value.float(-0.0000012345678901234567)
    :integer(low, high) => @best([:integer(low), :integer(high)])
    :text(rule, limit) => @best(full_texts(rule, limit else @stand_in))
    :bytes(limit) => Value.bytes(List.filled(limit else @stand_in, u8(0)))
    :optional(inner) => @best([:optional(@value(inner, around) else Value.null), :optional(:null)])
    :list(item, limit) => Value.list(@items(item, limit else @stand_in, around))
    :map(key, item, limit) => Value.map(@entries(key, item, limit, around))
    :record(fields) => {
      // Otherwise an early field could be built in vain, and be too large for that.
      if not @sample.has_value(shape, around) { return none }

      var filled = List<(Text, Value)>()
      for field in fields { filled.push((field.name, try @value(field.shape, around))) }
      Value.record(filled)
    }
    :variant(cases) => {
      var choices = List<Value>()
      for position, case in cases {
        payload: Value? = match case.payload {
          some(inner) => @value(inner, around) else continue
          none => none
        }

        choices.push(:case(position, case.name, payload))
      }

      @best(choices)
    }
    :named(name) => {
      if @sample.is_too_deep(around, name) or @sample.is_going_in_circles(around, name) {
        return none
      }

      Value.named(name, try @value(@sample.shape_of(name), around + [name]))
    }
  }
}

fn RecordMaker.items(self, item: Shape, count: Int, around: [Text]) -> List<Value> {
  if count > 0 and @value(item, around) is some(value) { List.filled(count, value) } else { [] }
}

fn RecordMaker.entries(
  self,
  key: Shape,
  item: Shape,
  limit: Int?,
  around: [Text],
) -> List<(Value, Value)> {
  if limit == 0 { return [] }

  value = @value(item, around) else return []
  largest = @value(key, around) else panic("a key has a value")
  found = keys.first_keys(key, limit else (keys.possible_keys(key) else @stand_in))
  found.map(real => (if @pads_keys { largest } else { real }, value))
}

// Texts that fill a length, each with one awkward character.
fn full_texts(rule: TextRule, length: Size) -> List<Value> {
  characters: Str = match rule.alphabet {
    :unicode => "a\"\n\u{1}é€😀"
    :printable => "a\"é€😀"
    :ascii => "a\"\n\u{1}"
    :printable_ascii => "a\""
    :only(listed) => listed
  }

  characters.chars.map(character => {
    count = if rule.unit is :characters { length } else { length / character.utf8_size() }
    Value.text("{character}".repeat(count))
  })
}

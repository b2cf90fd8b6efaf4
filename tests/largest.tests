// Checks the reported bounds against a slow model, which builds the worst record and encodes it.

import recordsize
import ../costs { CostModel, Frame }
import ../shapes { Alphabet, Shape, TextRule }
import ./encoders { Format, Value }
import ./keys
import ./samples { Sample }

fn model_of(format: Format) -> CostModel {
  match format {
    :json => costs.json()
    :ascii_json => costs.ascii_json()
    :cbor => costs.cbor()
    :message_pack => costs.message_pack()
    :packed => packed_model()
  }
}

fn packed_model() -> CostModel {
  with_size = Frame { prefix: :byte_count(costs.varint()) }
  CostModel {
    ..costs.cbor(),
    null: 0,
    float: 8,
    non_negative_integer: costs.fixed(8),
    negative_integer: costs.fixed(8),
    text: with_size,
    bytes: with_size,
    bytes_expansion: costs.Expansion { encoded: 2 },
    optional_tag: 1,
    list: Frame { ..with_size, separator: 1 },
    map: with_size,
    record: with_size,
    variant: with_size,
    field_name: :position(costs.varint()),
    case_name: :position(costs.varint()),
  }
}

type Goal = largest(Format) | deepest

// `stand_in` is used wherever a limit is missing. A map always has different keys, and only as many
// entries as those allow. With `pads_keys`, each is then swapped for the largest one, which is how
// the bound counts them.
data Search { sample: Sample, goal: Goal, stand_in: Size, pads_keys: Bool = false }

fn Search.best(self, candidates: [Value]) -> Value? {
  candidates.max_by(value => match @goal {
    :largest(format) => format.encode(value).size
    :deepest => value.depth()
  })
}

fn Search.record(self) -> Value { @value(:named("A"), []) else panic("a sample has a record") }

// `around` has the names of the types that this value is inside.
fn Search.value(self, shape: Shape, around: [Text]) -> Value? {
  match shape {
    :null => Value.null
    :boolean => @best([:boolean(true), :boolean(false)])
    :float => Value.float(-0.0000012345678901234567)
    :integer(low, high) => @best([:integer(low), :integer(high)])
    :text(rule, limit) => @best(full_texts(rule, limit else @stand_in))
    :bytes(limit) => Value.bytes(List.filled(limit else @stand_in, u8(0)))
    :optional(inner) => @best([:optional(:null), :optional(@value(inner, around) else Value.null)])
    :list(item, limit) => Value.list(@items(item, limit else @stand_in, around))
    :map(key, item, limit) => Value.map(@entries(key, item, limit, around))
    :record(fields) => {
      // Otherwise an early field could be built in vain, and be too large for that.
      if not @sample.has_value(shape, around) { return none }

      var filled = List<(Text, Value)>()
      for field in fields { filled.push((field.name, try @value(field.shape, around))) }
      Value.record(filled)
    }
    :variant(cases) => {
      var choices = List<Value>()
      for position, case in cases {
        payload: Value? = match case.payload {
          some(inner) => @value(inner, around) else continue
          none => none
        }

        choices.push(:case(position, case.name, payload))
      }

      @best(choices)
    }
    :named(name) => {
      if @sample.is_too_deep(around, name) or @sample.is_going_in_circles(around, name) {
        return none
      }

      @value(@sample.shape_of(name), around + [name])
    }
  }
}

fn Search.items(self, item: Shape, count: Int, around: [Text]) -> List<Value> {
  if count > 0 and @value(item, around) is some(value) { List.filled(count, value) } else { [] }
}

fn Search.entries(
  self,
  key: Shape,
  item: Shape,
  limit: Int?,
  around: [Text],
) -> List<(Value, Value)> {
  if limit == 0 { return [] }

  value = @value(item, around) else return []
  largest = @value(key, around) else panic("a key has a value")
  found = keys.first_keys(key, limit else (keys.possible_keys(key) else @stand_in))
  found.map(real => (if @pads_keys { largest } else { real }, value))
}

// Texts that fill a length, each with one awkward character.
fn full_texts(rule: TextRule, length: Size) -> List<Value> {
  characters: Str = match rule.alphabet {
    :unicode => "a\"\n\u{1}é€😀"
    :printable => "a\"é€😀"
    :ascii => "a\"\n\u{1}"
    :printable_ascii => "a\""
    :only(listed) => listed
  }

  characters.chars.map(character => {
    count = if rule.unit is :characters { length } else { length / character.utf8_size() }
    Value.text("{character}".repeat(count))
  })
}

// Whether some text's limit in bytes can't be filled with its costliest character in ASCII JSON,
// which is é or €. The bound charges the spare bytes at that rate too, so it's a little high.
fn has_spare_bytes(shape: Shape) -> Bool {
  match shape {
    :text(TextRule { unit: :utf8_bytes, alphabet }, some(length)) => {
      (alphabet is :printable and length % 2 != 0) or (alphabet is :only("a€") and length % 3 != 0)
    }
    :optional(inner) | :list(inner, _) => has_spare_bytes(inner)
    :map(key, item, _) => has_spare_bytes(key) or has_spare_bytes(item)
    :record(fields) => fields.any(field => has_spare_bytes(field.shape))
    :variant(cases) => cases.any(case => case.payload is some(inner) and has_spare_bytes(inner))
    else => false
  }
}

test "spare bytes of a text are charged at its costliest character's rate" {
  // The true worst case is "\u00e9\"", which has 10 bytes.
  expect bound_on(shapes.text(3, :utf8_bytes, :printable), :ascii_json) == 11
}

// The model is too slow to build records that are larger than this.
const buildable = 20_000

test "a bound is exactly the size and depth of the worst record" (seed: u64) {
  set_time_limit(120s)
  for sample in samples.draw(seed, 10) {
    for format in Format.all {
      report = recordsize.analyze(sample.schema(), model_of(format))
      if not report.fits(buildable) { continue }

      // If a missing limit had mattered, these two would differ.
      for stand_in in [1, 2] {
        search = Search { sample, goal: :largest(format), stand_in }
        expect not report.fits(format.encode(search.record()).size - 1)

        size = format.encode(Search { ..search, pads_keys: true }.record()).size
        if format is :ascii_json and sample.definitions.any(named => has_spare_bytes(named.shape)) {
          expect not report.fits(size - 1)
        } else {
          expect report.size == :at_most(size)
        }

        expect report.depth
          == :at_most(Search { sample, goal: :deepest, stand_in }.record().depth())
      }
    }
  }
}

fn bound_on(shape: Shape, format: Format) -> Int {
  report = recordsize.analyze(recordsize.Schema.new([shapes.define("T", shape)]), model_of(format))
  :at_most(size) = report.size else panic("a scalar is bounded")
  size
}

fn expect_covered(character: Char, format: Format) {
  for unit in shapes.Unit.all {
    length = if unit is :characters { 1 } else { character.utf8_size() }
    bound = bound_on(shapes.text(length, unit, :only("{character}")), format)
    expect format.encode(:text("{character}")).size <= bound
  }
}

test "no ASCII character is larger than its bound" {
  format = each(Format.all)
  for code in 0..128 { expect_covered(Char(u8(code)), format) }
}

test "no scalar is larger than its bound" (character: Char, whole: Int, fraction: F64) {
  for format in Format.all {
    expect_covered(character, format)
    expect format.encode(:integer(whole)).size == bound_on(shapes.integer(whole, whole), format)
    if fraction.is_finite() {
      expect format.encode(:float(fraction)).size <= bound_on(:float, format)
    }
  }
}

test "integers are exact on both sides of each power of two" {
  format = each(Format.all)
  for power in 0..=64 {
    for offset in [-1, 0, 1] {
      for near in [(i128(1) << power) + offset, offset - (i128(1) << power)] {
        number = shapes.Integer.of(near) else continue
        expect format.encode(:integer(number)).size == bound_on(:integer(number, number), format)
      }
    }
  }
}

// Both sides of each count at which some format's head or position gets wider.
const counts: List<Size> = [15, 16, 23, 24, 128, 129, 255, 256, 65_535, 65_536]

fn expect_exact(shape: Shape, format: Format) {
  search = Search {
    sample: Sample { definitions: [], nestings: [] },
    goal: :largest(format),
    stand_in: 0,
  }

  expect search.value(shape, []).map(value => format.encode(value).size) == bound_on(shape, format)
}

test "lengths and counts are exact on both sides of each wider head" {
  (format, count) = (each(Format.all), each(counts))
  expect_exact(shapes.text(count, alphabet: :only("a")), format)
  expect_exact(shapes.bytes(count), format)
  expect_exact(shapes.list(:null, count), format)

  // These keys are all as wide as each other, in every format.
  expect_exact(shapes.map(shapes.integer(100_000, 999_999), :null, count), format)
}

test "a record with many fields is exact, and so is a variant with many cases" {
  set_time_limit(120s)
  (format, count) = (each(Format.all), each(counts))
  names = List.filled_by(count, at => "n{at}")
  expect_exact(shapes.record(names.map(name => shapes.field(name, :null))), format)
  expect_exact(shapes.variant(names.map(name => shapes.case(name))), format)
  expect_exact(shapes.variant(names.map(name => shapes.case(name, Shape.null))), format)
}

// Checks the reported bounds against a slow model, which builds the worst record and encodes it.

import recordsize
import ../shapes { Shape, TextRule }
import ./builders { RecordMaker, model_of }
import ./encoders { Format }
import ./samples { Sample }

// Whether some text's limit in bytes can't be filled with its costliest character in ASCII JSON,
// which is é or €. The bound charges the spare bytes at that rate too, so it's a little high.
fn has_spare_bytes(shape: Shape) -> Bool {
  match shape {
    :text(TextRule { unit: :utf8_bytes, alphabet }, some(length)) => {
      (alphabet is :printable and length % 2 != 0) or (alphabet is :only("a€") and length % 3 != 0)
    }
    :optional(inner) | :list(inner, _) => has_spare_bytes(inner)
    :map(key, item, _) => has_spare_bytes(key) or has_spare_bytes(item)
    :record(fields) => fields.any(field => has_spare_bytes(field.shape))
    :variant(cases) => cases.any(case => case.payload is some(inner) and has_spare_bytes(inner))
    else => false
  }
}

test "spare bytes of a text are charged at its costliest character's rate" {
  // The true worst case is "\u00e9\"", which has 10 bytes.
  expect bound_on(shapes.text(3, :utf8_bytes, :printable), :ascii_json) == 11
}

// The model is too slow to build records that are larger than this.
const buildable = 20_000

test "a bound is exactly the size and depth of the worst record" (seed: u64) {
  set_time_limit(120s)
  for sample in samples.draw(seed, 10) {
    for format in Format.all {
      report = recordsize.analyze(sample.schema(), model_of(format))
      if not report.fits(buildable) { continue }

      // If a missing limit had mattered, these two would differ.
      for stand_in in [1, 2] {
        maker = RecordMaker { sample, goal: :largest(format), stand_in }
        expect not report.fits(format.encode(maker.record()).size - 1)

        size = format.encode(RecordMaker { ..maker, pads_keys: true }.record()).size
        if format is :ascii_json and sample.definitions.any(named => has_spare_bytes(named.shape)) {
          expect not report.fits(size - 1)
        } else {
          expect report.size == :at_most(size)
        }

        expect report.depth
          == :at_most(RecordMaker { sample, goal: :deepest, stand_in }.record().depth())
      }
    }
  }
}

fn bound_on(shape: Shape, format: Format) -> Int {
  report = recordsize.analyze(recordsize.Schema.new([shapes.define("T", shape)]), model_of(format))
  :at_most(size) = report.size else panic("a scalar is bounded")
  size
}

fn expect_covered(character: Char, format: Format) {
  for unit in shapes.Unit.all {
    length = if unit is :characters { 1 } else { character.utf8_size() }
    bound = bound_on(shapes.text(length, unit, :only("{character}")), format)
    expect format.encode(:text("{character}")).size <= bound
  }
}

test "no ASCII character is larger than its bound" {
  format = each(Format.all)
  for code in 0..128 { expect_covered(Char(u8(code)), format) }
}

test "no scalar is larger than its bound" (character: Char, whole: Int, fraction: F64) {
  for format in Format.all {
    expect_covered(character, format)
    expect format.encode(:integer(whole)).size == bound_on(shapes.integer(whole, whole), format)
    if fraction.is_finite() {
      expect format.encode(:float(fraction)).size <= bound_on(:float, format)
    }
  }
}

test "integers are exact on both sides of each power of two" {
  format = each(Format.all)
  for power in 0..=64 {
    for offset in [-1, 0, 1] {
      for near in [(i128(1) << power) + offset, offset - (i128(1) << power)] {
        number = shapes.Integer.of(near) else continue
        expect format.encode(:integer(number)).size == bound_on(:integer(number, number), format)
      }
    }
  }
}

// Both sides of each count at which some format's head or position gets wider.
const counts: List<Size> = [15, 16, 23, 24, 128, 129, 255, 256, 65_535, 65_536]

fn expect_exact(shape: Shape, format: Format) {
  maker = RecordMaker {
    sample: Sample { definitions: [], nestings: [] },
    goal: :largest(format),
    stand_in: 0,
  }

  expect maker.value(shape, []).map(value => format.encode(value).size) == bound_on(shape, format)
}

test "lengths and counts are exact on both sides of each wider head" {
  (format, count) = (each(Format.all), each(counts))
  expect_exact(shapes.text(count, alphabet: :only("a")), format)
  expect_exact(shapes.bytes(count), format)
  expect_exact(shapes.list(:null, count), format)

  // These keys are all as wide as each other, in every format.
  expect_exact(shapes.map(shapes.integer(100_000, 999_999), :null, count), format)
}

test "a record with many fields is exact, and so is a variant with many cases" {
  set_time_limit(120s)
  (format, count) = (each(Format.all), each(counts))
  names = List.filled_by(count, at => "n{at}")
  expect_exact(shapes.record(names.map(name => shapes.field(name, :null))), format)
  expect_exact(shapes.variant(names.map(name => shapes.case(name))), format)
  expect_exact(shapes.variant(names.map(name => shapes.case(name, Shape.null))), format)
}

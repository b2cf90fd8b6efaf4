// Checks what the claims mean. A record that the slow model builds and encodes has to be one that
// they speak of, with the size and depth that they give it.

import recordsize
import ../core/outlines { Label }
import ../core/records { Entry, Member, Record, is_valid_record, record_depth, record_size }
import ../costs { CostModel }
import ../shapes { define, list, null }
import ./builders { RealRecord, largest_record, model_of }
import ./encoders { Format, Value }
import ./samples { Sample }

spec fn as_record(value: Value) -> Record {
  match value {
    :null => :null
    :boolean(_) => :boolean
    :float(_) => :float
    :integer(number) => :integer(number)
    :text(text) => :text(text.chars.remaining())
    :bytes(bytes) => :bytes(bytes)
    :optional(inner) => :optional(as_record(inner))
    :list(items) => :list(items.map(item => as_record(item)))
    :map(entries) =>
      :map(entries.map(entry => Entry { key: as_record(entry.0), value: as_record(entry.1) }))
    :record(fields) => {
      held = fields.map(field => as_record(field.1))
      :fields(range_list(0, fields.size)
        .map(at => Member { label: Label { name: fields[at].0, position: at }, value: held[at] }))
    }
    :case(position, name, none) => :bare_case(Label { name, position })
    :case(position, name, some(payload)) =>
      :payload_case(Label { name, position }, as_record(payload))
    :named(name, inner) => :named(name, as_record(inner))
  }
}

// The JSON models allow for a long backspace and form feed, but the tests' encoder has short ones.
fn exact_model(format: Format) -> CostModel {
  var model = model_of(format)
  if format is :json | :ascii_json {
    for character in "\u{8}\u{c}".chars { model.escaping.escapes[character] = 2 }
  }

  model
}

// Returns a record's size and depth. Stet tries a tested claim on generated arguments as well as on
// the tests' own, and these claims are false of most values. A RealRecord can't be generated.
fn measure(real: RealRecord) -> (Int, Int) {
  spec record = as_record(real.value)

  tested claim is_valid_record(real.sample.definitions, real.sample.nestings, [], record)
  tested claim result.0 == record_size(exact_model(real.format), record)
  tested claim result.1 == record_depth(record)

  (real.format.encode(real.value).size, real.value.depth())
}

test "a real record is valid to the claims, which give it its encoded size" (seed: u64) {
  set_time_limit(120s)
  for sample in samples.draw(seed, 5) {
    for format in Format.all {
      // Claims are slow to evaluate, so this keeps to small records.
      report = recordsize.analyze(sample.schema(), model_of(format))
      if not report.fits(400) { continue }

      (size, _) = measure(largest_record(sample, format))
      expect not report.fits(size - 1)
    }
  }
}

test "a list of 1,001 nulls is valid to the claims, and has the size and depth of its bound" {
  sample = Sample { definitions: [define("A", list(null(), 1001))], nestings: [] }
  real = largest_record(sample, :json)
  expect real.value is :named(_, :list(items)) and items.size == 1001
  expect measure(real) == (5006, 1)

  report = recordsize.analyze(sample.schema(), model_of(:json))
  expect (report.size, report.depth) == (:at_most(5006), :at_most(1))
}

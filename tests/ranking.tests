import recordsize { Bound, Share }
import ../costs
import ../shapes {
  boolean, bytes, case, define, field, list, named, nesting, null, record, text, variant,
}
import ./builders { RecordMaker, model_of }
import ./encoders { Format, Value }
import ./examples { report_in_json }
import ./samples

test "a field's share has its name and its value, each time that it occurs" {
  order = record([field("lines", list(named("Line"), 10)), field("gift", named("Line"))])
  line = record([field("sku", text(4)), field("paid", boolean())])
  expect "{report_in_json([define("Order", order), define("Line", line)])}" == """
    size in bytes: 546
    depth: 3
      Line.sku: 352 (x11)
      Line.paid: 132 (x11)
      Line: 33 (x11)
      Order.lines: 19 (x1)
      Order.gift: 7 (x1)
      Order: 3 (x1)
    """
}

test "only the largest case has a share, or the first of several that tie" {
  choice = variant([case("a", null()), case("b", bytes(30)), case("c", bytes(30))])
  expect report_in_json([define("T", choice)]).ranking.map(share => share.path) == ["T.b"]
}

test "the levels of a recursive type are added together" {
  tree = record([field("id", null()), field("kids", list(named("Tree"), 3))])
  ranking = report_in_json([define("Tree", tree)], [nesting(["Tree"], 3)]).ranking
  id = ranking.first_where(share => share.path == "Tree.id") else panic("it has a share")
  expect (id.occurrences, id.bytes) == (:at_most(1 + 3 + 9), :at_most(13 * `"id":null`.size))
}

test "a field that overflows comes first" {
  fields = record([field("a", text(1 << 60)), field("b", text(1 << 62)), field("c", null())])
  ranking = report_in_json([define("T", fields)]).ranking
  expect ranking.map(share => share.path) == ["T.b", "T.a", "T.c", "T"]
  expect ranking[0].bytes == :overflow
}

test "an unbounded report has its causes in place of a ranking" {
  expect "{report_in_json([define("T", list(null()))])}" == """
    size in bytes: unbounded
    depth: 1
      T has no maximum count
    """
}

test "the shares are in order, and add up to the size" (seed: u64) {
  for sample in samples.draw(seed, 20) {
    for model in [costs.json(), costs.message_pack()] {
      report = recordsize.analyze(sample.schema(), model)
      if report.size is :unbounded { continue }

      var total = Bound.at_most(0)
      for share in report.ranking { total = total.plus(share.bytes) }
      expect total == report.size
      expect report.ranking.map(share => share.bytes.rank()).reversed().is_sorted()
    }
  }
}

// The rest is a slow model. It encodes the largest record, and starts with all of its bytes at the
// root. Then each part takes its own encoded size from the path that holds it.
type Tally { format: Format, bytes: Map<Text, Int> = Map(), occurrences: Map<Text, Int> = Map() }

fn Tally.size(self, value: Value) -> Int { @format.encode(value).size }

fn Tally.hand_over(edit self, from: Str, to: Str, bytes: Int) {
  if from == to { return }

  @bytes.get_or_insert(from, 0) -= bytes
  @bytes.get_or_insert(to, 0) += bytes
  @occurrences.increment(to)
}

fn Tally.add_part(edit self, from: Str, to: Str, part: Value) {
  @hand_over(from, to, @size(part))
  @split(to, part)
}

fn Tally.split(edit self, path: Str, value: Value) {
  match value {
    :named(name, inner) => @add_part(path, name, inner)
    :optional(inner) => @split(path, inner)
    :list(items) => for item in items { @add_part(path, "{path}[]", item) }
    :map(entries) => for (key, item) in entries {
      @add_part(path, "{path}[key]", key)
      @add_part(path, "{path}[]", item)
    }
    :record(fields) => for (name, inner) in fields {
      @hand_over(path, "{path}.{name}", @size(:record([(name, inner)])) - @size(:record([])))
      @split("{path}.{name}", inner)
    }
    :case(_, name, payload) => {
      @hand_over(path, "{path}.{name}", @size(value))
      if payload is some(inner) { @split("{path}.{name}", inner) }
    }
    else => {}
  }
}

fn shares_of(largest: Value, format: Format) -> List<Share> {
  var tally = Tally { format }
  tally.split("", largest)
  spent = tally.bytes.entry_list().filter(entry => entry.value > 0)
  spent.sorted_by(entry => (-entry.value, entry.key[..])).map(entry => Share {
    path: entry.key,
    bytes: :at_most(entry.value),
    occurrences: :at_most(tally.occurrences[entry.key]),
  })
}

test "each share is what the largest record spends on its path" (seed: u64) {
  set_time_limit(120s)
  for sample in samples.draw(seed, 10) {
    for format in [Format.json, Format.cbor, Format.message_pack] {
      report = recordsize.analyze(sample.schema(), model_of(format))
      if not report.fits(5000) { continue }

      largest =
        RecordMaker { sample, goal: :largest(format), stand_in: 1, pads_keys: true }.record()
      expect report.ranking == shares_of(largest, format)
    }
  }
}

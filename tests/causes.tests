import recordsize { Cause, Reason, Schema }
import ../costs
import ../shapes {
  Definition, Nesting, Shape, bytes, define, field, integer, list, map, named, nesting, null,
  optional, record, text,
}
import ./keys
import ./samples { Sample }

fn causes_of(definitions: [Definition], nestings: [Nesting] = []) -> List<Text> {
  recordsize.analyze(Schema.new(definitions, nestings), costs.json()).causes.map(cause => "{cause}")
}

test "every missing limit is named once, with a way to it from the root" {
  order = record([
    field("lines", list(named("Line"))),
    field("returns", map(text(), named("Line"), 5)),
    field("id", text(36)),
  ])

  line = record([field("photo", optional(named("Photo")))])
  expect causes_of([define("Order", order), define("Line", line), define("Photo", bytes())]) == [
    "Order.lines has no maximum count",
    "Order.returns[key] has no maximum length",
    "Photo has no maximum length (at Order.lines[].photo)",
  ]
}

test "a recursion is named where it refers back" {
  post = define("Post", record([field("top", named("Comment"))]))
  comment = define("Comment", record([field("replies", list(named("Comment"), 2))]))
  expect causes_of([post, comment])
    == ["Comment.replies[] nests Comment without limit (at Post.top.replies[])"]

  expect causes_of([post, comment], [nesting(["Comment"], 4)]) == []
}

test "a route is the shortest one that a record can take" {
  root = record([
    field("far", list(list(named("Note"), 1), 1)),
    field("never", list(named("Note"), 0)),
    field("near", list(named("Note"), 1)),
  ])

  expect causes_of([define("T", root), define("Note", text())])
    == ["Note has no maximum length (at T.near[])"]
}

test "a missing limit that no record can reach isn't blamed" {
  root = record([
    field("unused", list(text(), 0)),
    field("again", list(named("T"))),
    field("note", text()),
  ])
  types = [define("T", root), define("Spare", text())]
  expect causes_of(types, [nesting(["T"], 1)]) == ["T.note has no maximum length"]
}

test "a map's count is only blamed if its keys don't run out" {
  expect causes_of([define("T", map(integer(0, 9), text(100)))]) == []
  expect causes_of([define("T", map(integer(0, 9), text()))]) == ["T[] has no maximum length"]
  expect causes_of([define("T", map(each(integer(), text(20)), null()))])
    == ["T has no maximum count"]
}

test "an endless list is blamed even if its items are free" {
  free = costs.CostModel { ..costs.cbor(), null: 0 }
  report = recordsize.analyze(Schema.new([define("T", list(null()))]), free)
  expect report.causes.map(cause => cause.reason) == [:no_max_count]
}

// The rest is a slow model. It searches the valid records for the one that uses a suspect place the
// most times along one branch.
data Suspect { path: Text, reason: Reason }

// A sample's limits allow at most 6 levels in all, so a branch that has more references from one
// place than this has gone around a cycle that no limit counts. 40 types are enough to get there.
const endless_uses = 8
const longest_branch = 40

type GrowthFinder {
  sample: Sample,
  suspect: Suspect,
  known: Map<(Text, List<Int>, Int), Int?> = Map(),
}

// Returns none if the shape has no valid value here.
fn GrowthFinder.uses(edit self, shape: Shape, path: Str, around: [Text]) -> Int? {
  match shape {
    :text(_, none) | :bytes(none) => @score(path, :no_max_length)
    :optional(inner) => @uses(inner, path, around) else 0
    :list(_, some(0)) | :map(_, _, some(0)) => 0
    :list(item, limit) => {
      inside = @uses(item, "{path}[]", around) else return 0
      inside + if limit is none { @score(path, :no_max_count) } else { 0 }
    }
    :map(key, item, limit) => {
      _ = @uses(item, "{path}[]", around) else return 0
      most = limit else keys.possible_keys(key)
      max(try @uses(key, "{path}[key]", around), try @uses(:list(item, most), path, around))
    }
    :record(fields) => {
      var most = 0
      for field in fields {
        most = max(most, try @uses(field.shape, "{path}.{field.name}", around))
      }

      most
    }
    :variant(cases) => cases
      .filter_map(case => @uses(case.payload else Shape.null, "{path}.{case.name}", around))
      .max()
    :named(name) => (try @uses_in_type(name, around)) + @score(path, :recursion(name))
    else => 0
  }
}

fn GrowthFinder.uses_in_type(edit self, name: Str, around: [Text]) -> Int? {
  if around.size >= longest_branch or @sample.is_too_deep(around, name) { return none }

  levels = @sample.nestings.map(limit => Int(around.count(outer => limit.types.has(outer))))
  key: (Text, List<Int>, Int) = (name, levels, around.size)
  if @known.get(key) is some(uses) { return uses }

  uses = @uses(@sample.shape_of(name), name, around + [name])
  @known[key] = uses
  uses
}

fn GrowthFinder.score(self, path: Str, reason: Reason) -> Int {
  if @suspect == Suspect { path, reason } { 1 } else { 0 }
}

// Whether a value of this shape can grow without end at the suspect place.
fn GrowthFinder.can_grow(edit self, shape: Shape, path: Str, around: [Text]) -> Bool {
  (@uses(shape, path, around) else 0)
    >= if @suspect.reason is :recursion(_) { endless_uses } else { 1 }
}

fn is_responsible(sample: Sample, suspect: Suspect) -> Bool {
  var finder = GrowthFinder { sample, suspect }
  finder.can_grow(sample.shape_of("A"), "A", ["A"])
}

// Whether following the rest of a route leads from this shape to the suspect place, by a way that a
// valid record can take.
fn GrowthFinder.leads_there(edit self, shape: Shape, path: Str, around: [Text], rest: Str) -> Bool {
  if not @can_grow(shape, path, around) { return false }
  if rest.is_empty() and path == @suspect.path { return true }

  steps: List<(Text, Shape)> = match shape {
    :named(name) => return @leads_there(@sample.shape_of(name), name, around + [name], rest)
    :optional(inner) => [("", inner)]
    :list(item, _) => [("[]", item)]
    :map(key, item, _) => [("[key]", key), ("[]", item)]
    :record(fields) => fields.map(field => (".{field.name}", field.shape))
    :variant(cases) => cases.map(case => (".{case.name}", case.payload else Shape.null))
    else => []
  }

  for (step, inner) in steps {
    after = rest.strip_prefix(step) else continue
    if @leads_there(inner, path + step, around, after) { return true }
  }

  false
}

fn has_real_route(sample: Sample, cause: Cause) -> Bool {
  var finder = GrowthFinder { sample, suspect: Suspect { path: cause.path, reason: cause.reason } }
  cause.route.strip_prefix("A") is some(rest)
    and finder.leads_there(sample.shape_of("A"), "A", ["A"], rest)
}

fn suspects_in(shape: Shape, path: Str) -> List<Suspect> {
  match shape {
    :text(_, none) | :bytes(none) => [Suspect { path, reason: :no_max_length }]
    :named(name) => [Suspect { path, reason: :recursion(name) }]
    :optional(inner) => suspects_in(inner, path)
    :list(item, _) => suspects_in(item, "{path}[]") + [Suspect { path, reason: :no_max_count }]
    :map(key, item, limit) =>
      suspects_in(key, "{path}[key]") + suspects_in(:list(item, limit), path)
    :record(fields) => fields.flat_map(field => suspects_in(field.shape, "{path}.{field.name}"))
    :variant(cases) =>
      cases.flat_map(case => suspects_in(case.payload else Shape.null, "{path}.{case.name}"))
    else => []
  }
}

test "the causes are exactly the places where a valid record can grow without end" (seed: u64) {
  set_time_limit(120s)
  for sample in samples.draw(seed, 10) {
    suspects = sample.definitions.flat_map(named => suspects_in(named.shape, named.name))
    responsible = suspects.filter(suspect => is_responsible(sample, suspect))
    report = recordsize.analyze(sample.schema(), costs.json())
    blamed = report.causes.map(cause => Suspect { path: cause.path, reason: cause.reason })
    expect blamed.sorted_by(suspect => suspect.path[..])
      == responsible.sorted_by(suspect => suspect.path[..])
    expect (report.size is :unbounded) == not responsible.is_empty()
    expect (report.depth is :unbounded)
      == responsible.any(suspect => suspect.reason is :recursion(_))
  }
}

test "each cause's route leads to it, by a way that a valid record can take" (seed: u64) {
  set_time_limit(120s)
  for sample in samples.draw(seed, 10) {
    for cause in recordsize.analyze(sample.schema(), costs.json()).causes {
      expect has_real_route(sample, cause)
    }
  }
}

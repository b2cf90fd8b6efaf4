// Small random schemas. With only three types, they often refer to each other.

import graph
import random
import recordsize { Schema }
import ../shapes { Alphabet, Definition, Field, Nesting, Shape, Unit, case, define, field, nesting }

pub data Sample { definitions: List<Definition>, nestings: List<Nesting> }

const type_names: List<Text> = ["A", "B", "C"]
const member_names: List<Text> = ["id", "né\n", "a_name_that_needs_a_longer_prefix"]

// These lie on both sides of where some format's prefix or integer gets wider.
const lengths: List<Size> = [0, 1, 2, 7, 8, 23, 24, 31, 32, 64, 127, 128, 255, 256]

const integers: List<Int> = [
  Int.min_value(),
  -32_769,
  -257,
  -256,
  -129,
  -128,
  -33,
  -32,
  -25,
  -24,
  -1,
  0,
  9,
  10,
  23,
  24,
  127,
  128,
  255,
  256,
  65_536,
  1 << 32,
]

const alphabets: List<Alphabet> = [
  :unicode,
  :printable,
  :ascii,
  :printable_ascii,
  :only("a€"),
  :only("a\""),
  :only("aa"),
]

// Returns a batch of schemas that each have a valid record.
pub fn draw(seed: u64, count: Size) -> List<Sample> {
  var rng = random.new(seed), drawn = List<Sample>()
  while drawn.size < count {
    sample = Sample {
      definitions: type_names.map(name => define(name, draw_container(edit rng, 2))),
      nestings: List.filled_by(rng.below(3), _ => draw_nesting(edit rng)),
    }

    has_record = sample.has_value(shapes.named("A"), [])
    _ = sample.schema() catch :no_valid_record {
      expect not has_record
      continue
    }

    expect has_record
    drawn.push(sample)
  }

  drawn
}

// Returns a row of types that each hold themselves and those beside them. Most of the cycles are
// cut by an empty list, and a type may have to hold one that's before it.
pub fn draw_tangled(seed: u64) -> Sample {
  var rng = random.new(seed), definitions = List<Definition>()
  count = 2 + rng.below(12)
  for at in 0..count {
    var fields = List<Field>()
    for other in max(at - 2, 0)..min(at + 3, count) {
      target = shapes.named("T{other}")
      fields.push(field("f{other}", match rng.below(4) {
        0 if other < at => target
        1 if other < at => shapes.optional(target)
        else => shapes.list(target, if rng.below(8) == 0 { 1 } else { 0 })
      }))
    }

    rng.shuffle(edit fields)
    definitions.push(define("T{at}", shapes.record(fields)))
  }

  Sample { definitions, nestings: [nesting(["T0"], 1 + rng.below(3))] }
}

// Returns types that hold each other, each with its own nesting limit, so that most of a record's
// size comes from its depth.
pub fn draw_nested(seed: u64) -> Sample {
  var rng = random.new(seed)
  definitions = type_names.map(name => {
    target = shapes.named(pick(edit rng, type_names))
    define(name, shapes.record([
      field("text", draw_text(edit rng)),
      field("own", shapes.list(shapes.named(name), 1 + rng.below(3))),
      field(
        "other",
        if rng.below(2) == 0 { shapes.optional(target) } else { shapes.list(target, 2) },
      ),
    ]))
  })

  Sample { definitions, nestings: type_names.map(name => nesting([name], 1 + rng.below(3))) }
}

pub fn Sample.schema(self) -> Schema { Schema.new(@definitions, @nestings) }

pub fn Sample.shape_of(self, name: Str) -> Shape {
  @definitions.first_where(definition => definition.name == name)?.shape else panic("it's defined")
}

// Given the types of the values around this one, whether one more would break a nesting limit.
pub fn Sample.is_too_deep(self, around: [Text], name: Str) -> Bool {
  @nestings.any(
    limit => limit.types.has(name)
      and around.count(outer => limit.types.has(outer)) >= limit.max_levels
  )
}

// Whether a type is inside itself again without having used up a level of any limit. A bounded
// record never is, since it could go on doing so, and the smallest record has no need to be.
pub fn Sample.is_going_in_circles(self, around: [Text], name: Str) -> Bool {
  start = around.find_last_where(outer => outer == name) else return false
  not @nestings.any(limit => around[start..].any(outer => limit.types.has(outer)))
}

// Whether a shape has a valid value that doesn't go in circles, inside values of these types.
pub fn Sample.has_value(self, shape: Shape, around: [Text]) -> Bool {
  match shape {
    :record(fields) => fields.all(field => @has_value(field.shape, around))
    :variant(cases) => cases.any(case => @has_value(case.payload else Shape.null, around))
    :named(name) => not @is_too_deep(around, name)
      and not @is_going_in_circles(around, name)
      and @has_value(@shape_of(name), around + [name])
    else => true
  }
}

// The most of a nesting limit's levels that any valid record has.
pub fn Sample.most_levels(self, limit: Nesting) -> Int {
  // Each is the type of a value, and the limited types on the way to it, counting its own.
  start = @step_into([], "A")
  reached = graph.reachable([start], ((name, around)) => {
    @types_in(@shape_of(name), around).map(inner => @step_into(around, inner))
  })

  reached.map(((_, around)) => around.count(outer => limit.types.has(outer))).max() else 0
}

fn Sample.step_into(self, around: [Text], name: Str) -> (Text, List<Text>) {
  limited = (around + [name]).filter(outer => @nestings.any(limit => limit.types.has(outer)))
  (name, limited.sorted())
}

// The outermost named types that a valid value of a shape can hold.
fn Sample.types_in(self, shape: Shape, around: [Text]) -> List<Text> {
  if not @has_value(shape, around) or limit_of(shape) == 0 { return [] }

  match shape {
    :named(name) => [name]
    :optional(inner) | :list(inner, _) | :map(_, inner, _) => @types_in(inner, around)
    :record(fields) => fields.flat_map(field => @types_in(field.shape, around))
    :variant(cases) => cases.flat_map(case => @types_in(case.payload else Shape.null, around))
    else => []
  }
}

// A shape and its path. An optional has the same path as what it holds.
pub data Place { path: Text, shape: Shape }

pub fn Sample.places(self) -> List<Place> {
  @definitions.flat_map(definition => places_in(definition.shape, definition.name))
}

// The places that take a limit, with what a list or a map holds before the list or the map.
pub fn Sample.limited_places(self) -> List<Place> {
  var places = List<Place>()
  _ = @rewritten((shape, path) => {
    if takes_limit(shape) { places.push(Place { path, shape }) }
    shape
  })

  places
}

fn places_in(shape: Shape, path: Str) -> List<Place> {
  inside: List<Place> = match shape {
    :optional(inner) => places_in(inner, path)
    :list(item, _) => places_in(item, "{path}[]")
    :map(key, item, _) => places_in(key, "{path}[key]") + places_in(item, "{path}[]")
    :record(fields) => fields.flat_map(member => places_in(member.shape, "{path}.{member.name}"))
    :variant(cases) =>
      cases.flat_map(choice => places_in(choice.payload else Shape.null, "{path}.{choice.name}"))
    else => []
  }

  [Place { path, shape }] + inside
}

// Puts every shape through `change`, along with its path, innermost first.
pub fn Sample.rewritten(self, change: fn(Shape, Str) -> Shape) -> Sample {
  definitions =
    @definitions.map(named => define(named.name, rewrite(named.shape, named.name, change)))
  Sample { definitions, nestings: @nestings }
}

fn rewrite(shape: Shape, path: Str, change: fn(Shape, Str) -> Shape) -> Shape {
  rebuilt: Shape = match shape {
    :optional(inner) => :optional(rewrite(inner, path, change))
    :list(item, limit) => :list(rewrite(item, "{path}[]", change), limit)
    :map(key, item, limit) => {
      :map(rewrite(key, "{path}[key]", change), rewrite(item, "{path}[]", change), limit)
    }
    :record(fields) => :record(fields.map(member => {
      field(member.name, rewrite(member.shape, "{path}.{member.name}", change))
    }))
    :variant(cases) => :variant(cases.map(choice => {
      case(choice.name, choice.payload.map(inner => rewrite(inner, "{path}.{choice.name}", change)))
    }))
    else => shape
  }

  change(rebuilt, path)
}

pub fn takes_limit(shape: Shape) -> Bool {
  shape is :text(_, _) | :bytes(_) | :list(_, _) | :map(_, _, _)
}

pub fn limit_of(shape: Shape) -> Int? {
  match shape {
    :text(_, limit) | :bytes(limit) | :list(_, limit) | :map(_, _, limit) => limit
    else => none
  }
}

// A shape that takes no limit is left as it is.
pub fn with_limit(shape: Shape, limit: Int?) -> Shape {
  match shape {
    :text(rule, _) => :text(rule, limit)
    :bytes(_) => :bytes(limit)
    :list(item, _) => :list(item, limit)
    :map(key, item, _) => :map(key, item, limit)
    else => shape
  }
}

fn pick<T: Copy>(edit rng: random.Rng, choices: [T]) -> T { choices[rng.below(choices.size)] }

fn draw_nesting(edit rng: random.Rng) -> Nesting {
  nesting(type_names.filter(_ => rng.below(3) > 0), rng.below(4))
}

fn draw_limit(edit rng: random.Rng, choices: [Size]) -> Size? {
  if rng.below(10) == 0 { none } else { pick(edit rng, choices) }
}

fn draw_integer(edit rng: random.Rng) -> Shape {
  (a, b) = (pick(edit rng, integers), pick(edit rng, integers))
  shapes.integer(min(a, b), max(a, b))
}

fn draw_text(edit rng: random.Rng) -> Shape {
  shapes.text(draw_limit(edit rng, lengths), pick(edit rng, Unit.all), pick(edit rng, alphabets))
}

// Half of these have so few values that a map may run out of them.
fn draw_key(edit rng: random.Rng) -> Shape {
  low = pick(edit rng, integers)
  match rng.below(4) {
    0 => draw_text(edit rng)
    1 => draw_integer(edit rng)
    2 => shapes.text(rng.below(4), pick(edit rng, Unit.all), pick(edit rng, alphabets))
    else => shapes.integer(low, low + pick(edit rng, [0, 1, 2, 14, 15, 23]))
  }
}

fn draw_shape(edit rng: random.Rng, depth: Int) -> Shape {
  if depth > 0 and rng.below(2) == 0 { return draw_container(edit rng, depth) }

  match rng.below(9) {
    0 => pick(edit rng, [Shape.null, Shape.boolean, Shape.float])
    1 | 2 => draw_integer(edit rng)
    3 | 4 => draw_text(edit rng)
    5 => shapes.bytes(draw_limit(edit rng, lengths))
    else => shapes.named(pick(edit rng, type_names))
  }
}

fn draw_container(edit rng: random.Rng, depth: Int) -> Shape {
  count = draw_limit(edit rng, [0, 1, 2, 2, 3, 16, 24])
  names = member_names.filter(_ => rng.below(4) > 0)
  match rng.below(6) {
    0 => shapes.optional(draw_shape(edit rng, depth - 1))
    1 => shapes.list(draw_shape(edit rng, depth - 1), count)
    2 => {
      key = draw_key(edit rng)
      shapes.map(key, draw_shape(edit rng, depth - 1), if rng.below(4) == 0 { none } else { count })
    }
    3 => shapes.variant(names.map(name => {
      if rng.below(3) == 0 { case(name) } else { case(name, draw_shape(edit rng, depth - 1)) }
    }))
    else => shapes.record(names.map(name => field(name, draw_shape(edit rng, depth - 1))))
  }
}

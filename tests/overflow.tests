// The ranking of a record whose size overflows.

import big { Nat }
import random
import recordsize { Bound, Report, Schema, Share }
import ../costs { CostModel, Frame }
import ../shapes {
  Shape, bytes, case, define, field, list, map, named, nesting, record, text, variant,
}
import ./examples { report_in_json }

fn share(path: Str, bytes: Bound, occurrences: Bound) -> Share {
  Share { path, bytes, occurrences }
}

test "of two cases that overflow, the larger is ranked, whichever is declared first" {
  array = case("array", list(named("Value"), 10))
  object = case("object", map(text(64), named("Value"), 1000))
  (first, second) = each((array, object), (object, array))
  value = variant([case("text", text(100)), first, second])
  report = report_in_json([define("Value", value)], [nesting(["Value"], 7)])
  expect (report.size, report.depth) == (:overflow, :at_most(14))
  expect report.ranking == [
    share("Value.object[key]", :overflow, :at_most(1_001_001_001_001_001_000)),
    share("Value.text", :overflow, :at_most(1_000_000_000_000_000_000)),
    share("Value.object", :at_most(2_014_014_014_014_014_012), :at_most(1_001_001_001_001_001)),
  ]
}

// A thread of comments or a tree of folders.
fn event(comment_levels: Size, folder_levels: Size) -> Report {
  types = [
    define("Event", variant([case("thread", named("Comment")), case("tree", named("Folder"))])),
    define("Comment", record([
      field("body", text(100)),
      field("replies", list(named("Comment"), 10)),
    ])),
    define("Folder", record([
      field("name", text(255)),
      field("children", list(named("Folder"), 1000)),
    ])),
  ]

  report_in_json(types, [nesting(["Comment"], comment_levels), nesting(["Folder"], folder_levels)])
}

test "the fields that are most responsible are ranked" {
  expect event(20, 20).ranking == [
    share("Folder", :overflow, :overflow),
    share("Folder.children", :overflow, :overflow),
    share("Folder.name", :overflow, :overflow),
    share("Event.tree", :at_most(9), :at_most(1)),
  ]
}

test "a case above 10^100 bytes is ranked, unless another is above that too" {
  expect event(20, 1000).ranking == event(20, 20).ranking

  vast = event(1000, 1000)
  expect (vast.size, vast.ranking.size) == (:overflow, 0)
}

test "cases of up to exactly 10^100 bytes are told apart" {
  // Only the bytes cost anything, and `rest` is 10^90 of them.
  free = Frame {}
  model = CostModel {
    ..costs.cbor(),
    bytes: free,
    list: free,
    variant: free,
    case_name: :position(costs.fixed(0)),
  }

  var rest = bytes(1)
  for _ in 0..9 { rest = list(rest, 10_000_000_000) }

  (a, b, winner) = each((-1, 0, "T.b"), (0, 0, "T.a"), (0, 1, "T.b"))
  cases = [case("a", list(rest, 10_000_000_000 + a)), case("b", list(rest, 10_000_000_000 + b))]
  ranking = recordsize.analyze(Schema.new([define("T", variant(copy cases))]), model).ranking
  expect ranking.size == 1 and ranking[0].path.starts_with(winner)
}

test "a prefix in front of an overflow is as wide as the real size needs" {
  // The items take 2^63 bytes, so they don't reach the last step.
  prefix = costs.stepped([(0, 1), (1 << 63, 5), ((1 << 63) + 1, 9)])
  model = CostModel { ..costs.cbor(), bytes: Frame {}, list: Frame { prefix: :byte_count(prefix) } }
  expect recordsize.analyze(Schema.new([define("T", list(bytes(1 << 62), 2))]), model).ranking
    == [share("T[]", :overflow, :at_most(2)), share("T", :at_most(5), :at_most(1))]
}

// The rest is a slow model of JSON. It adds up what each path takes, in integers of any size.

fn nat(n: Int) -> Nat { Nat.from_u64(u64(n)) }

// Some bytes that are spent on a path, and some of the times that it occurs.
data Expense { path: Text, bytes: Nat, occurrences: Nat }

// `has_vast_choice` says that the value has a variant with several cases above 10^100 bytes.
data Tally { expenses: List<Expense> = [], has_vast_choice: Bool = false }

fn spent(path: Str, take bytes: Nat) -> Tally {
  Tally { expenses: [Expense { path, bytes, occurrences: nat(0) }] }
}

fn occurs(path: Str) -> Tally {
  Tally { expenses: [Expense { path, bytes: nat(0), occurrences: nat(1) }] }
}

fn together(parts: [Tally]) -> Tally {
  Tally {
    expenses: parts.flat_map(part => part.expenses),
    has_vast_choice: parts.any(part => part.has_vast_choice),
  }
}

fn Tally.times(take self, count: Int) -> Tally {
  for edit expense in @expenses {
    expense.bytes = expense.bytes.mul(nat(count))
    expense.occurrences = expense.occurrences.mul(nat(count))
  }

  self
}

fn Tally.size(self) -> Nat {
  var size = nat(0)
  for expense in @expenses { size = size.add(expense.bytes) }
  size
}

// A pair of brackets, and the commas between some items.
fn brackets(path: Str, count: Int) -> Tally { spent(path, nat(2).add(nat(max(count - 1, 0)))) }

fn member(path: Str, name: Str, value: Tally) -> Tally {
  together([occurs(path), spent(path, nat(`"":`.size + name.size)), value])
}

fn first_largest(choices: [Tally]) -> Tally? {
  var largest = copy try choices.first()
  for choice in choices {
    if choice.size().compare(largest.size()) > 0 { largest = choice }
  }

  if choices.count(choice => choice.size().compare(nat(10).pow(100)) > 0) > 1 {
    largest.has_vast_choice = true
  }

  largest
}

// The largest value of a shape, in which `root` may be nested `levels` more times.
fn largest(root: Shape, levels: Int, shape: Shape, path: Str) -> Tally? {
  match shape {
    :null => spent(path, nat("null".size))
    :text(_, some(length)) => spent(path, nat(length).mul(nat(6)).add(nat(2)))
    :bytes(some(length)) => spent(path, nat(length.ceil_div(3)).mul(nat(4)).add(nat(2)))
    :optional(inner) => {
      first_largest([inner, Shape.null].filter_map(held => largest(root, levels, held, path)))
    }
    :list(item, some(count))
        if count > 0 and largest(root, levels, item, "{path}[]") is some(held) => {
      together([brackets(path, count), together([occurs("{path}[]"), held]).times(count)])
    }
    :map(key, item, some(count))
        if count > 0 and largest(root, levels, item, "{path}[]") is some(held) => {
      name = try largest(root, levels, key, "{path}[key]")
      entry = together([
        occurs("{path}[key]"),
        name,
        spent(path, nat(":".size)),
        occurs("{path}[]"),
        held,
      ])
      together([brackets(path, count), entry.times(count)])
    }
    :list(_, _) | :map(_, _, _) => brackets(path, 0)
    :record(fields) => {
      var parts: List<Tally> = [brackets(path, fields.size)]
      for inner in fields {
        at = "{path}.{inner.name}"
        parts.push(member(at, inner.name, try largest(root, levels, inner.shape, at)))
      }

      together(parts)
    }
    :variant(cases) => first_largest(cases.filter_map(choice => {
      at = "{path}.{choice.name}"
      held = try largest(root, levels, try choice.payload, at)
      together([brackets(at, 1), member(at, choice.name, held)])
    }))
    :named(_) if levels == 0 => none
    :named(_) => together([occurs("T"), try largest(root, levels - 1, root, "T")])
    else => panic("it's never drawn")
  }
}

fn as_bound(n: Nat) -> Bound {
  if (copy n).to_integer().to_int() is some(small) { :at_most(small) } else { :overflow }
}

fn Tally.ranking(self) -> List<Share> {
  var shares = List<Share>()
  for path, expenses in @expenses.group_by(expense => copy expense.path) {
    var bytes = nat(0), occurrences = nat(0)
    for expense in expenses {
      bytes = bytes.add(expense.bytes)
      occurrences = occurrences.add(expense.occurrences)
    }

    if not bytes.is_zero() {
      shares.push(share(path, as_bound(bytes), as_bound(occurrences)))
    }
  }

  shares.sorted_by(ranked => match ranked.bytes {
    :at_most(n) => (1, -n, ranked.path[..])
    else => (0, 0, ranked.path[..])
  })
}

fn draw_limit(edit rng: random.Rng) -> Int {
  if rng.below(10) == 0 { rng.below(2) } else { Int.max_value() >> (rng.below(8) * 8) }
}

// It's the same size as the shape, or so close that only exact arithmetic can tell.
fn draw_twin(edit rng: random.Rng, shape: Shape) -> Shape {
  if rng.below(2) == 0 { copy shape } else { list(shape, 1) }
}

fn draw_shape(edit rng: random.Rng, depth: Int) -> Shape {
  if depth == 0 {
    return match rng.below(4) {
      0 => text(draw_limit(edit rng))
      1 => bytes(draw_limit(edit rng))
      2 => named("T")
      else => Shape.null
    }
  }

  inner = draw_shape(edit rng, depth - 1)
  match rng.below(8) {
    0 => shapes.optional(inner)
    1 | 2 => list(inner, draw_limit(edit rng))
    3 => map(text(20), inner, draw_limit(edit rng))
    4 => record([field("a", inner), field("b", draw_shape(edit rng, depth - 1))])
    5 => variant([case("a", inner), case("b", draw_twin(edit rng, inner))])
    else => variant([case("a", inner), case("b", draw_shape(edit rng, depth - 1))])
  }
}

test "each share is what the largest record spends on its path, however large" (seed: u64) {
  set_time_limit(120s)
  var rng = random.new(seed)
  for _ in 0..5 {
    root = variant(["a", "b", "c"].map(name => case(name, draw_shape(edit rng, rng.below(4)))))
    levels = 1 + rng.below(4)
    tally = largest(root, levels, named("T"), "") else continue

    report = report_in_json([define("T", root)], [nesting(["T"], levels)])
    expect report.size == as_bound(tally.size())
    expect report.ranking == if tally.has_vast_choice { [] } else { tally.ranking() }
  }
}

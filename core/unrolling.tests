import ../shapes { Definition, define, field, list, named, nesting, record }
import ../tests/samples
import ./outlines { Outline }

fn layout_of(definitions: [Definition], nestings: [Nesting], max_states: Whole? = none) -> Layout {
  Layout.new(Outline.new(definitions).nodes, copy nestings, max_states)
}

// How many states a definition has, leaving out those that are too deep.
fn Layout.copies_of(self, name: Str) -> Int {
  var copies = 0
  for state, links in @links {
    if links is not none and @node_of(state).kind == :definition(name) { copies += 1 }
  }

  copies
}

fn holder(name: Str, held: [Str]) -> Definition {
  define(name, record(held.map(other => field(other, list(named(other))))))
}

test "a recursive type has a state for each level, or just one if it has no limit" {
  tree = [holder("Tree", ["Tree"])]
  expect layout_of(tree, [nesting(["Tree"], 7)]).copies_of("Tree") == 7
  expect layout_of(tree, [nesting(["Tree"], 0)]).copies_of("Tree") == 0
  expect layout_of(tree, []).copies_of("Tree") == 1
}

test "the tighter of two limits on a type applies" {
  limits = [nesting(["Tree"], 7), nesting(["Tree"], 3)]
  expect layout_of([holder("Tree", ["Tree"])], limits).copies_of("Tree") == 3
}

test "one recursion inside another is unrolled once" {
  types = [holder("Outer", ["Outer", "Inner"]), holder("Inner", ["Inner"])]
  layout = layout_of(types, [nesting(["Outer"], 10), nesting(["Inner"], 20)])
  expect (layout.copies_of("Outer"), layout.copies_of("Inner")) == (10, 20)
}

test "types that hold each other can share a limit" {
  types = [holder("A", ["A", "B"]), holder("B", ["A", "B"])]
  layout = layout_of(types, [nesting(["A", "B"], 10)])
  expect (layout.copies_of("A"), layout.copies_of("B")) == (10, 9)
}

test "max_states stops a schema that would unroll for too long" {
  endless = [nesting(["Tree"], Int.max_value())]
  expect layout_of([holder("Tree", ["Tree"])], endless, 1000) fails :too_many_states(1000)
}

fn tangled_layout(seed: u64) -> Layout {
  tested claim if succeeds { can_complete.calls.size <= result.states.size }

  sample = samples.draw_tangled(seed)
  layout_of(sample.definitions, sample.nestings)
}

test "each state is only looked at once, however tangled the types are" (seed: u64) {
  expect tangled_layout(seed).is_possible[0]
}

// Proposes length and count limits that fit a budget.
//
// Every limit starts at its minimum. Then a common level rises, like water, and lifts each limit
// that's below it. A limit stops at its old value, or where one more would break the budget, and
// the others go on. So the largest limits are cut first, and none could be raised on its own.

import ../costs { CostModel }
import ./bounds { Bound, Whole }
import ./causes { Cause, causes_in }
import ./outlines { Node }
import ./schemas { Schema }
import ./worst

// The least that a path's length or count limit may be.
pub data Need { path: Text, minimum: Whole }

pub data Change { path: Text, from: Whole?, to: Whole }

Change is Shown {
  fn text(self) -> Text {
    "{@path}: {@from.map(limit => limit.with_commas()) else "no limit"} -> {@to.with_commas()}"
  }
}

// `schema` has the changes made. They're in order of path.
pub data Proposal { schema: Schema, changes: List<Change> }

pub type Refusal =
  | unknown_path(path: Text)
  | need_above_limit(path: Text, limit: Whole)
  | unlimited_recursion(Cause)
  // It has the worst size with every limit at its minimum.
  | over_budget(Bound)

Refusal is Shown {
  fn text(self) -> Text {
    match self {
      :unknown_path(path) => "{path} isn't the path of a text, bytes, a list or a map"
      :need_above_limit(path, limit) => "{path} needs more than the {limit} that the schema allows"
      :unlimited_recursion(cause) => "{cause}, so the schema needs a nesting limit"
      :over_budget(size) => "with every limit at its minimum, a record can still take {size} bytes"
    }
  }
}

// A limit that nobody stated a need for isn't cut below this, since 0 would remove its field.
const default_minimum = 1

pub fn propose(schema: Schema, model: CostModel, budget: Whole, needs: [Need]) -> Proposal
    fails Refusal {
  for need in needs { check_need(schema, need) }

  search = Search { schema, model, budget, ranges: ranges_for(schema, budget, needs) }
  var levels = List.filled(search.ranges.size, Whole(0))
  if not search.fits(levels) { fail why_not(search.schema_at(levels), model) }

  search.raise_all(edit levels)
  tightened = search.schema_at(levels)
  Proposal { changes: changes_between(schema, tightened), schema: tightened }
}

fn check_need(schema: Schema, need: Need) fails Refusal {
  at = schema.layout.nodes.find_where(node => node.has_limit_at(need.path))
    else fail :unknown_path(need.path)
  if schema.node_limits[at] is some(limit) and limit < need.minimum {
    fail :need_above_limit(need.path, limit)
  }
}

// Explains why a schema whose limits are all at their minimums doesn't fit.
fn why_not(smallest: Schema, model: CostModel) -> Refusal {
  if causes_in(smallest).first() is some(cause) { return :unlimited_recursion(cause) }
  :over_budget(worst.size_bound(smallest, model))
}

// What a limit may be set to.
data Range { floor: Whole, ceiling: Whole } where floor <= ceiling

// Returns each node's range, or none if it has no limit that could matter.
fn ranges_for(schema: Schema, budget: Whole, needs: [Need]) -> List<Range?> {
  matters = limits_that_matter(schema)
  List.filled_by(schema.node_limits.size, at => {
    if not matters[at] { return none }

    floor = stated_minimum(schema.layout.nodes[at], needs) else default_minimum

    // Unless its items are free, nothing that's longer than the budget can fit it.
    ceiling = schema.node_limits[at] else max(budget, floor)
    some(Range { floor: min(floor, ceiling), ceiling })
  })
}

fn stated_minimum(node: Node, needs: [Need]) -> Whole? {
  needs.filter(need => node.has_limit_at(need.path)).map(need => need.minimum).max()
}

// Whether some valid record has a character, a byte or an item that each node's limit counts.
fn limits_that_matter(schema: Schema) -> List<Bool> {
  var matters = List.filled(schema.node_limits.size, false)
  for state in schema.live_graph().reachable([0]) {
    if schema.can_fill(state) { matters[schema.layout.states[state].node] = true }
  }

  matters
}

// The search has a level for each node, and its limit is the nearest value in its range.
type Search { schema: read Schema, model: read CostModel, budget: Whole, ranges: List<Range?> }

fn Search.schema_at(self, levels: [Whole]) -> Schema {
  node_limits = List.filled_by(@schema.node_limits.size, at => match @ranges[at] {
    some(range) => some(levels[at].clamp(range.floor, range.ceiling))
    none => @schema.node_limits[at]
  })

  Schema { ..@schema, node_limits }
}

fn Search.fits(self, levels: [Whole]) -> Bool {
  worst.size_bound(@schema_at(levels), @model).is_within(@budget)
}

// Sets some nodes to a level, unless that would break the budget.
fn Search.try_level(self, edit levels: List<Whole>, nodes: [Size], level: Whole) -> Bool {
  var raised = copy levels
  for node in nodes { raised[node] = level }
  if not @fits(raised) { return false }

  levels = raised
  true
}

// Each round stops at least one limit, since they didn't all fit one level higher.
fn Search.raise_all(self, edit levels: List<Whole>) {
  var rising = List.filled_by(@ranges.size, at => Size(at)).filter(at => @ranges[at] is not none)
  while not rising.is_empty() {
    level = @raise_together(edit levels, rising)
    var still_rising = List<Size>()
    for node in rising {
      range = @range_of(node)
      if level >= range.ceiling { continue }
      if level < range.floor or @try_level(edit levels, [node], level + 1) {
        still_rising.push(node)
      }
    }

    rising = still_rising
  }
}

// Finds the highest level at which these nodes all fit, by binary search, and leaves them there.
fn Search.raise_together(self, edit levels: List<Whole>, nodes: [Size]) -> Whole {
  var low: Whole = 0, high: Whole = 0
  for node in nodes {
    low = max(low, levels[node])
    high = max(high, @range_of(node).ceiling)
  }

  while low < high {
    middle = high - (high - low) / 2
    if @try_level(edit levels, nodes, middle) { low = middle } else { high = middle - 1 }
  }

  low
}

fn Search.range_of(self, node: Size) -> Range {
  @ranges[node] else panic("only nodes that have a range are raised")
}

fn changes_between(before: Schema, after: Schema) -> List<Change> {
  var changes = List<Change>()
  for at, from in before.node_limits {
    if after.node_limits[at] is some(to) and from != to {
      changes.push(Change { path: before.layout.nodes[at].path, from, to })
    }
  }

  changes.sorted_by(change => change.path[..])
}

// Raises limits as far as a budget lets them go.
//
// Every limit starts at its minimum. Then a common height rises, like water, and lifts each limit
// that's below it. A limit stops at its old value, or where one more would break the budget, and
// the others go on. So the largest limits are cut first, and none could be raised on its own. With
// steps, a limit only moves when the height reaches a step or its old value.

part proofs/search

import ../costs { CostModel }
import ./bounds { Whole }
import ./changes { Proposal }
import ./policies { Steps }
import ./promises { always_fits, are_the_changes, are_the_nesting_changes, is_no_deeper }
import ./ranges { Range, is_nesting_range }
import ./savings { changes_between, nesting_changes_between }
import ./schemas { Schema }
import ./worst

pub data Search {
  schema: read Schema,
  // It has each nesting limit at its fewest levels.
  shallowest: read Schema,
  model: read CostModel,
  budget: Whole,
  steps: read Steps,
  // The limits that may move. At a tie, they go up in this order.
  ranges: List<Range>,
}

// The height that each range's limit has risen to, and the schema that those give.
data Draft { heights: List<Whole>, schema: Schema }

pub fn Search.proposal(self) -> Proposal {
  proved require @is_ready()
  claim @offers(result.schema) and always_fits(result.schema, @model, @budget)
  claim are_the_changes(result.changes, @schema, result.schema)
  claim are_the_nesting_changes(result.nesting_changes, @schema, result.schema)

  var draft = @lowest_draft()
  if not @fits(draft.schema) {
    panic("the limits that have no range can't break the budget")
  }

  @raise_all(edit draft)
  tightened = @without_idle_limits(draft.schema)
  Proposal {
    changes: changes_between(@schema, tightened, @model),
    nesting_changes: nesting_changes_between(@schema, tightened, @model),
    schema: tightened,
  }
}

// The same search, with each length or count left at its old value unless its node may move.
pub fn Search.moving_only(self, may_move: [Bool]) -> Search {
  claim result.is_part_of(self)

  Search {
    ..self,
    ranges: @ranges.filter(range => if range.limit is :node(at) { may_move[at] } else { true }),
  }
}

// Whether the budget is met with each limit that may move at its minimum.
pub fn Search.can_fit(self) -> Bool {
  proved require @is_ready()

  @fits(@lowest_draft().schema)
}

fn Search.lowest_draft(self) -> Draft {
  proved require @is_ready()
  claim @offers(result.schema)

  heights = List.filled(@ranges.size, Whole(0))
  Draft { schema: @schema_at(heights, @shallowest), heights }
}

// Unrolling is slow, so this shares the layout of `nearby` if it has the same nesting limits.
fn Search.schema_at(self, heights: [Whole], nearby: Schema) -> Schema {
  proved require @is_ready() and is_no_deeper(@schema, nearby)
  claim @offers(result)

  var node_limits = copy @schema.node_limits, max_levels = @schema.max_levels()
  for position, range in @ranges {
    value = range.value_at(heights[position], @steps)
    match range.limit {
      :node(at) => node_limits[at] = value
      :nesting(at) => max_levels[at] = value
    }
  }

  Schema { ..nearby, node_limits }.with_levels(max_levels)
    else panic("more than the fewest levels leave a valid record too")
}

fn Search.fits(self, schema: Schema) -> Bool {
  claim if result { always_fits(schema, @model, @budget) }

  worst.size_bound(schema, @model).is_within(@budget)
}

// Sets some limits to a height, unless that would break the budget. Here and below, a limit is
// given by its position in `ranges`.
fn Search.try_height(self, edit draft: Draft, limits: [Size], height: Whole) -> Bool {
  proved require @could_propose(draft.schema)
  claim @could_propose(draft.schema)

  // Between one step and the next, there's nothing new to measure.
  if limits.all(limit => @value_of(limit, height) == @value_of(limit, draft.heights[limit])) {
    for limit in limits { draft.heights[limit] = height }
    return true
  }

  var heights = copy draft.heights
  for limit in limits { heights[limit] = height }
  schema = @schema_at(heights, draft.schema)
  if not @fits(schema) { return false }

  draft = Draft { heights, schema }
  true
}

// Each round stops at least one limit, since they didn't all fit at the next height.
fn Search.raise_all(self, edit draft: Draft) {
  proved require @could_propose(draft.schema)
  claim @could_propose(draft.schema)

  var rising = List.filled_by(@ranges.size, position => Size(position))
  while not rising.is_empty() {
    height = @raise_together(edit draft, rising)
    rising.retain(limit => height < @ranges[limit].ceiling)
    if not rising.is_empty() { rising = @raise_each(edit draft, rising, height + 1) }
  }
}

// Sets each of these limits in turn to a height, unless that would break the budget, and returns
// the ones that it set. A variant can have a round for each case, in which nearly all of them still
// fit, so it tries as many at once as it can.
fn Search.raise_each(self, edit draft: Draft, limits: [Size], height: Whole) -> List<Size> {
  proved require @could_propose(draft.schema)
  decreases limits.size
  claim @could_propose(draft.schema)

  if @try_height(edit draft, limits, height) { return copy limits }
  if limits.size <= 1 { return [] }

  // Quarters find one limit that doesn't fit as quickly as halves do, and waste less if none fits.
  var raised = List<Size>()
  for quarter in limits.chunks(limits.size.ceil_div(4)) {
    raised.append(@raise_each(edit draft, quarter, height))
  }

  raised
}

// Finds the greatest height at which these limits all fit, and leaves them there.
fn Search.raise_together(self, edit draft: Draft, limits: [Size]) -> Whole {
  proved require @could_propose(draft.schema)
  claim @could_propose(draft.schema)

  var low: Whole = 0, high: Whole = 0
  for limit in limits {
    low = max(low, draft.heights[limit])
    high = max(high, @ranges[limit].ceiling)
  }

  // After the first round it's usually close, so the jumps start small, and double until one fails.
  start = low
  while low < high {
    next = low + min(low - start + 1, (high - low).ceil_div(2))
    if @try_height(edit draft, limits, next) { low = next } else { high = next - 1 }
  }

  low
}

// Takes back each added limit that the budget never stopped and that isn't needed, such as the
// count of a map that runs out of keys first.
fn Search.without_idle_limits(self, take tightened: Schema) -> Schema {
  proved require @could_propose(tightened)
  claim @could_propose(result)

  for range in @ranges {
    :node(at) = range.limit else continue
    if @schema.node_limits[at] is not none or tightened.node_limits[at] != range.ceiling {
      continue
    }

    looser = tightened.with_limit_at(at, none)
    if @fits(looser) { tightened = looser }
  }

  tightened
}

fn Search.value_of(self, limit: Size, height: Whole) -> Whole {
  @ranges[limit].value_at(height, @steps)
}

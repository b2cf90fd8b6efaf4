// Raises limits as far as a budget lets them go.
//
// Every limit starts at its minimum. Then a common height rises, like water, and lifts each limit
// that's below it. A limit stops at its old value, or where one more would break the budget, and
// the others go on. So the largest limits are cut first, and none could be raised on its own. With
// steps, a limit only moves when the height reaches a step or its old value.

part proofs/search

import ../costs { CostModel }
import ./bounds { Whole }
import ./changes { Change, Proposal }
import ./minimums { are_key_minimums, floor_for }
import ./outlines { Node }
import ./policies { Need, Steps }
import ./promises {
  always_fits, are_the_changes, are_the_nesting_changes, is_about, is_called_for, is_no_deeper,
  keeps_room,
}
import ./savings { changes_between, nesting_changes_between }
import ./schemas { Schema }
import ./worst

// What a limit may be set to.
pub data Range { floor: Whole, ceiling: Whole } where floor <= ceiling

// The value of a limit when the search is at a height.
fn Range.value_at(self, height: Whole, steps: Steps) -> Whole {
  claim @has(result, steps)

  if height >= @ceiling { @ceiling } else { max(@floor, steps.round_down(height)) }
}

// Returns each node's range, or none if it has no limit that could matter. A limit that's missing
// can go up to `highest`.
pub fn ranges_for(schema: Schema, highest: Whole, needs: [Need], implied: [Need]) -> List<Range?> {
  proved require are_key_minimums(schema.layout.nodes, needs, implied)
  claim result.size == schema.node_limits.size
  claim every at, found in result {
    if found is some(range) {
      is_allowed(range, schema.layout.nodes[at], schema.node_limits[at], needs + implied)
        and keeps_room(schema.layout.nodes[at], schema.node_limits[at], range.floor, needs)
        and is_called_for(schema.layout.nodes, needs, schema.layout.nodes[at], range.floor)
        and (schema.node_limits[at] is not none or range.ceiling == max(highest, range.floor))
    }
  }

  matters = schema.limits_that_matter()
  List.filled_by(schema.node_limits.size, at => {
    if matters[at] {
      some(range_for(schema.layout.nodes[at], schema.node_limits[at], highest, needs, implied))
    } else {
      none
    }
  })
}

fn range_for(node: Node, limit: Whole?, highest: Whole, needs: [Need], implied: [Need]) -> Range {
  claim is_allowed(result, node, limit, needs + implied)
  claim keeps_room(node, limit, result.floor, needs)
  claim result.floor == floor_for(node, limit, needs, implied)
  claim limit is not none or result.ceiling == max(highest, result.floor)

  floor = floor_for(node, limit, needs, implied)
  Range { floor, ceiling: limit else max(highest, floor) }
}

// The search numbers its limits: first one for each node, and then the nesting limits. At a tie,
// they go up in that order.
pub data Search {
  schema: read Schema,
  // It has each nesting limit at its fewest levels.
  shallowest: read Schema,
  model: read CostModel,
  budget: Whole,
  steps: Steps,
  ranges: List<Range?>,
}

// The height that each limit has risen to, and the schema that those give.
data Draft { heights: List<Whole>, schema: Schema }

pub fn Search.proposal(self) -> Proposal {
  proved require @is_ready()
  claim @offers(result.schema) and always_fits(result.schema, @model, @budget)
  claim are_the_changes(result.changes, @schema, result.schema)
  claim are_the_nesting_changes(result.nesting_changes, @schema, result.schema)

  var draft = @lowest_draft()
  if not @fits(draft.schema) {
    panic("the limits that have no range can't break the budget")
  }

  @raise_all(edit draft)
  tightened = @without_idle_limits(draft.schema)
  Proposal {
    changes: changes_between(@schema, tightened, @model),
    nesting_changes: nesting_changes_between(@schema, tightened, @model),
    schema: tightened,
  }
}

// Takes the limits that aren't worth cutting out of the search, so that they keep their old values.
// Returns whether there were any.
pub fn Search.spare(edit self, changes: [Change], allowance: Whole) -> Bool {
  proved require @is_ready()
  claim identical(self, Search { ..old self, ranges: @ranges }) and @is_ready()
  claim every at, range in @ranges { range is none or range == (old @ranges)[at] }

  var left = allowance, has_spared = false

  // The changes are in order of path, and the sort is stable.
  for change in changes.sorted_by(change => change.saving.rank()) {
    :at_most(saving) = change.saving else break
    if saving > left { break }
    if change.from is none { continue }

    at = @node_of(change)
    if not @fits(@lowest_draft().schema.with_limit_at(at, change.from)) { continue }

    @ranges[at] = none
    left -= saving
    has_spared = true
  }

  has_spared
}

// Takes every length and count out of the search, except the `most` whose changes save most. If the
// budget is out of their reach, it tries each of the others in place of the last. If none will do,
// it keeps the next in the ranking too, until the budget is in reach.
pub fn Search.choose(edit self, changes: [Change], most: Whole) {
  proved require @is_ready()
  claim identical(self, Search { ..old self, ranges: @ranges }) and @is_ready()
  claim every at, range in @ranges { range is none or range == (old @ranges)[at] }

  // The changes are in order of path, and the sort is stable.
  var ranked = copy changes
  ranked.sort_with((a, b) => a.saving.rank() > b.saving.rank())

  ranges = replace(edit @ranges, List.filled(@ranges.size, none))
  for chosen, change in ranked {
    if chosen + 1 == most and @choose_last(ranked[chosen..], ranges) { break }
    if chosen >= most and @fits(@lowest_draft().schema) { break }

    at = @node_of(change)
    @ranges[at] = ranges[at]
  }
}

// Puts back the range of the first of these changes that brings the budget in reach. Returns
// whether there was one.
fn Search.choose_last(edit self, candidates: [Change], ranges: [Range?]) -> Bool {
  proved require @is_ready()
  claim identical(self, Search { ..old self, ranges: @ranges }) and @is_ready()
  claim every at, range in @ranges {
    range is none or range == (old @ranges)[at] or (at < ranges.size and range == ranges[at])
  }

  for change in candidates {
    at = @node_of(change)
    @ranges[at] = ranges[at]
    if @fits(@lowest_draft().schema) { return true }
    @ranges[at] = none
  }

  false
}

fn Search.node_of(self, change: Change) -> Size {
  @schema.layout.nodes.find_where(node => node.has_limit_at(change.path))
    else panic("a change has the path of a limit")
}

fn Search.lowest_draft(self) -> Draft {
  proved require @is_ready()
  claim @offers(result.schema)

  heights = List.filled(@ranges.size + @schema.layout.nestings.size, Whole(0))
  Draft { schema: @schema_at(heights, @shallowest), heights }
}

// Unrolling is slow, so this shares the layout of `nearby` if it has the same nesting limits.
fn Search.schema_at(self, heights: [Whole], nearby: Schema) -> Schema {
  proved require @is_ready() and is_no_deeper(@schema, nearby)
  claim @offers(result)

  node_limits = List.filled_by(@schema.node_limits.size, at => {
    if @ranges[at] is none { @schema.node_limits[at] } else { some(@value_of(at, heights[at])) }
  })

  max_levels = List.filled_by(@schema.layout.nestings.size, at => {
    @value_of(@ranges.size + at, heights[@ranges.size + at])
  })

  Schema { ..nearby, node_limits }.with_levels(max_levels)
    else panic("more than the fewest levels leave a valid record too")
}

fn Search.fits(self, schema: Schema) -> Bool {
  claim if result { always_fits(schema, @model, @budget) }

  worst.size_bound(schema, @model).is_within(@budget)
}

// Sets some limits to a height, unless that would break the budget.
fn Search.try_height(self, edit draft: Draft, limits: [Size], height: Whole) -> Bool {
  proved require @could_propose(draft.schema)
  claim @could_propose(draft.schema)

  // Between one step and the next, there's nothing new to measure.
  if limits.all(limit => @value_of(limit, height) == @value_of(limit, draft.heights[limit])) {
    for limit in limits { draft.heights[limit] = height }
    return true
  }

  var heights = copy draft.heights
  for limit in limits { heights[limit] = height }
  schema = @schema_at(heights, draft.schema)
  if not @fits(schema) { return false }

  draft = Draft { heights, schema }
  true
}

// Each round stops at least one limit, since they didn't all fit at the next height.
fn Search.raise_all(self, edit draft: Draft) {
  proved require @could_propose(draft.schema)
  claim @could_propose(draft.schema)

  var rising = List
    .filled_by(draft.heights.size, at => Size(at))
    .filter(at => at >= @ranges.size or @ranges[at] is not none)
  while not rising.is_empty() {
    height = @raise_together(edit draft, rising)
    rising.retain(limit => height < @range_of(limit).ceiling)
    if not rising.is_empty() { rising = @raise_each(edit draft, rising, height + 1) }
  }
}

// Sets each of these limits in turn to a height, unless that would break the budget, and returns
// the ones that it set. A variant can have a round for each case, in which nearly all of them still
// fit, so it tries as many at once as it can.
fn Search.raise_each(self, edit draft: Draft, limits: [Size], height: Whole) -> List<Size> {
  proved require @could_propose(draft.schema)
  decreases limits.size
  claim @could_propose(draft.schema)

  if @try_height(edit draft, limits, height) { return copy limits }
  if limits.size <= 1 { return [] }

  // Quarters find one limit that doesn't fit as quickly as halves do, and waste less if none fits.
  var raised = List<Size>()
  for quarter in limits.chunks(limits.size.ceil_div(4)) {
    raised.append(@raise_each(edit draft, quarter, height))
  }

  raised
}

// Finds the highest height at which these limits all fit, and leaves them there.
fn Search.raise_together(self, edit draft: Draft, limits: [Size]) -> Whole {
  proved require @could_propose(draft.schema)
  claim @could_propose(draft.schema)

  var low: Whole = 0, high: Whole = 0
  for limit in limits {
    low = max(low, draft.heights[limit])
    high = max(high, @range_of(limit).ceiling)
  }

  // After the first round it's usually close, so the jumps start small, and double until one fails.
  start = low
  while low < high {
    next = low + min(low - start + 1, (high - low).ceil_div(2))
    if @try_height(edit draft, limits, next) { low = next } else { high = next - 1 }
  }

  low
}

// Takes back each added limit that the budget never stopped and that isn't needed, such as the
// count of a map that runs out of keys first.
fn Search.without_idle_limits(self, take tightened: Schema) -> Schema {
  proved require @could_propose(tightened)
  claim @could_propose(result)

  for at, found in @ranges {
    range = found else continue
    if @schema.node_limits[at] is not none or tightened.node_limits[at] != range.ceiling {
      continue
    }

    looser = tightened.with_limit_at(at, none)
    if @fits(looser) { tightened = looser }
  }

  tightened
}

fn Search.value_of(self, limit: Size, height: Whole) -> Whole {
  if limit < @ranges.size {
    @range_of(limit).value_at(height, @steps)
  } else {
    @range_of(limit).value_at(height, :every_value)
  }
}

fn Search.range_of(self, limit: Size) -> Range {
  if limit < @ranges.size {
    return @ranges[limit] else panic("only nodes that have a range are raised")
  }

  at = limit - @ranges.size
  Range {
    floor: @shallowest.layout.nestings[at].max_levels,
    ceiling: @schema.layout.nestings[at].max_levels,
  }
}

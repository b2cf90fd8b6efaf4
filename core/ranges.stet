// The values that a proposal may give to each limit.

part proofs/ranges

import ./bounds { Whole }
import ./minimums { are_key_minimums, floor_for }
import ./outlines { Node }
import ./policies { Need, Steps }
import ./promises { is_about, is_called_for, is_no_deeper, keeps_room }
import ./schemas { Schema }

// A length or a count by its node, or a nesting limit by its position.
pub type LimitId = node(Size) | nesting(Size)

pub data Range { limit: LimitId, floor: Whole, ceiling: Whole } where floor <= ceiling

// The limit's value once it has risen to a height. A nesting limit takes no notice of steps.
pub fn Range.value_at(self, height: Whole, steps: Steps) -> Whole {
  claim @has(result, steps)

  if height >= @ceiling { return @ceiling }
  max(@floor, if @limit is :node(_) { steps.round_down(height) } else { height })
}

// A range for each length and count that could matter. One that's missing can go up to `highest`.
pub fn node_ranges(schema: Schema, highest: Whole, needs: [Need], implied: [Need]) -> List<Range> {
  proved require are_key_minimums(schema.layout.nodes, needs, implied)
  claim every range in result { is_node_range(range, schema, highest, needs, implied) }

  var ranges = List<Range>()
  for at, matters in schema.limits_that_matter() {
    if matters { ranges.push(node_range(schema, at, highest, needs, implied)) }
  }

  ranges
}

fn node_range(schema: Schema, at: Size, highest: Whole, needs: [Need], implied: [Need]) -> Range {
  proved require are_key_minimums(schema.layout.nodes, needs, implied)
  claim is_node_range(result, schema, highest, needs, implied)

  limit = schema.node_limits[at]
  floor = floor_for(schema.layout.nodes[at], limit, needs, implied)
  Range { limit: :node(at), floor, ceiling: limit else max(highest, floor) }
}

// A range for each nesting limit, from its fewest levels up to those that it has.
pub fn nesting_ranges(schema: Schema, shallowest: Schema) -> List<Range> {
  proved require is_no_deeper(schema, shallowest)
  claim every range in result { is_nesting_range(range, schema, shallowest) }

  List.filled_by(schema.layout.nestings.size, at => Range {
    limit: :nesting(at),
    floor: shallowest.layout.nestings[at].max_levels,
    ceiling: schema.layout.nestings[at].max_levels,
  })
}

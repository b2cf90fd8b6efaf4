// Finds how far a policy lets each of a schema's nesting limits be lowered.

part proofs/nestings

import ../shapes { Nesting }
import ./bounds { Whole }
import ./policies { NestingNeed }
import ./promises { are_called_for, has_levels, is_named, is_no_deeper, only_lowers_named }
import ./refusals { Refusal }
import ./schemas { Schema }

// Lowers each nesting limit that's named to the fewest levels that are needed.
pub fn at_fewest_levels(schema: Schema, needs: [NestingNeed]) -> Schema fails Refusal {
  claim if needs.is_empty() { succeeds and identical(result, schema) }
  claim if succeeds {
    is_no_deeper(schema, result) and result.node_limits == schema.node_limits
  }

  claim if succeeds { only_lowers_named(schema, result, needs) }
  claim if succeeds {
    every need in needs { has_levels(result.layout.nestings, need) }
  }

  // Each limit that's named is as low as the needs let it go.
  claim if succeeds {
    every need in needs {
      any nesting in result.layout.nestings {
        is_named(nesting, need.types) and are_called_for(nesting, nesting.max_levels, needs)
      }
    }
  }

  claim (succeeds or fails :no_record_left(_))
    == every need in needs { has_levels(schema.layout.nestings, need) }
  claim if fails {
    fails :unknown_nesting(_) | :levels_above_limit(_, _) | :no_record_left(_)
  }

  fewest = fewest_levels(schema.layout.nestings, needs)

  // One at a time, to find the one at fault.
  var shallowest = copy schema
  for at, levels in fewest {
    invariant is_no_deeper(schema, shallowest) and shallowest.node_limits == schema.node_limits
    invariant if needs.is_empty() { identical(shallowest, schema) }
    invariant every i, was in schema.layout.nestings {
      shallowest.layout.nestings[i].max_levels
        == if i < at { fewest[i] else was.max_levels } else { was.max_levels }
    }

    shallowest = shallowest.with_levels_at(at, levels else continue)
      else fail :no_record_left(schema.layout.nestings[at].types)
  }

  shallowest
}

// The types of the first named nesting limit whose levels a record can use more of when it alone is
// at its fewest than when they all are.
pub fn levels_out_of_reach(
  schema: Schema,
  shallowest: Schema,
  needs: [NestingNeed],
) -> List<Text>? {
  claim if identical(shallowest, schema) { result is none }

  if shallowest.max_levels() == schema.max_levels() { return none }

  named = Set.of(needs.filter_map(need => find_named(schema.layout.nestings, need.types)))
  usable = usable_levels(shallowest)
  for at, fewest in shallowest.layout.nestings {
    // Unrolling is slow, and a limit whose levels can all be used has lost none.
    if not named.has(at) or usable[at] == fewest.max_levels { continue }

    alone = (copy schema).with_levels_at(at, fewest.max_levels)
      else panic("more than the fewest levels leave a valid record too")
    if usable[at] < usable_levels(alone)[at] { return fewest.types }
  }

  none
}

// For each nesting limit, the most of its levels that a valid record can have.
fn usable_levels(schema: Schema) -> List<Whole> {
  var most = List.filled(schema.layout.nestings.size, Whole(0))
  for state in schema.reachable_states() {
    if schema.layout.node_of(state).kind is not :definition(_) { continue }

    in_use = schema.layout.levels_in(state) else panic("a live state is within every limit")
    for at, levels in in_use { most[at] = max(most[at], levels) }
  }

  most
}

// The largest minimum for each nesting limit, or none if it isn't named.
fn fewest_levels(nestings: [Nesting], needs: [NestingNeed]) -> List<Whole?> fails Refusal {
  claim succeeds == every need in needs { has_levels(nestings, need) }
  claim if fails { fails :unknown_nesting(_) | :levels_above_limit(_, _) }
  claim if succeeds { are_fewest(result, nestings, needs) }

  var fewest = List<Whole?>.filled(nestings.size, none)
  for need in needs {
    at = find_named(nestings, need.types) else fail :unknown_nesting(need.types)
    if need.minimum > nestings[at].max_levels {
      fail :levels_above_limit(need.types, nestings[at].max_levels)
    }

    fewest[at] = max(fewest[at] else 0, need.minimum)
  }

  fewest
}

// If several limits have these types, only the tightest has any effect.
fn find_named(nestings: [Nesting], types: [Text]) -> Size? {
  claim if result is some(at) {
    is_tightest(nestings, types, at)
  } else {
    every nesting in nestings { not is_named(nesting, types) }
  }

  var found: Size? = none
  for at, nesting in nestings {
    if not has_exactly(nesting, types) { continue }
    if found is some(best) and nestings[best].max_levels <= nesting.max_levels { continue }
    found = at
  }

  found
}

fn has_exactly(nesting: Nesting, types: [Text]) -> Bool {
  claim result == is_named(nesting, types)

  types.all(name => nesting.types.has(name)) and nesting.types.all(name => types.has(name))
}
